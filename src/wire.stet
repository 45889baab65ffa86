// The datagrams that simulators and the server exchange. PROTOCOL.md gives their layout.
import cursor { Cursor }

// With its headers, a datagram of this size fits any ordinary link without being fragmented.
pub const max_datagram_size = 1200

// Every datagram begins with these bytes. The last is the protocol's version.
const prefix: [u8; 3] = ['S', 'T', 1]

// Requests and replies have different codes, so two servers can't keep answering each other.
table Kind | code: u8 {
  hello    | 0x01
  welcome  | 0x81
  refusal  | 0x82
}

pub data Hello { nonce: u64, road_digest: List<u8>, token: Text }

pub type Request = hello(Hello)

pub table Refusal | code: u8 {
  wrong_token     | 1
  wrong_road      | 2
}

data Malformed {}

// Returns none for anything that isn't exactly one request.
pub fn decode(datagram: [u8]) -> Request? {
  var input = cursor.new(try datagram.strip_prefix(prefix))
  request = read_request(edit input) catch _ { return none }
  if input.is_at_end() { request } else { none }
}

fn read_request(edit input: Cursor) -> Request {
  code = input.u8()
  if code != Kind.hello.code { fail Malformed {} }
  nonce = input.be64()
  road_digest = input.bytes(32)
  token = input.bytes(input.remaining()).utf8() else fail Malformed {}
  :hello(Hello { nonce, road_digest, token })
}

fn start(kind: Kind, id: u64) -> List<u8> {
  var out = List<u8>()
  out.extend(prefix)
  out.push(kind.code)
  out.put_be64(id)
  out
}

// `nonce` is the one in the hello that's being answered.
pub fn welcome(nonce: u64, car: u16) -> List<u8> {
  var out = start(:welcome, nonce)
  out.put_be16(car)
  out
}

// `id` is the nonce or the session of the request that's refused.
pub fn refusal(id: u64, reason: Refusal) -> List<u8> {
  var out = start(:refusal, id)
  out.push(reason.code)
  out
}
