// The datagrams that simulators and the server exchange. PROTOCOL.md gives their layout.
import cursor { Cursor }
import ./hub { Ack }
import ./units { CarId, Tick }

// With its headers, a datagram of this size fits any ordinary link without being fragmented.
pub const max_datagram_size = 1200

// Every datagram begins with these bytes. The last is the protocol's version.
const prefix: [u8; 3] = ['S', 'T', 1]

// Requests and replies have different codes, so two servers can't keep answering each other.
table Kind | code: u8 {
  hello    | 0x01
  ack      | 0x02
  goodbye  | 0x04
  welcome  | 0x81
  refusal  | 0x82
  update   | 0x83
}

pub data Hello { road_digest: List<u8>, token: Text }

// What a simulator can say in a session.
pub type Message = ack(Ack) | goodbye

pub type Request = hello(nonce: u64, hello: Hello) | message(session: u64, message: Message)

pub table Refusal | code: u8 {
  wrong_token     | 1
  wrong_road      | 2
  no_session      | 3
  wrong_time      | 4
}

data Malformed {}

// Returns none for anything that isn't exactly one request.
pub fn decode(datagram: [u8]) -> Request? {
  var input = cursor.new(try datagram.strip_prefix(prefix))
  request = read_request(edit input) catch _ { return none }
  if input.is_at_end() { request } else { none }
}

fn read_request(edit input: Cursor) -> Request {
  code = input.u8()
  id = input.be64()
  match Kind.all.first_where(kind => kind.code == code) else fail Malformed {} {
    :hello => :hello(id, read_hello(edit input))
    :ack => :message(id, :ack(read_ack(edit input)))
    :goodbye => :message(id, :goodbye)
    :welcome | :refusal | :update => fail Malformed {}
  }
}

fn read_hello(edit input: Cursor) -> Hello {
  road_digest = input.bytes(32)
  token = input.bytes(input.remaining()).utf8() else fail Malformed {}
  Hello { road_digest, token }
}

fn read_tick(edit input: Cursor) -> Tick { Tick.of(input.be64()) else fail Malformed {} }

fn read_ack(edit input: Cursor) -> Ack {
  var ack = Ack { tick: read_tick(edit input), cars: [] }
  for _ in 0..input.u8() { ack.cars.push(input.be16()) }
  ack
}

fn start(kind: Kind, id: u64) -> List<u8> {
  var out = List<u8>()
  out.extend(prefix)
  out.push(kind.code)
  out.put_be64(id)
  out
}

// `nonce` is the one in the hello that's being answered.
pub fn welcome(nonce: u64, session: u64, tick: Tick, car: CarId) -> List<u8> {
  var out = start(:welcome, nonce)
  out.put_be64(session)
  out.put_be64(u64(tick))
  out.put_be16(car)
  out
}

// `id` is the nonce or the session of the request that's refused.
pub fn refusal(id: u64, reason: Refusal) -> List<u8> {
  var out = start(:refusal, id)
  out.push(reason.code)
  out
}

pub fn heartbeat(session: u64, tick: Tick) -> List<u8> {
  var out = start(:update, session)
  out.put_be64(u64(tick))
  out.push(0)
  out
}
