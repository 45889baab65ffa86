// The datagrams that simulators and the server exchange. PROTOCOL.md gives their layout.
must only panic explicitly

import cursor { Cursor }
import ./hub { Ack, Update }
import ./motion { Acceleration, Along, Motion, Offset, Speed }
import ./referee { Verdict }
import ./reports { Report }
import ./units { CarId, Tick }
import ./view { Correction }

// With its headers, a datagram of this size fits any ordinary link without being fragmented.
const max_datagram_size = 1200

const update_header_size = 21
const max_correction_size = 25
const corrections_per_datagram = (max_datagram_size - update_header_size) / max_correction_size

// Every datagram begins with these bytes. The last is the protocol's version.
const prefix: [u8; 3] = ['S', 'T', 1]

// Requests and replies have different codes, so two servers can't keep answering each other.
table Kind    | code: u8 {
  hello       | 0x01
  ack         | 0x02
  report      | 0x03
  goodbye     | 0x04
  verdict_ack | 0x05
  welcome     | 0x81
  refusal     | 0x82
  update      | 0x83
  verdict     | 0x84
}

pub data Hello { road_digest: List<u8>, token: List<u8> }

// What a simulator can say in a session.
pub type Message =
  | ack(Ack)
  | report(Report)
  | out_of_range_report
  | verdict_ack(number: Size)
  | goodbye

pub type Request = hello(nonce: u64, hello: Hello) | message(session: u64, message: Message)

pub table Refusal | code: u8 {
  wrong_token     | 1
  wrong_road      | 2
  no_session      | 3
  wrong_time      | 4
  wrong_motion    | 5
}

data Malformed {}

// Returns none for anything that isn't exactly one request.
pub fn decode(datagram: [u8]) -> Request? {
  claim never panics

  var input = cursor.new(try datagram.strip_prefix(prefix))
  request = read_request(edit input) catch _ { return none }
  if input.is_at_end() { request } else { none }
}

fn read_request(edit input: Cursor) -> Request {
  code = input.u8()
  id = input.be64()
  match Kind.all.first_where(kind => kind.code == code) else fail Malformed {} {
    :hello => :hello(id, read_hello(edit input))
    :ack => :message(id, :ack(read_ack(edit input)))
    :report => :message(id, read_report(edit input))
    :goodbye => :message(id, :goodbye)
    :verdict_ack => :message(id, :verdict_ack(read_size(edit input)))
    :welcome | :refusal | :update | :verdict => fail Malformed {}
  }
}

fn read_hello(edit input: Cursor) -> Hello {
  road_digest = input.bytes(32)
  token = input.bytes(input.remaining())
  Hello { road_digest, token }
}

fn read_size(edit input: Cursor) -> Size { Size.of(input.be64()) else fail Malformed {} }

fn read_ack(edit input: Cursor) -> Ack {
  var ack = Ack { tick: read_size(edit input), cars: [] }
  for _ in 0..input.u8() { ack.cars.push(input.be16()) }
  ack
}

fn read_report(edit input: Cursor) -> Message {
  tick = read_size(edit input)
  motion = read_motion(edit input) else return :out_of_range_report
  :report(Report { tick, motion })
}

// Reads all of a motion, and returns none if a number in it is out of range.
fn read_motion(edit input: Cursor) -> Motion? {
  lane = input.be16()
  along = input.be64()
  offset = i32.wrap(input.be32())
  speed = i32.wrap(input.be32())
  acceleration = i32.wrap(input.be32())
  Motion {
    lane,
    along: try Along.of(along),
    offset: try Offset.of(offset),
    speed: try Speed.of(speed),
    acceleration: try Acceleration.of(acceleration),
  }
}

fn start(kind: Kind, id: u64) -> List<u8> {
  var out = List<u8>()
  out.extend(prefix)
  out.push(kind.code)
  out.put_be64(id)
  out
}

// `nonce` is the one in the hello that's being answered.
pub fn welcome(nonce: u64, session: u64, tick: Tick, car: CarId) -> List<u8> {
  var out = start(:welcome, nonce)
  out.put_be64(session)
  out.put_be64(u64(tick))
  out.put_be16(car)
  out
}

// `id` is the nonce or the session of the request that's refused.
pub fn refusal(id: u64, reason: Refusal) -> List<u8> {
  var out = start(:refusal, id)
  out.push(reason.code)
  out
}

// Each datagram makes sense by itself, so losing one doesn't waste the others.
pub fn update(session: u64, tick: Tick, news: Update) -> List<List<u8>> {
  claim never panics

  var datagrams = news.verdicts.map(each => verdict(session, each))
  if news.corrections.is_empty() { datagrams.push(corrections(session, tick, [])) }
  for chunk in news.corrections.chunks(corrections_per_datagram) {
    datagrams.push(corrections(session, tick, chunk))
  }

  datagrams
}

fn verdict(session: u64, ruling: Verdict) -> List<u8> {
  Verdict { number, tick, contact } = ruling
  var out = start(:verdict, session)
  out.put_be64(u64(number))
  out.put_be64(u64(tick))
  out.put_be16(contact.cars.0)
  out.put_be16(contact.cars.1)
  out.push(contact.striker.code)
  out.put_be32(u32.wrap(contact.x))
  out.put_be32(u32.wrap(contact.y))
  out.put_be32(contact.closing_speed)
  out
}

fn corrections(session: u64, tick: Tick, chunk: [Correction]) -> List<u8> {
  require chunk.size <= corrections_per_datagram

  var out = start(:update, session)
  out.put_be64(u64(tick))
  out.push(u8(chunk.size))
  for Correction { car, motion } in chunk {
    out.put_be16(car)
    out.push(if motion is none { 0 } else { 1 })
    if motion is some(present) { put_motion(edit out, present) }
  }

  out
}

fn put_motion(edit out: List<u8>, motion: Motion) {
  out.put_be16(motion.lane)
  out.put_be64(u64(motion.along))
  out.put_be32(u32.wrap(motion.offset))
  out.put_be32(u32.wrap(motion.speed))
  out.put_be32(u32.wrap(motion.acceleration))
}
