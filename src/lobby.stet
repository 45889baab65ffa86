// Decides which seat a datagram speaks for, and where each seat's updates go.
import addr
import net { Peer }
import server/auth
import server/auth_throttle
import server/config
import ./contact
import ./driving
import ./hub { Hub }
import ./referee { Verdict }
import ./road { Road }
import ./units { Tick, max_seats, next_number, ticks_per_second }
import ./wire { Hello, Message, Refusal, Request }

// A session ends if the newest update that it has acknowledged is older than this.
const timeout_ticks = 3 * ticks_per_second

const max_invitations = 8

// The id is random, and is told only to `peer`. So a datagram that has it shows that the address
// isn't forged, and updates can't be aimed at someone who didn't ask for them.
data Key { id: u64, peer: Peer }

// A hello only earns an invitation, which becomes the seat's session when its key is first used.
// That's why a late copy of a hello can't end a session.
data Invitation { key: Key, nonce: u64 }

data Session { key: Key, acknowledged: Tick }

data Seat { name: Text, invitations: List<Invitation> = [], session: Session? = none }

pub data Outgoing { to: Peer, datagrams: List<List<u8>> }

// Each name in the tokens has a seat, and they're numbered in the order of the names.
pub type Lobby { tokens: config.Tokens, road_digest: [u8; 32], seats: List<Seat>, hub: Hub }
  claim @seats.size == @hub.seat_count()
  claim every at, seat in @seats { (seat.session is not none) == @hub.has_driver(at) }

pub fn Lobby.new(take tokens: config.Tokens, take road: Road, road_digest: [u8; 32]) -> Lobby {
  require tokens.names().size <= max_seats

  seats = tokens.names().map(name => Seat { name })
  Lobby { tokens, road_digest, hub: Hub.new(road, seats.size), seats }
}

// Returns the datagram to send back, if there is one. It's never larger than the request.
pub fn Lobby.handle(edit self, sender: Peer, request: Request) -> List<u8>? {
  claim never panics except [Lobby.seat_named, address_of]

  match request {
    :hello(nonce, hello) => @greet(sender, nonce, hello) catch reason {
      wire.refusal(nonce, reason)
    }
    :message(id, message) => {
      @hear(Key { id, peer: sender }, message) catch reason {
        if message is not :goodbye { return wire.refusal(id, reason) }
      }

      none
    }
  }
}

fn Lobby.greet(edit self, peer: Peer, nonce: u64, hello: Hello) -> List<u8> fails Refusal {
  name = @token_owner(peer, hello.token)

  // With another road, the simulator's predictions wouldn't be the ones that the server runs.
  if hello.road_digest != @road_digest { fail :wrong_road }

  seat = @seat_named(name)
  key = @seats[seat].invite(peer, nonce)
  wire.welcome(nonce, key.id, @hub.world.tick, @hub.world.car_of(seat))
}

fn Lobby.seat_named(self, name: Str) -> Size {
  @seats.find_where(each => each.name == name) else panic("every token's name has a seat")
}

fn address_of(peer: Peer) -> addr.Addr {
  peer.endpoint()?.address else panic("a UDP sender has an address")
}

fn Lobby.token_owner(self, peer: Peer, token: Str) -> Text fails Refusal {
  source = auth_throttle.from_forwarded(address_of(peer)).unless_long_token_text(token)
  match auth_throttle.attempt(source, () => auth.verify_token_text(token, @tokens)?.subject) {
    :valid(name) => name
    :invalid => fail :wrong_token
    :try_later => fail :try_later
  }
}

// A hello that's repeated gets the same key.
fn Seat.invite(edit self, peer: Peer, nonce: u64) -> Key {
  claim never panics

  if @invitations.first_where(each => each.key.peer == peer and each.nonce == nonce)
      is some(known) {
    return known.key
  }

  if @invitations.size == max_invitations { _ = @invitations.remove(0) }
  key = Key { id: Random.bytes(8).be64(0) else panic("there are eight bytes"), peer }
  @invitations.push(Invitation { key, nonce })
  key
}

fn Lobby.hear(edit self, key: Key, message: Message) fails Refusal {
  claim never panics

  seat = @admit(key) else fail :no_session
  match message {
    :ack(ack) => {
      if ack.tick > @hub.world.tick { fail :wrong_time }
      edit session = @seats[seat].session else panic("an admitted seat has a session")
      session.acknowledged = max(session.acknowledged, ack.tick)
      @hub.acknowledge(seat, ack)
    }
    :report(report) => @hub.report(seat, report) catch rejection {
      match rejection {
        :off_road => fail :wrong_motion
        :wrong_time => fail :wrong_time
      }
    }
    :out_of_range_report => fail :wrong_motion
    :verdict_ack(number) => @hub.acknowledge_verdict(seat, number)
    :goodbye => @end_session(seat, "left")
  }
}

// Returns the seat whose session has this key, after starting that if it was only an invitation.
fn Lobby.admit(edit self, key: Key) -> Size? {
  claim never panics
  claim if result is some(seat) { @hub.has_driver(seat) }

  if @seats.find_where(each => each.session?.key == key) is some(seat) { return seat }

  for index, edit seat in @seats {
    at = seat.invitations.find_where(each => each.key == key) else continue
    seat.invitations.remove_range(0, at + 1)  // An older one mustn't replace this session.
    seat.session = Session { key, acknowledged: @hub.world.tick }
    @hub.join(index)
    Log.line("{seat.name} joined as car {@hub.world.car_of(index)}")
    return index
  }

  none
}

fn Lobby.end_session(edit self, seat: Size, reason: Literal) {
  require seat < @seats.size
  claim never panics

  @seats[seat].session = none
  @hub.leave(seat)
  Log.line("{@seats[seat].name} {reason}")
}

// Runs one tick, and returns the datagrams to send.
pub fn Lobby.tick(edit self) -> List<Outgoing> {
  claim never panics except [next_number, contact.thousandths, driving.rounded]

  for seat in 0..@seats.size {
    acknowledged = @seats[seat].session?.acknowledged else continue
    if @hub.world.tick - acknowledged >= timeout_ticks { @end_session(seat, "timed out") }
  }

  outcome = @hub.tick()
  for verdict in outcome.verdicts { log_verdict(verdict) }

  outcome.updates.map(update => {
    key = @seats[update.seat].session?.key else panic("only a seat with a session has a driver")
    Outgoing { to: key.peer, datagrams: wire.update(key.id, @hub.world.tick, update) }
  })
}

fn log_verdict(verdict: Verdict) {
  Verdict { number, tick, contact } = verdict
  (first, second) = contact.cars
  speed = contact.closing_speed
  what: LogLine = "cars {first} and {second} at {speed} mm/s, striker {contact.striker}"
  Log.line("verdict {number} on tick {tick}: {what}")
}
