// Decides which seat a datagram speaks for, and where each seat's updates go.
import net { Peer }
import server/auth
import server/config
import ./contact
import ./driving
import ./hub { Hub }
import ./referee { Verdict }
import ./road { Road }
import ./units { Tick, max_seats, next_number, timeout_ticks }
import ./wire { Hello, Message, Refusal, Request }

const max_invitations = 8

// The id is random, and is told only to `peer`. So a datagram that has it shows that the address
// isn't forged, and updates can't be aimed at someone who didn't ask for them.
data Key { id: u64, peer: Peer }

// A hello only earns an invitation, which becomes the seat's session when its key is first used.
// That's why a late copy of a hello can't end a session.
data Invitation { key: Key, nonce: u64 }

data Session { key: Key, acknowledged: Tick }

data Seat { name: Text, invitations: List<Invitation> = [], session: Session? = none }

spec fn Seat.has_key(self, key: Key) -> Bool {
  @session?.key == key or @invitations.any(each => each.key == key)
}

pub data Outgoing { to: Peer, datagrams: List<List<u8>> }

// Each name in the tokens has a seat, and they're numbered in the order of the names.
pub type Lobby { tokens: config.Tokens, road_digest: [u8; 32], seats: List<Seat>, hub: Hub }
  claim @seats.size == @hub.seat_count()
  claim every at, seat in @seats { (seat.session is not none) == @hub.has_driver(at) }

pub fn Lobby.new(take tokens: config.Tokens, take road: Road, road_digest: [u8; 32]) -> Lobby {
  require tokens.names().size <= max_seats

  seats = tokens.names().map(name => Seat { name })
  Lobby { tokens, road_digest, hub: Hub.new(road, seats.size), seats }
}

// Returns the datagram to send back, if there is one. It's never larger than the request.
// `overdue` is how many ticks the server is about to make up.
pub fn Lobby.handle(edit self, sender: Peer, request: Request, overdue: Size = 0) -> List<u8>? {
  claim never panics except [Lobby.seat_named]

  // A message can't touch a seat, its session or its car, unless it has a key that the seat gave
  // out, and comes from the address that the key was given to.
  claim if request is :message(id, _) {
    @changes_only_seats_with(old self, Key { id, peer: sender })
  }

  // Without such a key, the reply is the same whoever else has a session.
  claim if request is :message(id, message)
      and not (old @seats).any(seat => seat.has_key(Key { id, peer: sender })) {
    if message is :goodbye { result is none } else { result == wire.refusal(id, :no_session) }
  }

  // A hello changes no session and no car, whatever its token.
  claim if request is :hello(_, _) { @changes_only_invitations(old self) }

  // Nor does it earn a key to any seat but its token's.
  claim if request is :hello(nonce, hello) {
    @seats == old @seats
      or any Lobby.token_owner(_, token) returned name {
        token == hello.token and @gives_key_only_to(old self, name, sender, nonce, result)
      }
  }

  // The reply to a wrong token says no more than that.
  claim every Lobby.token_owner(_, _) failed reason {
    request is :hello(nonce, _) and result == wire.refusal(nonce, reason)
  }

  match request {
    :hello(nonce, hello) => @greet(sender, nonce, hello) catch reason {
      wire.refusal(nonce, reason)
    }
    :message(id, message) => {
      @hear(Key { id, peer: sender }, message, overdue) catch reason {
        if message is not :goodbye { return wire.refusal(id, reason) }
      }

      none
    }
  }
}

spec fn Lobby.changes_only_seats_with(self, was: Lobby, key: Key) -> Bool {
  @seats.size == was.seats.size
    and @hub.world.tick == was.hub.world.tick
    and every at, seat in was.seats {
      (seat.has_key(key) or (@seats[at] == seat and @hub.is_same_for(was.hub, at)))
        and @seats[at].name == seat.name
        and every other: Key { seat.has_key(other) or not @seats[at].has_key(other) }
    }
}

spec fn Lobby.changes_only_invitations(self, was: Lobby) -> Bool {
  identical(@hub, was.hub) and @seats.size == was.seats.size and every at, seat in was.seats {
    @seats[at].session == seat.session and @seats[at].name == seat.name
  }
}

// Any new key is to the seat with this name, is for this address, and is the one in the reply.
spec fn Lobby.gives_key_only_to(
  self,
  was: Lobby,
  name: Text,
  peer: Peer,
  nonce: u64,
  reply: List<u8>?,
) -> Bool {
  @seats.size == was.seats.size and every at, seat in was.seats {
    @seats[at] == seat
      or (seat.name == name and every key: Key {
        seat.has_key(key)
          or not @seats[at].has_key(key)
          or (key.peer == peer
            and reply == wire.welcome(nonce, key.id, @hub.world.tick, @hub.world.car_of(at)))
      })
  }
}

fn Lobby.greet(edit self, peer: Peer, nonce: u64, hello: Hello) -> List<u8> fails Refusal {
  claim @changes_only_invitations(old self)
  claim if fails { @seats == old @seats }
  claim if succeeds {
    any Lobby.token_owner(_, token) returned name {
      token == hello.token and @gives_key_only_to(old self, name, peer, nonce, result)
    }
  }

  name = @token_owner(hello.token)

  // With another road, the simulator's predictions wouldn't be the ones that the server runs.
  if hello.road_digest != @road_digest { fail :wrong_road }

  seat = @seat_named(name)
  key = @seats[seat].invite(peer, nonce)
  wire.welcome(nonce, key.id, @hub.world.tick, @hub.world.car_of(seat))
}

fn Lobby.seat_named(self, name: Str) -> Size {
  @seats.find_where(each => each.name == name) else panic("every token's name has a seat")
}

// A token is too long to guess, so wrong ones aren't limited.
fn Lobby.token_owner(self, token: [u8]) -> Text fails Refusal {
  claim succeeds or fails :wrong_token
  claim if succeeds {
    any auth.verify_token_text(text, tokens) returned some(proof) {
      text.bytes == token and identical(tokens, @tokens) and proof.subject == result
    }
  }

  text = token.utf8() else fail :wrong_token
  auth.verify_token_text(text, @tokens)?.subject else fail :wrong_token
}

// A hello that's repeated gets the same key.
fn Seat.invite(edit self, peer: Peer, nonce: u64) -> Key {
  claim never panics
  claim result.peer == peer and @has_key(result)
  claim @session == old @session and @name == old @name
  claim every each in @invitations { (old @invitations).has(each) or each.key == result }

  // A new key can't be guessed.
  claim (old self).has_key(result)
    or any Random.bytes(_) returned bytes { bytes.be64(0) == result.id }

  if @invitations.first_where(each => each.key.peer == peer and each.nonce == nonce)
      is some(known) {
    return known.key
  }

  if @invitations.size == max_invitations { _ = @invitations.remove(0) }
  key = Key { id: Random.bytes(8).be64(0) else panic("there are eight bytes"), peer }
  @invitations.push(Invitation { key, nonce })
  key
}

fn Lobby.hear(edit self, key: Key, message: Message, overdue: Size) fails Refusal {
  claim never panics
  claim @changes_only_seats_with(old self, key)
  claim (fails :no_session) == not (old @seats).any(seat => seat.has_key(key))

  // A late acknowledgment doesn't bring a session's end any closer.
  claim every at, was in old @seats {
    if was.session is some(before)
        and @seats[at].session is some(after)
        and after.key == before.key {
      after.acknowledged >= before.acknowledged
    }
  }

  // No other message ends a session.
  claim before Lobby.end_session(_, _, _) { message is :goodbye }

  // The hub hears just what was said, and for the seat that has the key.
  claim before Hub.acknowledge(_, seat, ack) { message == :ack(ack) and is_admitted(seat) }
  claim before Hub.report(_, seat, report, _) { message == :report(report) and is_admitted(seat) }
  claim before Hub.acknowledge_verdict(_, seat, number) {
    message == :verdict_ack(number) and is_admitted(seat)
  }

  claim if succeeds {
    match message {
      :ack(_) => Hub.acknowledge called
      :report(_) => Hub.report called
      :verdict_ack(_) => Hub.acknowledge_verdict called
      :goodbye => Hub.leave called
      :out_of_range_report => false
    }
  }

  seat = @admit(key) else fail :no_session
  match message {
    :ack(ack) => {
      if ack.tick > @hub.world.tick { fail :wrong_time }
      edit session = @seats[seat].session else panic("an admitted seat has a session")
      session.acknowledged = max(session.acknowledged, ack.tick)
      @hub.acknowledge(seat, ack)
    }
    :report(report) => @hub.report(seat, report, overdue) catch rejection {
      match rejection {
        :off_road => fail :wrong_motion
        :wrong_time => fail :wrong_time
      }
    }
    :out_of_range_report => fail :wrong_motion
    :verdict_ack(number) => @hub.acknowledge_verdict(seat, number)
    :goodbye => @end_session(seat, "left")
  }
}

spec fn is_admitted(seat: Size) -> Bool {
  any Lobby.admit returned admitted { admitted == seat }
}

// Returns the seat whose session has this key, after starting that if it was only an invitation.
fn Lobby.admit(edit self, key: Key) -> Size? {
  claim never panics
  claim @changes_only_seats_with(old self, key)
  claim if (old @seats).any(seat => seat.session?.key == key) { identical(self, old self) }
  claim (result is none) == not (old @seats).any(seat => seat.has_key(key))
  claim if result is some(seat) {
    seat < @seats.size and (old @seats)[seat].has_key(key) and @seats[seat].session?.key == key
  }

  if @seats.find_where(each => each.session?.key == key) is some(seat) { return seat }

  for index, edit seat in @seats {
    at = seat.invitations.find_where(each => each.key == key) else continue
    seat.invitations.remove_range(0, at + 1)  // An older one mustn't replace this session.
    seat.session = Session { key, acknowledged: @hub.world.tick }
    @hub.join(index)
    Log.line("{seat.name} joined as car {@hub.world.car_of(index)}")
    return index
  }

  none
}

fn Lobby.end_session(edit self, seat: Size, reason: Literal) {
  require seat < @seats.size
  claim never panics
  claim @seats == (old @seats).with_item_at(seat, Seat { ..(old @seats)[seat], session: none })
  claim @hub.is_only_change(old @hub, seat)

  @seats[seat].session = none
  @hub.leave(seat)
  Log.line("{@seats[seat].name} {reason}")
}

// Runs one tick, and returns the datagrams to send.
pub fn Lobby.tick(edit self) -> List<Outgoing> {
  claim never panics except [next_number, contact.thousandths, driving.rounded]

  // A tick ends a session just when its own acknowledgments are too old.
  claim @seats.size == (old @seats).size
  claim every at, was in old @seats {
    @seats[at]
      == if was.has_timed_out(old @hub.world.tick) { Seat { ..was, session: none } } else { was }
  }

  // Each of the hub's updates goes to the address of its own seat's session, and nothing else is
  // sent.
  claim Hub.tick.calls.size == 1
  claim any Hub.tick returned outcome {
    result.size == outcome.updates.size and every at, update in outcome.updates {
      @seats.get(update.seat)?.session?.key is some(key)
        and result[at].to == key.peer
        and result[at].datagrams == wire.update(key.id, @hub.world.tick, update)
    }
  }

  for seat in 0..@seats.size {
    acknowledged = @seats[seat].session?.acknowledged else continue
    if @hub.world.tick - acknowledged >= timeout_ticks { @end_session(seat, "timed out") }
  }

  outcome = @hub.tick()
  for verdict in outcome.verdicts { log_verdict(verdict) }

  outcome.updates.map(update => {
    key = @seats[update.seat].session?.key else panic("only a seat with a session has a driver")
    Outgoing { to: key.peer, datagrams: wire.update(key.id, @hub.world.tick, update) }
  })
}

spec fn Seat.has_timed_out(self, now: Int) -> Bool {
  @session is some(session) and now - session.acknowledged >= timeout_ticks
}

fn log_verdict(verdict: Verdict) {
  Verdict { number, tick, contact } = verdict
  (first, second) = contact.cars
  speed = contact.closing_speed
  what: LogLine = "cars {first} and {second} at {speed} mm/s, striker {contact.striker}"
  Log.line("verdict {number} on tick {tick}: {what}")
}
