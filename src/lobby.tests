// These tests call the lobby itself, since a scenario's clients all have the same address.
import system { FakeEnv }
import ./hub { Ack }
import ./reports { Report }
import ./roads { car, crossroads }

const anns_token = "ann-0123456789abcdef"
const bos_token = "bo-0123456789abcdef"

with Env = FakeEnv { vars: Map.of_pairs([("TOKENS", "bo:{bos_token},ann:{anns_token}")]) }

fn open() -> Lobby {
  Lobby.new(config.tokens_from_env("TOKENS"), crossroads(), [0; 32])
}

fn at(address: [u8], port: u16 = 4000) -> Peer { net.fake_sender(address, port) }

// Returns the reason in the refusal, or none for a welcome.
fn Lobby.try_token(edit self, sender: Peer, token: Str) -> u8? {
  hello = Hello { road_digest: List.filled(32, u8(0)), token: token.bytes }
  reply = @handle(sender, :hello(7, hello)) else panic("a hello gets a reply")
  if reply[3] == 0x81 { none } else { reply[12] }
}

const wrong_token: u8 = 1

test "guesses lock nobody out" {
  var server = open()
  guesser = at([8, 8, 8, 8])
  for _ in 0..100 { expect server.try_token(guesser, "guess") == wrong_token }
  for _ in 0..100 { expect server.try_token(guesser, anns_token) is none }
  expect server.try_token(at([8, 8, 8, 9]), bos_token) is none
}

test "a token that's only nearly right is refused" {
  var server = open()
  token =
    each("", "ann", "ann:{anns_token}", "{anns_token} ", anns_token[1..], anns_token.upper_ascii())
  expect server.try_token(at([8, 8, 8, 8]), token) == wrong_token
}

type Who = ann | bo
type Place = home | elsewhere
type Nonce = first | second
type Saying = ack | report | goodbye

// `welcome` chooses any that has been given so far, so the key may be stale or someone else's.
type Step =
  | hello(who: Who, place: Place, nonce: Nonce)
  | say(welcome: u8, place: Place, saying: Saying)
  | wait
  | hello_flood(who: Who)

type Steps = List<Step> where it.size <= 24

data Welcome { who: Who, place: Place, nonce: u64, id: u64 }

// One seat, as PROTOCOL.md describes it. `parked_at` is in meters.
data ModelSeat {
  unused: List<Welcome> = [],
  session: Welcome? = none,
  quiet_ticks: Int = 0,
  parked_at: Int? = none,
}

fn Place.peer(self) -> Peer {
  at([10, 0, 0, 1], if self is :home { 4000 } else { 4001 })
}

fn Lobby.welcome(edit self, edit seat: ModelSeat, who: Who, place: Place, nonce: u64) -> Welcome {
  token = if who is :ann { anns_token } else { bos_token }
  hello = Hello { road_digest: List.filled(32, u8(0)), token: token.bytes }
  reply = @handle(place.peer(), :hello(nonce, hello)) else []
  expect reply.size == 30 and reply.be16(28) == u16(Int(who))

  welcome = Welcome { who, place, nonce, id: reply.be64(12) else 0 }
  if seat.unused.any(each => each.place == place and each.nonce == nonce) {
    expect seat.unused.has(welcome)
  } else {
    seat.unused = copy (seat.unused + [welcome]).last_items(8)
  }

  welcome
}

// Returns whether the seat takes a message with this key, which may start a session.
fn ModelSeat.takes(edit self, welcome: Welcome) -> Bool {
  if @session == welcome { return true }
  position = @unused.find(welcome) else return false
  self = ModelSeat { unused: @unused[position + 1..], session: welcome }
  true
}

fn ModelSeat.end(edit self) { self = ModelSeat { unused: @unused } }

test "sessions and cars agree with a plain model, whoever uses whose key" (steps: Steps) {
  var server = open(), model = [ModelSeat {}, ModelSeat {}], given = List<Welcome>()
  for who in Who.all {
    given.push(server.welcome(edit model[Int(who)], who, :home, 0))
  }

  for index, step in steps {
    now = server.hub.world.tick
    match step {
      :hello(who, place, nonce) => {
        given.push(server.welcome(edit model[Int(who)], who, place, u64(Int(nonce))))
      }
      :hello_flood(who) => for nonce in 0..7 {
        _ = server.welcome(edit model[Int(who)], who, :elsewhere, u64(100 * (index + 1) + nonce))
      }
      :say(choice, place, saying) => {
        welcome = given[Int(choice) % given.size]
        along = 10 * index
        message: Message = match saying {
          :ack => :ack(Ack { tick: now, cars: [] })
          :report => :report(Report { tick: now, motion: car(0, along) })
          :goodbye => :goodbye
        }

        reply = server.handle(place.peer(), :message(welcome.id, message))
        edit seat = model[Int(welcome.who)]
        if place == welcome.place and seat.takes(welcome) {
          expect reply is none
          match saying {
            :ack => seat.quiet_ticks = 0
            :report => seat.parked_at = along
            :goodbye => seat.end()
          }
        } else {
          expect reply?.last() == if saying is :goodbye { none } else { 3 }
        }
      }
      :wait => {}
    }

    for _ in 0..(if step is :wait { 74 } else { 1 }) {
      for edit seat in model {
        if seat.quiet_ticks == 150 { seat.end() }
        if seat.session is not none { seat.quiet_ticks += 1 }
      }

      sessions = model.filter_map(seat => seat.session).map(each => (each.place.peer(), each.id))
      for Outgoing { to, datagrams } in server.tick() {
        expect datagrams.all(each => sessions.has((to, each.be64(4) else 0)))
      }

      for number, seat in model {
        expect server.seats[number].session?.key.id == seat.session?.id
        expect server.hub.world.cars[number] == seat.parked_at.map(along => car(0, along))
      }
    }
  }
}
