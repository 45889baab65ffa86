// Work takes no time in a scenario, so these tests keep a clock of their own.
import fake_net
import sim
import system { FakeEnv }
import server/config
import ./roads { crossroads }

const token = "ann-0123456789abcdef"

with fake_net, Env = FakeEnv { vars: Map.of_pairs([("TOKENS", "ann:{token}")]) }

// A socket that's never empty, until it closes after `length`. Each datagram takes `cost` to
// handle. `delays` has how long after its tick's time each update was sent.
type Flood { cost: Duration, length: Duration, spent: Duration = 0s, delays: List<Duration> = [] }

fn stranger() -> Peer { net.fake_sender([8, 8, 8, 8], 4000) }

// Each is a hello with a wrong token.
fn Flood.delivers(edit self, edit into: List<u8>) -> Bool {
  if @spent >= @length { return false }
  @spent += @cost
  into.extend(concat([['S', 'T', 1, 0x01], List.filled(60, u8('x'))]))
  true
}

Flood is Udp {
  forward listen, connect, connect_public, write, write_all, send, send_public, close

  fn receive(edit self, _s: Socket, edit into: List<u8>, _max_bytes: Int) -> Udp.receive {
    if @delivers(edit into) { :ok(into.size, stranger()) } else { :closed }
  }

  fn receive_now(edit self, _s: Socket, edit into: List<u8>, _max_bytes: Int) -> Udp.receive_now {
    if @delivers(edit into) { :ok(into.size, stranger()) } else { :closed }
  }

  fn reply(self, _s: Socket, _to: Peer, _bytes: [u8]) -> Udp.reply { :sent }

  fn reply_all(edit self, _s: Socket, _to: Peer, update: [u8], _sizes: [Int]) -> Udp.reply_all {
    tick = update.be64(12) else panic("an update has a tick")
    @delays.push(@spent - tick_duration * Int(tick))
    :sent
  }
}

Flood is Clock {
  forward now, monotonic_micros

  fn monotonic(self) -> MonotonicTime { Clock.monotonic() + @spent }
}

// How late the latest of a driver's heartbeats is, in half a second of flood.
fn worst_delay(cost: Duration) -> Duration {
  sim.set_max_delay(0ms)  // Or else each call of the fake would add to `cost`.
  var lobby = Lobby.new(config.tokens_from_env("TOKENS"), crossroads(), [0; 32])
  ann = net.fake_sender([10, 0, 0, 1], 4000)
  welcome = lobby.handle(ann, :hello(1, wire.Hello {
    road_digest: List.filled(32, u8(0)),
    token: token.bytes,
  }))

  session = welcome?.be64(12) else panic("a welcome has the session")
  expect lobby.handle(ann, :message(session, :ack(hub.Ack { tick: 0, cars: [] }))) is none

  var flood = Flood { cost, length: 500ms }
  socket = net.listen_udp("127.0.0.1", 8090)
  with Udp, Clock = edit flood { expect run(socket, edit lobby) fails :socket_failed }
  expect flood.delays.size == 3
  flood.delays.max() else panic("there are three")
}

test "a stranger who keeps the socket full doesn't slow the traffic" {
  expect worst_delay(10us) < tick_duration
}

type Microseconds = Int where 10 <= it <= 5000

test "no tick is held up until the next is due, whatever a flood's datagrams cost" (
  cost: Microseconds,
) {
  expect worst_delay(1us * cost) < tick_duration
}
