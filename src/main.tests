// These tests run the real main on a simulated network and clock. They spell out each datagram
// from PROTOCOL.md, and use none of the server's code for it.
import json
import sha256
import tasks
import server/scenarios {
  checkpoint, main_host, send_sigterm, start_command, udp_connect_to, write_bytes,
}
import ./roads { Lane, along_x }

with scenarios

const straight_road = `{"lanes":[{"points_mm":[[0,0],[5000000,0]]}]}`

fn token_of(name: Str) -> Text { "{name}-0123456789abcdef" }

fn with_server(road_file: Str = straight_road, scenario: fn()) {
  with_tokens("bo:{token_of("bo")},ann:{token_of("ann")}", road_file, scenario)
}

fn with_tokens(tokens: Str, road_file: Str = straight_road, scenario: fn()) {
  settings = ["--listen", "127.0.0.1:8090", "--road", "road.json", "TOKENS={tokens}"]
  scenarios.run(main, settings: settings, files: [("road.json", road_file)], () => {
    for client in ["ann", "bo", "stranger"] { udp_connect_to(client, 8090) }
    scenario()
  })
}

// Sends a datagram, unless it's empty, and returns the next one that arrives within the limit.
fn send(client: Str, bytes: [u8], limit: Duration = 100ms) -> List<u8> {
  write_bytes(client, bytes, limit).bytes()
}

fn datagram(kind: u8, id: u64, body: [u8]) -> List<u8> {
  concat([['S', 'T', 1, kind], id.be_bytes(), body])
}

fn hello(nonce: u64, token: [u8], road_file: Str = straight_road) -> List<u8> {
  datagram(0x01, nonce, concat([sha256.sha256(road_file), token]))
}

// `tick` is the newest that the server has told it.
data Client { name: Text, session: u64, tick: u64, car: u16 }

// Gets an invitation for the seat, but doesn't use it yet.
fn greet(name: Str, seat: Str, nonce: u64, road_file: Str = straight_road) -> Client {
  reply = send(name, hello(nonce, token_of(seat), road_file))
  expect reply.size == 30 and reply.starts_with(datagram(0x81, nonce, []))
  Client {
    name,
    session: reply.be64(12) else 0,
    tick: reply.be64(20) else 0,
    car: reply.be16(28) else 0,
  }
}

fn join(name: Str) -> Client {
  var client = greet(name, name, 1)
  expect client.exchange(client.ack()) == [0]
  client
}

fn Client.ack(self, cars: [u16] = []) -> List<u8> {
  listed = cars.flat_map(car => copy car.be_bytes()[..])
  datagram(0x02, @session, concat([@tick.be_bytes(), [u8(cars.size)], listed]))
}

// A car in lane 0, in meters and seconds.
fn motion(along: Int, speed: Int = 0) -> List<u8> {
  var bytes: List<u8> = [0, 0]
  bytes.put_be64(u64(along * 1_000_000))
  for field in [0, speed, 0] { bytes.put_be32(u32.wrap(field * 1_000_000)) }
  bytes
}

fn Client.report(self, body: [u8]) -> List<u8> {
  datagram(0x03, @session, concat([@tick.be_bytes(), body]))
}

// Sends a datagram without waiting for a reply.
fn Client.tell(self, bytes: [u8]) { _ = send(@name, bytes, 0s) }

// Reads past any heartbeats to the next update that has corrections, and acknowledges none of it.
fn Client.next_corrections(edit self) -> List<u8> {
  for _ in 0..10 {
    body = @exchange([])
    if body != [0] { return body }
  }

  []
}

fn Client.goodbye(self) -> List<u8> { datagram(0x04, @session, []) }

fn Client.refusal(self, reason: u8) -> List<u8> { datagram(0x82, @session, [reason]) }

// Sends a datagram, unless it's empty, and returns what follows the tick in the next update.
fn Client.exchange(edit self, bytes: [u8]) -> List<u8> {
  update = send(@name, bytes, 1s)
  expect update.starts_with(datagram(0x83, @session, []))
  @tick = update.be64(12) else panic("an update has a tick")
  copy update[20..]
}

// Sends a datagram, and returns the first reply that isn't an update.
fn Client.ask(self, bytes: [u8]) -> List<u8> {
  var reply = send(@name, bytes)
  while reply.get(3) == 0x83 { reply = send(@name, []) }
  reply
}

test "each token is welcomed to its own car" {
  with_server(() => {
    expect greet("ann", "ann", 7).car == 0
    expect greet("bo", "bo", 7).car == 1
  })
}

test "a repeated hello gets the same session, and nothing more is sent until that's used" {
  with_server(() => {
    expect greet("ann", "ann", 7).session == greet("ann", "ann", 7).session
    expect send("ann", [], 1s).is_empty()
  })
}

test "a session gets five heartbeats a second, for as long as it acknowledges them" {
  with_server(() => {
    var ann = join("ann")
    since = checkpoint()
    for _ in 0..25 {
      before = ann.tick
      expect ann.exchange(ann.ack()) == [0] and ann.tick == before + 10
    }

    expect checkpoint().at - since.at == 5000
  })
}

test "a session ends after three seconds, if all it sends is old acknowledgments" {
  with_server(() => {
    var ann = join("ann")
    old_ack = ann.ack()
    for _ in 0..15 { _ = ann.exchange(old_ack) }
    expect send("ann", [], 1s).is_empty()
    expect ann.ask(ann.ack()) == ann.refusal(3)
  })
}

test "an acknowledgment of a tick that hasn't come is refused" {
  with_server(() => {
    ann = join("ann")
    expect ann.ask(Client { ..ann, tick: 1000 }.ack()) == ann.refusal(4)
  })
}

test "a late datagram doesn't bring back a session that has ended" {
  with_server(() => {
    ann = join("ann")
    expect send("ann", ann.goodbye(), 1s).is_empty()
    expect ann.ask(ann.ack()) == ann.refusal(3)
  })
}

test "a late hello doesn't end a session, or spoil a newer invitation" {
  with_server(() => {
    var ann = greet("ann", "ann", 2)
    _ = greet("stranger", "ann", 1)
    _ = ann.exchange(ann.ack())
    _ = greet("stranger", "ann", 1)
    for _ in 0..3 { _ = ann.exchange(ann.ack()) }
  })
}

test "a simulator that restarts takes over its seat, and its earlier runs can't take it back" {
  with_server(() => {
    first = join("ann")
    second = greet("bo", "ann", 2)
    var third = greet("stranger", "ann", 3)
    _ = third.exchange(third.ack())
    expect first.ask(first.goodbye()).is_empty()
    expect first.ask(first.ack()) == first.refusal(3)
    expect second.ask(second.ack()) == second.refusal(3)
    _ = third.exchange(third.ack())
  })
}

test "a session can't be used from another address" {
  with_server(() => {
    var ann = join("ann")
    expect send("stranger", ann.ack()) == ann.refusal(3)
    expect send("stranger", ann.goodbye()).is_empty()
    for _ in 0..3 { _ = ann.exchange(ann.ack()) }
  })
}

test "a driver's car is shown to the others, until the driver leaves" {
  with_server(() => {
    var ann = join("ann"), bo = join("bo")
    bo.tell(bo.report(motion(70)))
    expect ann.next_corrections() == concat([[1, 0, 1, 1], motion(70)])
    expect ann.exchange(ann.ack([1])) == [0]

    bo.tell(bo.goodbye())
    expect ann.next_corrections() == [1, 0, 1, 0]
  })
}

test "a late report doesn't move a car back" {
  with_server(() => {
    var ann = join("ann"), bo = join("bo")
    late = bo.report(motion(60))
    bo.tell(Client { ..bo, tick: bo.tick + 1 }.report(motion(70)))
    expect ann.next_corrections() == concat([[1, 0, 1, 1], motion(70)])
    ann.tell(ann.ack([1]))

    bo.tell(late)
    expect ann.next_corrections().is_empty()
  })
}

test "a report that can't be true is refused, and so is one from another address" {
  with_server(() => {
    var ann = join("ann"), bo = join("bo")
    expect bo.ask(bo.report(motion(5001))) == bo.refusal(5)
    expect bo.ask(bo.report(motion(70, 121))) == bo.refusal(5)
    expect bo.ask(Client { ..bo, tick: 1000 }.report(motion(70))) == bo.refusal(4)
    expect send("stranger", bo.report(motion(70))) == bo.refusal(3)
    expect ann.next_corrections().is_empty()
  })
}

test "drivers who report at once get the same verdict, until they acknowledge it" {
  with_server(() => {
    drivers = [join("ann"), join("bo")]
    verdicts = simulate(only: [], () => tasks.map_index(2, seat => {
      driver = drivers[seat]
      driver.ask(driver.report(if seat == 0 { motion(100, 20) } else { motion(110) }))
    }))

    for seat, driver in drivers {
      expect verdicts[seat].starts_with(datagram(0x84, driver.session, u64(1).be_bytes()))
    }

    expect verdicts[0][12..] == verdicts[1][12..]
    place_and_speed = concat([u32(107_750).be_bytes(), [0, 0, 0, 0], u32(20_000).be_bytes()])
    expect verdicts[0][28..] == concat([[0, 0, 0, 1, 1], place_and_speed])

    // The copies that were already on their way are read first.
    bo = drivers[1]
    bo.tell(datagram(0x05, bo.session, u64(1).be_bytes()))
    expect List.filled_by(20, _ => send("bo", []).get(3))[5..].all(kind => kind == 0x83)
  })
}

test "a verdict is still sent to one driver, whoever else acknowledges it" {
  with_server(() => {
    (ann, bo) = (join("ann"), join("bo"))
    ann.tell(ann.report(motion(100)))
    verdict = bo.ask(bo.report(motion(103)))
    expect verdict.starts_with(datagram(0x84, bo.session, u64(1).be_bytes()))

    ann.tell(datagram(0x05, ann.session, u64(1).be_bytes()))
    ann.tell(datagram(0x05, bo.session, u64(1).be_bytes()))
    bo.tell(datagram(0x05, bo.session, u64(2).be_bytes()))
    expect List.filled_by(40, _ => send("bo", [])).count(each => each == verdict) == 20
  })
}

test "the log has each verdict, and names a driver who has timed out" {
  with_server(() => {
    since = checkpoint()
    var ann = join("ann")
    bo = join("bo")
    while ann.tick < 18 { _ = ann.exchange([]) }
    ann.tell(Client { ..ann, tick: 28 }.report(motion(100, 20)))
    _ = bo.ask(Client { ..bo, tick: 28 }.report(motion(110)))
    expect since.was_logged("verdict 1 on tick 42: cars 0 and 1 at 20000 mm/s, striker first")
    expect not since.was_logged("timed out")

    _ = tasks.sleep(4s)
    expect since.was_logged(`"bo" timed out`)
  })
}

test "all of a tick's corrections are sent on that tick, however many datagrams they take" {
  busy_road = `{"lanes":[{"points_mm":[[0,0],[5000000,0]],"cars":200}]}`
  with_server(busy_road, () => {
    ann = greet("ann", "ann", 1, busy_road)
    updates = [send("ann", ann.ack())] + List.filled_by(4, _ => send("ann", []))
    expect updates.all(each => each[..20] == updates[0][..20])

    cars = updates.flat_map(each => each[21..].chunks(25).map(bytes => Int(bytes.be16(0) else 0)))
    expect cars.sorted() == List.filled_by(200, car => car)
  })
}

test "a short stall is made up for, and after a long one the traffic goes on from where it was" {
  (stall, ticks) = each((900ms, 100), (1500ms, 26))
  with_server(() => {
    since = checkpoint()
    before = greet("ann", "ann", 1).tick
    main_host().pause(stall)

    // The second hello is sent two seconds after the first.
    _ = tasks.sleep(2s - Duration.from_ms(checkpoint().at - since.at))
    expect greet("ann", "ann", 1).tick - before == u64(ticks)
    expect since.was_logged("behind") == (stall > 1s)
  })
}

test "what arrived during a stall is heard before the ticks are made up" {
  with_server(() => {
    before = greet("ann", "ann", 1).tick
    main_host().pause(900ms)
    _ = tasks.sleep(400ms)
    welcome = send("bo", hello(1, token_of("bo")), 1s)

    // The stall began 50 ms after Ann's hello, and one tick was already being waited for.
    expect welcome.be64(20) is some(tick) and tick - before <= 4
  })
}

// Returns all that it's sent, up to the first update from this tick or a later one.
fn Client.read_up_to(self, tick: u64) -> List<List<u8>> {
  var arrived = List<List<u8>>()
  loop {
    each = send(@name, [], 1s)
    expect not each.is_empty()
    arrived.push(each)
    if each[3] == 0x83 and (each.be64(12) else 0) >= tick { return arrived }
  }
}

test "a driver who stops short of a car during a stall isn't ruled to have hit it" {
  with_server(() => {
    (ann, bo) = (join("ann"), join("bo"))
    ann.tell(ann.report(motion(150)))
    bo.tell(bo.report(motion(100, 50)))
    main_host().pause(900ms)
    _ = tasks.sleep(600ms)
    bo.tell(Client { ..bo, tick: bo.tick + 35 }.report(motion(135)))
    expect ann.read_up_to(bo.tick + 60).all(each => each[3] != 0x84)
  })
}

type ShortStall = Int where 0 <= it <= 1000

test "every report that's sent on time is used, if a stall is made up for" (stall_ms: ShortStall) {
  with_server(() => {
    (ann, bo) = (join("ann"), join("bo"))
    joined = checkpoint().at
    main_host().pause(Duration.from_ms(stall_ms))

    // Bo keeps time as PROTOCOL.md says, and is somewhere new in each report.
    places = List.filled_by(16, at => 100 + 10 * at)
    for place in places {
      tick = bo.tick + u64((checkpoint().at - joined) / 20)
      bo.tell(Client { ..bo, tick }.report(motion(place)))
    }

    var shown =
      ann.read_up_to(bo.tick + 65).filter_map(each => Int((try each.be64(26)) / 1_000_000))
    shown.dedup()
    expect shown == places
  })
}

test "a report is refused if it's for a tick that a long stall has put off" {
  with_server(() => {
    bo = join("bo")
    main_host().pause(1500ms)
    _ = tasks.sleep(600ms)
    bo.tell(Client { ..bo, tick: bo.tick + 30 }.report(motion(70)))
    expect bo.read_up_to(bo.tick + 20).has(bo.refusal(4))
  })
}

test "no token or session is logged" {
  with_server(() => {
    since = checkpoint()
    ann = join("ann")
    _ = send("stranger", hello(7, token_of("mistyped")))
    _ = send("stranger", hello(7, token_of("bo"), "another road"))
    _ = send("stranger", ann.ack())
    _ = send("ann", ann.goodbye(), 1s)

    expect since.was_logged("joined") and since.was_logged("left")
    for secret in ["0123456789abcdef", "{ann.session}", ann.session.hex(16)] {
      expect not since.was_logged(secret) and not since.output().contains(secret)
    }
  })
}

// `secrets` are the tokens that are in the setting.
fn expect_refused_at_start(tokens: Str, secrets: [Text]) {
  files = [("road.json", straight_road.bytes)]
  scenarios.run(main, autostart: false, settings: ["TOKENS={tokens}"], files: files, () => {
    server = start_command("--listen 127.0.0.1:8090 --road road.json")
    expect server.wait_for_exit(1s) == 2 and server.stdout().is_empty()
    expect server.stderr().contains("16 to 1,156 bytes")
    expect secrets.all(each => not server.stderr().contains(each))
  })
}

fn expect_can_join(tokens: Str, secrets: [Text]) {
  with_tokens(tokens, () => {
    for nonce, token in secrets {
      welcome = send("ann", hello(u64(nonce), token))
      expect welcome.starts_with(datagram(0x81, u64(nonce), []))
    }
  })
}

test "a token of 15 bytes, or of 1,157, stops the server before it listens" {
  (good, bad) = (token_of("ann"), "Q".repeat(each(15, 1157)))
  expect_refused_at_start("ann:{good},bo:{bad}", [good, bad])
}

test "simulators with tokens of 16 and 1,156 bytes can join" {
  (shortest, longest) = ("Q".repeat(16), "Z".repeat(1156))
  expect_can_join("ann:{shortest},bo:{longest}", [shortest, longest])
}

table Length | bytes: Int {
  tiny       | 4
  just_short | 15
  shortest   | 16
  longest    | 1156
  just_long  | 1157
  huge       | 20_000
}

// These are where a token's bytes could be counted wrongly.
table Spelling | start: Str {
  plain        | "Q"
  colon        | "Q:"
  accent       | "é"
  escaped      | "\\"
}

// A name can have several tokens.
data Listed { is_anns: Bool, length: Length, spelling: Spelling }
type Listing = List<Listed> where 1 <= it.size <= 3

test "the server starts only if every token is hard to guess, and then each can join" (
  listing: Listing,
  is_json: Bool,
) {
  var names = Map<Text, Text>()
  for at, Listed { is_anns, length, spelling } in listing {
    start = "{spelling.start}{at}"
    names[start + "Z".repeat(length.bytes - start.size)] = if is_anns { "ann" } else { "bo" }
  }

  tokens = if is_json {
    json.encode(names)
  } else {
    names.map((token, name) => "{name}:{token}").join(",")
  }

  if names.all((token, _) => token.size >= 16 and hello(0, token).size <= 1200) {
    expect_can_join(tokens, names.keys())
  } else {
    expect_refused_at_start(tokens, names.keys())
  }
}

const pass_road: [u8] = embed "../test/roads/pass.json"

fn changed_pass_road(changes: [(Str, Str)]) -> Text {
  var file = pass_road.utf8_lossy()
  for (from, to) in changes {
    expect file.contains(from)
    file = file.replace(from, to)
  }

  file
}

// The server has to refuse the road before it listens. Returns what it says.
fn road_error(file: [u8]) -> Text {
  (settings, files) = (["TOKENS=ann:{token_of("ann")}"], [("road.json", file)])
  var said = ""
  scenarios.run(main, autostart: false, settings: settings, files: files, () => {
    server = start_command("--listen 127.0.0.1:8090 --road road.json")
    expect server.wait_for_exit(1s) == 2 and server.stdout().is_empty()
    said = server.stderr().trim()
  })

  said
}

test "a bad left stops the server before it listens, and the lane is named" {
  (file, lane) = each(
    (changed_pass_road([(`"left": 1`, `"left": 0`)]), 0),
    (changed_pass_road([(`"left": 1`, `"left": 3`)]), 0),
    (changed_pass_road([(`"left": 1`, `"left": 9`)]), 0),
    (changed_pass_road([(`"left": 1, `, ""), (`"next": [3]`, `"next": [3], "left": 0`)]), 1),
    (changed_pass_road([("[4000000, 3500]]", `[4000000, 3500]], "junction": 0`)]), 3),
    (changed_pass_road([("[4000000, 3500]", "[2200000, 3500], [4000000, 3500]")]), 3),
    (changed_pass_road([("3500", "5100")]), 0),
    (changed_pass_road([("3500", "2400")]), 0),
  )
  expect road_error(file).contains("lane {lane} ")
}

test "the error for a gap between lanes reads as a sentence" {
  expect road_error(changed_pass_road([(`"next": [2]`, `"next": [3]`)]))
    .ends_with("lane 0 leads to a lane that doesn't begin where it ends")
}

const bend: [u8] = embed "../test/roads/refused/bend.json"
const bend_joint: [u8] = embed "../test/roads/refused/bend-joint.json"

test "a bend at which cars side by side could touch is refused, with both lanes and the remedy" {
  (file, lanes) = each((bend, "lane 0 and lane 1"), (bend_joint, "lane 0 and lane 3"))
  expect road_error(file).ends_with(
    "cars in {lanes} could touch, so draw the bend with more points or the lanes further apart"
  )
}

const flyover: [u8] = embed "../test/roads/refused/flyover.json"

fn expect_accepted(file: Str) {
  with_server(file, () => { _ = greet("ann", "ann", 1, file) })
}

test "lanes side by side are refused if they loop round and cross, but not if they stop short" {
  expect road_error(flyover).contains("cars in lane 0 and lane 1 could touch")
  expect_accepted(flyover.utf8_lossy().replace("-100000]]", "50000]]"))
}

fn short_lanes(count: Int) -> Text {
  roads.file(List.filled(count, Lane { points_mm: along_x(0, 10_000) }))
}

test "a road may have 65,536 lanes, and no more" {
  expect_accepted(short_lanes(65_536))
  expect road_error(short_lanes(65_537)).ends_with("there must be from 1 to 65,536 lanes")
}

test "a missing road file stops the server before it listens, and the file is named" {
  scenarios.run(main, autostart: false, settings: ["TOKENS=ann:{token_of("ann")}"], () => {
    server = start_command("--listen 127.0.0.1:8090 --road nowhere.json")
    expect server.wait_for_exit(1s) == 2 and server.stdout().is_empty()
    expect server.stderr().contains("nowhere.json")
  })
}

test "a server whose port is in use exits with 1, and doesn't say that it's listening" {
  with_server(() => {
    other = start_command("--listen 127.0.0.1:8090 --road road.json")
    expect other.wait_for_exit(1s) == 1 and other.stdout().is_empty()
  })
}

test "the server starts with lanes that are 2.5 m or 5 m apart" {
  file = changed_pass_road([("3500", each("2500", "5000"))])
  with_server(file, () => { expect greet("ann", "ann", 1, file).car == 1 })
}

test "a wrong token is refused" {
  with_server(() => {
    expect send("stranger", hello(7, "guess")) == datagram(0x82, 7, [1])
  })
}

test "100 wrong tokens from one address are all refused as wrong, and lock nobody out" {
  with_server(() => {
    for nonce in 0..100 {
      expect send("ann", hello(u64(nonce), nonce.zero_pad(8))) == datagram(0x82, u64(nonce), [1])
    }

    _ = join("ann")
  })
}

test "a wrong token is refused as wrong, whatever its bytes and its length" (byte: u8) {
  with_server(() => {
    for size in [0, 1, 15, 16, 1156, 1157, 9000] {
      expect send("ann", hello(7, List.filled(size, byte))) == datagram(0x82, 7, [1])
    }
  })
}

test "a simulator with another road is refused" {
  with_server(() => {
    expect send("ann", hello(7, token_of("ann"), "another")) == datagram(0x82, 7, [2])
  })
}

test "a datagram that isn't a request gets no reply" {
  with_server(() => {
    expect send("stranger", "GET / HTTP/1.1\r\n").is_empty()
    expect send("stranger", datagram(0x82, 7, [1])).is_empty()
    expect send("stranger", hello(7, "")[..43]).is_empty()
  })
}

test "a shutdown is prompt" {
  with_server(() => {
    since = checkpoint()
    send_sigterm()
    expect since.exit_codes() == [0] and checkpoint().at - since.at < 1000
  })
}
