// These tests run the real main on a simulated network and clock. They spell out each datagram
// from PROTOCOL.md, and use none of the server's code for it.
import sha256
import server/scenarios { checkpoint, send_sigterm, udp_connect_to, write_bytes }

with scenarios

const straight_road = `{"lanes":[{"points_mm":[[0,0],[5000000,0]]}]}`

fn token_of(name: Str) -> Text { "{name}-0123456789abcdef" }

fn with_server(scenario: fn()) {
  tokens = "TOKENS=bo:{token_of("bo")},ann:{token_of("ann")}"
  settings = ["--listen", "127.0.0.1:8090", "--road", "road.json", tokens]
  scenarios.run(main, settings: settings, files: [("road.json", straight_road)], () => {
    for client in ["ann", "bo", "stranger"] { udp_connect_to(client, 8090) }
    scenario()
  })
}

// Sends a datagram, unless it's empty, and returns the next one that arrives within the limit.
fn send(client: Str, bytes: [u8], limit: Duration = 100ms) -> List<u8> {
  write_bytes(client, bytes, limit).bytes()
}

fn datagram(kind: u8, id: u64, body: [u8]) -> List<u8> {
  concat([['S', 'T', 1, kind], id.be_bytes(), body])
}

fn hello(nonce: u64, token: Str, road_file: Str = straight_road) -> List<u8> {
  datagram(0x01, nonce, concat([sha256.sha256(road_file), token]))
}

test "each token is welcomed to its own car" {
  with_server(() => {
    expect send("ann", hello(7, token_of("ann"))) == datagram(0x81, 7, [0, 0])
    expect send("bo", hello(8, token_of("bo"))) == datagram(0x81, 8, [0, 1])
  })
}

test "a wrong token is refused" {
  with_server(() => {
    expect send("stranger", hello(7, "guess")) == datagram(0x82, 7, [1])
  })
}

test "a simulator with another road is refused" {
  with_server(() => {
    expect send("ann", hello(7, token_of("ann"), "another")) == datagram(0x82, 7, [2])
  })
}

test "a datagram that isn't a request gets no reply" {
  with_server(() => {
    expect send("stranger", "GET / HTTP/1.1\r\n").is_empty()
    expect send("stranger", datagram(0x82, 7, [1])).is_empty()
    expect send("stranger", hello(7, "")[..43]).is_empty()
  })
}

test "a shutdown is prompt" {
  with_server(() => {
    since = checkpoint()
    send_sigterm()
    expect since.exit_codes() == [0] and checkpoint().at - since.at < 1000
  })
}
