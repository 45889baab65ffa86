// These tests call the lobby itself, since a scenario's clients all have the same address.
import system { FakeEnv }
import tasks
import ./roads { car, crossroads }

const anns_token = "ann-0123456789abcdef"
const bos_token = "short"

with Env = FakeEnv { vars: Map.of_pairs([("TOKENS", "bo:{bos_token},ann:{anns_token}")]) }

fn open() -> Lobby {
  Lobby.new(config.tokens_from_env("TOKENS"), crossroads(), [0; 32])
}

fn at(address: [u8], port: u16 = 4000) -> Peer { net.fake_sender(address, port) }

// Returns the reason in the refusal, or none for a welcome.
fn Lobby.try_token(edit self, sender: Peer, token: Str) -> u8? {
  hello = Hello { road_digest: List.filled(32, u8(0)), token }
  reply = @handle(sender, :hello(7, hello)) else panic("a hello gets a reply")
  if reply[3] == 0x81 { none } else { reply[12] }
}

const wrong_token: u8 = 1
const try_later: u8 = 6

test "an address gets 30 wrong guesses at a short token, and then one every two seconds" {
  address: List<u8> = each([8, 8, 8, 8], [192, 168, 0, 9], [127, 0, 0, 1])
  var server = open()
  for port in 0..30 {
    expect server.try_token(at(address, u16(4000 + port)), "guess") == wrong_token
  }

  expect server.try_token(at(address), "guess") == try_later

  // It can't tell a right guess from a wrong one.
  expect server.try_token(at(address), bos_token) == try_later

  _ = tasks.sleep(2s)
  expect server.try_token(at(address), "guess") == wrong_token
  expect server.try_token(at(address), "guess") == try_later

  _ = tasks.sleep(2s)
  expect server.try_token(at(address), bos_token) is none
}

test "guesses lock out no other address, and no token of 16 bytes or more" {
  var server = open()
  guesser = at([8, 8, 8, 8])
  for _ in 0..100 { _ = server.try_token(guesser, "guess") }
  expect server.try_token(at([8, 8, 8, 9]), bos_token) is none
  expect server.try_token(guesser, anns_token) is none
  expect server.try_token(guesser, "x".repeat(15)) == try_later
  expect server.try_token(guesser, "x".repeat(16)) == wrong_token
}

test "a right token isn't counted as a guess" {
  var server = open()
  for _ in 0..100 { expect server.try_token(at([8, 8, 8, 8]), bos_token) is none }
}

test "a token that's only nearly right is refused" {
  var server = open()
  token =
    each("", "ann", "ann:{anns_token}", "{anns_token} ", anns_token[1..], anns_token.upper_ascii())
  expect server.try_token(at([8, 8, 8, 8]), token) == wrong_token
}
