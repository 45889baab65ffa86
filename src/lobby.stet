// Decides which simulator a datagram is from, and what it's told in reply.
import server/auth
import server/config
import ./wire { Hello, Request }

// Each name in the tokens has a seat, and they're numbered in the order of the names.
pub type Lobby { tokens: config.Tokens, names: List<Text>, road_digest: [u8; 32] }

pub fn Lobby.new(take tokens: config.Tokens, road_digest: [u8; 32]) -> Lobby {
  names = tokens.names().sorted()
  Lobby { tokens, names, road_digest }
}

// Returns the datagram to send back, if there is one.
pub fn Lobby.handle(self, request: Request) -> List<u8>? {
  match request {
    :hello(hello) => @greet(hello)
  }
}

fn Lobby.greet(self, hello: Hello) -> List<u8> {
  owner =
    auth.verify_token_text(hello.token, @tokens) else return wire.refusal(hello.nonce, :wrong_token)

  // With another road, the simulator's predictions wouldn't be the ones that the server runs.
  if hello.road_digest != @road_digest { return wire.refusal(hello.nonce, :wrong_road) }

  seat = @names.find(owner.subject) else panic("every token's name has a seat")
  wire.welcome(hello.nonce, u16(seat))
}
