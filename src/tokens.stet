// Reads the simulators' tokens from TOKENS.
must only panic explicitly

import json
import settings
import server/config
import ./units { max_seats }

// A shorter token could be guessed, and a longer one doesn't fit in a hello.
const min_size = 16
const max_size = 1156

pub fn from_env() -> config.Tokens {
  claim if succeeds { result.names().size <= max_seats }

  // The library has wider limits, and keeps only hashes, so the sizes are checked first.
  if settings.secret("TOKENS") is some(setting)
      and not sizes_in(setting.expose()).all(size => min_size <= size <= max_size) {
    fail config.invalid("TOKENS", "each token must be 16 to 1,156 bytes")
  }

  tokens = config.tokens_from_env("TOKENS")
  if tokens.names().size > max_seats {
    fail config.exit_error(2, "TOKENS can name at most {max_seats} simulators")
  }

  tokens
}

// The setting is `name:token` pairs, or a JSON object from tokens to names. What's neither is left
// for the library to refuse.
fn sizes_in(setting: Str) -> List<Size> {
  if not setting.trim_start().starts_with("\{") {
    return setting.split(',').filter_map(pair => pair.cut(':').1?.size)
  }

  names = json.decode<Map<Text, Text>>(setting) catch _ { return [] }
  names.map((token, _) => token.size)
}
