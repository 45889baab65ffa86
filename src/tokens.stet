// Reads the simulators' tokens from TOKENS.
must only panic explicitly

import json
import settings
import server/config

// A shorter token could be guessed, and a longer one doesn't fit in a hello.
const min_size = 16
const max_size = 1156

pub fn read_tokens() -> config.Tokens {
  // The library has wider limits, and keeps only hashes, so the sizes are checked first.
  if settings.secret("TOKENS") is some(setting)
      and not sizes_in(setting.expose()).all(size => min_size <= size <= max_size) {
    fail config.invalid("TOKENS", "each token must be 16 to 1,156 bytes")
  }

  config.tokens_from_env("TOKENS")
}

// The setting is `name:token` pairs, or a JSON object from tokens to names. What's neither is left
// for the library to refuse.
fn sizes_in(setting: Str) -> List<Size> {
  if not setting.trim_start().starts_with("\{") {
    return setting.split(',').filter_map(pair => pair.cut(':').1?.size)
  }

  names = json.decode<Map<Text, Text>>(setting) catch _ { return [] }
  names.map((token, _) => token.size)
}
