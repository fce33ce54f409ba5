// Reads the loaders' tokens from the setting LOADERS.
import json
import settings
import server/config

const min_token_size = 16

// The library only warns of a short token, and keeps just its hash. So they're measured first.
pub fn from_env() -> config.Tokens {
  if settings.secret("LOADERS") is some(loaders)
      and token_sizes(loaders.expose()).any(size => size < min_token_size) {
    fail config.invalid("LOADERS", "each token has to be at least {min_token_size} bytes")
  }

  config.tokens_from_env("LOADERS")
}

// The setting is either `name:token` pairs, or a JSON object that maps each token to a name.
fn token_sizes(loaders: Str) -> List<Size> {
  if not loaders.trim_start().starts_with("\{") {
    return loaders.split(',').filter_map(pair => pair.cut(':').1?.size)
  }

  // The parser's own message could quote a token.
  json.parse(loaders).root().entries().map(member => member.name.size) catch _ {
    fail config.invalid("LOADERS", "its JSON has to be an object with each token once")
  }
}
