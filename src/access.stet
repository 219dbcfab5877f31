// Who may do what. Every request carries a token, so the server can't be used to flood a forged
// address with long replies.
import settings
import server/auth
import server/config

// A dispatcher may only ask, and a mapper may also change the map.
pub type Role = dispatcher | mapper

pub type Staff { mappers: config.Tokens, dispatchers: config.Tokens }

pub fn staff_from_settings() -> Staff {
  mappers = config.tokens_from_env("MAPPERS")
  dispatchers = if settings.has("DISPATCHERS") {
    config.tokens_from_env("DISPATCHERS")
  } else {
    config.empty_tokens()
  }

  if mappers.overlaps(dispatchers) { fail config.invalid("DISPATCHERS", "has a mapper's token") }
  Staff { mappers, dispatchers }
}

// Wrong tokens aren't counted by address. Anyone could forge a mapper's, and so lock them out.
pub fn Staff.role_of(self, token: Str) -> Role? {
  claim if result is some(role) {
    any auth.verify_token_text(text, list) returned some(_) {
      text == token and identical(list, if role is :mapper { @mappers } else { @dispatchers })
    }
  }

  if auth.verify_token_text(token, @mappers) is not none { return :mapper }
  if auth.verify_token_text(token, @dispatchers) is not none { return :dispatcher }
  none
}
