// Whoever runs the server can keep strangers out, by setting a code that's needed to join.
import error
import settings
import sha256
import server/account
import server/http { Request }

const min_chars = 16

// Only the code's hash is kept. With none, anyone may join.
pub type JoinCode { hash: [u8; 32]? }

pub fn from_settings() -> JoinCode {
  // To `settings`, a variable that's empty isn't set, which here would let everyone in.
  if not Env.names().has("JOIN_CODE") { return JoinCode { hash: none } }
  if settings.secret("JOIN_CODE") is some(code) and "{code.expose()}".char_count() >= min_chars {
    return JoinCode { hash: sha256.sha256(code.expose()) }
  }

  fail settings.invalid("JOIN_CODE", "must have at least {min_chars} characters")
}

// Fails with 403 unless the request's sender may join.
pub fn JoinCode.check(self, request: Request) {
  claim if succeeds and @hash is some(right) {
    any account.text_if_sent(asked, _) returned given {
      identical(asked, request) and given is some(text) and sha256.sha256(text) == right
    }
  }

  hash = @hash else return

  // A code that can't be read as text is as wrong as any other.
  sent = account.text_if_sent(request, "code") catch error.Error { status: 400 | 415, .. } { none }
  if sent is some(code) and sha256.constant_time_eq(sha256.sha256(code), hash) { return }
  fail error.forbidden("You need the right code to join.", code: "wrong_code")
}
