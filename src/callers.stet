// Who may call: the site, which only posts, and the engineers and analysts, who only read.
import error
import settings
import server/auth
import server/config
import server/http { SignedIn }
import server/verbs { NoDatabase }

const reader_role = 0
const site_role = 1

pub type Tokens { site: config.Tokens, readers: config.Tokens }

pub fn tokens_from_env() -> Tokens {
  site = config.tokens_from_env("SITE_TOKENS")
  readers = config.tokens_from_env("READER_TOKENS")
  if readers.overlaps(site) {
    fail settings.invalid("READER_TOKENS", "has a token that's also in SITE_TOKENS")
  }

  Tokens { site, readers }
}

pub fn Tokens.sign_in(self, request: http.SignInRequest) -> auth.SignIn<Text> {
  if auth.verify_token(request.bearer(), @site) is some(proof) {
    return auth.by_proof(proof, site_role)
  }

  auth.by_proof(auth.verify_token(request.bearer(), @readers), reader_role)
}

pub check Site { pub caller: SignedIn<Text> }

pub Site is verbs.Caller<Text> {
  checks = ["site"]
  fn admit(take by: SignedIn<Text>, _given: (), edit _tx: NoDatabase) -> Site {
    if by.role != site_role { fail error.forbidden("only the site may post") }
    Site { caller: by }
  }
}

pub check Reader {}

pub Reader is verbs.Caller<Text> {
  checks = ["reader"]
  may_write = false
  fn admit(take by: SignedIn<Text>, _given: (), edit _tx: NoDatabase) -> Reader {
    if by.role != reader_role { fail error.forbidden("the site's token can't read") }
    Reader {}
  }
}
