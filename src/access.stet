// Who may do what. A handler's first parameter is one of the callers here.
import error
import server/auth
import server/config
import server/http { SignedIn }
import server/verbs

// The server library ranks roles by number, but none of these includes another.
pub const feed_role = 1

pub type Tokens { feeds: config.Tokens }

pub fn Tokens.from_env() -> Tokens { Tokens { feeds: config.tokens_from_env("FEED_TOKENS") } }

pub fn Tokens.sign_in(self, request: http.SignInRequest) -> auth.SignIn<Text> {
  auth.by_proof(auth.verify_token(request.bearer(), @feeds), feed_role)
}

pub check Feed { pub caller: SignedIn<Text> }

pub Feed is verbs.Caller<Text> {
  checks = ["feed"]
  fn admit(take by: SignedIn<Text>, _given: (), edit _tx: verbs.NoDatabase) -> Feed {
    if by.role != feed_role { fail error.forbidden() }
    Feed { caller: by }
  }
}
