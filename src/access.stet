// Who may do what. A handler's first parameter is one of the callers here.
import error
import settings
import server/auth
import server/config
import server/http { SignedIn }
import server/verbs

// The server library ranks roles by number, but none of these includes another.
pub const feed_role = 1
pub const clerk_role = 2
pub const supervisor_role = 3

pub type Tokens { feeds: config.Tokens, clerks: config.Tokens, supervisors: config.Tokens }

pub fn Tokens.from_env() -> Tokens {
  feeds = config.tokens_from_env("FEED_TOKENS")
  clerks = config.tokens_from_env("CLERK_TOKENS")
  supervisors = config.tokens_from_env("SUPERVISOR_TOKENS")
  if clash(clerks, feeds) {
    fail settings.invalid("CLERK_TOKENS", "shares a name or a token with FEED_TOKENS")
  }

  if clash(supervisors, feeds) or clash(supervisors, clerks) {
    fail settings.invalid("SUPERVISOR_TOKENS", "shares a name or a token with another list")
  }

  Tokens { feeds, clerks, supervisors }
}

// A shared token would have two roles. A shared name would be one caller to the library, so one
// role could be sent the reply that was stored for the other's idempotency key.
fn clash(one: config.Tokens, other: config.Tokens) -> Bool {
  one.overlaps(other) or one.names().any(name => other.has(name))
}

pub fn Tokens.sign_in(self, request: http.SignInRequest) -> auth.SignIn<Text> {
  if auth.verify_token(request.bearer(), @feeds) is some(proof) {
    return auth.by_proof(proof, feed_role)
  }

  if auth.verify_token(request.bearer(), @clerks) is some(proof) {
    return auth.by_proof(proof, clerk_role)
  }

  auth.by_proof(auth.verify_token(request.bearer(), @supervisors), supervisor_role)
}

pub check Feed { pub caller: SignedIn<Text> }

pub Feed is verbs.Caller<Text> {
  checks = ["feed"]
  fn admit(take by: SignedIn<Text>, _given: (), edit _tx: verbs.NoDatabase) -> Feed {
    if by.role != feed_role { fail error.forbidden() }
    Feed { caller: by }
  }
}

pub check Clerk { pub caller: SignedIn<Text> }

pub Clerk is verbs.Caller<Text> {
  checks = ["clerk"]
  fn admit(take by: SignedIn<Text>, _given: (), edit _tx: verbs.NoDatabase) -> Clerk {
    if by.role != clerk_role { fail error.forbidden() }
    Clerk { caller: by }
  }
}

pub check Supervisor { pub caller: SignedIn<Text> }

pub Supervisor is verbs.Caller<Text> {
  checks = ["supervisor"]
  fn admit(take by: SignedIn<Text>, _given: (), edit _tx: verbs.NoDatabase) -> Supervisor {
    if by.role != supervisor_role { fail error.forbidden() }
    Supervisor { caller: by }
  }
}

// Someone who may read prices. A feed may not, since it would see other dealers' quotes.
pub check Reader {}

pub Reader is verbs.Caller<Text> {
  checks = ["clerk or supervisor"]
  fn admit(take by: SignedIn<Text>, _given: (), edit _tx: verbs.NoDatabase) -> Reader {
    if by.role != clerk_role and by.role != supervisor_role { fail error.forbidden() }
    Reader {}
  }
}
