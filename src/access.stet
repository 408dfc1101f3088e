// Who may do what. Everyone works for one warehouse, so whoever is signed in may read everything.
// A route that's only for customs specialists takes an `http.Staff`.
import server/auth
import server/config
import server/http
import server/saved_state { Tx }

pub const clerk_role = 0
pub const specialist_role = 1

// A role has the rights of every lower one.
claim clerk_role < specialist_role

pub type Tokens { specialists: config.Tokens, clerks: config.Tokens }

pub fn tokens_from_env() -> Tokens {
  Tokens {
    specialists: config.tokens_from_env("SPECIALIST_TOKENS"),
    clerks: config.tokens_from_env("CLERK_TOKENS"),
  }
}

// Clerks come first, so that a token that's in both lists by mistake gets the lower role.
pub fn sign_in(tokens: Tokens, request: http.SignInRequest) -> auth.SignIn<Text> {
  // Nobody is more than a clerk unless their token is among the specialists', and not the clerks'.
  claim if result is :known(caller) and caller.role != clerk_role {
    auth.verify_token(request.bearer(), tokens.clerks) returned none
      and auth.verify_token(request.bearer(), tokens.specialists) returned some(_)
  }

  if auth.verify_token(request.bearer(), tokens.clerks) is some(clerk) {
    return auth.by_proof(clerk, clerk_role)
  }

  auth.by_proof(auth.verify_token(request.bearer(), tokens.specialists), specialist_role)
}

pub fn is_by_specialist(tx: Tx) -> Bool { tx.role >= specialist_role }
