// Who a caller is, and which requests they may make.
import net
import server/auth
import server/auth_throttle
import server/config
import server/credentials
import ./protocol { Request }
import ./rejection { Rejection }
import ./state { Recording }
import ./tokens_file { Readings }

// The roles as they're written in the tokens file. A line with any other doesn't count.
const interpreter_role = 1
const clerk_role = 2

pub type Role = interpreter | clerk

// Only `identify` makes one, from a valid token.
pub type Caller { pub readonly name: Text, pub readonly role: Role }

// Ask again for each request, since a token can be withdrawn while its connection is open.
pub fn identify(socket: net.Conn, token: Str) -> Caller? {
  // The caller is the token's owner, in the tokens that are in force now.
  claim if succeeds and result is some(caller) {
    last tokens_file.current returned live
      and last auth_throttle.verify_token_text(_, token, used) returned :valid(owner)
      and identical(used, live.value)
      and owner == caller.name
  }

  // A clerk's own token has the role 2, and their name isn't also listed with the role 1.
  claim if succeeds and result is some(caller) and caller.role is :clerk {
    last listed_role(token) returned some(2)
      and last config.Tokens.names_with(_, 1) returned interpreters
      and not interpreters.has(caller.name)
  }

  // Nobody is let in unless their token's own line has the role 1 or 2.
  claim if succeeds and result is not none { last listed_role(token) returned some(1 | 2) }

  tokens = tokens_file.current()
  :valid(name) = auth_throttle.verify_token_text(socket, token, tokens.value) else return none
  role = try listed_role(token, tokens.value)
  if role != interpreter_role and role != clerk_role { return none }

  is_clerk = role == clerk_role and not tokens.names_with(interpreter_role).has(name)
  Caller { name, role: if is_clerk { :clerk } else { :interpreter } }
}

// Returns the role on this token's own line, since a name may have tokens in several roles. This
// doesn't slow down guesses, so only pass it a token that `auth_throttle` has accepted.
fn listed_role(token: Str, tokens: config.Tokens) -> Int? {
  :known(owner) = auth.by_token(credentials.any_from_text(token), tokens) else return none
  owner.role
}

// This doesn't wait for a new reading, since `identify` has just done so for the same request.
pub fn has_token(person: Str) -> Bool {
  tokens = Readings.latest().tokens else fail Rejection.down
  [interpreter_role, clerk_role].any(role => tokens.names_with(role).has(person))
}

pub fn Caller.may_make(self, request: Request) -> Bool {
  match request {
    :list(..) | :info(..) | :get(..) | :repair(..) | :peaks(..) => true
    :write(..) | :uploaded(..) | :order(..) => @role is :clerk
  }
}

pub fn Caller.may_see(self, recording: Recording) -> Bool {
  recording.is_published or @role is :clerk
}
