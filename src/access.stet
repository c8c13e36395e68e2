// Who a caller is, and which requests they may make.
import net
import server/auth_throttle
import server/config
import ./protocol { Request }
import ./state { Recording }

// The roles as they're written in the tokens file.
const interpreter_role = 1
const clerk_role = 2

pub type Role = interpreter | clerk

// Only `identify` makes one, from a valid token.
pub type Caller { pub readonly name: Text, pub readonly role: Role }

// Ask again for each request, since a token can be withdrawn while its connection is open.
pub fn identify(socket: net.Conn, token: Str) -> Caller? {
  tokens = config.LiveTokens.tokens()
  :valid(name) = auth_throttle.verify_token_text(socket, token, tokens.value) else return none
  Caller { name, role: role_of(name, tokens.value) }
}

// A token only proves a name. So a name that's listed in both roles gets the lesser one, or its
// interpreter's token would have a clerk's powers.
fn role_of(name: Str, tokens: config.Tokens) -> Role {
  is_clerk =
    tokens.names_with(clerk_role).has(name) and not tokens.names_with(interpreter_role).has(name)
  if is_clerk { :clerk } else { :interpreter }
}

pub fn has_token(person: Str) -> Bool { config.LiveTokens.tokens().has(person) }

pub fn Caller.may_make(self, request: Request) -> Bool {
  match request {
    :list(..) | :info(..) | :get(..) | :repair(..) => true
    :create(..) | :put(..) | :uploaded(..) | :publish(..) | :amend(..) | :order(..) =>
      @role is :clerk
  }
}

pub fn Caller.may_see(self, recording: Recording) -> Bool {
  recording.is_published or @role is :clerk
}
