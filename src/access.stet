// Who a caller is, and which requests they may make.
import net
import server/auth_throttle
import server/config
import ./protocol { Request }
import ./state { Recording }

const clerk_role = 2  // As it's written in the tokens file. Anyone else is an interpreter.

pub type Role = interpreter | clerk

// Only `identify` makes one, from a valid token.
pub type Caller { pub readonly name: Text, pub readonly role: Role }

// Ask again for each request, since a token can be withdrawn while its connection is open.
pub fn identify(socket: net.Conn, token: Str) -> Caller? {
  tokens = config.LiveTokens.tokens()
  :valid(name) = auth_throttle.verify_token_text(socket, token, tokens.value) else return none
  Caller { name, role: if tokens.names_with(clerk_role).has(name) { :clerk } else { :interpreter } }
}

pub fn Caller.may_make(self, request: Request) -> Bool {
  match request {
    :info(..) => true
    :create(..) | :put(..) | :uploaded(..) | :publish(..) => @role is :clerk
  }
}

pub fn Caller.may_see(self, recording: Recording) -> Bool {
  recording.is_published or @role is :clerk
}
