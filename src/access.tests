// Callers for tests that have no connection to sign in on.
pub fn interpreter(name: Str) -> Caller { Caller { name, role: :interpreter } }

pub fn clerk(name: Str) -> Caller { Caller { name, role: :clerk } }
