// Why a request was rejected. The client gets "ERR" and the case's name.
pub type Rejection =
  | bad      // It isn't a command, or an argument is malformed. The connection is closed.
  | token    // The token is unknown or withdrawn. The connection is closed.
  | denied   // Only a clerk may do that.
  | missing  // There's no such recording.
  | exists   // The name is taken by something different.
  | full     // There's no room for another.
