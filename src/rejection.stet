// Why a request was rejected. The client gets "ERR" and the case's name.
pub type Rejection =
  | bad         // It isn't a command, or an argument is malformed. The connection is closed.
  | token       // No interpreter or clerk has that token. The connection is closed.
  | down        // The tokens file can't be used. The connection is closed.
  | denied      // Only a clerk may do that.
  | missing     // There's no such recording or sealed passage.
  | exists      // The name is taken by something different.
  | stale       // The order has changed since the version that a RECUT, an UNSEAL or a CLEAR names.
  | full        // There's no room for another, or the file limit has none for a piece.
  | range       // The recording has no such track, piece or sample, or a column is too wide.
  | size        // The upload isn't the size of that piece.
  | checksum    // The upload doesn't match its digest.
  | incomplete  // A piece that has to come first hasn't been uploaded.
  | published   // The recording is published, so its audio can't change.
  | link        // The interpretation begins before its passage, or shares one of several tracks.
  | person      // CLEAR names someone who has no token, or REVOKE someone who isn't cleared.
