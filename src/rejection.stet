// Every error that a caller can get, and whether their connection is then closed. After a bad line,
// for one, there's no telling where the next request begins.
pub table Rejection | closes: Bool {
  bad               | true   // It isn't a command, or it's malformed or too long.
  token             | true   // The first line isn't AUTH, or its token isn't listed now.
  busy              | true   // There's no room for the connection, or no memory for its request.
  down              | true   // The store failed, or the tokens file can't be used.
  denied            | false  // Only a clerk may do that.
  missing           | false  // There's no such recording or sealed passage.
  exists            | false  // The name is taken by something different.
  stale             | false  // A RECUT, an UNSEAL or a CLEAR names a version that isn't current.
  full              | false  // There's no room for another, or the file limit has none for a piece.
  range             | false  // There's no such track, piece or sample, or a column is too wide.
  size              | false  // The upload isn't the size of that piece.
  checksum          | false  // The upload doesn't match its digest.
  incomplete        | false  // A piece that has to come first hasn't been uploaded.
  published         | false  // The recording is published, so its audio can't change.
  link              | false  // The interpretation begins too soon, or shares one of several tracks.
  person            | false  // CLEAR names someone with no token, or REVOKE one who isn't cleared.
}

pub fn Rejection.reply(self) -> List<u8> { concat(["ERR {@name}\n"]) }
