// What a caller is given of a published recording.
import sha256
import server/store
import ./access { Caller }
import ./names { Name }
import ./pieces { Digest }
import ./rejection { Rejection }
import ./state { database, State }

// A piece that a caller has, and the digest of their copy.
pub data Held { index: Int, digest: Digest }

// Returns the order's version, and the piece as the caller may hear it under that order. Send it
// without waiting for anything first, or a newer seal could be missed.
pub fn fetch(caller: Caller, name: Name, track: Name, index: Int) -> (Int, List<u8>) {
  span = database.state().published(name).layout.span_of_piece(track, index)
  piece = store.read_state(database.state(), state => state.piece(name, track, index))

  // Look at the order only now, because a clerk may have sealed more while the disk was read.
  recording = database.state().published(name)
  (recording.version, piece.heard_by(caller.name, recording.order.value, span))
}

// Returns the order's version, and the indexes of the held pieces that differ from what the caller
// would be sent under that order.
//
// Comparing digests needs no history, so the pieces may come from any mix of earlier orders. It
// also tells the caller nothing about audio that's now withheld, as comparing two orders would.
pub fn find_stale(caller: Caller, name: Name, track: Name, held: [Held]) -> (Int, List<Int>) {
  snapshot = database.state()
  recording = snapshot.published(name)
  if not recording.layout.tracks.has(track) { fail Rejection.range }

  // Each piece is a read of its own, so that other callers are served in between.
  stale = held.filter(piece => {
    piece.digest != store.read_state(
      copy snapshot,
      state => current_digest(state, caller, name, track, piece.index),
    )
  })

  (recording.version, stale.map(piece => piece.index))
}

// Most pieces have nothing silenced, and their samples needn't be read.
fn current_digest(state: State, caller: Caller, name: Name, track: Name, index: Int) -> Digest {
  recording = state.published(name)
  order = recording.order.value
  span = recording.layout.span_of_piece(track, index)
  state.fingerprint(name, track, index).heard_by(caller.name, order, span)
    else sha256.sha256(state.piece(name, track, index).heard_by(caller.name, order, span))
}
