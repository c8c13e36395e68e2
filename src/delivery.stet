// What a caller is given of a published recording.
import server/store
import ./access { Caller }
import ./names { Name }
import ./state { database }

// Returns the order's version, and the piece as the caller may hear it under that order. Send it
// without waiting for anything first, or a newer seal could be missed.
pub fn fetch(caller: Caller, name: Name, track: Name, index: Int) -> (Int, List<u8>) {
  span = database.state().published(name).layout.span_of_piece(track, index)
  piece = store.read_state(database.state(), state => state.piece(name, track, index))

  // Look at the order only now, because a clerk may have sealed more while the disk was read.
  recording = database.state().published(name)
  (recording.version, piece.heard_by(caller.name, recording.order.value, span))
}
