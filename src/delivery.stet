// What a caller is given of a published recording.
import sha256
import server/saved_state
import server/store
import ./access { Caller }
import ./names { Name }
import ./orders { Order }
import ./pieces { Digest, Piece }
import ./rejection { Rejection }
import ./source { Source }
import ./state { database, Recording, State }

// A piece that a caller has, and the digest of their copy.
pub data Held { index: Int, digest: Digest }

// What a person may hear of a stored piece under an order.
pub spec fn heard(
  state: State,
  order: Order,
  person: Str,
  name: Name,
  track: Name,
  index: Int,
) -> [u8] {
  recording = state.recordings.row(name) else return []
  piece = state.stored_piece(name, track, index) else return []
  piece.silenced(person, order, track, index * recording.layout.rate)
}

// The indexes of the held pieces that aren't what a person may hear under an order.
pub spec fn changed(
  state: State,
  order: Order,
  person: Str,
  name: Name,
  track: Name,
  held: [Held],
) -> [Int] {
  held
    .filter(
      piece => piece.digest != sha256.sha256(heard(state, order, person, name, track, piece.index))
    )
    .map(piece => piece.index)
}

// Why these pieces can't be delivered. It isn't given the audio, so it can't give any away.
spec fn refusal(recording: Recording?, track: Name, indexes: [Int]) -> Rejection? {
  Recording { layout, is_published, .. } = recording else return :missing
  if not is_published { return :missing }
  is_in_range = layout.tracks.has(track)
    and every index in indexes { 0 <= index and index * layout.rate < layout.length }
  if is_in_range { none } else { :range }
}

// Returns the order's version, and the piece as the caller may hear it under that order. Send it
// without waiting for anything first, or a newer seal could be missed.
pub fn fetch(caller: Caller, name: Name, track: Name, index: Int) -> (Int, List<u8>) {
  // It's the published piece that was asked for, silenced for this caller under the latest order.
  claim if succeeds {
    last saved_state.Database<State>.state returned latest
      and latest.recordings.row(name) is some(recording)
      and result.0 == recording.version
      and any saved_state.Database<State>.state returned earlier {
        refusal(earlier.recordings.row(name), track, [index]) is none
          and result.1 == heard(earlier, recording.order, caller.name, name, track, index)
      }
  }

  // That order is looked up after the only wait, so it has each seal that was confirmed meanwhile.
  claim if succeeds {
    after store.read_state returned _ { saved_state.Database.state called }
  }

  claim never uses tasks except [store.read_state, store.DiskReads, saved_state.Database.state]

  claim if fails Rejection(reason) {
    last saved_state.Database<State>.state returned latest
      and refusal(latest.recordings.row(name), track, [index]) == some(reason)
  }

  snapshot = database.state()
  span = snapshot.published(name).layout.span_of_piece(track, index)
  piece = read_piece(snapshot, name, track, index)

  // Look at the order only now, because a clerk may have sealed more while the disk was read.
  recording = database.state().published(name)
  (recording.version, piece.heard_by(caller.name, recording.order.value, span))
}

// The snapshot has to be new, since the store lets go of old ones during an upload.
pub fn read_piece(snapshot: Frozen<State>, name: Name, track: Name, index: Int) -> Piece {
  claim if succeeds {
    identical(snapshot.stored_piece(name, track, index), some(result))
  }

  store.read_state(copy snapshot, state => state.piece(name, track, index))
}

// Returns the order's version, and the indexes of the held pieces that differ from what the caller
// would be sent under that order.
//
// Comparing digests needs no history, so the pieces may come from any mix of earlier orders. It
// also tells the caller nothing about audio that's now withheld, as comparing two orders would.
pub fn find_replacements(
  caller: Caller,
  name: Name,
  track: Name,
  held: [Held],
) -> (Int, List<Int>) {
  // **Repair.** It lists each held piece whose digest isn't that of what the caller may now hear,
  // and no other.
  claim if succeeds {
    last Source.open(caller, name) returned source
      and refusal(source.first.recordings.row(name), track, held.map(piece => piece.index)) is none
      and result.0 == source.version
      and if source.first.is_valid() and source.audio_is_unchanged() {
        result.1 == changed(source.first, source.order, caller.name, name, track, held)
      }
  }

  // The order is the one from before any piece was read.
  claim before Source.open(_, _) { store.read_state never called }

  claim if fails Rejection(reason) {
    any saved_state.Database<State>.state returned first {
      refusal(first.recordings.row(name), track, held.map(piece => piece.index)) == some(reason)
    }
  }

  source = Source.open(caller, name)
  if not source.layout.tracks.has(track) { fail Rejection.range }

  // Each piece is a read of its own, so that other callers are served in between.
  var to_replace = List<Int>()
  for done, piece in held {
    invariant if source.first.is_valid() and source.audio_is_unchanged() {
      to_replace == changed(source.first, source.order, caller.name, name, track, held[..done])
    }

    if piece.digest != read_digest(source, track, piece.index) { to_replace.push(piece.index) }
  }

  (source.version, to_replace)
}

spec fn heard_digest(source: Source, track: Name, index: Int) -> Digest {
  sha256.sha256(heard(source.first, source.order, source.person, source.name, track, index))
}

fn read_digest(source: Source, track: Name, index: Int) -> Digest {
  proved require source.is_published()

  claim if succeeds {
    refusal(source.first.recordings.row(source.name), track, [index]) is none
  }

  claim if fails Rejection(reason) {
    refusal(source.first.recordings.row(source.name), track, [index]) == some(reason)
  }

  claim if succeeds and source.first.is_valid() and source.audio_is_unchanged() {
    result == heard_digest(source, track, index)
  }

  store.read_state(database.state(), state => digest_in(state, source, track, index))
}

// Most pieces have nothing silenced, and their samples needn't be read.
fn digest_in(state: State, source: Source, track: Name, index: Int) -> Digest {
  claim if succeeds
      and source.is_published()
      and source.first.is_valid()
      and state.has_audio_of(source.first, source.name) {
    result == heard_digest(source, track, index)
  }

  Source { name, layout, person, order, .. } = source
  span = layout.span_of_piece(track, index)
  state.fingerprint(name, track, index).heard_by(person, order.value, span)
    else sha256.sha256(state.piece(name, track, index).heard_by(person, order.value, span))
}

// Nobody is told to download again what they already have. Each held piece may have come from a
// different earlier order.
pub proof fn only_changed_pieces_are_listed(
  state: State,
  order: Order,
  person: Str,
  name: Name,
  track: Name,
  held: [Held],
  copies: [List<u8>],
) {
  require copies.size == held.size
  require every i in 0..held.size { held[i].digest == sha256.sha256(copies[i]) }

  claim every index in changed(state, order, person, name, track, held) {
    any i in 0..held.size {
      held[i].index == index and copies[i] != heard(state, order, person, name, track, index)
    }
  }
}
