// What's shared by the tests that call the server's modules directly. scenes/ has its own helpers.
import sha256
import server/rules
import ./layout { Layout, Span }
import ./names { Name }
import ./orders { Turn }
import ./state { database, Write }

// Two tracks of one sample each, and a turn that covers them both.
pub const one_piece: Layout = Layout { rate: 1, length: 1, tracks: ["quechua", "spanish"] }

pub const sample_turn: Turn = Turn {
  original: Span { track: "quechua", start: 0, end: 1 },
  interpretation: Span { track: "spanish", start: 0, end: 1 },
}

// A turn for a recording of one track, whose two stretches are the same.
pub fn turn_over(track: Name, start: Int, end: Int) -> Turn {
  span = Span { track, start, end }
  Turn { original: span, interpretation: span }
}

// Saves a write in the test's store, with no limit on the archive's size.
pub fn save(name: Name, write: Write) {
  _ = database.change(
    rules.no_caller(),
    (state, _) => state.apply(name, write, quota: Int.max_value()),
  )
}

// Saves a published recording. `piece_at` gives the bytes for an index, on every track.
pub fn save_recording(name: Name, layout: Layout, piece_at: fn(Int) -> List<u8>) {
  save(name, :create(layout))
  for track in layout.tracks {
    for index in 0..layout.piece_count() {
      bytes = piece_at(index)
      save(name, :put(track, index, sha256.sha256(bytes), bytes))
    }
  }

  save(name, :publish)
}
