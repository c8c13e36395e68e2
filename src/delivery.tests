// A scene can't tell a piece that was built too early from one that was slow to arrive, so this
// calls `fetch` itself, on the real store.
import system { FakeDisk }
import tasks
import server/rules
import server/saved_state_disk
import ./access
import ./layout { Layout, Span }
import ./orders { Turn }
import ./state { Write }

with Fs, Disk, FileInfo, FileControl = FakeDisk.new()

const turn: Turn = Turn {
  original: Span { track: "quechua", start: 0, end: 1 },
  interpretation: Span { track: "spanish", start: 0, end: 1 },
}

fn save(write: Write) {
  _ = database.change(
    rules.no_caller(),
    (state, _) => state.apply("h", write, room: Int.max_value()),
  )
}

// Nothing waits between the two calls, so they have to see the same order.
fn check_fetch() {
  (version, bytes) = fetch(access.interpreter("ana"), "h", "quechua", 0)
  is_sealed = database.state().recording("h").order.seals.has("p")
  expect version == if is_sealed { 1 } else { 0 }
  expect bytes == if is_sealed { "\0\0" } else { "ab" }
}

test "a seal that's confirmed while a piece is being read applies to that piece" {
  with saved_state.Store = saved_state_disk.open_in(database, "data") {
    save(:create(Layout { rate: 1, length: 1, tracks: ["quechua", "spanish"] }))
    for track in ["quechua", "spanish"] {
      save(:put(track, 0, sha256.sha256("ab"), copy "ab".bytes))
    }

    save(:publish)
    _ = simulate(
      only: [],
      () => tasks.all(() => save(:amend(:seal("p", turn))), () => for _ in 0..8 { check_fetch() }),
    )
  }
}
