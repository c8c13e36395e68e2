// A scene can't tell a piece that was built too early from one that was slow to arrive, so this
// calls `fetch` itself, on the real store.
import system { FakeDisk }
import tasks
import server/saved_state_disk
import ./access
import ./fixtures { one_piece, sample_turn, save, save_recording }

with Fs, Disk, FileInfo, FileControl = FakeDisk.new()

// Nothing waits between the two calls, so they have to see the same order.
fn check_fetch() {
  (version, bytes) = fetch(access.interpreter("ana"), "h", "quechua", 0)
  is_sealed = database.state().recording("h").order.seals.has("p")
  expect version == if is_sealed { 1 } else { 0 }
  expect bytes == if is_sealed { "\0\0" } else { "ab" }
}

test "a seal that's confirmed while a piece is being read applies to that piece" {
  with saved_state.Store = saved_state_disk.open_in(database, "data") {
    save_recording("h", one_piece, _ => copy "ab".bytes)
    _ = simulate(
      only: [],
      () => tasks.all(
        () => save("h", :amend(:seal("p", sample_turn))),
        () => for _ in 0..8 { check_fetch() },
      ),
    )
  }
}
