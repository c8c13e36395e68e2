// Once the store has written new files, it lets go of a state that's over a minute old. These
// requests take longer than that, on the real store.
import sha256
import sim
import system { FakeDisk }
import tasks
import server/saved_state
import server/saved_state_disk
import ./access
import ./columns { Peak, View }
import ./delivery { Held }
import ./fixtures { save, save_recording, turn_over }
import ./layout { Layout }
import ./names { Name }
import ./state { database }
import ./waveform

with Fs, Disk, FileInfo, FileControl = FakeDisk.new()

type SlowReads {}

SlowReads is Disk {
  fn read_at_yielding(
    self,
    file: system.OpenFile,
    at: Int,
    edit into: [u8],
  ) -> Disk.read_at_yielding {
    Sim.delay(1_000)
    Disk.read_at_yielding(file, at, edit into)
  }

  forward open, open_like, open_to_change, open_above, save_target, draft, draft_in_turn, draft_like
  forward create_to_replace, publish, copy_range, read_at, write_at, sync, sync_yielding, resize
  forward reserve, truncate_and_reopen, size, stat_file, lock, is_locked, sync_parent, unlink
  forward keep_open, free_space, close, real_path
}

const rate = 48_000
const seconds = 200  // That's enough for the store to write a file.

// Every sample is 257.
fn upload(name: Name) {
  layout = Layout { rate, length: seconds * rate, tracks: ["voz"] }
  save_recording(name, layout, _ => List.filled(2 * rate, u8(1)))
}

fn draw() {
  view = View { track: "voz", start: 0, width: rate, count: seconds }
  expect waveform.draw(access.interpreter("ana"), "h", view)
    == (0, List.filled(seconds, Peak { low: 257, high: 257 }))
}

// REPAIR reads a piece's samples only if some are sealed.
fn repair() {
  save("h", :amend(:seal("p", turn_over("voz", 0, seconds * rate))))
  digest = sha256.sha256(List.filled(2 * rate, u8(0)))
  held = List.filled_by(seconds, index => Held { index, digest })
  expect delivery.find_replacements(access.interpreter("ana"), "h", "voz", held) == (1, [])
}

test "an upload doesn't make a waveform or a repair fail, however long it takes" {
  set_time_limit(120s)
  is_repair = each(true, false)
  with Disk = SlowReads {}, saved_state.Store = saved_state_disk.open_in(database, "data") {
    database.upkeep().run(() => {
      upload("h")
      began = Clock.monotonic()
      _ = tasks.all(() => if is_repair { repair() } else { draw() }, () => upload("new"))
      expect Clock.monotonic() - began > 2m
    })
  }
}
