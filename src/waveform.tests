// A scene can't tell a waveform that missed a seal from one that was slow to arrive, so these call
// `draw` itself, on the real store.
import system { FakeDisk }
import tasks
import server/saved_state
import server/saved_state_disk
import ./fixtures { save, save_recording, turn_over }
import ./layout { Layout }

with Fs, Disk, FileInfo, FileControl = FakeDisk.new()

// The track's samples are 1, 2, 3 and so on, two to a second.
fn publish(seconds: Int) {
  layout = Layout { rate: 2, length: 2 * seconds, tracks: ["voz"] }
  save_recording("h", layout, index => [u8(2 * index + 1), 0, u8(2 * index + 2), 0])
}

// Returns the version, and each column's lowest and highest sample.
fn draw_from(start: Int, width: Int, count: Int) -> (Int, Text) {
  (version, peaks) =
    draw(access.interpreter("ana"), "h", View { track: "voz", start, width, count })
  (version, peaks.map(peak => "{peak.low} {peak.high}").join("; "))
}

fn current_version() -> Int { database.state().recording("h").version }

test "seals that are confirmed while a waveform is being drawn apply to all of it" {
  drawings = ["2 3; 4 5; 6 7; 8 8", "0 3; 4 5; 6 7; 8 8", "0 3; 0 4; 0 0; 8 8"]
  with saved_state.Store = saved_state_disk.open_in(database, "data") {
    publish(4)
    _ = simulate(
      only: [],
      () => tasks.all(
        () => {
          save("h", :amend(:seal("p", turn_over("voz", 0, 2))))
          save("h", :amend(:seal("q", turn_over("voz", 4, 7))))
        },
        () => for _ in 0..4 {
          // Nothing waits between the two calls, so they have to see the same order.
          (version, drawing) = draw_from(1, 2, 4)
          expect version == current_version() and drawing == drawings[version]
        },
      ),
    )
  }
}

test "a waveform follows just one version, and shows nothing that's sealed when it's ready" {
  // The RECUT uncovers one column as it seals another, and the UNSEAL only uncovers.
  drawings = ["1 2; 3 4; 5 6", "0 0; 3 4; 5 6", "1 2; 3 4; 0 6", "1 2; 3 4; 5 6"]
  with saved_state.Store = saved_state_disk.open_in(database, "data") {
    publish(3)
    save("h", :amend(:seal("p", turn_over("voz", 0, 2))))
    _ = simulate(
      only: [],
      () => tasks.all(
        () => {
          save("h", :amend(:recut("p", 1, [turn_over("voz", 4, 5)])))
          save("h", :amend(:unseal("p", none)))
        },
        () => for _ in 0..4 {
          began_at = current_version()
          (version, drawing) = draw_from(0, 2, 3)
          expect began_at <= version and drawing == drawings[version]
          expect version == current_version() or current_version() == 3
        },
      ),
    )
  }
}
