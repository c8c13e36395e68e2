// The stored data, and the rules that every change to it has to follow.
import server/saved_state
import server/store
import ./layout { Layout }
import ./names { Name }
import ./rejection { Rejection }

const max_recordings = 1_000_000

pub data Recording { layout: Layout }

pub type State { recordings: store.Table<Name, Recording> = store.Table(max_rows: max_recordings) }

pub State is store.Tables

pub const database = saved_state.Database<State>.new()

pub State is saved_state.Stored {
  fn rules(before: State, after: State, edit tx: saved_state.Tx) {
    keeps_layout = after.recordings.all_changes(before.recordings, (_, was, now) => {
      was is none or was?.layout == now?.layout
    })

    tx.guard_rule("a recording is never removed, and its layout never changes", keeps_layout)
  }
}

pub fn State.recording(self, name: Name) -> Recording {
  @recordings.get(name) else fail Rejection.missing
}

// Repeating this changes nothing, so that a client who lost the reply can ask again.
pub fn State.create(edit self, name: Name, layout: Layout) {
  if @recordings.get(name) is some(existing) {
    if existing.layout != layout { fail Rejection.exists }
    return
  }

  if @recordings.size() >= max_recordings { fail Rejection.full }
  @recordings.insert(name, Recording { layout })
}
