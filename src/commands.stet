// Carries out requests against the store. A write gets its reply only once it's on disk.
import server/rules
import server/store
import ./access { Caller }
import ./names { Name }
import ./protocol { Request }
import ./rejection { Rejection }
import ./state { database }

// Returns the whole reply.
pub fn run(caller: Caller, request: Request) -> List<u8> {
  if not caller.may_make(request) { fail Rejection.denied }
  match request {
    :create(name, layout) => {
      database.change(rules.no_caller(), (state, _) => state.create(name, layout))
      ok("{layout.piece_count()}")
    }
    :put(name, track, index, digest, bytes) => {
      database.change(
        rules.no_caller(),
        (state, _) => state.upload(name, track, index, bytes, digest),
      )
      ok("{index}")
    }
    :uploaded(name) => uploaded(name)
    :publish(name) => {
      database.change(rules.no_caller(), (state, _) => state.publish(name))
      ok("published")
    }
    :info(name) => info(caller, name)
  }
}

fn uploaded(name: Name) -> List<u8> {
  counts = store.read_state(database.state(), state => {
    state.recording(name).layout.tracks.map(track => "{state.uploaded_count(name, track)}")
  })

  ok(counts.join(" "))
}

fn info(caller: Caller, name: Name) -> List<u8> {
  recording = database.state().recording(name)
  if not caller.may_see(recording) { fail Rejection.missing }
  layout = recording.layout
  status = if recording.is_published { "published" } else { "draft" }
  ok("{status} {layout.rate} {layout.length} {layout.piece_count()} {layout.tracks.join(" ")}")
}

fn ok(words: Str) -> List<u8> { concat(["OK {words}\n"]) }
