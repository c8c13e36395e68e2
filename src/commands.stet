// Carries out requests against the store. A write gets its reply only once it's on disk.
import server/rules
import ./access { Caller }
import ./names { Name }
import ./protocol { Request }
import ./rejection { Rejection }
import ./state { database }

// Returns the whole reply.
pub fn run(caller: Caller, request: Request) -> List<u8> {
  if not caller.may_make(request) { fail Rejection.denied }
  match request {
    :create(name, layout) => {
      database.change(rules.no_caller(), (state, _) => state.create(name, layout))
      ok("{layout.piece_count()}")
    }
    :info(name) => info(name)
  }
}

fn info(name: Name) -> List<u8> {
  layout = database.state().recording(name).layout
  ok("{layout.rate} {layout.length} {layout.piece_count()} {layout.tracks.join(" ")}")
}

fn ok(words: Str) -> List<u8> { concat(["OK {words}\n"]) }
