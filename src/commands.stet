// Carries out requests against the store. A write gets its reply only once it's on disk.
import server/rules
import ./names { Name }
import ./protocol { Request }
import ./state { database }

// Returns the whole reply.
pub fn run(request: Request) -> List<u8> {
  match request {
    :create(name, layout) => {
      database.change(rules.no_caller(), (state, _) => state.create(name, layout))
      ok("{layout.piece_count()}")
    }
    :info(name) => info(name)
  }
}

fn info(name: Name) -> List<u8> {
  layout = database.state().recording(name).layout
  ok("{layout.rate} {layout.length} {layout.piece_count()} {layout.tracks.join(" ")}")
}

fn ok(words: Str) -> List<u8> { concat(["OK {words}\n"]) }
