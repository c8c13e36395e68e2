// These tests break each rule in `State.rules` on purpose, which the commands never do.
import sha256
import ./layout { Span }
import ./orders { Turn }

const one_piece: Layout = Layout { rate: 1, length: 1, tracks: ["quechua", "spanish"] }

const turn: Turn = Turn {
  original: Span { track: "quechua", start: 0, end: 1 },
  interpretation: Span { track: "spanish", start: 0, end: 1 },
}

fn upload(edit state: State, name: Name, sample: [u8]) {
  for track in one_piece.tracks { state.upload(name, track, 0, sample, sha256.sha256(sample)) }
}

// Returns whether the rules allow this edit to a State that has a draft and a published recording.
fn is_allowed(make_edit: fn(edit State) fails Rejection) -> Bool {
  var before = State {}
  for name in ["draft", "published"] {
    before.create(name, one_piece)
    upload(edit before, name, "ab")
    before.amend(name, :seal("p", turn))
  }

  before.publish("published")

  var after = copy before, tx = saved_state.fake_tx("", Moment.epoch())
  make_edit(edit after)
  saved_state.run_rules(before, after, edit tx)
  tx.broken_rule is none
}

test "a recording can't be removed, reshaped or taken back" {
  expect is_allowed(state => state.publish("draft"))
  expect not is_allowed(state => state.recordings.remove("draft"))
  expect not is_allowed(state => {
    _ = state.recordings.update("draft", it => { it.layout.rate = 2 })
  })

  expect not is_allowed(state => {
    _ = state.recordings.update("published", it => { it.is_published = false })
  })
}

test "only a draft's audio can change" {
  expect is_allowed(state => upload(edit state, "draft", "cd"))
  expect not is_allowed(state => state.pieces.remove(("published", "quechua", 0)))
  expect not is_allowed(state => state.fingerprints.remove(("published", "quechua", 0)))
}

test "an order and its version change together, one step at a time" {
  expect is_allowed(state => state.amend("published", :seal("q", turn)))
  expect not is_allowed(state => {
    _ = state.recordings.update("draft", it => { it.order = Frozen.of(Order()) })
  })

  expect not is_allowed(state => {
    _ = state.recordings.update("draft", it => { it.version += 1 })
  })

  expect not is_allowed(state => {
    for name in ["q", "r"] { state.amend("published", :seal(name, turn)) }
  })
}
