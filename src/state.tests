// These tests break each rule in `State.rules` on purpose, which the commands never do.
import sha256
import ./fixtures { one_piece, sample_turn }

fn upload(edit state: State, name: Name, sample: [u8]) {
  for track in one_piece.tracks {
    _ = state.apply(
      name,
      :put(track, 0, sha256.sha256(sample), copy sample),
      quota: Int.max_value(),
    )
  }
}

// Returns whether the rules allow this edit to a State that has a draft and a published recording.
fn is_allowed(make_edit: fn(edit State) fails Rejection) -> Bool {
  var before = State {}
  for name in ["draft", "published"] {
    before.create(name, one_piece)
    upload(edit before, name, "ab")
    before.amend(name, :seal("p", sample_turn))
  }

  before.publish("published")

  var after = copy before, tx = saved_state.fake_tx("", Moment.epoch())
  make_edit(edit after)
  saved_state.run_rules(before, after, edit tx)
  tx.broken_rule is none
}

test "a recording can't be removed, reshaped or taken back" {
  expect is_allowed(state => state.publish("draft"))
  expect not is_allowed(state => state.recordings.remove("draft"))
  expect not is_allowed(state => {
    _ = state.recordings.update("draft", it => { it.layout.rate = 2 })
  })

  expect not is_allowed(state => {
    _ = state.recordings.update("published", it => { it.is_published = false })
  })
}

test "only a draft's audio can change" {
  expect is_allowed(state => upload(edit state, "draft", "cd"))
  expect not is_allowed(state => state.pieces.remove(("published", "quechua", 0)))
  expect not is_allowed(state => state.fingerprints.remove(("published", "quechua", 0)))
}

test "an order and its version change together, one step at a time" {
  expect is_allowed(state => state.amend("published", :seal("q", sample_turn)))
  expect not is_allowed(state => {
    _ = state.recordings.update("draft", it => { it.order = Frozen.of(Order()) })
  })

  expect not is_allowed(state => {
    _ = state.recordings.update("draft", it => { it.version += 1 })
  })

  expect not is_allowed(state => {
    for name in ["q", "r"] { state.amend("published", :seal(name, sample_turn)) }
  })
}

type Few = Int where 0 <= it <= 2
type Quota = Int where 0 <= it <= 10_000

// The recording is named after its rate, less one. A restart forgets the cached size.
type Upload { recording: Few, is_spanish: Bool, index: Few, is_after_restart: Bool }

test "an upload is full just when it's a new piece that would take the archive past its quota" (
  uploads: List<Upload>,
  quota: Quota,
) {
  var state = State {}, stored = Map<(Int, Text, Int), Int>()
  for number in 0..3 {
    rate = number + 1
    state.create("{number}", Layout { ..one_piece, rate, length: 3 * rate })
  }

  for Upload { recording, is_spanish, index, is_after_restart } in uploads {
    if is_after_restart { state.size_cache = SizeCache() }
    track = if is_spanish { "spanish" } else { "quechua" }
    bytes = "ab".repeat(recording + 1)
    write = Write.put(track, index, sha256.sha256(bytes), copy bytes.bytes)
    if index > 0 and not stored.has((recording, track, index - 1)) {
      expect state.apply("{recording}", write, quota) fails :incomplete
    } else if stored.has((recording, track, index))
        or stored.values().sum() + bytes.size + 1_024 <= quota {
      _ = state.apply("{recording}", write, quota)
      stored[(recording, track, index)] = bytes.size + 1_024
    } else {
      expect state.apply("{recording}", write, quota) fails :full
    }

    expect file_limit.archive_size(state) == stored.values().sum()
      and state.pieces.size() == stored.size
  }
}

test "a recording counts as much once it's published" {
  var state = State {}
  for name in ["h", "h2"] {
    state.create(name, one_piece)
    upload(edit state, name, "ab")
  }

  state.publish("h")
  cached = file_limit.archive_size(state)
  state.size_cache = SizeCache()
  expect file_limit.archive_size(state) == 4 * (2 + 1_024) == cached
}
