// A model of one recording. Each request is sent to the server, whose reply has to be the model's.
//
// It's written from SPEC.md and the tickets, and looks at one sample at a time. It mustn't call any
// of the server's code, or a bug there would be in both.
import ./client { get, peaks, put, repair, send, with_turns }

pub type Track = quechua | spanish
pub type Person = rosa | ana | beto

type Stretch = (Track, Int, Int)  // The track, the start and the end.

pub type ModelTurn { line: Text, samples: List<(Track, Int)>, is_backward: Bool }

pub fn ModelTurn.new(spoken: Stretch, interpreted: Stretch) -> ModelTurn {
  stretches = [spoken, interpreted]
  ModelTurn {
    line: stretches.map(((track, from, to)) => "{track.name} {from} {to}").join(" "),
    samples: stretches.flat_map(((track, from, to)) => {
      List.filled_by(to - from, offset => (track, from + offset))
    }),
    is_backward: interpreted.1 < spoken.1,
  }
}

pub data ModelSeal { turns: Set<ModelTurn>, cleared: Set<Person> = Set() }

fn ModelSeal.hides(self, sample: (Track, Int), person: Person) -> Bool {
  @turns.any(turn => turn.samples.has(sample)) and not @cleared.has(person)
}

// A passage's name is a number. A piece is written as `get` returns it, and has no sample below 0.
pub data ModelHearing {
  name: Text,
  rate: Int,
  length: Int,
  audio: Map<(Track, Int), Text> = Map(),
  is_published: Bool = false,
  seals: Map<Int, ModelSeal> = Map(),
  version: Int = 0,
}

// ## Uploading

fn ModelHearing.piece_count(self) -> Int { @length.ceil_div(@rate) }

pub fn ModelHearing.create(self) {
  expect send("rosa", "CREATE {@name} {@rate} {@length} quechua spanish") == "OK {@piece_count()}"
}

pub fn ModelHearing.put(edit self, track: Track, index: Int, piece: Str) {
  reply = put("rosa", "{@name} {track.name} {index}", piece)
  expect reply == if @is_published { "ERR published" } else { "OK {index}" }
  if not @is_published { @audio[(track, index)] = piece }
}

pub fn ModelHearing.publish(edit self) {
  expect send("rosa", "PUBLISH {@name}") == "OK published"
  @is_published = true
}

// ## Amendments

fn ModelHearing.accept(edit self, is_change: Bool) -> Text {
  if is_change { @version += 1 }
  "OK {@version}"
}

pub fn ModelHearing.seal(edit self, passage: Int, turn: ModelTurn) {
  expected = if turn.is_backward {
    "ERR link"
  } else if @seals.get(passage) is some(earlier) {
    if earlier.turns.has(turn) { "OK {@version}" } else { "ERR exists" }
  } else {
    @seals[passage] = ModelSeal { turns: Set.of([turn]) }
    @accept(true)
  }

  expect send("rosa", "SEAL {@name} {passage} {turn.line}") == expected
}

// It's a RECUT if it names a version, and otherwise an EXTEND.
pub fn ModelHearing.revise(edit self, passage: Int, named_version: Int?, turns: List<ModelTurn>) {
  command = match named_version {
    some(version) => "RECUT {@name} {passage} {version}"
    none => "EXTEND {@name} {passage}"
  }

  reply = send("rosa", with_turns(command, turns.map(turn => turn.line[..])))
  seal = @seals.get(passage) else {
    expect reply == "ERR missing"
    return
  }

  after = Set.of(if named_version is none { seal.turns.keys() + turns } else { turns })
  is_change = after != seal.turns
  if is_change and named_version is some(version) and version != @version {
    expect reply == "ERR stale"
  } else if turns.any(turn => turn.is_backward) {
    expect reply == "ERR link"
  } else {
    @seals[passage].turns = after
    expect reply == @accept(is_change)
  }
}

pub fn ModelHearing.unseal(edit self, passage: Int, named_version: Int?) {
  var after = copy @seals
  after.swap_remove(passage)
  @uncover("UNSEAL {@name} {passage}", passage, named_version, after)
}

pub fn ModelHearing.clear(edit self, passage: Int, person: Person, named_version: Int?) {
  var after = copy @seals
  if edit after.get(passage) is some(seal) { seal.cleared.add(person) }
  @uncover("CLEAR {@name} {passage} {person.name}", passage, named_version, after)
}

// Sends an UNSEAL or a CLEAR that would leave the seals as `after`.
fn ModelHearing.uncover(
  edit self,
  command: Str,
  passage: Int,
  named_version: Int?,
  take after: Map<Int, ModelSeal>,
) {
  ending = if named_version is some(version) { " {version}" } else { "" }
  reply = send("rosa", "{command}{ending}")
  is_change = after != @seals
  if not @seals.has(passage) {
    expect reply == "ERR missing"
  } else if is_change and named_version is some(version) and version != @version {
    expect reply == "ERR stale"
  } else {
    @seals = after
    expect reply == @accept(is_change)
  }
}

pub fn ModelHearing.revoke(edit self, passage: Int, person: Person) {
  expected = match @seals.get(passage)?.cleared.has(person) {
    none => "ERR missing"
    some(false) => "ERR person"
    some(true) => {
      @seals[passage].cleared.swap_remove(person)
      @accept(true)
    }
  }

  expect send("rosa", "REVOKE {@name} {passage} {person.name}") == expected
}

// This sorts by bytes, so each turn has to be spoken on the same track, with numbers of one digit.
pub fn ModelHearing.check_order(self) {
  var lines = List<Text>()
  for passage, seal in @seals {
    people = seal.cleared.map(person => " {person.name}").sorted().join("")
    for turn in seal.turns { lines.push("\n{passage} {turn.line}{people}") }
  }

  expect send("rosa", "ORDER {@name}") == "OK {@version} {lines.size}{lines.sorted().join("")}"
}

// ## Listening

fn ModelHearing.heard(self, person: Person, track: Track, index: Int) -> Text {
  recorded = @audio[(track, index)]
  var piece = ""
  for offset in 0..recorded.size / 2 {
    is_sealed = @seals.any((_, seal) => seal.hides((track, @rate * index + offset), person))
    piece.add(if is_sealed { ".." } else { recorded[2 * offset..2 * offset + 2] })
  }

  piece
}

// Returns the piece, or the error.
pub fn ModelHearing.get(self, person: Person, track: Track, index: Int) -> Text {
  reply = get(person.name, "{@name} {track.name} {index}")
  expect reply == if @is_published { @heard(person, track, index) } else { "ERR missing" }
  reply
}

// The pieces of one track that someone has, by index.
pub type Download = Map<Int, Text>

pub fn ModelHearing.repair(self, person: Person, track: Track, held: Download) {
  changed = held.keys().filter(index => held[index] != @heard(person, track, index))
  expected = "OK {@version} {changed.size}{changed.map(index => "\n{index}").join("")}"
  expect repair(person.name, "{@name} {track.name}", held.map((index, piece) => (index, piece[..])))
    == if @is_published { expected } else { "ERR missing" }
}

pub fn ModelHearing.draw(self, person: Person, track: Track, start: Int, width: Int, count: Int) {
  expect peaks(person.name, "{@name} {track.name} {start} {width} {count}")
    == @waveform(person, track, start, width, count)
}

fn ModelHearing.waveform(
  self,
  person: Person,
  track: Track,
  start: Int,
  width: Int,
  count: Int,
) -> Text {
  if not @is_published { return "ERR missing" }
  if start >= @length or width > @rate { return "ERR range" }

  pieces = List.filled_by(@piece_count(), index => @heard(person, track, index))
  bytes = pieces.join("").replace(".", "\0")
  var columns = Map<Int, List<Int>>()
  for sample in start..min(start + count * width, @length) {
    value = Int(bytes[2 * sample]) + 256 * Int(bytes[2 * sample + 1])
    columns.get_or_insert((sample - start) / width, []).push(value)
  }

  lines = columns.map((_, values) => "; {values.sorted()[0]} {values.sorted()[values.size - 1]}")
  "OK {@version} {lines.size}{lines.join("")}"
}
