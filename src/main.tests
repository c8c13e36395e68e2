// Runs the real main on a simulated network, disk and clock, and tests how it starts and stops. The
// tests of what it does in between are in scenes/.
import sim
import server/scenarios { checkpoint, send_sigterm, start, write_file }
import ./scenes/client { get, peaks, put, repair, send, with_turns }
import ./scenes/hearings { publish_hearing }
import ./scenes/people { restart_after_power_loss, roles, sign_in, tokens_file }

with scenarios

pub fn with_server(scenario: fn()) { with_server_on([], scenario) }

// Starts the server on a disk that already has these files.
pub fn with_server_on(stored: [(Str, [u8])], scenario: fn()) {
  tokens = tokens_file(roles)
  scenarios.run(
    main,
    settings: ["--listen", "127.0.0.1:8090", "--tokens", "tokens"],
    files: [("tokens", tokens.bytes)] + stored,
    () => {
      for (person, _) in roles { sign_in(person) }
      scenario()
    },
  )
}

// The tracks of the hearing "h". Each sample is a pair of letters, and there are four to a second.
const quechua = ["AaBbCcDd", "EeFfGgHh", "IiJj"]
const spanish = ["KkLlMmNn", "OoPpQqRr", "SsTt"]

test "the server doesn't start with a tokens file that can't be used" {
  with_server(() => {
    send_sigterm()
    write_file("tokens", "beto 1\n")
    since = checkpoint()
    start([])
    expect since.exit_codes() == [2]
  })
}

test "a shutdown doesn't wait for an idle client" {
  with_server(() => {
    expect send("rosa", "INFO h") == "ERR missing"
    since = checkpoint()
    send_sigterm()
    expect since.exit_codes() == [0]
    expect checkpoint().at - since.at < 1000
  })
}

// ## Against a model

// The model is written from SPEC.md and the tickets, and calls nothing of the server's. It looks at
// one sample at a time.
type ModelTurn { line: Text, samples: List<(Text, Int)> }
type ModelSeal { turns: Set<ModelTurn>, cleared: Set<Text> = Set() }

// Each stretch is a track, a start and an end.
fn ModelTurn.new(stretches: [(Str, Int, Int)]) -> ModelTurn {
  ModelTurn {
    line: stretches.map(((track, from, to)) => "{track} {from} {to}").join(" "),
    samples: stretches.flat_map(((track, from, to)) => {
      List.filled_by(to - from, offset => (Text(track), from + offset))
    }),
  }
}

fn ModelSeal.hides(self, sample: (Text, Int), person: Str) -> Bool {
  @turns.any(turn => turn.samples.has(sample)) and not @cleared.has(person)
}

fn model_piece(seals: Map<Int, ModelSeal>, person: Str, track: Str, index: Int) -> Text {
  recorded = if track == "quechua" { quechua[index] } else { spanish[index] }
  var piece = ""
  for offset in 0..recorded.size / 2 {
    sample = (Text(track), 4 * index + offset)
    is_sealed = seals.any((_, seal) => seal.hides(sample, person))
    piece.add(if is_sealed { ".." } else { recorded[2 * offset..2 * offset + 2] })
  }

  piece
}

// The reply to PEAKS. `heard` is a whole track, written as `get` returns it, with no sample
// below 0.
fn model_peaks(version: Int, heard: Str, start: Int, width: Int, count: Int, rate: Int) -> Text {
  bytes = heard.replace(".", "\0")
  length = bytes.size / 2
  if start >= length or width > rate { return "ERR range" }

  var columns = Map<Int, List<Int>>()
  for sample in start..min(start + count * width, length) {
    value = Int(bytes[2 * sample]) + 256 * Int(bytes[2 * sample + 1])
    columns.get_or_insert((sample - start) / width, []).push(value)
  }

  lines = columns.map((_, values) => "; {values.sorted()[0]} {values.sorted()[values.size - 1]}")
  "OK {version} {lines.size}{lines.join("")}"
}

fn random_turn() -> ModelTurn {
  (spoken, interpreted) = sim.one_of([("quechua", "spanish"), ("spanish", "quechua")])
  start = Sim.below(10)
  later = start + Sim.below(10 - start)
  ModelTurn([
    (spoken, start, start + 1 + Sim.below(10 - start)),
    (interpreted, later, later + 1 + Sim.below(10 - later)),
  ])
}

// Sends nothing, and returns false, if that wouldn't make a new version.
fn revise_at_random(edit seal: ModelSeal, name: Int, version: Int) -> Bool {
  turns = List.filled_by(1 + Sim.below(2), _ => random_turn())
  if seal.turns.has_all(Set.of(turns)) { return false }

  is_recut = Sim.below(2) == 0
  command = if is_recut { "RECUT h {name} {version}" } else { "EXTEND h {name}" }
  expect send("rosa", with_turns(command, turns.map(turn => turn.line[..]))).starts_with("OK ")
  if is_recut { seal.turns.clear() }
  seal.turns.extend(turns)
  true
}

fn amend_at_random(edit seals: Map<Int, ModelSeal>, version: Int) {
  name = Sim.below(3)
  if not seals.has(name) {
    turn = random_turn()
    expect send("rosa", "SEAL h {name} {turn.line}").starts_with("OK ")
    seals[name] = ModelSeal { turns: Set.of([turn]) }
    return
  }

  if Sim.below(3) == 0 and revise_at_random(edit seals[name], name, version) { return }
  if Sim.below(3) == 0 {
    expect send("rosa", "UNSEAL h {name}").starts_with("OK ")
    seals.swap_remove(name)
    return
  }

  person = sim.one_of(["ana", "beto"])
  edit cleared = (seals.get(name) else panic("it's sealed")).cleared
  command = if cleared.has(person) { "REVOKE" } else { "CLEAR" }
  expect send("rosa", "{command} h {name} {person}").starts_with("OK ")
  if cleared.has(person) { cleared.swap_remove(person) } else { cleared.add(person) }
}

test "pieces that were fetched under any mix of orders are silenced and repaired as the model says" {
  set_time_limit(120s)
  with_server(() => {
    publish_hearing()
    simulate(only: [], () => {
      var seals = Map<Int, ModelSeal>(), downloads = Map<(Text, Text), Map<Int, Text>>()
      for version in 1..=30 {
        amend_at_random(edit seals, version - 1)

        (person, track) = (sim.one_of(["ana", "beto"]), sim.one_of(["quechua", "spanish"]))
        edit held = downloads.get_or_insert((person, track), Map())
        changed =
          held.keys().filter(index => held[index] != model_piece(seals, person, track, index))
        expect repair(person, "h {track}", held.map((index, piece) => (index, piece[..])))
          == "OK {version} {changed.size}{changed.map(index => "\n{index}").join("")}"

        index = Sim.below(3)
        held[index] = get(person, "h {track} {index}")
        expect held[index] == model_piece(seals, person, track, index)
      }
    })
  })
}

test "a waveform under any order is as the model says" {
  set_time_limit(120s)
  with_server(() => {
    publish_hearing()
    simulate(only: [], () => {
      var seals = Map<Int, ModelSeal>()
      for version in 1..=10 {
        amend_at_random(edit seals, version - 1)

        (person, track) = (sim.one_of(["ana", "beto"]), sim.one_of(["quechua", "spanish"]))
        heard = [0, 1, 2].map(at => model_piece(seals, person, track, at)).join("")
        (from, width, count) = (Sim.below(11), 1 + Sim.below(5), 1 + Sim.below(10))
        expect peaks(person, "h {track} {from} {width} {count}")
          == model_peaks(version, heard, from, width, count, rate: 4)
      }
    })
  })
}

// ## Two recordings against a model

// Here the writes of every kind are mixed, on drafts too, and each reply has to be the model's. The
// recordings share their tracks' and passages' names, and each track has two pieces.
table Hearing | rate: Int {
  g           | 2
  h           | 3
}

type Track = quechua | spanish
type Person = rosa | ana | beto
type Index = Int where 0 <= it <= 1
type Sample = Int where 0 <= it <= 3
type Few = Int where 1 <= it <= 4

// The version that an UNSEAL or a CLEAR ends with.
type Named = no_version | current | earlier | later

type Starts { spoken: Sample, interpreted: Sample }

type Action =
  | create
  | put(Track, Index)
  | publish
  | seal(name: Index, spoken: Sample, interpreted: Sample)
  | extend(name: Index, first: Starts, second: Starts?)
  | recut(name: Index, versions_behind: Index, first: Starts, second: Starts?)
  | unseal(name: Index, named: Named)
  | clear(name: Index, Person, named: Named)
  | revoke(name: Index, Person)
  | download(Person, Track)
  | draw(Person, Track, start: Sample, width: Few, count: Few)
  | restart

type Steps = List<(Hearing, Action)> where it.size <= 20

type ModelHearing {
  hearing: Hearing,
  audio: Map<(Track, Int), Text> = Map(),
  is_published: Bool = false,
  seals: Map<Int, ModelSeal> = Map(),
  version: Int = 0,
  downloads: Map<(Person, Track), List<Text>> = Map(),
}

// Each take is different from the others, and from every other piece.
fn ModelHearing.put(edit self, track: Track, index: Int, take_number: Int) {
  letter = Char(u8('a' + take_number))
  piece = "{@hearing.name}{Int(track)}{index}{letter}zz"[..2 * @hearing.rate]
  reply = put("rosa", "{@hearing.name} {track.name} {index}", piece)
  expect reply == if @is_published { "ERR published" } else { "OK {index}" }
  if not @is_published { @audio[(track, index)] = piece }
}

fn ModelHearing.heard(self, person: Person, track: Track, index: Int) -> Text {
  var piece = ""
  for offset in 0..@hearing.rate {
    sample = (Text(track.name), @hearing.rate * index + offset)
    is_sealed = @seals.any((_, seal) => seal.hides(sample, person.name))
    piece.add(if is_sealed { ".." } else { @audio[(track, index)][2 * offset..2 * offset + 2] })
  }

  piece
}

// Repairs this person's earlier download, which begins as the audio with nothing silenced.
fn ModelHearing.download(edit self, person: Person, track: Track) {
  place = "{@hearing.name} {track.name}"
  held = @downloads.get((person, track)) else [0, 1].map(index => @audio[(track, index)])
  repairs = repair(person.name, place, [(0, held[0]), (1, held[1])])
  fetched = [0, 1].map(index => get(person.name, "{place} {index}"))
  if not @is_published {
    expect repairs == "ERR missing" and fetched == ["ERR missing", "ERR missing"]
    return
  }

  heard = [0, 1].map(index => @heard(person, track, index))
  changed = [0, 1].filter(index => held[index] != heard[index])
  expect repairs == "OK {@version} {changed.size}{changed.map(index => "\n{index}").join("")}"
  expect fetched == heard
  @downloads[(person, track)] = heard
}

fn ModelHearing.draw(self, person: Person, track: Track, from: Int, width: Int, count: Int) {
  heard = @heard(person, track, 0) + @heard(person, track, 1)
  expected = model_peaks(@version, heard, from, width, count, @hearing.rate)
  expect peaks(person.name, "{@hearing.name} {track.name} {from} {width} {count}")
    == if @is_published { expected } else { "ERR missing" }
}

fn ModelHearing.accept(edit self, is_change: Bool) -> Text {
  if is_change { @version += 1 }
  "OK {@version}"
}

// A stretch is two samples long, unless the track ends first.
fn ModelHearing.turn(self, spoken: Int, interpreted: Int) -> ModelTurn {
  ModelTurn([
    ("quechua", spoken, min(spoken + 2, 2 * @hearing.rate)),
    ("spanish", interpreted, min(interpreted + 2, 2 * @hearing.rate)),
  ])
}

fn ModelHearing.seal(edit self, name: Int, spoken: Int, interpreted: Int) {
  turn = @turn(spoken, interpreted)
  expected = if interpreted < spoken {
    "ERR link"
  } else if @seals.get(name) is some(earlier) {
    if earlier.turns.has(turn) { "OK {@version}" } else { "ERR exists" }
  } else {
    @seals[name] = ModelSeal { turns: Set.of([turn]) }
    @accept(true)
  }

  expect send("rosa", "SEAL {@hearing.name} {name} {turn.line}") == expected
}

// It's a RECUT if it names a version, and otherwise an EXTEND.
fn ModelHearing.revise(edit self, name: Int, named_version: Int?, first: Starts, second: Starts?) {
  starts: List<Starts> = if second is some(other) { [first, other] } else { [first] }
  turns = starts.map(start => @turn(start.spoken, start.interpreted))
  command = match named_version {
    some(version) => "RECUT {@hearing.name} {name} {version}"
    none => "EXTEND {@hearing.name} {name}"
  }

  reply = send("rosa", with_turns(command, turns.map(turn => turn.line[..])))
  seal = @seals.get(name) else {
    expect reply == "ERR missing"
    return
  }

  after = Set.of(if named_version is none { seal.turns.keys() + turns } else { turns })
  is_change = after != seal.turns
  if is_change and named_version is some(version) and version != @version {
    expect reply == "ERR stale"
  } else if starts.any(start => start.interpreted < start.spoken) {
    expect reply == "ERR link"
  } else {
    @seals[name].turns = after
    expect reply == @accept(is_change)
  }
}

// Sends an UNSEAL or a CLEAR that would leave the seals as `after`.
fn ModelHearing.uncover(
  edit self,
  command: Str,
  name: Int,
  named: Named,
  take after: Map<Int, ModelSeal>,
) {
  ending = match named {
    :no_version => ""
    :current => " {@version}"
    :earlier => " {@version - 1}"
    :later => " {@version + 1}"
  }

  reply = send("rosa", "{command}{ending}")
  is_change = after != @seals
  if not @seals.has(name) {
    expect reply == "ERR missing"
  } else if is_change and named is :earlier | :later {
    expect reply == "ERR stale"
  } else {
    @seals = after
    expect reply == @accept(is_change)
  }
}

// Every number here has one digit, so sorting by bytes is enough.
fn ModelHearing.check_order(self) {
  var lines = List<Text>()
  for name, seal in @seals {
    for turn in seal.turns {
      lines.push((["\n{name}", turn.line] + seal.cleared.keys().sorted()).join(" "))
    }
  }

  expect send("rosa", "ORDER {@hearing.name}")
    == "OK {@version} {lines.size}{lines.sorted().join("")}"
}

fn ModelHearing.act(edit self, action: Action, step: Int) {
  recording = @hearing.name
  match action {
    :create => {
      rate = @hearing.rate
      expect send("rosa", "CREATE {recording} {rate} {2 * rate} quechua spanish") == "OK 2"
    }
    :put(track, index) => @put(track, index, step)
    :publish => {
      expect send("rosa", "PUBLISH {recording}") == "OK published"
      @is_published = true
    }
    :seal(name, spoken, interpreted) => @seal(name, spoken, interpreted)
    :extend(name, first, second) => @revise(name, none, first, second)
    :recut(name, versions_behind, first, second) =>
      @revise(name, @version - versions_behind, first, second)
    :unseal(name, named) => {
      var after = copy @seals
      after.swap_remove(name)
      @uncover("UNSEAL {recording} {name}", name, named, after)
    }
    :clear(name, person, named) => {
      var after = copy @seals
      if edit after.get(name) is some(seal) { seal.cleared.add(person.name) }
      @uncover("CLEAR {recording} {name} {person.name}", name, named, after)
    }
    :revoke(name, person) => {
      expected = match @seals.get(name)?.cleared.has(person.name) {
        none => "ERR missing"
        some(false) => "ERR person"
        some(true) => {
          @seals[name].cleared.swap_remove(person.name)
          @accept(true)
        }
      }

      expect send("rosa", "REVOKE {recording} {name} {person.name}") == expected
    }
    :download(person, track) => @download(person, track)
    :draw(person, track, from, width, count) => @draw(person, track, from, width, count)
    :restart => restart_after_power_loss()
  }
}

// Returns a whole draft with one seal, so that there's something to lose from the first step.
fn sealed_draft(hearing: Hearing) -> ModelHearing {
  var model = ModelHearing { hearing }
  model.act(:create, 0)
  for track in Track.all {
    for index in 0..2 { model.put(track, index, 0) }
  }

  model.seal(0, Int(hearing), 2)
  model.act(:clear(0, if hearing is :g { :ana } else { :beto }, :no_version), 0)
  model
}

test "two recordings follow the model through any mix of requests" (steps: Steps) {
  set_time_limit(120s)
  with_server(() => {
    var models = Hearing.all.map(hearing => sealed_draft(hearing))
    for done, (hearing, action) in steps { models[Int(hearing)].act(action, done + 1) }
    for edit model in models {
      model.act(:publish, 0)
      model.check_order()
      for person in Person.all {
        for track in Track.all { model.download(person, track) }
        model.draw(person, :quechua, 1, 2, 3)
      }
    }
  })
}
