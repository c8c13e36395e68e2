// Makes random requests through the model, which checks each reply.
import sim
import server/scenarios
import ../main { with_server }
import ./model { Download, ModelHearing, ModelTurn, Person, Track }
import ./people { restart_after_power_loss }

with scenarios

// ## One recording whose order keeps changing

fn published_hearing() -> ModelHearing {
  var model = ModelHearing { name: "h", rate: 4, length: 10 }
  model.create()
  for index, piece in ["AaBbCcDd", "EeFfGgHh", "IiJj"] { model.put(:quechua, index, piece) }
  for index, piece in ["KkLlMmNn", "OoPpQqRr", "SsTt"] { model.put(:spanish, index, piece) }
  model.publish()
  model
}

fn random_listener() -> (Person, Track) { (sim.one_of([Person.ana, :beto]), sim.one_of(Track.all)) }

fn random_turn(length: Int) -> ModelTurn {
  (spoken, interpreted) = sim.one_of([(Track.quechua, Track.spanish), (:spanish, :quechua)])
  start = Sim.below(length)
  later = start + Sim.below(length - start)
  ModelTurn(
    (spoken, start, start + 1 + Sim.below(length - start)),
    (interpreted, later, later + 1 + Sim.below(length - later)),
  )
}

// Picks an amendment that makes a new version.
fn change_order(edit model: ModelHearing) {
  passage = Sim.below(3)
  seal = model.seals.get(passage) else return model.seal(passage, random_turn(model.length))
  if Sim.below(3) == 0 {
    turns = List.filled_by(1 + Sim.below(2), _ => random_turn(model.length))
    if not seal.turns.has_all(Set.of(turns)) {
      return model.revise(passage, sim.one_of([some(model.version), none]), turns)
    }
  }

  if Sim.below(3) == 0 { return model.unseal(passage, none) }
  person = sim.one_of([Person.ana, :beto])
  if seal.cleared.has(person) {
    model.revoke(passage, person)
  } else {
    model.clear(passage, person, none)
  }
}

test "pieces that were fetched under any mix of orders are silenced and repaired as the model says" {
  set_time_limit(120s)
  with_server(() => {
    var model = published_hearing()
    simulate(only: [], () => {
      var downloads = Map<(Person, Track), Download>()
      for version in 1..=30 {
        change_order(edit model)
        expect model.version == version

        (person, track) = random_listener()
        edit held = downloads.get_or_insert((person, track), Map())
        model.repair(person, track, held)
        index = Sim.below(3)
        held[index] = model.get(person, track, index)
      }
    })
  })
}

test "a waveform under any order is as the model says" {
  set_time_limit(120s)
  with_server(() => {
    var model = published_hearing()
    simulate(only: [], () => {
      for version in 1..=10 {
        change_order(edit model)
        expect model.version == version

        (person, track) = random_listener()
        model.draw(person, track, Sim.below(11), width: 1 + Sim.below(5), count: 1 + Sim.below(10))
      }
    })
  })
}

// ## Two recordings, and requests of every kind

// The writes are made on drafts too, and may be refused. The recordings share their tracks' and
// passages' names, and each track has two pieces.
table Hearing | rate: Int {
  g           | 2
  h           | 3
}

type Index = Int where 0 <= it <= 1
type Sample = Int where 0 <= it <= 3
type Few = Int where 1 <= it <= 4

// The version that an UNSEAL or a CLEAR ends with.
type Named = no_version | current | earlier | later

fn Named.version(self, current: Int) -> Int? {
  match self {
    :no_version => none
    :current => current
    :earlier => current - 1
    :later => current + 1
  }
}

type Starts { spoken: Sample, interpreted: Sample }

type Action =
  | create
  | put(Track, Index)
  | publish
  | seal(passage: Index, spoken: Sample, interpreted: Sample)
  | extend(passage: Index, first: Starts, second: Starts?)
  | recut(passage: Index, versions_behind: Index, first: Starts, second: Starts?)
  | unseal(passage: Index, named: Named)
  | clear(passage: Index, Person, named: Named)
  | revoke(passage: Index, Person)
  | download(Person, Track)
  | draw(Person, Track, start: Sample, width: Few, count: Few)
  | restart

type Steps = List<(Hearing, Action)> where it.size <= 20

// One of the recordings, and what each person last downloaded of it.
type Trial { model: ModelHearing, downloads: Map<(Person, Track), Download> = Map() }

// It's a whole draft with one seal, so that there's something to lose from the first step.
fn Trial.new(hearing: Hearing) -> Trial {
  model = ModelHearing { name: hearing.name, rate: hearing.rate, length: 2 * hearing.rate }
  model.create()
  var trial = Trial { model }
  for track in Track.all {
    for index in 0..2 { trial.put(track, index, take_number: 0) }
  }

  trial.model.seal(0, trial.turn(Int(hearing), 2))
  trial.model.clear(0, if hearing is :g { :ana } else { :beto }, none)
  trial
}

// Each take is different from the others, and from every other piece.
fn Trial.put(edit self, track: Track, index: Int, take_number: Int) {
  letter = Char(u8('a' + take_number))
  @model.put(track, index, "{@model.name}{Int(track)}{index}{letter}zz"[..2 * @model.rate])
}

// A stretch is two samples long, unless the track ends first.
fn Trial.turn(self, spoken: Int, interpreted: Int) -> ModelTurn {
  ModelTurn(
    (:quechua, spoken, min(spoken + 2, @model.length)),
    (:spanish, interpreted, min(interpreted + 2, @model.length)),
  )
}

fn Trial.turns(self, first: Starts, second: Starts?) -> List<ModelTurn> {
  starts: List<Starts> = if second is some(other) { [first, other] } else { [first] }
  starts.map(start => @turn(start.spoken, start.interpreted))
}

// Repairs this person's earlier download, which begins as the audio with nothing silenced.
fn Trial.download(edit self, person: Person, track: Track) {
  held = @downloads.get((person, track))
    else Map.of([0, 1], index => (index, @model.audio[(track, index)]))
  @model.repair(person, track, held)
  fetched = Map.of([0, 1], index => (index, @model.get(person, track, index)))
  if @model.is_published { @downloads[(person, track)] = fetched }
}

fn Trial.act(edit self, action: Action, step: Int) {
  version = @model.version
  match action {
    :create => @model.create()
    :put(track, index) => @put(track, index, step)
    :publish => @model.publish()
    :seal(passage, spoken, interpreted) => @model.seal(passage, @turn(spoken, interpreted))
    :extend(passage, first, second) => @model.revise(passage, none, @turns(first, second))
    :recut(passage, versions_behind, first, second) =>
      @model.revise(passage, version - versions_behind, @turns(first, second))
    :unseal(passage, named) => @model.unseal(passage, named.version(version))
    :clear(passage, person, named) => @model.clear(passage, person, named.version(version))
    :revoke(passage, person) => @model.revoke(passage, person)
    :download(person, track) => @download(person, track)
    :draw(person, track, start, width, count) => @model.draw(person, track, start, width, count)
    :restart => restart_after_power_loss()
  }
}

test "two recordings follow the model through any mix of requests" (steps: Steps) {
  set_time_limit(120s)
  with_server(() => {
    var trials = Hearing.all.map(hearing => Trial(hearing))
    for done, (hearing, action) in steps { trials[Int(hearing)].act(action, done + 1) }
    for edit trial in trials {
      trial.model.publish()
      trial.model.check_order()
      for person in Person.all {
        for track in Track.all { trial.download(person, track) }
        trial.model.draw(person, :quechua, 1, 2, 3)
      }
    }
  })
}
