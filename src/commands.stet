// Carries out requests against the store. A write gets its reply only once it's on disk.
import codec
import sha256
import server/rules
import server/saved_state
import server/store
import ./access { Caller }
import ./columns { Peak }
import ./delivery
import ./file_limit
import ./layout { Span }
import ./names { Name }
import ./orders { Amendment, Turn }
import ./protocol { Request }
import ./rejection { Rejection }
import ./state { database, State, Write }
import ./waveform

const recordings_per_page = 100

// Returns the whole reply.
pub fn run(caller: Caller, request: Request) -> List<u8> {
  // Nobody but a clerk changes anything that's stored.
  claim if caller.role is not :clerk { saved_state.Database.change never called }

  // What's saved is what was asked for, and it's confirmed only once it has been saved.
  claim before save(name, write) { request == :write(name, write) }
  claim if succeeds and request is :write(..) { save returned _ }
  claim if succeeds and request is :write(name, write) { carry_out(caller, name, write) returned _ }

  // GET's reply is made from the piece that was fetched for this caller, and from nothing else.
  claim if succeeds and request is :get(name, track, index) {
    last delivery.fetch(caller, name, track, index) returned (version, bytes)
      and result == piece_reply(version, bytes)
  }

  // Nothing waits once it has been fetched, or a newer seal could be missed.
  claim after delivery.fetch returned _ { store.read_state never called }
  claim never uses tasks except [
    save,
    store.read_state,
    store.DiskReads,
    saved_state.Database.state,
  ]

  // REPAIR's reply is made from the list that was found for this caller, and from nothing else.
  claim if succeeds and request is :repair(name, track, held) {
    last delivery.find_replacements(caller, name, track, held) returned (version, to_replace)
      and result == repair_reply(version, to_replace)
  }

  // If either is refused, it's for delivery's reason.
  claim if request is :get(..) | :repair(..) and fails Rejection(reason) {
    delivery.fetch failed Rejection(reason) or delivery.find_replacements failed Rejection(reason)
  }

  // The same goes for PEAKS and its waveform.
  claim if succeeds and request is :peaks(name, view) {
    last waveform.draw(caller, name, view) returned (version, peaks)
      and result == peaks_reply(version, peaks)
  }

  claim after waveform.draw returned _ { store.read_state never called }
  claim if request is :peaks(..) and fails Rejection(reason) {
    waveform.draw failed Rejection(reason)
  }

  // Asking for one changes nothing that's stored, even for a clerk.
  claim if request is :peaks(..) { saved_state.Database.change never called }

  // Each read of the disk has a state of its own, since the store lets go of old ones.
  claim before store.read_state<State>(given, _) {
    last saved_state.Database<State>.state returned latest
      and identical(given, latest)
      and after store.read_state returned _ { saved_state.Database.state called }
  }

  // The other requests are for clerks only, or don't look at the disk, where the audio is.
  claim if caller.role is not :clerk and request is :write(..) | :uploaded(..) | :order(..) {
    fails Rejection.denied
  }

  claim if request is :list(..) | :info(..) | :order(..) {
    store.read_state never called and saved_state.Database.change never called
  }

  if not caller.may_make(request) { fail Rejection.denied }
  match request {
    :write(name, write) => carry_out(caller, name, write)
    :uploaded(name) => uploaded(name)
    :order(name) => show_order(name)
    :list(after) => list(caller, after)
    :info(name) => info(caller, name)
    :get(name, track, index) => {
      (version, bytes) = delivery.fetch(caller, name, track, index)
      piece_reply(version, bytes)
    }
    :repair(name, track, held) => {
      (version, to_replace) = delivery.find_replacements(caller, name, track, held)
      repair_reply(version, to_replace)
    }
    :peaks(name, view) => {
      (version, peaks) = waveform.draw(caller, name, view)
      peaks_reply(version, peaks)
    }
  }
}

fn carry_out(caller: Caller, name: Name, write: Write) -> List<u8> {
  // Each amendment that's confirmed is logged once, with its clerk and the version that it gave.
  claim if succeeds and write is :amend(_) { log_amendment.calls.size == 1 }
  claim before log_amendment(clerk, recording, amendment, version) {
    clerk == caller
      and recording == name
      and write == :amend(amendment)
      and last save returned saved
      and saved == version
  }

  // A misspelled name would clear whoever is later given it.
  if write is :amend(:clear(_, person, _)) and not access.has_token(person) {
    fail Rejection.person
  }

  version = save(name, write)
  match write {
    :create(layout) => ok("{layout.piece_count()}")
    :put(_, index, _, _) => ok("{index}")
    :publish => ok("published")
    :amend(amendment) => {
      log_amendment(caller, name, amendment, version)
      ok("{version}")
    }
  }
}

// Each name is interpolated by itself, so that the log quotes any that could pass for something
// else. The turns that followed the command get a line each, with the same time.
fn log_amendment(clerk: Caller, name: Name, amendment: Amendment, version: Int) {
  claim Log.line.calls.size
    == if amendment is :extend(_, turns) | :recut(_, _, turns) { 1 + turns.size } else { 1 }

  now = Clock.now()
  var line: LogLine = "{now} amendment by {clerk.name} to version {version}: "
  match amendment {
    :seal(seal, turn) => {
      line.add("SEAL {name} {seal}")
      add_turn(edit line, turn)
    }
    :extend(seal, turns) => line.add("EXTEND {name} {seal} {turns.size}")
    :recut(seal, based_on, turns) => line.add("RECUT {name} {seal} {based_on} {turns.size}")
    :unseal(seal, none) => line.add("UNSEAL {name} {seal}")
    :unseal(seal, some(based_on)) => line.add("UNSEAL {name} {seal} {based_on}")
    :clear(seal, person, none) => line.add("CLEAR {name} {seal} {person}")
    :clear(seal, person, some(based_on)) => line.add("CLEAR {name} {seal} {person} {based_on}")
    :revoke(seal, person) => line.add("REVOKE {name} {seal} {person}")
  }

  Log.line(line)
  listed = listed_turns(amendment)
  for done, turn in listed {
    line = "{now} turn {done + 1} of {listed.size}:"
    add_turn(edit line, turn)
    Log.line(line)
  }
}

fn listed_turns(amendment: Amendment) -> [Turn] {
  match amendment {
    :extend(_, turns) | :recut(_, _, turns) => turns
    :seal(..) | :unseal(..) | :clear(..) | :revoke(..) => []
  }
}

fn add_turn(edit line: LogLine, turn: Turn) {
  for span in [turn.original, turn.interpretation] {
    line.add(" {span.track} {span.start} {span.end}")
  }
}

fn save(name: Name, write: Write) -> Int {
  // This write is applied, and no other. It has been stored by the time this returns.
  claim before State.apply(_, recording, applied, _) { recording == name and applied == write }
  claim if succeeds {
    State.apply returned _ and saved_state.Database.change returned _
  }

  quota = file_limit.archive_quota()
  database.change(rules.no_caller(), (state, _) => {
    claim state.keeps_seals(old state, name, write)
    claim if succeeds { state.has_applied(old state, name, write, result) }

    state.apply(name, write, quota)
  })
}

fn uploaded(name: Name) -> List<u8> {
  counts = store.read_state(database.state(), state => {
    state.recording(name).layout.tracks.map(track => "{state.uploaded_count(name, track)}")
  })

  ok(counts.join(" "))
}

fn show_order(name: Name) -> List<u8> {
  recording = database.state().recording(name)
  var rows = List<(Str, Int, Text)>()
  for passage, seal in recording.order.seals {
    people = seal.cleared.keys().sorted().map(person => " {person}").join("")
    for turn in seal.turns {
      line = "{passage} {span_text(turn.original)} {span_text(turn.interpretation)}{people}"
      rows.push((passage, turn.original.start, line))
    }
  }

  rows.sort()
  listing("{recording.version} {rows.size}", rows.map(row => row.2[..]))
}

fn span_text(span: Span) -> Text { "{span.track} {span.start} {span.end}" }

fn list(caller: Caller, after: Name?) -> List<u8> {
  var names = List<Text>()
  for row in database.state().recordings.all().after(after else "") {
    if caller.may_see(row.value()) { names.push(row.key()) }
    if names.size == recordings_per_page { break }
  }

  listing("{names.size}", names)
}

fn info(caller: Caller, name: Name) -> List<u8> {
  recording = database.state().recording(name)
  if not caller.may_see(recording) { fail Rejection.missing }
  layout = recording.layout
  status = if recording.is_published { "published" } else { "draft" }
  shape = "{layout.rate} {layout.length} {layout.piece_count()} {layout.tracks.join(" ")}"
  ok("{recording.version} {status} {shape}")
}

fn piece_reply(version: Int, bytes: [u8]) -> List<u8> {
  concat([ok("{version} {bytes.size} {codec.hex(sha256.sha256(bytes))}"), bytes])
}

fn repair_reply(version: Int, to_replace: [Int]) -> List<u8> {
  listing("{version} {to_replace.size}", to_replace.map(index => "{index}"))
}

fn peaks_reply(version: Int, peaks: [Peak]) -> List<u8> {
  listing("{version} {peaks.size}", peaks.map(peak => "{peak.low} {peak.high}"))
}

fn ok(words: Str) -> List<u8> { concat(["OK {words}\n"]) }

fn listing<T: Shown>(words: Str, lines: [T]) -> List<u8> {
  var reply = ok(words)
  for line in lines { reply.extend("{line}\n") }
  reply
}
