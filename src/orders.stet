// A recording's sealing order: which passages are sealed, and who is cleared for each.
import server/store
import ./layout { has_sample, Layout, Span }
import ./names { Name }
import ./rejection { Rejection }

pub const max_turns = 2_000  // In an order, over all of its seals.
const max_cleared = 100

// What was said, and where it's said again in the other language. They're sealed as one.
pub data Turn { original: Span, interpretation: Span }

// The turns of one request, as they were sent, so some may be repeated.
pub type Turns = List<Turn> where 1 <= it.size <= max_turns

// The turns may overlap. Whoever is cleared is cleared for all of them.
pub data Seal { turns: Set<Turn>, cleared: Set<Text> = Set() }

pub Seal is store.Row {
  version = 2
  fn upgrade(take old: SealV1) -> Seal {
    claim result.turns.size == 1 and result.turns.has(old.passage)
    claim result.cleared == old.cleared

    Seal { turns: Set.of([old.passage]), cleared: old.cleared }
  }
}

// A seal as it was stored when each had just one turn.
data SealV1 { passage: Turn, cleared: Set<Text> = Set() }

pub SealV1 is store.Row

pub type Order { pub readonly seals: Map<Text, Seal> = Map() }

pub Order is store.Row

// `based_on` is the version of the order that the clerk saw.
pub type Amendment =
  | seal(name: Name, turn: Turn)
  | extend(name: Name, turns: Turns)
  | recut(name: Name, based_on: Int, turns: Turns)
  | unseal(name: Name, based_on: Int?)
  | clear(name: Name, person: Name, based_on: Int?)
  | revoke(name: Name, person: Name)

fn Amendment.based_on(self) -> Int? {
  match self {
    :recut(_, version, _) => version
    :unseal(_, version) | :clear(_, _, version) => version
    :seal(..) | :extend(..) | :revoke(..) => none
  }
}

pub fn Order.new() -> Order { Order {} }

spec fn is_in(span: Span, track: Str, sample: Int) -> Bool {
  span.track == track and span.start <= sample < span.end
}

spec fn Turn.covers(self, track: Str, sample: Int) -> Bool {
  is_in(@original, track, sample) or is_in(@interpretation, track, sample)
}

spec fn Seal.covers(self, track: Str, sample: Int) -> Bool {
  any turn in @turns { turn.covers(track, sample) }
}

// What an order means: whether this person mustn't hear this sample. Where seals overlap, they have
// to be cleared for every one.
pub spec fn Order.withholds(self, person: Str, track: Str, sample: Int) -> Bool {
  any _, seal in @seals { seal.covers(track, sample) and not seal.cleared.has(person) }
}

spec fn Order.total_turns(self) -> Int { @seals.values().sum(seal => seal.turns.size) }

// Returns the parts of a span that this person mustn't hear. They may overlap.
pub fn Order.silences(self, person: Str, span: Span) -> List<Span> {
  claim every part in result { span.start <= part.start and part.end <= span.end }
  claim every sample in span.start..span.end {
    @withholds(person, span.track, sample) == any part in result { part.start <= sample < part.end }
  }

  var parts = List<Span>()
  for _, seal in @seals {
    if seal.cleared.has(person) { continue }
    seal.add_parts(span, edit parts)
  }

  parts
}

// Adds the parts of a span that this seal covers.
fn Seal.add_parts(self, span: Span, edit parts: List<Span>) {
  claim every part in parts {
    (old parts).has(part) or (span.start <= part.start and part.end <= span.end)
  }

  claim every sample in span.start..span.end {
    has_sample(parts, sample) == (has_sample(old parts, sample) or @covers(span.track, sample))
  }

  for turn in @turns {
    if span.overlap(turn.original) is some(part) { parts.push(part) }
    if span.overlap(turn.interpretation) is some(part) { parts.push(part) }
  }
}

// ## Amendments

// `version` is the order's current one.
pub fn Order.amend(edit self, layout: Layout, version: Int, amendment: Amendment) {
  // Nobody gets to hear more, unless a seal is lifted, or is recut by a clerk who has seen the
  // current version, or they're the one who is being cleared.
  claim every person: Text, track: Text, sample: Int {
    if (old self).withholds(person, track, sample) and not @withholds(person, track, sample) {
      amendment is :unseal(..)
        or (amendment is :recut(_, based_on, _) and based_on == version)
        or (amendment is :clear(_, cleared, _) and cleared == person)
    }
  }

  // It's stale only for its version, so one that names the current version or none never is.
  claim if fails Rejection.stale { amendment.names_another(version) }

  // Once a seal is accepted, both stretches are withheld from everyone who isn't cleared for it.
  claim if succeeds and amendment is :seal(name, turn) {
    every person: Text, track: Text, sample: Int {
      was_cleared = (old @seals).get(name) is some(earlier) and earlier.cleared.has(person)
      if turn.covers(track, sample) and not was_cleared { @withholds(person, track, sample) }
    }
  }

  // The same goes for every turn of an EXTEND or a RECUT.
  claim if succeeds and amendment is :extend(name, turns) | :recut(name, _, turns) {
    (old @seals).get(name) is some(earlier) and every person: Text, track: Text, sample: Int {
      is_listed = any turn in turns { turn.covers(track, sample) }
      if is_listed and not earlier.cleared.has(person) { @withholds(person, track, sample) }
    }
  }

  // A RECUT can be sent again after a lost reply, whatever version it names.
  claim if amendment is :recut(name, _, turns) and (old @seals).get(name) is some(earlier) {
    if earlier.has_just(turns) { succeeds and self == old self }
  }

  // So can a CLEAR, while that person is still cleared.
  claim if amendment is :clear(name, person, _) and (old @seals).get(name) is some(earlier) {
    if earlier.cleared.has(person) { succeeds and self == old self }
  }

  // No amendment takes an order past its limit.
  claim if (old self).total_turns() <= 2_000 { @total_turns() <= 2_000 }

  // The other passages are left as they were.
  claim every other: Text {
    if other != amendment.name() { @seals.get(other) == (old @seals).get(other) }
  }

  // An amendment that's accepted does just what it says, and one that isn't does nothing.
  claim if succeeds {
    amendment.takes(version, (old @seals).get(amendment.name()), @seals.get(amendment.name()))
  } else {
    self == old self
  }

  is_current = (amendment.based_on() else version) == version
  match amendment {
    :seal(name, turn) => @seal(layout, name, turn)
    :extend(name, turns) => @extend(layout, name, turns)
    :recut(name, _, turns) => @recut(layout, name, turns, is_current)
    :unseal(name, _) => @unseal(name, is_current)
    :clear(name, person, _) => @clear(name, person, is_current)
    :revoke(name, person) => @revoke(name, person)
  }
}

// **Any stretch of any recording can be sealed,** while its order has room. This shows how, for the
// prover, and nothing calls it.
pub fn any_stretch_can_be_sealed(
  edit order: Order,
  layout: Layout,
  version: Int,
  name: Name,
  stretch: Span,
) {
  require layout.tracks.has(stretch.track) and stretch.end <= layout.length
  require order.seals.values().sum(seal => seal.turns.size) < 2_000 and not order.seals.has(name)

  claim succeeds
  claim every person: Text, sample: Int {
    if stretch.start <= sample < stretch.end { order.withholds(person, stretch.track, sample) }
  }

  track = layout.tracks.first_where(other => other != stretch.track) else stretch.track
  turn = Turn { original: stretch, interpretation: Span { ..stretch, track } }
  order.amend(layout, version, :seal(name, turn))
}

// What an amendment means: whether it takes the seal that it names from `before` to `after`, in an
// order that was at this version.
pub spec fn Amendment.takes(self, version: Int, before: Seal?, after: Seal?) -> Bool {
  // One that names any other version can only leave the seal as it was.
  if @names_another(version) and after != before { return false }
  match (self, before, after) {
    (:seal(_, turn), none, some(now)) => now.has_just([turn]) and now.cleared.is_empty()
    (:seal(_, turn), some(was), some(now)) => was.turns.has(turn) and now == was
    (:extend(_, turns), some(was), some(now)) => now.cleared == was.cleared and every turn: Turn {
      now.turns.has(turn) == (was.turns.has(turn) or turns.has(turn))
    }
    (:recut(_, _, turns), some(was), some(now)) =>
      now.cleared == was.cleared and now.has_just(turns)
    (:unseal(..), some(_), none) => true
    (:clear(_, person, _), some(was), some(now)) => now.turns == was.turns and every other: Text {
      now.cleared.has(other) == (was.cleared.has(other) or other == person)
    }
    (:revoke(_, person), some(was), some(now)) => now.turns == was.turns and every other: Text {
      now.cleared.has(other) == (was.cleared.has(other) and other != person)
    }
    else => false
  }
}

// Whether an amendment names a version, and it isn't this one.
pub spec fn Amendment.names_another(self, version: Int) -> Bool {
  match self {
    :recut(_, based_on, _) | :unseal(_, some(based_on)) | :clear(_, _, some(based_on)) =>
      based_on != version
    :seal(..) | :extend(..) | :revoke(..) | :unseal(_, none) | :clear(_, _, none) => false
  }
}

spec fn Seal.has_just(self, listed: [Turn]) -> Bool {
  every turn: Turn { @turns.has(turn) == listed.has(turn) }
}

pub spec fn Amendment.name(self) -> Str {
  match self {
    :seal(name, _)
      | :extend(name, _)
      | :recut(name, _, _)
      | :unseal(name, _)
      | :clear(name, _, _)
      | :revoke(name, _) => name
  }
}

// This never moves a seal, since that would uncover part of it. Repeating it changes nothing.
fn Order.seal(edit self, layout: Layout, name: Name, turn: Turn) {
  turn.check(layout)
  if @seals.get(name) is some(existing) {
    if not existing.turns.has(turn) { fail Rejection.exists }
    return
  }

  if @turn_count() >= max_turns { fail Rejection.full }
  @seals[name] = Seal { turns: Set.of([turn]) }
}

fn Order.extend(edit self, layout: Layout, name: Name, turns: Turns) {
  seal = @seals.get(name) else fail Rejection.missing
  for turn in turns { turn.check(layout) }
  @replace_turns(name, seal.turns.union(Set.of(turns)))
}

// One that changes nothing needn't be current, so that it can be sent again after a lost reply.
fn Order.recut(edit self, layout: Layout, name: Name, turns: Turns, is_current: Bool) {
  seal = @seals.get(name) else fail Rejection.missing
  wanted = Set.of(turns)
  if wanted == seal.turns { return }
  if not is_current { fail Rejection.stale }
  for turn in turns { turn.check(layout) }
  @replace_turns(name, wanted)
}

fn Order.replace_turns(edit self, name: Name, take turns: Set<Turn>) {
  require @seals.has(name)

  claim every other: Text {
    if other != name { identical(@seals.get(other), (old @seals).get(other)) }
  }

  claim if succeeds {
    @total_turns() <= max_turns
      and @seals.get(name) is some(now)
      and identical(now, Seal { ..(old @seals)[name], turns })
  } else {
    identical(self, old self)
  }

  if @turn_count() - @seals[name].turns.size + turns.size > max_turns { fail Rejection.full }
  @seals[name].turns = turns
}

fn Order.turn_count(self) -> Int {
  claim result == @total_turns()

  @seals.map((_, seal) => seal.turns.size).sum()
}

fn Turn.check(self, layout: Layout) {
  if not layout.has(@original) or not layout.has(@interpretation) { fail Rejection.range }
  if not @is_linked(layout) { fail Rejection.link }
}

// An interpreter may begin while the speaker is still talking, but not before they start. They
// share the speaker's track only if there's no other.
fn Turn.is_linked(self, layout: Layout) -> Bool {
  is_on_right_track = layout.tracks.size == 1 or @interpretation.track != @original.track
  is_on_right_track and @interpretation.start >= @original.start
}

fn Order.unseal(edit self, name: Name, is_current: Bool) {
  if not @seals.has(name) { fail Rejection.missing }
  if not is_current { fail Rejection.stale }
  @seals.swap_remove(name)
}

// As with a RECUT, one that changes nothing needn't be current.
fn Order.clear(edit self, name: Name, person: Name, is_current: Bool) {
  edit seal = @seals.get(name) else fail Rejection.missing
  if seal.cleared.has(person) { return }
  if seal.cleared.size >= max_cleared { fail Rejection.full }
  if not is_current { fail Rejection.stale }
  seal.cleared.add(person)
}

// This fails for someone who isn't cleared, so that a misspelled name doesn't look like success.
fn Order.revoke(edit self, name: Name, person: Name) {
  edit seal = @seals.get(name) else fail Rejection.missing
  if not seal.cleared.has(person) { fail Rejection.person }
  seal.cleared.swap_remove(person)
}
