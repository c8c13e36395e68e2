// Draws a published track's waveform, from the samples that GET would give the same caller. Columns
// of one sample are the audio itself, so a seal has to hold here too.
import server/saved_state
import server/store
import ./access { Caller }
import ./columns { Columns, Peak, View }
import ./delivery
import ./layout { Position, Span }
import ./names { Name }
import ./orders { Order }
import ./rejection { Rejection }
import ./source { Source }
import ./state { database, Recording, State }

// Why a waveform can't be drawn. It isn't given the audio, so it can't give any away.
spec fn refusal(recording: Recording?, view: View) -> Rejection? {
  Recording { layout, is_published, .. } = recording else return :missing
  if not is_published { return :missing }
  if view.fits(layout) { none } else { :range }
}

// Returns a version of the order, and the columns as the caller may hear them under it. Send them
// without waiting for anything first, or a newer seal could be missed.
pub fn draw(caller: Caller, name: Name, view: View) -> (Int, List<Peak>) {
  // It's the published waveform that was asked for, under the order whose version it gives. That
  // order withholds each sample in view that the latest one does.
  claim if succeeds {
    last Source.open(caller, name) returned opened
      and refusal(opened.first.recordings.row(name), view) is none
      and any saved_state.Database<State>.state returned state {
        state.recordings.row(name) is some(used)
          and result.0 == used.version
          and is_fit_to_send(
            Source { ..opened, order: used.order, version: used.version },
            view,
            result.1,
          )
      }
  }

  // **No leak.** A column that's wholly withheld under the latest order shows nothing.
  claim if succeeds {
    last Source.open(caller, name) returned opened and every index in 0..result.1.size {
      if is_sealed_now(opened, view, index) and opened.audio_is_unchanged() {
        result.1[index] == Peak { low: 0, high: 0 }
      }
    }
  }

  // The latest order is looked up after the last wait.
  claim if succeeds {
    after store.read_state returned _ { saved_state.Database.state called }
  }

  claim never uses tasks except [store.read_state, store.DiskReads, saved_state.Database.state]

  claim if fails Rejection(reason) {
    last saved_state.Database<State>.state returned latest
      and refusal(latest.recordings.row(name), view) == some(reason)
  }

  opened = Source.open(caller, name)
  columns = view.columns(opened.layout)
  var source = copy opened
  var peaks = List.filled(columns.count(), Peak {}), to_draw: List<Span> = [columns.span]
  loop {
    invariant identical(source, Source { ..opened, order: source.order, version: source.version })
    invariant any saved_state.Database<State>.state returned state {
      state.recordings.row(name) is some(used) and source.follows(used)
    }

    // Each column is right under this order, or is about to be drawn.
    invariant if source.audio_is_unchanged() { has_columns(source, columns, to_draw, peaks) }

    redraw(source, columns, to_draw, edit peaks)
    prove if source.audio_is_unchanged() { has_columns(source, columns, [], peaks) }

    // A clerk may have sealed more while the disk was read. Only the columns that changed are drawn
    // again, so that this catches up with one who keeps on sealing.
    latest = database.state().published(name)
    to_draw = stretches_to_redraw(source.order.value, latest.order.value, caller.name, columns.span)
    if to_draw.is_empty() { return (source.version, peaks) }
    proof other_columns_stay_right(source, latest, columns, to_draw, peaks)
    source = source.under(latest)
  }
}

// A new order leaves right each column that needn't be drawn again.
proof fn other_columns_stay_right(
  source: Source,
  latest: Recording,
  columns: Columns,
  to_draw: [Span],
  peaks: [Peak],
) {
  require peaks.size == columns.count()
  require every sample in columns.span.start..columns.span.end {
    source.order.withholds(source.person, columns.span.track, sample)
        == latest.order.withholds(source.person, columns.span.track, sample)
      or any part in to_draw { part.start <= sample < part.end }
  }

  claim if has_columns(source, columns, [], peaks) {
    has_columns(source.under(latest), columns, to_draw, peaks)
  }
}

// The parts of a span that a person may hear differently now. There are none unless more is
// withheld, since what was drawn is then still safe to send.
fn stretches_to_redraw(before: Order, after: Order, person: Str, span: Span) -> List<Span> {
  claim every sample in span.start..span.end {
    was_withheld = before.withholds(person, span.track, sample)
    is_withheld = after.withholds(person, span.track, sample)
    if result.is_empty() {
      was_withheld or not is_withheld
    } else {
      was_withheld == is_withheld or any part in result { part.start <= sample < part.end }
    }
  }

  // Nothing is drawn again that's heard as it was, however the turns were cut.
  claim every part in result, sample in part.start..part.end {
    before.withholds(person, span.track, sample) != after.withholds(person, span.track, sample)
  }

  // Nor is anything, unless some sample is newly withheld.
  claim result.is_empty() or any sample in span.start..span.end {
    after.withholds(person, span.track, sample) and not before.withholds(person, span.track, sample)
  }

  (was, now) = (before.silences(person, span), after.silences(person, span))
  covered = span.difference(now, was)
  if covered.is_empty() { return [] }
  uncovered = span.difference(was, now)
  covered + uncovered
}

// The piece that was read last, which the next column may need too.
data Excerpt { start: Position = 0, samples: List<i16> = [] }

fn Excerpt.end(self) -> Int { @start + @samples.size }

// Measures each column that overlaps a stretch of `to_draw`.
fn redraw(source: Source, columns: Columns, to_draw: [Span], edit peaks: [Peak]) {
  proved require peaks.size == columns.count()
    and has_track(source, columns.span.track, columns.span.end)

  claim never fails Rejection(_)
  claim if succeeds and source.audio_is_unchanged() {
    every index in 0..peaks.size {
      column = columns.at(index)
      if overlaps_any(column, to_draw) {
        has_peak(source, column.track, column.start, column.end, peaks[index])
      } else {
        peaks[index] == (old peaks)[index]
      }
    }
  }

  var excerpt = Excerpt {}
  for index in 0..peaks.size {
    invariant if source.audio_is_unchanged() {
      has_excerpt(source, columns.span.track, excerpt) and every at in 0..peaks.size {
        drawn = columns.at(at)
        if at < index and overlaps_any(drawn, to_draw) {
          has_peak(source, drawn.track, drawn.start, drawn.end, peaks[at])
        } else {
          peaks[at] == (old peaks)[at]
        }
      }
    }

    column = columns.at(index)
    if overlaps_any(column, to_draw) { peaks[index] = measure(source, column, edit excerpt) }
  }
}

fn overlaps_any(column: Span, stretches: [Span]) -> Bool {
  stretches.any(span => span.start < column.end and column.start < span.end)
}

fn measure(source: Source, column: Span, edit excerpt: Excerpt) -> Peak {
  proved require has_track(source, column.track, column.end)

  claim never fails Rejection(_)
  claim if succeeds
      and has_excerpt(source, column.track, old excerpt)
      and source.audio_is_unchanged() {
    has_peak(source, column.track, column.start, column.end, result)
      and has_excerpt(source, column.track, excerpt)
  }

  var peak = Peak {}, from = column.start
  while from < column.end {
    invariant column.start <= from <= column.end
    invariant if has_excerpt(source, column.track, old excerpt) and source.audio_is_unchanged() {
      has_excerpt(source, column.track, excerpt)
        and if from == column.start {
          peak == Peak {}
        } else {
          has_peak(source, column.track, column.start, from, peak)
        }
    }

    if not excerpt.start <= from < excerpt.end() {
      excerpt = read_around(source, column.track, from)
    }

    to = min(column.end, excerpt.end())
    peak = peak.including(excerpt.samples[from - excerpt.start..to - excerpt.start])
    from = to
  }

  peak
}

// Each piece is a read of its own, so that other callers are served in between.
fn read_around(source: Source, track: Name, sample: Position) -> Excerpt {
  proved require has_track(source, track, sample + 1)

  claim never fails Rejection(_)
  claim if succeeds { result.start <= sample < result.end() }
  claim if succeeds and source.audio_is_unchanged() { has_excerpt(source, track, result) }

  index = sample / source.layout.rate
  span = source.layout.span_of_piece(track, index)
  bytes = delivery.read_piece(database.state(), source.name, track, index)
    .heard_by(source.person, source.order.value, span)
  Excerpt { start: span.start, samples: bytes.load_le16s(word => i16.wrap(word)) }
}

// ## What the claims mean

// A sample as it was recorded: 16 bits, signed, low byte first.
spec fn recorded(state: State, name: Name, track: Name, sample: Int) -> Int {
  layout = state.recordings.row(name)?.layout else return 0
  if not 0 <= sample < layout.length { return 0 }
  piece = state.stored_piece(name, track, sample / layout.rate) else return 0
  at = 2 * (sample % layout.rate)
  low = piece.recorded().get(at) else return 0
  high = piece.recorded().get(at + 1) else return 0
  Int(low) + 256 * Int(high) - if high >= 128 { 65_536 } else { 0 }
}

pub spec fn heard_sample(source: Source, track: Name, sample: Int) -> Int {
  if source.order.withholds(source.person, track, sample) { return 0 }
  recorded(source.first, source.name, track, sample)
}

// Whether these are the lowest and the highest of the samples from `start` up to `end`.
pub spec fn has_peak(source: Source, track: Name, start: Int, end: Int, peak: Peak) -> Bool {
  (every sample in start..end { peak.low <= heard_sample(source, track, sample) <= peak.high })
    and (any sample in start..end { heard_sample(source, track, sample) == peak.low })
    and (any sample in start..end { heard_sample(source, track, sample) == peak.high })
}

// Whether each column is right, apart from those that overlap a stretch of `to_draw`.
spec fn has_columns(source: Source, columns: Columns, to_draw: [Span], peaks: [Peak]) -> Bool {
  peaks.size == columns.count() and every index in 0..peaks.size {
    column = columns.at(index)
    overlaps_any(column, to_draw)
      or has_peak(source, column.track, column.start, column.end, peaks[index])
  }
}

// What PEAKS means.
pub spec fn has_waveform(source: Source, view: View, peaks: [Peak]) -> Bool {
  length = source.layout.length
  peaks.size <= view.count and every index in 0..view.count {
    (start, end) = (view.edge(index, length), view.edge(index + 1, length))
    if start < length {
      index < peaks.size and has_peak(source, view.track, start, end, peaks[index])
    } else {
      index >= peaks.size
    }
  }
}

// Whether the latest order withholds all of this column from the source's person.
spec fn is_sealed_now(source: Source, view: View, index: Int) -> Bool {
  start = view.start + index * view.width
  last saved_state.Database<State>.state returned latest
    and latest.recordings.row(source.name) is some(newest)
    and every sample in start..start + view.width {
      newest.order.withholds(source.person, view.track, sample)
    }
}

// Whether this is the source's waveform, and the latest order withholds no more of what's in view.
spec fn is_fit_to_send(source: Source, view: View, peaks: [Peak]) -> Bool {
  last saved_state.Database<State>.state returned latest
    and latest.recordings.row(source.name) is some(newest)
    and (if source.audio_is_unchanged() { has_waveform(source, view, peaks) })
    and every sample in view.start..view.edge(view.count, source.layout.length) {
      if newest.order.withholds(source.person, view.track, sample) {
        source.order.withholds(source.person, view.track, sample)
      }
    }
}

spec fn has_excerpt(source: Source, track: Name, excerpt: Excerpt) -> Bool {
  every sample in excerpt.start..excerpt.start + excerpt.samples.size {
    excerpt.samples[sample - excerpt.start] == heard_sample(source, track, sample)
  }
}

// Whether the track is published, and is at least this long.
spec fn has_track(source: Source, track: Name, length: Int) -> Bool {
  source.is_published() and source.layout.tracks.has(track) and length <= source.layout.length
}
