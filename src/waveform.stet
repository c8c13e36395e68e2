// Draws a published track's waveform, from the samples that GET would give the same caller. Columns
// of one sample are the audio itself, so a seal has to hold here too.
import server/saved_state
import server/store
import ./access { Caller }
import ./columns { Columns, Peak, View }
import ./delivery
import ./layout { Layout, Position, Span }
import ./names { Name }
import ./orders { Order }
import ./rejection { Rejection }
import ./state { database, Recording, State }

// Why a waveform can't be drawn. It isn't given the audio, so it can't give any away.
spec fn refusal(recording: Recording?, view: View) -> Rejection? {
  Recording { layout, is_published, .. } = recording else return :missing
  if not is_published { return :missing }
  if view.fits(layout) { none } else { :range }
}

// Returns a version of the order, and the columns as the caller may hear them under it. Send them
// without waiting for anything first, or a newer seal could be missed.
pub fn draw(caller: Caller, name: Name, view: View) -> (Int, List<Peak>) {
  // It's the published waveform that was asked for, under the order whose version it gives. That
  // order withholds each sample in view that the latest one does. Here and below, the audio is
  // taken to be the same in each state that's read, as `State.apply` claims of published audio.
  claim if succeeds {
    last saved_state.Database<State>.state returned latest
      and latest.recordings.row(name) is some(newest)
      and any saved_state.Database<State>.state returned first {
        first.recordings.row(name) is some(published)
          and refusal(published, view) is none
          and any saved_state.Database<State>.state returned state {
            length = published.layout.length
            state.recordings.row(name) is some(used)
              and result.0 == used.version
              and (if every saved_state.Database<State>.state returned later {
                later.has_audio_of(first, name)
              } {
                Source {
                  first: proof_only(first.value),
                  name,
                  layout: published.layout,
                  person: caller.name,
                  order: used.order,
                }.has_waveform(view, length, result.1)
              })
              and every sample in view.start..view.edge(view.count, length) {
                if newest.order.withholds(caller.name, view.track, sample) {
                  used.order.withholds(caller.name, view.track, sample)
                }
              }
          }
      }
  }

  // **No leak.** A column that's wholly withheld under the latest order shows nothing.
  claim if succeeds {
    last saved_state.Database<State>.state returned latest
      and latest.recordings.row(name) is some(newest)
      and if every saved_state.Database<State>.state returned state {
        state.has_audio_of(latest, name)
      } {
        every index in 0..result.1.size {
          start = view.start + index * view.width
          is_sealed = every sample in start..start + view.width {
            newest.order.withholds(caller.name, view.track, sample)
          }

          if is_sealed { result.1[index] == Peak { low: 0, high: 0 } }
        }
      }
  }

  // The latest order is looked up after the last wait.
  claim if succeeds {
    after store.read_state returned _ { saved_state.Database.state called }
  }

  claim never uses tasks except [store.read_state, store.DiskReads, saved_state.Database.state]

  claim if fails Rejection(reason) {
    last saved_state.Database<State>.state returned latest
      and refusal(latest.recordings.row(name), view) == some(reason)
  }

  (first, published) = delivery.begin_long_read(name)
  layout = published.layout
  var recording = copy published
  columns = view.columns(layout)
  var peaks = List.filled(columns.count(), Peak {}), to_draw: List<Span> = [columns.span]
  loop {
    invariant any saved_state.Database<State>.state returned state {
      identical(state.recordings.row(name), some(recording))
    }

    // Each column is right under this order, or is about to be drawn.
    invariant if every saved_state.Database<State>.state returned later {
      later.has_audio_of(first, name)
    } {
      Source { first, name, layout, person: caller.name, order: recording.order }.has_columns(
        columns, to_draw, peaks,
      )
    }

    source = Source {
      first,
      name,
      layout: copy layout,
      person: caller.name,
      order: recording.order,
    }

    source.redraw(columns, to_draw, edit peaks)
    prove if every saved_state.Database<State>.state returned later {
      later.has_audio_of(first, name)
    } {
      source.has_columns(columns, [], peaks)
    }

    // A clerk may have sealed more while the disk was read. Only the columns that changed are drawn
    // again, so that this catches up with one who keeps on sealing.
    latest = database.state().published(name)
    to_draw =
      stretches_to_redraw(recording.order.value, latest.order.value, caller.name, columns.span)
    if to_draw.is_empty() { return (recording.version, peaks) }
    proof other_columns_stay_right(source, latest.order, columns, to_draw, peaks)
    recording = latest
  }
}

// A new order leaves right each column that needn't be drawn again.
proof fn other_columns_stay_right(
  source: Source,
  order: Frozen<Order>,
  columns: Columns,
  to_draw: [Span],
  peaks: [Peak],
) {
  require peaks.size == columns.count()
  require every sample in columns.span.start..columns.span.end {
    source.order.withholds(source.person, columns.span.track, sample)
        == order.withholds(source.person, columns.span.track, sample)
      or any part in to_draw { part.start <= sample < part.end }
  }

  claim if source.has_columns(columns, [], peaks) {
    Source { ..source, order }.has_columns(columns, to_draw, peaks)
  }
}

// The parts of a span that a person may hear differently now. There are none unless more is
// withheld, since what was drawn is then still safe to send.
fn stretches_to_redraw(before: Order, after: Order, person: Str, span: Span) -> List<Span> {
  claim every sample in span.start..span.end {
    was_withheld = before.withholds(person, span.track, sample)
    is_withheld = after.withholds(person, span.track, sample)
    if result.is_empty() {
      was_withheld or not is_withheld
    } else {
      was_withheld == is_withheld or any part in result { part.start <= sample < part.end }
    }
  }

  // Nothing is drawn again that's heard as it was, however the turns were cut.
  claim every part in result, sample in part.start..part.end {
    before.withholds(person, span.track, sample) != after.withholds(person, span.track, sample)
  }

  // Nor is anything, unless some sample is newly withheld.
  claim result.is_empty() or any sample in span.start..span.end {
    after.withholds(person, span.track, sample) and not before.withholds(person, span.track, sample)
  }

  (was, now) = (before.silences(person, span), after.silences(person, span))
  covered = span.difference(now, was)
  if covered.is_empty() { return [] }
  uncovered = span.difference(was, now)
  covered + uncovered
}

// A recording as one person may hear it under one order. `first` is the state that the request
// began with, which is only for claims. Each piece is read from the latest one.
pub data Source {
  first: ProofOnly<State>,
  name: Name,
  layout: Layout,
  person: Text,
  order: Frozen<Order>,
}

// The piece that was read last, which the next column may need too.
data Excerpt { start: Position = 0, samples: List<i16> = [] }

fn Excerpt.end(self) -> Int { @start + @samples.size }

// Measures each column that overlaps a stretch of `to_draw`.
fn Source.redraw(self, columns: Columns, to_draw: [Span], edit peaks: [Peak]) {
  proved require peaks.size == columns.count() and @has_track(columns.span.track, columns.span.end)

  claim never fails Rejection(_)
  claim if succeeds and every saved_state.Database<State>.state returned later {
    later.has_audio_of(@first, @name)
  } {
    every index in 0..peaks.size {
      column = columns.at(index)
      if overlaps_any(column, to_draw) {
        @has_peak(column.track, column.start, column.end, peaks[index])
      } else {
        peaks[index] == (old peaks)[index]
      }
    }
  }

  var excerpt = Excerpt {}
  for index in 0..peaks.size {
    invariant if every saved_state.Database<State>.state returned later {
      later.has_audio_of(@first, @name)
    } {
      @has_excerpt(columns.span.track, excerpt) and every at in 0..peaks.size {
        drawn = columns.at(at)
        if at < index and overlaps_any(drawn, to_draw) {
          @has_peak(drawn.track, drawn.start, drawn.end, peaks[at])
        } else {
          peaks[at] == (old peaks)[at]
        }
      }
    }

    column = columns.at(index)
    if overlaps_any(column, to_draw) { peaks[index] = @measure(column, edit excerpt) }
  }
}

fn overlaps_any(column: Span, stretches: [Span]) -> Bool {
  stretches.any(span => span.start < column.end and column.start < span.end)
}

fn Source.measure(self, column: Span, edit excerpt: Excerpt) -> Peak {
  proved require @has_track(column.track, column.end)

  claim never fails Rejection(_)
  claim if succeeds
      and @has_excerpt(column.track, old excerpt)
      and every saved_state.Database<State>.state returned later {
        later.has_audio_of(@first, @name)
      } {
    @has_peak(column.track, column.start, column.end, result)
      and @has_excerpt(column.track, excerpt)
  }

  var peak = Peak {}, from = column.start
  while from < column.end {
    invariant column.start <= from <= column.end
    invariant if @has_excerpt(column.track, old excerpt)
        and every saved_state.Database<State>.state returned later {
          later.has_audio_of(@first, @name)
        } {
      @has_excerpt(column.track, excerpt)
        and if from == column.start {
          peak == Peak {}
        } else {
          @has_peak(column.track, column.start, from, peak)
        }
    }

    if not excerpt.start <= from < excerpt.end() { excerpt = @read_around(column.track, from) }
    to = min(column.end, excerpt.end())
    peak = peak.including(excerpt.samples[from - excerpt.start..to - excerpt.start])
    from = to
  }

  peak
}

// Each piece is a read of its own, so that other callers are served in between.
fn Source.read_around(self, track: Name, sample: Position) -> Excerpt {
  proved require @has_track(track, sample + 1)

  claim never fails Rejection(_)
  claim if succeeds { result.start <= sample < result.end() }
  claim if succeeds and every saved_state.Database<State>.state returned later {
    later.has_audio_of(@first, @name)
  } {
    @has_excerpt(track, result)
  }

  index = sample / @layout.rate
  span = @layout.span_of_piece(track, index)
  bytes =
    delivery.read_piece(database.state(), @name, track, index).heard_by(@person, @order.value, span)
  Excerpt { start: span.start, samples: bytes.load_le16s(word => i16.wrap(word)) }
}

// ## What the claims mean

// A sample as it was recorded: 16 bits, signed, low byte first.
spec fn recorded(state: State, name: Name, track: Name, sample: Int) -> Int {
  layout = state.recordings.row(name)?.layout else return 0
  if not 0 <= sample < layout.length { return 0 }
  piece = state.stored_piece(name, track, sample / layout.rate) else return 0
  at = 2 * (sample % layout.rate)
  low = piece.recorded().get(at) else return 0
  high = piece.recorded().get(at + 1) else return 0
  Int(low) + 256 * Int(high) - if high >= 128 { 65_536 } else { 0 }
}

pub spec fn Source.heard(self, track: Name, sample: Int) -> Int {
  if @order.withholds(@person, track, sample) { return 0 }
  recorded(@first, @name, track, sample)
}

// Whether these are the lowest and the highest of the samples from `start` up to `end`.
pub spec fn Source.has_peak(self, track: Name, start: Int, end: Int, peak: Peak) -> Bool {
  (every sample in start..end { peak.low <= @heard(track, sample) <= peak.high })
    and (any sample in start..end { @heard(track, sample) == peak.low })
    and (any sample in start..end { @heard(track, sample) == peak.high })
}

// Whether each column is right, apart from those that overlap a stretch of `to_draw`.
spec fn Source.has_columns(self, columns: Columns, to_draw: [Span], peaks: [Peak]) -> Bool {
  peaks.size == columns.count() and every index in 0..peaks.size {
    column = columns.at(index)
    overlaps_any(column, to_draw) or @has_peak(column.track, column.start, column.end, peaks[index])
  }
}

// What PEAKS means, in a track of this length.
pub spec fn Source.has_waveform(self, view: View, length: Int, peaks: [Peak]) -> Bool {
  peaks.size <= view.count and every index in 0..view.count {
    (start, end) = (view.edge(index, length), view.edge(index + 1, length))
    if start < length {
      index < peaks.size and @has_peak(view.track, start, end, peaks[index])
    } else {
      index >= peaks.size
    }
  }
}

spec fn Source.has_excerpt(self, track: Name, excerpt: Excerpt) -> Bool {
  every sample in excerpt.start..excerpt.start + excerpt.samples.size {
    excerpt.samples[sample - excerpt.start] == @heard(track, sample)
  }
}

// Whether the track is published, and is at least this long.
spec fn Source.has_track(self, track: Name, length: Int) -> Bool {
  @first.recordings.row(@name) is some(recording)
    and recording.is_published
    and recording.layout == @layout
    and recording.layout.tracks.has(track)
    and length <= recording.layout.length
}
