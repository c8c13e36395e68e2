// Draws a published track's waveform, from the samples that GET would give the same caller. Columns
// of one sample are the audio itself, so a seal has to hold here too.
import ./access { Caller }
import ./columns { Columns, Peak, View }
import ./delivery
import ./layout { Span }
import ./names { Name }
import ./orders { Order }
import ./state { database, State }

// Returns a version of the order, and the columns as the caller may hear them under it. Send them
// without waiting for anything first, or a newer seal could be missed.
pub fn draw(caller: Caller, name: Name, view: View) -> (Int, List<Peak>) {
  snapshot = database.state()
  var recording = snapshot.published(name)
  columns = view.columns(recording.layout)
  var peaks = List.filled(columns.count(), Peak {}), stale: List<Span> = [columns.span]
  loop {
    source = Source { snapshot, name, person: caller.name, order: recording.order }
    source.redraw(columns, stale, edit peaks)

    // A clerk may have sealed more while the disk was read. Only the columns that changed are drawn
    // again, so that this catches up with one who keeps on sealing.
    latest = database.state().published(name)
    was = Set.of(recording.order.silences(caller.name, columns.span))
    now = Set.of(latest.order.silences(caller.name, columns.span))
    if was.has_all(now) { return (recording.version, peaks) }
    stale = now.difference(was).keys() + was.difference(now).keys()
    recording = latest
  }
}

// A recording as one person may hear it under one order.
data Source { snapshot: Frozen<State>, name: Name, person: Text, order: Frozen<Order> }

// The piece that was read last, which the next column may need too.
data Excerpt { start: Int = 0, samples: List<i16> = [] }

fn Excerpt.end(self) -> Int { @start + @samples.size }

// Measures each column that a stale stretch reaches into.
fn Source.redraw(self, columns: Columns, stale: [Span], edit peaks: [Peak]) {
  var excerpt = Excerpt {}
  for index in 0..peaks.size {
    column = columns.at(index)
    if stale.any(span => span.overlap(column) is not none) {
      peaks[index] = @measure(column, edit excerpt)
    }
  }
}

fn Source.measure(self, column: Span, edit excerpt: Excerpt) -> Peak {
  var peak = Peak {}, from = column.start
  while from < column.end {
    if not excerpt.start <= from < excerpt.end() { excerpt = @read_around(column.track, from) }
    to = min(column.end, excerpt.end())
    peak = peak.including(excerpt.samples[from - excerpt.start..to - excerpt.start])
    from = to
  }

  peak
}

// Each piece is a read of its own, so that other callers are served in between.
fn Source.read_around(self, track: Name, sample: Int) -> Excerpt {
  layout = @snapshot.published(@name).layout
  index = sample / layout.rate
  span = layout.span_of_piece(track, index)
  bytes = delivery.read_piece(@snapshot, @name, track, index).heard_by(@person, @order.value, span)
  Excerpt { start: span.start, samples: bytes.load_le16s(word => i16.wrap(word)) }
}
