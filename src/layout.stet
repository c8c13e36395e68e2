// The shape of a recording, and how its tracks are cut into pieces. A piece is one second of one
// track, apart from the last, which holds whatever is left.
import ./names { Name }
import ./rejection { Rejection }

const max_tracks = 16
const max_rate = 192_000
const max_samples = 1 << 40

pub const bytes_per_sample = 2
pub const max_piece_size = bytes_per_sample * max_rate

pub type Rate = Int where 1 <= it <= max_rate  // In samples per second.
pub type Length = Int where 1 <= it <= max_samples
pub type Position = Int where 0 <= it <= max_samples
pub type Tracks = List<Name> where 1 <= it.size <= max_tracks and Set.of(it).size == it.size

// The samples of one track from `start` up to `end`, which isn't included.
pub data Span { track: Name, start: Position, end: Position } where start < end

pub fn Span.length(self) -> Length { @end - @start }

pub fn Span.overlap(self, other: Span) -> Span? {
  (start, end) = (max(@start, other.start), min(@end, other.end))
  if start < end and @track == other.track { Span { track: @track, start, end } } else { none }
}

pub spec fn has_sample(parts: [Span], sample: Int) -> Bool {
  any part in parts { part.start <= sample < part.end }
}

// Returns the stretches of this span that are in one of `parts`, and in none of `others`.
pub fn Span.difference(self, parts: [Span], others: [Span]) -> List<Span> {
  proved require every part in parts { @start <= part.start and part.end <= @end }
  proved require every part in others { @start <= part.start and part.end <= @end }

  claim every stretch in result { @start <= stretch.start and stretch.end <= @end }
  claim every sample in @start..@end {
    has_sample(result, sample) == (has_sample(parts, sample) and not has_sample(others, sample))
  }

  outside_parts = @without(parts)
  @without(outside_parts + others)
}

// Returns what's left of a span once these parts of it are taken out. They may overlap.
fn Span.without(self, parts: [Span]) -> List<Span> {
  proved require every part in parts { @start <= part.start and part.end <= @end }

  claim every gap in result { @start <= gap.start and gap.end <= @end }
  claim every sample in @start..@end { has_sample(result, sample) != has_sample(parts, sample) }

  sorted = parts.sorted_by(part => part.start)
  var gaps = List<Span>(), from = @start
  for done, part in sorted {
    invariant @start <= from <= @end
    invariant every i in 0..done { sorted[i].end <= from }
    invariant every gap in gaps, i in done..sorted.size { gap.end <= sorted[i].start }
    invariant every sample in @start..from {
      has_sample(gaps, sample) != any i in 0..done { sorted[i].start <= sample < sorted[i].end }
    }

    if from < part.start {
      gaps.push(Span { track: @track, start: from, end: part.start })
    }

    from = max(from, part.end)
  }

  if from < @end { gaps.push(Span { track: @track, start: from, end: @end }) }
  gaps
}

// Every track has the same rate and length, so sample n is the same instant on all of them.
pub data Layout { rate: Rate, length: Length, tracks: Tracks }

pub fn Layout.has(self, span: Span) -> Bool { @tracks.has(span.track) and span.end <= @length }

pub fn Layout.piece_count(self) -> Length {
  // The pieces reach the end of the track, and none of them is empty.
  claim (result - 1) * @rate < @length <= result * @rate

  @length.ceil_div(@rate)
}

pub fn Layout.span_of_piece(self, track: Name, index: Int) -> Span {
  claim succeeds == (@tracks.has(track) and 0 <= index and index * @rate < @length)

  // **Timing.** Piece n begins n seconds in, and ends where the next begins or the track ends.
  claim if succeeds {
    result.track == track
      and result.start == index * @rate
      and result.end == min((index + 1) * @rate, @length)
  }

  if not @tracks.has(track) or not 0 <= index < @piece_count() { fail Rejection.range }
  start = index * @rate
  Span { track, start, end: min(start + @rate, @length) }
}

// In bytes.
pub spec fn Layout.piece_size(self, index: Int) -> Int {
  bytes_per_sample * (min((index + 1) * @rate, @length) - index * @rate)
}
