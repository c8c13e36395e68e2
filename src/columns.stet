// How a stretch of a track is cut into the columns of a waveform, and what each of them shows.
import ./layout { Layout, Rate, Span }
import ./names { Name }
import ./rejection { Rejection }

const max_columns = 3_600

pub type Width = Int where it >= 1  // In samples.
pub type Count = Int where 1 <= it <= max_columns

// The columns that a caller asks for, which may not fit the recording.
pub data View { track: Name, start: Int, width: Width, count: Count }

// The part of a view that lies in the recording. Its last column may be cut short.
pub data Columns { span: Span, width: Rate }

pub spec fn View.fits(self, layout: Layout) -> Bool {
  layout.tracks.has(@track) and 0 <= @start < layout.length and @width <= layout.rate
}

// Where a column begins, and so where the one before it ends, in a track of this length.
pub spec fn View.edge(self, index: Int, length: Int) -> Int { min(@start + index * @width, length) }

pub fn View.columns(self, layout: Layout) -> Columns {
  claim if @fits(layout) { succeeds } else { fails Rejection.range }

  // Just those that would begin at the track's end or later are left out.
  claim if succeeds {
    result.count() <= @count and every index in 0..@count {
      (index < result.count()) == (@start + index * @width < layout.length)
    }
  }

  // **No gap or overlap.** Each column ends where the next begins, or the track ends.
  claim if succeeds {
    every index in 0..result.count() {
      column = result.at(index)
      column.track == @track
        and column.start == @edge(index, layout.length)
        and column.end == @edge(index + 1, layout.length)
    }
  }

  if not layout.tracks.has(@track) or not 0 <= @start < layout.length or @width > layout.rate {
    fail Rejection.range
  }

  end = min(@start + @count * @width, layout.length)
  Columns { span: Span { track: @track, start: @start, end }, width: @width }
}

pub fn Columns.count(self) -> Int { @span.length().ceil_div(@width) }

pub fn Columns.at(self, index: Int) -> Span {
  require 0 <= index < @count()

  start = @span.start + index * @width
  Span { track: @span.track, start, end: min(start + @width, @span.end) }
}

// The lowest and the highest of some samples. It begins with none, so the first one sets both.
pub data Peak { low: i16 = i16.max_value(), high: i16 = i16.min_value() }

pub fn Peak.including(self, samples: [i16]) -> Peak {
  claim result.low <= @low and (result.low == @low or samples.has(result.low))
  claim result.high >= @high and (result.high == @high or samples.has(result.high))
  claim every sample in samples { result.low <= sample <= result.high }

  var low = @low, high = @high
  for sample in samples {
    low = min(low, sample)
    high = max(high, sample)
  }

  Peak { low, high }
}
