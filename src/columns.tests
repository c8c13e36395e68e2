const hearing: Layout = Layout { rate: 3, length: 8, tracks: ["voz"] }

test "columns take the samples that were asked for in turn, until the track ends" {
  (start, width, count) = (each(0..8), each(1..=3), each(1, 2, 3, 3_600))
  columns = View { track: "voz", start, width, count }.columns(hearing)
  cuts = List.filled_by(columns.count(), index => {
    column = columns.at(index)
    List.filled_by(column.length(), offset => column.start + offset)
  })

  samples = List.filled_by(8 - start, offset => start + offset)
  expect cuts == samples.chunks(width).map(chunk => copy chunk).first_items(count)
}

test "a view is refused if its track, its start or its width isn't the recording's" {
  (track, start, width): (Str, Int, Int) = each(
    ("sala", 0, 1),
    ("voz", 8, 1),
    ("voz", 0, 4),
    ("voz", Int.max_value(), 3),
    ("voz", 0, Int.max_value()),
  )
  expect View { track, start, width, count: 3_600 }.columns(hearing) fails Rejection.range
}

test "a peak is the lowest and the highest sample, however they're split" (
  head: List<i16>,
  tail: List<i16>,
  last: i16,
) {
  samples = head + tail + [last]
  peak = Peak {}.including(head).including(tail + [last])
  expect samples.min() == peak.low and samples.max() == peak.high
}
