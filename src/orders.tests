const hearing: Layout = Layout { rate: 4, length: 10, tracks: ["quechua", "spanish"] }

const turn: Turn = Turn {
  original: Span { track: "quechua", start: 1, end: 3 },
  interpretation: Span { track: "spanish", start: 4, end: 6 },
}

test "a full order refuses a new seal, and still accepts a repeat" {
  var order = Order()
  for number in 0..2_000 { order.amend(hearing, :seal("p{number}", turn)) }
  expect order.amend(hearing, :seal("another", turn)) fails :full
  order.amend(hearing, :seal("p0", turn))
}

test "a hundred people can be cleared for a passage" {
  var order = Order()
  order.amend(hearing, :seal("p", turn))
  for number in 0..100 { order.amend(hearing, :clear("p", "person{number}")) }
  expect order.amend(hearing, :clear("p", "another")) fails :full
  order.amend(hearing, :clear("p", "person0"))
}

test "a seal stays on one track just where there's no other, and never links backward" {
  (track_count, other_track, start) = (each(1, 2, 3, 16), each("0", "1"), each(0..5))
  layout = Layout { rate: 4, length: 10, tracks: List.filled_by(track_count, index => "{index}") }
  linked = Turn {
    original: Span { track: "0", start: 1, end: 3 },
    interpretation: Span { track: other_track, start, end: start + 2 },
  }

  var order = Order()
  if track_count == 1 and other_track == "1" {
    expect order.amend(layout, :seal("p", linked)) fails :range
  } else if start == 0 or (track_count > 1 and other_track == "0") {
    expect order.amend(layout, :seal("p", linked)) fails :link
  } else {
    order.amend(layout, :seal("p", linked))
  }
}
