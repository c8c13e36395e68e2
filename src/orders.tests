import ./fixtures { one_piece, sample_turn, turn_over }

test "a full order refuses a new seal, and still accepts a repeat" {
  var order = Order()
  for number in 0..2_000 { order.amend(one_piece, 0, :seal("p{number}", sample_turn)) }
  expect order.amend(one_piece, 0, :seal("another", sample_turn)) fails :full
  order.amend(one_piece, 0, :seal("p0", sample_turn))
}

fn numbered_turns(from: Int, to: Int) -> Turns {
  List.filled_by(to - from, offset => turn_over("a", from + offset, from + offset + 1))
}

const long_hearing: Layout = Layout { rate: 1, length: 3_000, tracks: ["a"] }

// Returns an order whose seal "p" has the turns 0 to 1,997, and whose seal "q" has the turn 0.
fn order_with_room_for_one() -> Order {
  var order = Order()
  for name in ["p", "q"] {
    order.amend(long_hearing, 0, :seal(name, numbered_turns(0, 1)[0]))
  }

  order.amend(long_hearing, 0, :extend("p", numbered_turns(0, 1_998)))
  order
}

test "an order holds 2,000 turns over all of its seals, and only new ones take room" {
  var order = order_with_room_for_one()
  expect order.amend(long_hearing, 0, :extend("q", numbered_turns(1, 3))) fails :full
  expect order == order_with_room_for_one()

  for _ in 0..2 {
    order.amend(long_hearing, 0, :extend("q", numbered_turns(0, 2) + numbered_turns(1, 2)))
  }

  expect order.amend(long_hearing, 0, :extend("q", numbered_turns(2, 3))) fails :full
  expect order.amend(long_hearing, 0, :extend("q", numbered_turns(2_999, 3_001))) fails :range
  expect order.amend(long_hearing, 0, :seal("r", numbered_turns(0, 1)[0])) fails :full
  order.amend(long_hearing, 0, :seal("p", numbered_turns(7, 8)[0]))

  order.amend(long_hearing, 0, :unseal("q", none))
  order.amend(long_hearing, 0, :extend("p", numbered_turns(0, 2_000)))
}

test "a RECUT may use the room of the turns that it drops, and is full only if nothing else is wrong" {
  var order = order_with_room_for_one()
  too_many = numbered_turns(1_000, 3_000)
  out_of_range = numbered_turns(1_001, 3_001)
  expect order.amend(long_hearing, 3, :recut("p", 2, out_of_range)) fails :stale
  expect order.amend(long_hearing, 3, :recut("p", 3, out_of_range)) fails :range
  expect order.amend(long_hearing, 3, :recut("p", 3, too_many)) fails :full
  expect order == order_with_room_for_one()

  order.amend(long_hearing, 3, :recut("p", 3, numbered_turns(1_000, 2_999) + [too_many[0]]))
  expect order.seals["p"].turns == Set.of(too_many[..1_999])
}

test "a hundred people can be cleared for a passage" {
  var order = Order()
  order.amend(one_piece, 0, :seal("p", sample_turn))
  for number in 0..100 {
    order.amend(one_piece, 0, :clear("p", "person{number}", none))
  }

  based_on: Int? = each(none, 0, 1)
  expect order.amend(one_piece, 0, :clear("p", "another", based_on)) fails :full
  order.amend(one_piece, 0, :clear("p", "person0", based_on))
}

test "a seal stays on one track just where there's no other, and never links backward" {
  (track_count, other_track, start) = (each(1, 2, 3, 16), each("0", "1"), each(0..5))
  layout = Layout { rate: 4, length: 10, tracks: List.filled_by(track_count, index => "{index}") }
  linked = Turn {
    original: Span { track: "0", start: 1, end: 3 },
    interpretation: Span { track: other_track, start, end: start + 2 },
  }

  var order = Order()
  if track_count == 1 and other_track == "1" {
    expect order.amend(layout, 0, :seal("p", linked)) fails :range
  } else if start == 0 or (track_count > 1 and other_track == "0") {
    expect order.amend(layout, 0, :seal("p", linked)) fails :link
  } else {
    order.amend(layout, 0, :seal("p", linked))
  }
}
