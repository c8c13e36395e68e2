fn take_all(caller: Caller) -> List<Seat> {
  var seats = List<Seat>()
  while Seats.take_seat(caller) is some(seat) { seats.push(seat) }
  seats
}

test "each person may take half of what's left, and an eighth is kept for clerks"
    with Seats = Seating(32) {
  held = ["a", "b", "c", "d", "e", "f"].map(name => take_all(access.interpreter(name)))
  expect held.map(seats => seats.size) == [14, 7, 4, 2, 1, 0]
  expect take_all(access.clerk("rosa")).size == 2
}

test "a seat is free again once it's dropped" with Seats = Seating(32) {
  for _ in 0..2 { expect take_all(access.interpreter("ana")).size == 14 }
}
