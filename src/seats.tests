import fake_net

with fake_net.Network = fake_net.new_fake_network(fake_net.Faults {}), Net = fake_net.FakeNet {}

// Returns the sockets that were seated.
fn take_all(caller: Caller) -> List<net.Conn> {
  var sockets = List<net.Conn>()
  loop {
    :ok(socket) = Net.listen("127.0.0.1", 0) else panic("the fake network has ports to spare")
    if not Seats.take_seat(caller, socket.id()) { return sockets }
    sockets.push(socket)
  }
}

test "each person may take half of what's left, and an eighth is kept for clerks"
    with Seats = Seating(32) {
  held = ["a", "b", "c", "d", "e", "f"].map(name => take_all(access.interpreter(name)))
  expect held.map(seats => seats.size) == [14, 7, 4, 2, 1, 0]
  expect take_all(access.clerk("rosa")).size == 2
}

test "a seat is free again once its socket is closed" with Seats = Seating(32) {
  for _ in 0..2 { expect take_all(access.interpreter("ana")).size == 14 }
}
