const hearing: Layout = Layout { rate: 4, length: 10, tracks: ["quechua", "spanish"] }

const passage: Passage = Passage {
  original: Span { track: "quechua", start: 1, end: 3 },
  interpretation: Span { track: "spanish", start: 4, end: 6 },
}

test "a full order refuses a new seal, and still accepts a repeat" {
  var order = Order()
  for number in 0..2_000 { order.amend(hearing, :seal("p{number}", passage)) }
  expect order.amend(hearing, :seal("another", passage)) fails :full
  order.amend(hearing, :seal("p0", passage))
}

test "a hundred people can be cleared for a passage" {
  var order = Order()
  order.amend(hearing, :seal("p", passage))
  for number in 0..100 { order.amend(hearing, :clear("p", "person{number}")) }
  expect order.amend(hearing, :clear("p", "another")) fails :full
  order.amend(hearing, :clear("p", "person0"))
}
