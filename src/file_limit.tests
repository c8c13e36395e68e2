test "README.md's limits hold the hearings that it says" {
  hearing = 2 * 7_200 * (96_000 + 1_024)
  for (limit, connections, hearings) in [(256, 32, 1), (1_024, 704, 2), (4_096, 3_008, 11)] {
    expect max_connections(limit) == connections
    expect quota_within(limit, 1 << 30) / hearing == hearings
  }

  expect needed_for(0) == 256 and needed_for(20 * hearing) == 6_952
}
