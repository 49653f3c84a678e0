test "an average of exactly 2214.5 is rounded up, though its thirds aren't exact" {
  times: List<List<F64>> = [[756.0, 3957.0], [669.0, 3993.0, 2093.0], [1278.0, 3635.0, 1193.0]]
  samples = List.filled_by(3, at => Sample { group: groups[at], times: times[at] })
  expect average_ms(samples, _ => true) == 2215
}
