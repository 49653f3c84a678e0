test "every time is on the axis, which has just a few ticks" (times: List<u16>) {
  axis = spanning(times.map(ms => Int(ms))) else return
  expect times.all(ms => 0.0 <= axis.percent(ms) <= 100.0)
  expect 2 <= axis.ticks().size <= 7
}

expect spanning([]) is none
expect spanning([500])?.ticks() == [500, 600]
expect spanning([1250, 430])?.ticks() == [400, 600, 800, 1000, 1200, 1400]
