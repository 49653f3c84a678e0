test "two delays average out, with a narrower margin than either" {
  delays = [Delay { ms: -10, margin_ms: 60 }, Delay { ms: 90, margin_ms: 80 }]
  expect average(delays) == Delay { ms: 40, margin_ms: 50 }
}
