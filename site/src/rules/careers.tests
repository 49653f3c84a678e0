import ./inspectors { steady_filings }

test "two delays average out, with a narrower margin than either" {
  delays = [Delay { ms: -10, margin_ms: 60 }, Delay { ms: 90, margin_ms: 80 }]
  expect average(delays.map(delay => (delay, 1))) == Delay { ms: 40, margin_ms: 50 }
}

test "a delay from two rounds weighs twice as much, and so does its margin" {
  weighted = [(Delay { ms: 50, margin_ms: 37 }, 2), (Delay { ms: 20, margin_ms: 0 }, 1)]
  expect average(weighted) == Delay { ms: 40, margin_ms: 25 }
}

fn signed(name: Str, reading_ms: Int) -> NamedVerdict {
  verdict = verdicts.combine([steady_filings(1, reading_ms: reading_ms)])
  NamedVerdict { name, verdict: verdict else panic("a steady inspector gets a verdict") }
}

test "each name has its own average, and someone who's called Unnamed isn't a blank" {
  newest_first = [
    signed("Strauß", 10),
    signed("", 100),
    signed("Unnamed", 900),
    signed("\u{a0}STRAUSS", 30),
    signed(" ", 200),
  ]

  expect sum_up(newest_first).map(career => (career.name, career.certificates, career.reading.ms))
    == [("Strauß", 2, 20), ("", 2, 150)]
}
