import ./inspectors { timed_filings }

// The times that are set aside, when one rule and switch has just these for each kind of word.
fn lapses_of(helpful: [Int], meaningless: [Int], misleading: [Int]) -> List<Int> {
  var valid = List<Filing>()
  for at, times in [helpful, meaningless, misleading] {
    model = timed_filings().first_where(filing => {
      filing.trial.rule == :ink
        and filing.transition == :new_rule
        and Int(filing.trial.wording()) == at
    }) else panic("no group is empty")

    for ms in times { valid.push(Filing { ..model, ms }) }
  }

  kept = set_aside(valid)
  valid.filter(filing => not kept.has(filing)).map(filing => filing.ms)
}

test "an even number's median is halfway between the middle two" {
  expect lapses_of([300, 400], [501, 901], [300, 902]) == [902]
}

test "an odd number's median is the middle one, with the slow answers included" {
  expect lapses_of([300, 1000], [500], [400, 1001]) == [1001]
}

test "lapses are found once, and not again among what remains" {
  expect lapses_of([300, 3000], [300, 3000], [300, 700]) == [3000, 3000]
  expect lapses_of([300], [300], [300, 700]) == [700]
}

test "a group that would be all lapses has none" {
  expect lapses_of([500; 4], [500; 4], [1001, 1200, 4000]).is_empty()
  expect lapses_of([500; 4], [500, 500, 2000], [3000]) == [2000]
  expect lapses_of([500; 4], [500; 4], [1000, 1200, 4000]) == [1200, 4000]
}

expect set_aside([]).is_empty()
