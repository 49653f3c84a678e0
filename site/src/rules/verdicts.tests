import random
import ./auditor
import ./inspectors {
  misfile, spread_out, steady_filings, timed_filings, uneven_round, void_round, with_mistakes,
  with_one_at, with_refiling,
}

fn verdict_of(filings: [Filing]) -> Verdict {
  :verdict(verdict) = assess(filings) else panic("there's no verdict")
  verdict
}

const steady = Verdict {
  counted_rounds: 1,
  helpful_ms: 565,
  meaningless_ms: 585,
  misleading_ms: 645,
  same_rule_ms: 533,
  new_rule_ms: 663,
  reading: Delay { ms: 80, margin_ms: 0 },
  switching: Delay { ms: 130, margin_ms: 0 },
  by_rule: [
    RuleDelays { rule: :ink, average_ms: 698, reading_ms: 80, switching_ms: 130 },
    RuleDelays { rule: :position, average_ms: 498, reading_ms: 80, switching_ms: 130 },
    RuleDelays { rule: :arrow, average_ms: 598, reading_ms: 80, switching_ms: 130 },
  ],
}

// Gets three of the four answers wrong in each of six groups, which leaves exactly 54 valid.
fn with_lopsided_mistakes(seed: Int) -> List<Filing> {
  var filings = steady_filings(seed), rng = random.new(seed)
  for group in rng.sample(groups, 6) {
    first = filings.find_where(filing => group.has(filing)) else panic("no group is empty")
    for edit filing in filings[first + 1..] {
      if not group.has(filing) { continue }
      misfile(edit filing)
      filing.ms = rng.below(5000)
    }
  }

  filings
}

test "the two delays are told apart exactly, however the mistakes fall" (seed: Int) {
  expect verdict_of(steady_filings(seed)) == steady
  expect verdict_of(with_lopsided_mistakes(seed)) == steady
}

test "54 valid answers are enough, and 53 are too few" {
  ms = each(149, 150, 4000, 4001)
  var filings = with_lopsided_mistakes(1)
  at = filings.find_where(filing => filing.is_valid()) else panic("54 are valid")
  filings[at].ms = ms
  if ms is 150 | 4000 {
    expect assess(filings) is :verdict(_)
  } else {
    expect assess(filings) == :too_few(53)
  }
}

test "there's no verdict if a whole group was answered wrongly" {
  hardest = Group { rule: :ink, wording: :misleading, transition: :new_rule }
  var filings = steady_filings(1)
  for edit filing in filings {
    if hardest.has(filing) { misfile(edit filing) }
  }

  expect assess(filings) == :none_in(hardest)
}

test "refiling changes no figure, and makes up for no missing answer" (seed: Int) {
  expect verdict_of(with_refiling(with_lopsided_mistakes(seed))) == steady
  expect assess(with_refiling(void_round())) == :too_few(53)
  expect assess(with_refiling(with_mistakes(steady_filings(seed), [groups[3]; 4])))
    == :none_in(groups[3])
}

test "the margins match a sum done by hand" {
  var filings = steady_filings(1)
  for group in groups {
    var offset = 90
    for edit filing in filings {
      if not group.has(filing) { continue }
      filing.ms += offset
      offset = -offset
    }
  }

  // The variance is 4 × 90² / 3 = 10800. Reading compares 24 answers with 24, so its margin is
  // 2 × √(10800 / 12). Switching compares 36 with 36, for 2 × √(10800 / 18).
  expect verdict_of(filings).reading == Delay { ms: 80, margin_ms: 60 }
  expect verdict_of(filings).switching == Delay { ms: 130, margin_ms: 49 }
}

test "erratic answers to misleading signs widen the reading margin" {
  verdict = verdict_of(timed_filings(misleading: spread_out))
  expect verdict.reading == Delay { ms: 50, margin_ms: 53 }
  expect verdict.switching == Delay { ms: 0, margin_ms: 35 }
}

test "erratic answers to meaningless signs widen only the switching margin" {
  verdict = verdict_of(timed_filings(meaningless: spread_out, misleading: [530; 4]))
  expect verdict.reading == Delay { ms: 30, margin_ms: 0 }
  expect verdict.switching == Delay { ms: 0, margin_ms: 35 }
}

test "a group with one valid answer uses the variance of all 18" {
  thinned = Group { rule: :ink, wording: :helpful, transition: :same_rule }
  var filings = timed_filings(misleading: spread_out)
  for _ in 0..3 {
    at = filings.find_where(filing => thinned.has(filing) and filing.is_valid())
    misfile(edit filings[at else panic("a group has four answers")])
  }

  expect verdict_of(filings).reading == Delay { ms: 50, margin_ms: 59 }
  expect verdict_of(filings).switching == Delay { ms: 0, margin_ms: 39 }
}

fn with_one_quicker(by_ms: Int) -> Verdict { verdict_of(with_one_at(4000 - by_ms, usual_ms: 4000)) }

// One answer that's d ms quicker than the rest gives margins of d / 12 and d / 18.
test "a margin that ends in exactly a half is rounded up" {
  for ms in 0..150 {
    expect with_one_quicker(12 * ms + 6).reading.margin_ms == ms + 1
    expect with_one_quicker(18 * ms + 9).switching.margin_ms == ms + 1
  }
}

test "the true delay is inside the margin in about nineteen sessions of twenty" {
  exact = with_lopsided_mistakes(1)
  var rng = random.new(1), reading_hits = 0, switching_hits = 0
  for _ in 0..400 {
    var noisy = copy exact
    for edit filing in noisy { filing.ms += rng.below(400) }
    verdict = verdict_of(noisy)
    if (verdict.reading.ms - 80).abs() <= verdict.reading.margin_ms { reading_hits += 1 }
    if (verdict.switching.ms - 130).abs() <= verdict.switching.margin_ms { switching_hits += 1 }
  }

  expect 368 <= reading_hits <= 392 and 368 <= switching_hits <= 392
}

test "the reading margin holds as often for an inspector who's only erratic when misled" {
  exact = steady_filings(1)
  var rng = random.new(1), hits = 0
  for _ in 0..400 {
    var noisy = copy exact
    for edit filing in noisy {
      if filing.trial.wording() == :misleading { filing.ms += rng.below(601) - 300 }
    }

    reading = verdict_of(noisy).reading
    if (reading.ms - 80).abs() <= reading.margin_ms { hits += 1 }
  }

  expect 368 <= hits <= 392
}

// Every valid answer takes a time of its own, so no two groups or rules have the same delays.
fn with_erratic_times(seed: Int) -> List<Filing> {
  var filings = steady_filings(seed), rng = random.new(seed)
  for edit filing in filings { filing.ms = rng.between(150, 4000) }
  for _ in 0..rng.below(19) { misfile(edit filings[rng.below(75)]) }

  // Mistakes in the first half are refiled.
  with_refiling(filings[..37]) + filings[37..]
}

test "every figure matches the auditor's, for an erratic inspector" (seed: Int) {
  filings = with_erratic_times(seed)
  if assess(filings) is :none_in(_) { return }
  expect verdict_of(filings) == auditor.audit([filings])
}

test "so does every combined figure, whichever rounds are void" (seed: u32) {
  var rng = random.new(seed), rounds = List<List<Filing>>()
  for at in 0..rng.between(1, 5) {
    var round = with_erratic_times(Int(seed) + at)
    for _ in 0..rng.below(12) { misfile(edit round[rng.below(75)]) }
    rounds.push(round)
  }

  expect combine(rounds) == auditor.audit(rounds)
}

test "each round narrows the margin" {
  margins = List.filled_by(5, at => combine(List.filled(at + 1, uneven_round()))?.reading.margin_ms)
  expect margins == [53, 37, 30, 26, 24]
  expect combine([uneven_round(), uneven_round()])?.switching == Delay { ms: 0, margin_ms: 25 }
}

test "getting quicker with practice changes neither a delay nor its margin" {
  misleading = groups.filter(group => group.wording == :misleading)
  slow = timed_filings(helpful: [700; 4], meaningless: [700; 4], misleading: [740; 4])
  quick = with_mistakes(timed_filings(misleading: [540; 4]), misleading + misleading)
  verdict = combine([slow, quick]) else panic("both rounds count")
  expect (verdict.helpful_ms, verdict.misleading_ms) == (600, 640)
  expect verdict.reading == Delay { ms: 40, margin_ms: 0 }
}

test "a round counts with 54 valid answers, and is void with 53 or with an empty group" {
  barely = with_mistakes(timed_filings(), groups)
  expect combine([uneven_round(), barely])?.reading == Delay { ms: 25, margin_ms: 26 }
  for void in [void_round(), with_mistakes(timed_filings(), [groups[0]; 4])] {
    expect combine([uneven_round(), void]) == verdict_of(uneven_round())
  }
}

test "an answer at twice the median is averaged, and one that's any slower is a lapse" {
  expect verdict_of(with_one_at(1000)).reading == Delay { ms: 21, margin_ms: 42 }
  expect lapses_among(with_one_at(1000)).is_empty()
  expect verdict_of(with_one_at(1001)).reading == Delay { ms: 0, margin_ms: 0 }
  expect valid_among(with_one_at(1001)).size == 72 and lapses_among(with_one_at(1001)).size == 1
}

test "a lapse can be one of the 54 valid answers that a verdict needs" {
  filings = with_mistakes(with_one_at(2900), groups)
  expect valid_among(filings).size == 54 and lapses_among(filings).size == 1
  expect verdict_of(filings).reading == Delay { ms: 0, margin_ms: 0 }
}

test "a long reading delay is no lapse" {
  filings = timed_filings(misleading: [1200; 4])
  expect lapses_among(filings).is_empty() and verdict_of(filings).reading.ms == 700
}

test "a long switching delay is no lapse, and hides none" {
  var filings = timed_filings()
  for edit filing in filings {
    filing.ms = if filing.transition == :new_rule { 1200 } else { 400 }
  }

  at = filings.find_where(filing => filing.transition == :same_rule)
  filings[at else panic("36 signs keep the rule")].ms = 801
  expect lapses_among(filings).map(filing => filing.ms) == [801]
  expect verdict_of(filings).switching == Delay { ms: 800, margin_ms: 0 }
}

expect assess([]) == :too_few(0)
