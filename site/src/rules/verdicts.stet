// What the answers of one or more rounds say about the inspector, if they say enough.
import ./filings { Filing }
import ./lapses
import ./samples { Group, Sample, average_ms, groups, margin_ms }
import ./signs { Rule }

// Three quarters of the 72 timed signs. Someone who never changes their rule gets just 48 right.
pub const fewest_valid = 54

pub data Delay { ms: Int, margin_ms: Int }

pub data RuleDelays { rule: Rule, average_ms: Int, reading_ms: Int, switching_ms: Int }

pub data Verdict {
  counted_rounds: Int,
  helpful_ms: Int,
  meaningless_ms: Int,
  misleading_ms: Int,
  same_rule_ms: Int,
  new_rule_ms: Int,
  reading: Delay,
  switching: Delay,
  by_rule: List<RuleDelays>,
}

pub type Outcome = verdict(Verdict) | too_few(valid: Int) | none_in(Group)

pub fn assess(filings: [Filing]) -> Outcome {
  spec has_enough = filings.count(filing => filing.is_valid()) >= 54
  claim (result is :verdict(_)) == (has_enough and covers_every_group(valid_among(filings)))

  // The reason that's given for a refusal is true.
  claim match result {
    :too_few(valid) => valid == filings.count(filing => filing.is_valid()) and not has_enough
    :none_in(group) =>
      groups.has(group) and not valid_among(filings).any(filing => group.has(filing))
    :verdict(_) => true
  }

  refusal(valid_among(filings)) else Outcome.verdict(measure([timed_among(filings)]))
}

// A round that doesn't count is void.
pub fn counts(round: [Filing]) -> Bool {
  claim result
    == (round.count(filing => filing.is_valid()) >= 54 and covers_every_group(valid_among(round)))

  refusal(valid_among(round)) is none
}

// What the rounds that count say together.
pub fn combine(rounds: [List<Filing>]) -> Verdict? {
  claim (result is not none) == rounds.any(round => counts(round))
  claim if result is some(verdict) {
    verdict.counted_rounds == rounds.count(round => counts(round))
  }

  timed = timed_by_round(rounds)
  if timed.is_empty() { none } else { measure(timed) }
}

// All the answers that are averaged or plotted.
pub fn timed_by_round(rounds: [List<Filing>]) -> List<List<Filing>> {
  spec counted = rounds.filter(round => counts(round))
  claim result.size == counted.size
  claim every at, timed in result {
    every filing: Filing {
      timed.has(filing)
        == (counted[at].has(filing)
          and filing.is_valid()
          and not lapses.is_lapse(filing, valid_among(counted[at])))
    }
  }

  rounds.filter(round => counts(round)).map(round => timed_among(round))
}

pub fn valid_among(filings: [Filing]) -> List<Filing> {
  claim result.size == filings.count(filing => filing.is_valid())
  claim every filing in result { filing.tray == filing.trial.answer() }
  claim every filing in result { filing.refiled_ms is none }
  claim every filing: Filing {
    result.has(filing) == (filings.has(filing) and filing.is_valid())
  }

  filings.filter(filing => filing.is_valid())
}

// The answers of one round whose times are used, if the round's are.
pub fn timed_among(filings: [Filing]) -> List<Filing> { lapses.set_aside(valid_among(filings)) }

pub fn lapses_among(filings: [Filing]) -> List<Filing> {
  timed = timed_among(filings)
  valid_among(filings).filter(filing => not timed.has(filing))
}

spec fn covers_every_group(valid: [Filing]) -> Bool {
  groups.all(group => valid.any(filing => group.has(filing)))
}

// However long it took, and wherever it came, a wrong answer has no part in the outcome.
pub proof fn wrong_answers_are_excluded(filings: [Filing]) {
  spec right = filings.filter(filing => filing.tray == filing.trial.answer())
  claim if assess(filings) returns outcome {
    if assess(right) returns without_wrong { outcome == without_wrong }
  }

  valid_answers_are_right(filings)
  prove identical(valid_among(filings), valid_among(right))
}

// Nor has a warm-up, a guess or a slow answer.
pub proof fn invalid_answers_are_excluded(filings: [Filing]) {
  spec valid = filings.filter(filing => filing.is_valid())
  claim if assess(filings) returns outcome {
    if assess(valid) returns without_invalid { outcome == without_invalid }
  }

  prove identical(valid_among(filings), valid_among(valid))
}

// Nor has a void round any part in the combined figures.
pub proof fn void_rounds_are_excluded(rounds: [List<Filing>]) {
  spec counted = rounds.filter(round => counts(round))
  claim if combine(rounds) returns verdict {
    if combine(counted) returns without_void { verdict == without_void }
  }

  prove identical(counted.filter(round => counts(round)), counted)
}

// They rest on the timed answers alone, so no wrong answer's time or lapse's is averaged.
pub proof fn only_timed_answers_matter(a: [List<Filing>], b: [List<Filing>]) {
  claim if combine(a) returns first {
    if combine(b) returns second {
      if identical(timed_by_round(a), timed_by_round(b)) { first == second }
    }
  }
}

proof fn valid_answers_are_right(filings: [Filing]) {
  spec right = filings.filter(filing => filing.tray == filing.trial.answer())
  claim identical(
    filings.filter(filing => filing.is_valid()),
    right.filter(filing => filing.is_valid()),
  )

  if filings.size > 0 { valid_answers_are_right(filings[..filings.size - 1]) }
}

fn refusal(valid: [Filing]) -> Outcome? {
  claim (result is none) == (valid.size >= 54 and covers_every_group(valid))
  claim if result is some(:too_few(count)) { count == valid.size < 54 }
  claim if result is some(:none_in(group)) {
    groups.has(group) and not valid.any(filing => group.has(filing))
  }

  if valid.size < fewest_valid { return :too_few(valid.size) }
  :none_in(try groups.first_where(group => not valid.any(filing => group.has(filing))))
}

// People get quicker with practice, so each round keeps its own groups.
fn measure(timed: [List<Filing>]) -> Verdict {
  rounds = timed.map(round => samples.gather(round))
  all = rounds.flat_map(round => round)
  Verdict {
    counted_rounds: rounds.size,
    helpful_ms: average_ms(all, group => group.wording == :helpful),
    meaningless_ms: average_ms(all, group => group.wording == :meaningless),
    misleading_ms: average_ms(all, group => group.wording == :misleading),
    same_rule_ms: average_ms(all, group => group.transition == :same_rule),
    new_rule_ms: average_ms(all, group => group.transition == :new_rule),
    reading: Delay {
      ms: reading_ms(all),
      margin_ms: margin_ms(rounds, group => group.wording != :meaningless),
    },
    switching: Delay { ms: switching_ms(all), margin_ms: margin_ms(rounds, _ => true) },
    by_rule: Rule.all.map(rule => measure_rule(all, rule)),
  }
}

fn measure_rule(all: [Sample], rule: Rule) -> RuleDelays {
  own = all.filter(sample => sample.group.rule == rule)
  RuleDelays {
    rule,
    average_ms: average_ms(own, _ => true),
    reading_ms: reading_ms(own),
    switching_ms: switching_ms(own),
  }
}

fn reading_ms(compared: [Sample]) -> Int {
  average_ms(compared, group => group.wording == :misleading)
    - average_ms(compared, group => group.wording == :helpful)
}

fn switching_ms(compared: [Sample]) -> Int {
  average_ms(compared, group => group.transition == :new_rule)
    - average_ms(compared, group => group.transition == :same_rule)
}
