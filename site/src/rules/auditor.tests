// The README's sums, done another way and with none of the code in samples.stet or lapses.stet.
// Each time is weighed by how many share its group.
import ./filings { Filing }
import ./signs { Rule, Wording }
import ./verdicts { Delay, RuleDelays, Verdict }

data Answer { filing: Filing, group_size: Int, group_mean: F64 }

pub fn audit(rounds: [List<Filing>]) -> Verdict? {
  var counted = List<List<Answer>>()
  for filings in rounds {
    valid = filings.filter(filing => filing.refiled_ms is none and filing.is_valid())
    mixes =
      Set.of(valid.map(filing => (filing.trial.rule, filing.trial.wording(), filing.transition)))
    if valid.size < 54 or mixes.size < 18 { continue }
    counted.push(weigh(valid.filter(filing => not is_lapse(filing, valid))))
  }

  if counted.is_empty() { return none }
  answers = counted.flat_map(round => round)
  Verdict {
    counted_rounds: counted.size,
    helpful_ms: average(answers, filing => filing.trial.wording() == :helpful),
    meaningless_ms: average(answers, filing => filing.trial.wording() == :meaningless),
    misleading_ms: average(answers, filing => filing.trial.wording() == :misleading),
    same_rule_ms: average(answers, filing => filing.transition == :same_rule),
    new_rule_ms: average(answers, filing => filing.transition == :new_rule),
    reading: Delay {
      ms: reading(answers),
      margin_ms: margin(counted, [:helpful, :misleading], 6 * counted.size),
    },
    switching: Delay {
      ms: switching(answers),
      margin_ms: margin(counted, Wording.all, 9 * counted.size),
    },
    by_rule: Rule.all.map(rule => {
      own = answers.filter(answer => answer.filing.trial.rule == rule)
      RuleDelays {
        rule,
        average_ms: average(own, _ => true),
        reading_ms: reading(own),
        switching_ms: switching(own),
      }
    }),
  }
}

fn with_same_call(filing: Filing, all: [Filing]) -> List<Filing> {
  all.filter(
    other => other.trial.rule == filing.trial.rule and other.transition == filing.transition
  )
}

fn group_of(filing: Filing, all: [Filing]) -> List<Filing> {
  with_same_call(filing, all).filter(other => other.trial.wording() == filing.trial.wording())
}

fn is_lapse(filing: Filing, valid: [Filing]) -> Bool {
  // The quickest and the slowest are struck out until just the middle is left.
  var middle = with_same_call(filing, valid).map(other => other.ms).sorted()
  while middle.size > 2 { middle = copy middle[1..middle.size - 1] }
  median = F64(middle.sum()) / F64(middle.size)
  F64(filing.ms) > 2.0 * median
    and not group_of(filing, valid).all(peer => F64(peer.ms) > 2.0 * median)
}

fn weigh(timed: [Filing]) -> List<Answer> {
  timed.map(filing => {
    peers = group_of(filing, timed)
    Answer {
      filing,
      group_size: peers.size,
      group_mean: F64(peers.sum(peer => peer.ms)) / F64(peers.size),
    }
  })
}

// A group has from one to four answers, so weights in twelfths are exact. A half is rounded up.
fn average(answers: [Answer], is_chosen: fn(Filing) -> Bool) -> Int {
  chosen = answers.filter(answer => is_chosen(answer.filing))
  total = chosen.sum(answer => 12 / answer.group_size * answer.filing.ms)
  weight = chosen.sum(answer => 12 / answer.group_size)
  (2 * total + weight) / (2 * weight)
}

fn reading(answers: [Answer]) -> Int {
  average(answers, filing => filing.trial.wording() == :misleading)
    - average(answers, filing => filing.trial.wording() == :helpful)
}

fn switching(answers: [Answer]) -> Int {
  average(answers, filing => filing.transition == :new_rule)
    - average(answers, filing => filing.transition == :same_rule)
}

// A delay is a weighted sum of times, so each answer adds its share of its group's variance, times
// its weight squared.
fn margin(rounds: [List<Answer>], compared: [Wording], groups_a_side: Int) -> Int {
  var variance = 0.0
  for round in rounds {
    pooled = round.sum(squared_deviation) / F64(round.size - 18)
    for answer in round {
      if not compared.has(answer.filing.trial.wording()) { continue }
      size = answer.group_size
      spread = if size == 1 {
        pooled
      } else {
        squared_deviation(answer) * F64(size) / F64(size - 1)
      }

      variance += spread / square(F64(groups_a_side * size))
    }
  }

  standard_error = variance.sqrt()
  (2.0 * standard_error).round().to_int() else panic("a margin is a finite number")
}

fn squared_deviation(answer: Answer) -> F64 { square(F64(answer.filing.ms) - answer.group_mean) }

fn square(number: F64) -> F64 { number * number }
