// Valid answers that took so long, for that inspector in that round, that they measure a daydream.
import ./filings { Filing }
import ./rota { Transition }
import ./samples
import ./signs { Rule }

pub spec fn is_lapse(filing: Filing, valid: [Filing]) -> Bool {
  is_overlong(filing, valid)
    and not valid.all(other => not are_grouped(filing, other) or is_overlong(other, valid))
}

spec fn are_grouped(a: Filing, b: Filing) -> Bool {
  (a.trial.rule, a.trial.wording(), a.transition) == (b.trial.rule, b.trial.wording(), b.transition)
}

spec fn is_overlong(filing: Filing, valid: [Filing]) -> Bool {
  filing.ms > doubled_middle(times_for(valid, filing.trial.rule, filing.transition))
}

spec fn times_for(valid: [Filing], rule: Rule, transition: Transition) -> [Int] {
  valid
    .filter(filing => filing.trial.rule == rule and filing.transition == transition)
    .map(filing => filing.ms)
}

spec fn doubled_middle(times: [Int]) -> Int {
  opaque
  (sorted, half) = (times.sorted(), times.size / 2)
  if times.size % 2 == 1 { 2 * sorted[half] } else { sorted[half - 1] + sorted[half] }
}

// Takes one round's valid answers.
pub fn set_aside(valid: [Filing]) -> List<Filing> {
  claim result == valid.filter(filing => not is_lapse(filing, valid))

  // No group is left without a time.
  claim every filing in valid { result.any(kept => are_grouped(filing, kept)) }

  // Many answers share a median, so each is worked out once, and not for every answer.
  limits =
    Rule.all.flat_map(rule => Transition.all.filter_map(after => limit_for(valid, rule, after)))
  prove every filing in valid { is_prompt(filing, limits) != is_overlong(filing, valid) }
  valid.filter(filing => {
    if is_prompt(filing, limits) { return true }

    // If a whole group is slow, that's what its signs cost, and no daydream.
    group = samples.group_of(filing)
    not valid.any(other => group.has(other) and is_prompt(other, limits))
  })
}

// The longest that an answer with this rule and switch can take, and still be prompt.
data Limit { rule: Rule, transition: Transition, ms: Int }

fn limit_for(valid: [Filing], rule: Rule, transition: Transition) -> Limit? {
  claim (result is not none)
    == valid.any(filing => filing.trial.rule == rule and filing.transition == transition)
  claim if result is some(limit) {
    (limit.rule, limit.transition) == (rule, transition)
      and limit.ms == doubled_middle(times_for(valid, rule, transition))
  }

  var times = List<Int>()
  for filing in valid {
    if filing.trial.rule == rule and filing.transition == transition { times.push(filing.ms) }
  }

  Limit { rule, transition, ms: try twice_median(times) }
}

fn is_prompt(filing: Filing, limits: [Limit]) -> Bool {
  limits.any(
    limit => limit.rule == filing.trial.rule
      and limit.transition == filing.transition
      and filing.ms <= limit.ms
  )
}

// Doubling keeps it whole, when it's halfway between two times.
fn twice_median(times: [Int]) -> Int? {
  claim if result is some(doubled) { doubled == doubled_middle(times) }

  if times.is_empty() { return none }
  sorted = times.sorted()
  sorted[(sorted.size - 1) / 2] + sorted[sorted.size / 2]
}
