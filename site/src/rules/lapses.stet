// Valid answers that took so long, for that inspector in that round, that they measure a daydream.
import ./filings { Filing }
import ./rota { Transition }
import ./signs { Rule }

pub spec fn is_lapse(filing: Filing, valid: [Filing]) -> Bool {
  is_overlong(filing, valid)
    and not valid.all(other => not are_grouped(filing, other) or is_overlong(other, valid))
}

spec fn is_overlong(filing: Filing, valid: [Filing]) -> Bool {
  filing.ms > doubled_middle(times_for(valid, filing.trial.rule, filing.transition))
}

spec fn times_for(valid: [Filing], rule: Rule, transition: Transition) -> [Int] {
  valid
    .filter(filing => filing.trial.rule == rule and filing.transition == transition)
    .map(filing => filing.ms)
}

spec fn doubled_middle(times: [Int]) -> Int {
  opaque
  (sorted, half) = (times.sorted(), times.size / 2)
  if times.size % 2 == 1 { 2 * sorted[half] } else { sorted[half - 1] + sorted[half] }
}

// Takes one round's valid answers.
pub fn set_aside(valid: [Filing]) -> List<Filing> {
  claim result == valid.filter(filing => not is_lapse(filing, valid))

  // No group is left without a time.
  claim every filing in valid { result.any(kept => are_grouped(filing, kept)) }

  limits = Rule.all.map(rule => Transition.all.map(after => limit_ms(valid, rule, after)))
  prove every rule: Rule { Rule.all[Int(rule)] == rule }
  prove every after: Transition { Transition.all[Int(after)] == after }
  prove every filing in valid {
    limits[Int(filing.trial.rule)][Int(filing.transition)] is some(limit)
      and limit == doubled_middle(times_for(valid, filing.trial.rule, filing.transition))
  }

  prove every filing in valid { is_prompt(filing, limits) != is_overlong(filing, valid) }
  valid.filter(filing => {
    // If a whole group is slow, that's what its signs cost, and no daydream.
    is_prompt(filing, limits)
      or not valid.any(other => are_grouped(filing, other) and is_prompt(other, limits))
  })
}

fn is_prompt(filing: Filing, limits: [List<Int?>]) -> Bool {
  limits[Int(filing.trial.rule)][Int(filing.transition)] is some(limit) and filing.ms <= limit
}

fn are_grouped(a: Filing, b: Filing) -> Bool {
  claim result
    == ((a.trial.rule, a.trial.wording(), a.transition)
      == (b.trial.rule, b.trial.wording(), b.transition))

  b.trial.is_kind(a.trial.rule, a.trial.wording()) and b.transition == a.transition
}

fn limit_ms(valid: [Filing], rule: Rule, transition: Transition) -> Int? {
  claim (result is not none)
    == valid.any(filing => filing.trial.rule == rule and filing.transition == transition)
  claim if result is some(limit) { limit == doubled_middle(times_for(valid, rule, transition)) }

  peers = valid.filter(filing => filing.trial.rule == rule and filing.transition == transition)
  twice_median(peers.map(filing => filing.ms))
}

// Doubling keeps it whole, when it's halfway between two times.
fn twice_median(times: [Int]) -> Int? {
  claim if result is some(doubled) { doubled == doubled_middle(times) }

  if times.is_empty() { return none }
  sorted = times.sorted()
  sorted[(sorted.size - 1) / 2] + sorted[sorted.size / 2]
}
