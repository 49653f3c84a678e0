// Valid answers that took so long, for that inspector in that round, that they measure a daydream.
import ./filings { Filing }
import ./rota { Transition }
import ./signs { Rule }

// Takes one round's valid answers.
pub fn set_aside(valid: [Filing]) -> List<Filing> {
  limits = Rule.all.map(rule => Transition.all.map(after => limit_ms(valid, rule, after)))
  valid.filter(filing => {
    // If a whole group is slow, that's what its signs cost, and no daydream.
    is_prompt(filing, limits)
      or not valid.any(other => are_grouped(filing, other) and is_prompt(other, limits))
  })
}

fn is_prompt(filing: Filing, limits: [List<Int?>]) -> Bool {
  limits[Int(filing.trial.rule)][Int(filing.transition)] is some(limit) and filing.ms <= limit
}

fn are_grouped(a: Filing, b: Filing) -> Bool {
  b.trial.is_kind(a.trial.rule, a.trial.wording()) and b.transition == a.transition
}

fn limit_ms(valid: [Filing], rule: Rule, transition: Transition) -> Int? {
  peers = valid.filter(filing => filing.trial.rule == rule and filing.transition == transition)
  twice_median(peers.map(filing => filing.ms))
}

// Doubling keeps it whole, when it's halfway between two times.
fn twice_median(times: [Int]) -> Int? {
  if times.is_empty() { return none }
  sorted = times.sorted()
  sorted[(sorted.size - 1) / 2] + sorted[sorted.size / 2]
}
