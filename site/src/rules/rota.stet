// The order in which the supervisor calls the rules.
import json { Json }
import random { Rng }
import ./signs { Rule }

// How a sign's rule relates to the one just before it. After a break there's no rule to keep or to
// switch from, so the first sign is a warm-up.
pub table Transition | label: Str {
  warm_up            | "Warm-up"
  same_rule          | "Same rule"
  new_rule           | "New rule"
}

pub Transition is Json

pub fn transition(previous: Rule?, rule: Rule) -> Transition {
  before = previous else return :warm_up
  if before == rule { :same_rule } else { :new_rule }
}

pub data Call { rule: Rule, transition: Transition }

// In each shift, every rule is switched to this many times, and kept this many times.
const calls_per_shift = 4

// Returns one shift for each rule, which opens with that rule.
pub fn draw_up(edit rng: Rng) -> List<Call> {
  var openings: List<Rule> = Rule.all
  rng.shuffle(edit openings)

  var calls = List<Call>()
  for opening in openings { calls.append(shift(opening, edit rng)) }
  calls
}

fn shift(opening: Rule, edit rng: Rng) -> List<Call> {
  var calls: List<Call> = [Call { rule: opening, transition: :warm_up }]
  for rule in switches(opening, edit rng) { calls.push(Call { rule, transition: :new_rule }) }

  // A rule is kept by calling it again straight after one of its own calls.
  for rule in Rule.all {
    for _ in 0..calls_per_shift {
      places = List.filled_by(calls.size, at => at).filter(at => calls[at].rule == rule)
      place = rng.choice(places) else panic("every rule is called in every shift")
      calls.insert(place + 1, Call { rule, transition: :same_rule })
    }
  }

  calls
}

// Shuffles the rules until none follows itself, which takes about fifty tries.
fn switches(opening: Rule, edit rng: Rng) -> List<Rule> {
  var rules = Rule.all.flat_map(rule => List.filled(calls_per_shift, rule))
  while rules[0] == opening or has_repeat(rules) { rng.shuffle(edit rules) }
  rules
}

fn has_repeat(rules: [Rule]) -> Bool {
  for at in 1..rules.size {
    if rules[at] == rules[at - 1] { return true }
  }

  false
}
