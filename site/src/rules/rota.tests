test "every call is the transition that it says it is" (seed: Int) {
  var rng = random.new(seed)
  calls = draw_up(edit rng)
  expect calls.size == 75
  for at, call in calls {
    previous = if at % 25 == 0 { none } else { some(calls[at - 1].rule) }
    expect call.transition == transition(previous, call.rule)
  }
}

test "every shift keeps each rule four times, and switches to it four times" (seed: Int) {
  var rng = random.new(seed)
  for calls in draw_up(edit rng).chunks(25) {
    for rule in Rule.all {
      expect calls.count(call => call == Call { rule, transition: :same_rule }) == 4
      expect calls.count(call => call == Call { rule, transition: :new_rule }) == 4
    }
  }
}

expect transition(none, :ink) == :warm_up
expect transition(some(:ink), :ink) == :same_rule
expect transition(some(:arrow), :ink) == :new_rule
