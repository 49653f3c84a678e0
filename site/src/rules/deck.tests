// The signs that are dealt under one rule, with one wording, after one transition.
fn group(trials: [Trial], rule: Rule, wording: Wording, is_switch: Bool) -> List<Sign> {
  var signs = List<Sign>()
  for at, trial in trials {
    if at % shift_size == 0 or not trial.is_kind(rule, wording) { continue }
    if (trials[at - 1].rule != rule) == is_switch { signs.push(trial.sign) }
  }

  signs
}

fn looks(signs: [Sign]) -> List<Text> {
  signs.map(sign => "{sign.ink.name} {sign.position.name} {sign.arrow.name}").sorted()
}

test "all eighteen groups have the same four signs, two for each tray" (seed: Int) {
  trials = deal(seed)
  first = looks(group(trials, :ink, :helpful, false))
  for rule in Rule.all {
    for wording in Wording.all {
      for is_switch in [false, true] {
        signs = group(trials, rule, wording, is_switch)
        expect signs.size == 4 and looks(signs) == first
        expect signs.count(sign => Trial { rule, sign }.accepts(:left)) == 2
      }
    }
  }
}

test "a word that means something speaks of the property that is being sorted" (seed: Int) {
  for trial in deal(seed).filter(trial => trial.wording() != :meaningless) {
    expect (trial.sign.word is :red | :blue) == (trial.rule == :ink)
  }
}

test "MEMO doesn't always go left" {
  memos = left_deck.filter(card => card.transition != :warm_up and card.trial.sign.word == :memo)
  expect memos.any(card => card.trial.accepts(:right))
}

test "under each rule, every word is timed as often for one tray as for the other" (seed: Int) {
  timed = deal(seed).chunks(shift_size).list().flat_map(shift => copy shift[1..])
  for rule in Rule.all {
    for word in Word.all {
      trials = timed.filter(trial => trial.rule == rule and trial.sign.word == word)
      expect 2 * trials.count(trial => trial.accepts(:left)) == trials.size
    }
  }
}

test "a new rule and a repeated one get the same words" (seed: Int, rule: Rule, wording: Wording) {
  trials = deal(seed)
  expect group(trials, rule, wording, true).map(sign => sign.word.name).sorted()
    == group(trials, rule, wording, false).map(sign => sign.word.name).sorted()
}

test "each shift opens with a meaningless sign" (seed: Int) {
  expect deal(seed).chunks(shift_size).all(shift => shift[0].wording() == :meaningless)
}

// Of 600 fair deals, half is 300 and a third is 200. These bounds are five deviations from those.
test "a sign's place in the session gives away neither its rule, its wording nor its tray" {
  deals = List.filled_by(600, seed => deal(seed))
  for at in 0..75 {
    trials = deals.map(dealt => dealt[at])
    expect 240 <= trials.count(trial => trial.accepts(:left)) <= 360
    for rule in Rule.all {
      expect 142 <= trials.count(trial => trial.rule == rule) <= 258
    }

    if at % shift_size == 0 { continue }
    for wording in Wording.all {
      expect 142 <= trials.count(trial => trial.wording() == wording) <= 258
    }
  }
}

test "no two sessions call the rules alike, and between them they use all eight looks" {
  deals = List.filled_by(50, seed => deal(seed))
  expect Set.of(deals.map(switches_in)).size == 50
  expect Set.of(deals.flat_map(dealt => looks(dealt.map(trial => trial.sign)))).size == 8
}

fn switches_in(trials: [Trial]) -> List<Bool> {
  List.filled_by(trials.size - 1, at => trials[at].rule != trials[at + 1].rule)
}

expect deal(1) != deal(2)
