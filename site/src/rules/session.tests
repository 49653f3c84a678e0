import ./signs

const sign = signs.Sign { word: :tea, ink: :red, position: :right, arrow: :left }

fn started(rules: [Rule]) -> Session {
  var session = Session(rules.map(rule => Trial { rule, sign }))
  session.resume()
  session
}

fn answer(edit session: Session, tray: Side) {
  session.show(1000)
  _ = session.file(tray, 1600)
  session.move_on()
}

test "answers are timed from their sign, and know whether the rule changed" {
  var session = started([:ink, :ink, :position, :arrow])
  for _ in 0..4 { answer(edit session, :left) }
  expect session.phase == :finished
  expect session.filings.map(filing => filing.ms) == [600, 600, 600, 600]
  expect session.filings.map(filing => filing.transition)
    == [:warm_up, :same_rule, :new_rule, :new_rule]
  expect session.filings.map(filing => filing.standing()) == [:warm_up, :valid, :wrong, :valid]
  expect session.streak() == 1
}

test "a sign that was seen before a pause comes back as a warm-up" {
  var session = started([:ink, :arrow, :arrow])
  answer(edit session, :left)
  session.show(2000)
  session.pause()
  expect session.file(:left, 2500) is none
  session.resume()
  for _ in 0..2 { answer(edit session, :left) }
  expect session.filings.map(filing => filing.standing()) == [:warm_up, :warm_up, :valid]
}

test "a press that was made before its sign was shown is no answer, even if it arrives after" {
  var session = started([:ink])
  session.show(1000)
  expect session.file(:left, 999) is none
  expect session.file(:left, 1600)?.ms == 600
}

test "there's a break after each shift but the last" {
  var session = Session(deck.deal(7))
  for shift in 1..=3 {
    expect session.phase == :resting and session.shift() == shift
    session.resume()
    for _ in 0..25 { answer(edit session, session.trial().answer()) }
  }

  expect session.phase == :finished and session.shift_count() == 3
  expect session.filings.count(filing => filing.is_valid()) == 72
}

type Step = resume | show | file(Side) | move_on | pause

test "a session can be finished, whatever has happened in it" (steps: List<Step>) {
  var session = started([:ink, :arrow])
  for step in steps {
    match step {
      :resume => session.resume()
      :show => session.show(0)
      :file(tray) => _ = session.file(tray, 500)
      :move_on => session.move_on()
      :pause => session.pause()
    }
  }

  session.resume()
  for _ in 0..2 { answer(edit session, :left) }
  expect session.phase == :finished
}
