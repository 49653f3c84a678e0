import ./signs

const sign = signs.Sign { word: :tea, ink: :red, position: :right, arrow: :left }

fn started(rules: [Rule]) -> Session {
  var session = Session(rules.map(rule => Trial { rule, sign }))
  session.resume()
  session
}

fn answer(edit session: Session, tray: Side) {
  session.show(1000)
  _ = session.file(tray, 1600)
  session.move_on()
}

test "answers are timed from their sign, and know whether the rule changed" {
  var session = started([:ink, :ink, :position, :arrow])
  for _ in 0..4 { answer(edit session, :left) }
  expect session.phase == :finished
  expect session.filings.map(filing => filing.ms) == [600, 600, 600, 600]
  expect session.filings.map(filing => filing.transition)
    == [:warm_up, :same_rule, :new_rule, :new_rule]
  expect session.filings.map(filing => filing.standing()) == [:warm_up, :valid, :wrong, :valid]
  expect session.streak() == 1
}

test "a sign that was seen before a pause comes back as a warm-up" {
  var session = started([:ink, :arrow, :arrow])
  answer(edit session, :left)
  session.show(2000)
  session.pause()
  expect session.file(:left, 2500) is none
  session.resume()
  for _ in 0..2 { answer(edit session, :left) }
  expect session.filings.map(filing => filing.standing()) == [:warm_up, :warm_up, :valid]
}

test "a press that was made before its sign was shown is no answer, even if it arrives after" {
  var session = started([:ink])
  session.show(1000)
  expect session.file(:left, 999) is none
  expect session.file(:left, 1600)?.ms == 600
}

// Hangs the next sign at 1,000 ms, and puts it in the right-hand tray 400 ms later.
fn send_right(edit session: Session) {
  session.show(1000)
  _ = session.file(:right, 1400)
}

test "a refiled sign is timed from its appearance, and is right but not valid" {
  var session = started([:ink, :ink, :ink])
  answer(edit session, :left)
  send_right(edit session)
  expect session.streak() == 0
  expect session.refile(:left, 1700)?.final_ms() == 700
  expect session.streak() == 2 and session.position() == 1

  session.move_on()
  answer(edit session, :left)
  expect session.filings.map(filing => filing.standing()) == [:warm_up, :refiled, :valid]
}

test "only the other tray refiles a sign, only after the mistake, and only once" {
  var session = started([:ink])
  send_right(edit session)
  expect session.refile(:right, 1500) is none and session.refile(:left, 1399) is none
  expect session.refile(:left, 1400) is not none
  expect session.refile(each(Side.left, Side.right), 1800) is none
  expect session.filings.map(filing => filing.final_ms()) == [400]
}

test "a sign that was filed correctly, or whose stamp is gone, can't be refiled" {
  (rule, is_paused) = (each(Rule.ink, Rule.position), each(false, true))
  var session = started([rule, :ink])
  send_right(edit session)
  if rule == :position { expect session.refile(:left, 1500) is none }
  if is_paused { session.pause() } else { session.move_on() }
  expect session.refile(:left, 1600) is none
  session.resume()
  session.show(2000)
  expect session.refile(:left, 2500) is none and not session.filings[0].is_refiled()
}

test "there's a break after each shift but the last" {
  var session = Session(deck.deal(7))
  for shift in 1..=3 {
    expect session.phase == :resting and session.shift() == shift
    session.resume()
    for _ in 0..25 { answer(edit session, session.trial().answer()) }
  }

  expect session.phase == :finished and session.shift_count() == 3
  expect session.filings.count(filing => filing.is_valid()) == 72
}

type Step = resume | show | file(Side) | refile(Side) | move_on | pause

test "a session can be finished, whatever has happened in it" (steps: List<Step>) {
  var session = started([:ink, :arrow])
  for step in steps {
    match step {
      :resume => session.resume()
      :show => session.show(0)
      :file(tray) => _ = session.file(tray, 500)
      :refile(tray) => _ = session.refile(tray, 800)
      :move_on => session.move_on()
      :pause => session.pause()
    }
  }

  session.resume()
  for _ in 0..2 { answer(edit session, :left) }
  expect session.phase == :finished
}
