// A made-up inspector, whose delays are known.
import ./deck
import ./filings { Filing }
import ./samples { Group, groups }
import ./session { Session }

// Every answer is right. The three rules take 600, 400 and 500 ms. A meaningless word adds 20 ms,
// a misleading one `reading_ms`, and a new rule 130.
pub fn steady_filings(seed: Int, reading_ms: Int = 80) -> List<Filing> {
  var session = Session(deck.deal(seed))
  while session.phase != :finished {
    session.resume()
    session.show(0)
    _ = session.file(session.trial().answer(), 0)
    session.move_on()
  }

  session.filings.map(filing => {
    base =
      [600, 400, 500][Int(filing.trial.rule)] + [0, 20, reading_ms][Int(filing.trial.wording())]
    Filing { ..filing, ms: if filing.transition == :new_rule { base + 130 } else { base } }
  })
}

pub const spread_out: List<Int> = [400, 500, 600, 700]

// Every answer is right, and each group has the four times that are given for its kind of word.
pub fn timed_filings(
  helpful: [Int] = [500; 4],
  meaningless: [Int] = [500; 4],
  misleading: [Int] = [500; 4],
) -> List<Filing> {
  var filings = steady_filings(1)
  for group in groups {
    var count = 0
    for edit filing in filings {
      if not group.has(filing) { continue }
      filing.ms = [helpful, meaningless, misleading][Int(group.wording)][count]
      count += 1
    }
  }

  filings
}

pub fn misfile(edit filing: Filing) { filing.tray = filing.trial.answer().opposite() }

// Gets the last right answer of each of these groups wrong.
pub fn with_mistakes(take filings: List<Filing>, spoiled: [Group]) -> List<Filing> {
  for group in spoiled {
    at = filings.find_last_where(filing => group.has(filing) and filing.is_right())
    misfile(edit filings[at else panic("a group has four answers")])
  }

  filings
}

// Puts every mistake right, 300 ms after it was made.
pub fn with_refiling(take filings: List<Filing>) -> List<Filing> {
  for edit filing in filings {
    if filing.tray != filing.trial.answer() { filing.refiled_ms = filing.ms + 300 }
  }

  filings
}

// Every answer takes `usual_ms`, but for the first misleading sign's.
pub fn with_one_at(ms: Int, usual_ms: Int = 500) -> List<Filing> {
  var filings = steady_filings(1).map(filing => Filing { ..filing, ms: usual_ms })
  at = filings.find_where(filing => filing.trial.wording() == :misleading)
  filings[at else panic("24 signs mislead")].ms = ms
  filings
}

// Alone, this gives a reading delay of 50 ms, give or take 53.
pub fn uneven_round() -> List<Filing> { timed_filings(misleading: spread_out) }

// This has 53 valid answers.
pub fn void_round() -> List<Filing> { with_mistakes(timed_filings(), groups + [groups[0]]) }
