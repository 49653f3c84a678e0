// A made-up inspector, whose delays are known.
import ./deck
import ./filings { Filing }
import ./session { Session }

// Every answer is right. The three rules take 600, 400 and 500 ms. A meaningless word adds 20 ms,
// a misleading one `reading_ms`, and a new rule 130.
pub fn steady_filings(seed: Int, reading_ms: Int = 80) -> List<Filing> {
  var session = Session(deck.deal(seed))
  while session.phase != :finished {
    session.resume()
    session.show(0)
    _ = session.file(session.trial().answer(), 0)
    session.move_on()
  }

  session.filings.map(filing => {
    base =
      [600, 400, 500][Int(filing.trial.rule)] + [0, 20, reading_ms][Int(filing.trial.wording())]
    Filing { ..filing, ms: if filing.transition == :new_rule { base + 130 } else { base } }
  })
}

pub fn misfile(edit filing: Filing) { filing.tray = filing.trial.answer().opposite() }
