// Finished inspections, and what several of them say together.
import json { Json }
import ./filings { Filing }
import ./samples { mean, whole }
import ./verdicts { Delay, Verdict }

// Only the answers are kept, so every verdict on show comes from `assess`.
pub data Inspection { finished_at: Moment, filings: List<Filing> }
pub Inspection is Json

pub fn Inspection.verdict(self) -> Verdict? {
  if verdicts.assess(@filings) is :verdict(verdict) { verdict } else { none }
}

pub data Career { certificates: Int, reading: Delay, switching: Delay }

// It takes two certificates to make a career.
pub fn sum_up(inspections: [Inspection]) -> Career? {
  awarded = inspections.filter_map(inspection => inspection.verdict())
  if awarded.size < 2 { return none }
  Career {
    certificates: awarded.size,
    reading: average(awarded.map(verdict => verdict.reading)),
    switching: average(awarded.map(verdict => verdict.switching)),
  }
}

// The errors of separate sessions partly cancel, so the margin narrows as they add up.
fn average(delays: [Delay]) -> Delay {
  squares = delays.sum(delay => F64(delay.margin_ms * delay.margin_ms))
  Delay {
    ms: whole(mean(delays.map(delay => F64(delay.ms)))),
    margin_ms: whole(squares.sqrt() / F64(delays.size)),
  }
}
