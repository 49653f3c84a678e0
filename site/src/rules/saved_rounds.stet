// A finished round, as it's saved, and whose it is.
import json { Json }
import ./careers { NamedVerdict }
import ./filings { Filing }
import ./verdicts

// No figures are kept, so every verdict on show is worked out afresh. The name is none on a void
// round, and on one from when a browser had one name for them all.
pub data SavedRound {
  finished_at: Moment,
  filings: List<Filing>,
  name: Text? = none,
  posting: Posting? = none,
}

pub SavedRound is Json

// Says that a round is overtime on the certificate with this id. A later round has a higher serial.
pub data Posting { certificate: Text, serial: Int }
pub Posting is Json

pub fn SavedRound.bearer(self) -> Text { @name else "" }

pub fn SavedRound.sign(edit self, name: Str) {
  // Naming a certificate changes neither its answers nor its date.
  claim @name == name and identical(self, SavedRound { ..old self, name: @name })

  @name = name
}

// `worked_for` is the name on the certificate that this round was overtime for, unless that's gone.
pub fn SavedRound.inherit_name(edit self, worked_for: Text?, newest_first: [NamedVerdict]) {
  if verdicts.counts(@filings) { @sign(worked_for else newest_first.first()?.name else "") }
}
