// Finished inspections, whose they are, and what one inspector's say together.
import json { Json }
import unicode
import ./filings { Filing }
import ./samples { whole }
import ./verdicts { Delay, Verdict }

// One round, as it's saved. No figures are kept, so every verdict on show is worked out afresh. The
// name is none on a notice of no verdict, and on a certificate from when a browser had one name for
// them all.
pub data Inspection {
  finished_at: Moment,
  filings: List<Filing>,
  name: Text? = none,
  posting: Posting? = none,
}

pub Inspection is Json

// Says that a round is overtime on the certificate with this id. A later round has a higher serial.
pub data Posting { certificate: Text, serial: Int }
pub Posting is Json

pub fn Inspection.bearer(self) -> Text { @name else "" }

pub fn Inspection.sign(edit self, name: Str) {
  // Naming a certificate changes neither its answers nor its date.
  claim @name == name and identical(self, Inspection { ..old self, name: @name })

  @name = name
}

// `worked_for` is the name on the certificate that this round was overtime for, unless that's gone.
pub fn Inspection.inherit_name(edit self, worked_for: Text?, newest_first: [Certificate]) {
  if verdicts.counts(@filings) { @sign(worked_for else newest_first.first()?.name else "") }
}

pub data Certificate { name: Text, verdict: Verdict }

pub data Career { name: Text, certificates: Int, reading: Delay, switching: Delay }

// It takes two certificates in one name to make a career.
pub fn sum_up(newest_first: [Certificate]) -> List<Career> {
  // An average is of all the certificates in the name that heads it, and of no others.
  claim every career in result { is_career_among(career, newest_first) }

  // Every name that has two certificates gets an average.
  claim every certificate in newest_first {
    key = unicode.name_key(certificate.name)
    if filed_under(key, newest_first).size >= 2 {
      any career in result { unicode.name_key(career.name) == key }
    }
  }

  by_name(newest_first).values().filter(own => own.size >= 2).map(career_of)
}

spec fn is_career_among(career: Career, newest_first: [Certificate]) -> Bool {
  own = filed_under(unicode.name_key(career.name), newest_first)
  own.size >= 2
    and career.name == own[0].name
    and career.certificates == own.size
    and career == career_of(own)
}

spec fn filed_under(key: Str, certificates: [Certificate]) -> [Certificate] {
  certificates.filter(certificate => unicode.name_key(certificate.name) == key)
}

fn by_name(certificates: [Certificate]) -> Map<Text, List<Certificate>> {
  claim every key, pile in result { pile == filed_under(key, certificates) }
  claim every certificate in certificates { result.has(unicode.name_key(certificate.name)) }

  var piles = Map<Text, List<Certificate>>()
  for at, certificate in certificates {
    invariant every key: Text {
      (piles.get(key) else []) == filed_under(key, certificates[..at])
    }

    piles.get_or_insert(unicode.name_key(certificate.name), []).push(certificate)
  }

  piles
}

fn career_of(own: [Certificate]) -> Career {
  claim result.name == own[0].name and result.certificates == own.size

  found = own.map(certificate => certificate.verdict)
  Career {
    name: own[0].name,
    certificates: own.size,
    reading: average(found.map(verdict => (verdict.reading, verdict.counted_rounds))),
    switching: average(found.map(verdict => (verdict.switching, verdict.counted_rounds))),
  }
}

// The errors of separate sessions partly cancel, so the margin narrows as they add up.
fn average(weighted: [(Delay, Int)]) -> Delay {
  total = F64(weighted.sum(((_, weight)) => weight))
  squares = weighted.sum(((delay, weight)) => F64((weight * delay.margin_ms).pow(2)))
  Delay {
    ms: whole(F64(weighted.sum(((delay, weight)) => weight * delay.ms)) / total),
    margin_ms: whole(squares.sqrt() / total),
  }
}
