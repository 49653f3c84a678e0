// What the certificates in one name say together.
import unicode
import ./samples { whole }
import ./verdicts { Delay, Verdict }

// All that an average needs of a certificate.
pub data NamedVerdict { name: Text, verdict: Verdict }

pub data Career { name: Text, certificates: Int, reading: Delay, switching: Delay }

// It takes two certificates in one name to make a career.
pub fn sum_up(newest_first: [NamedVerdict]) -> List<Career> {
  // An average is of all the certificates in the name that heads it, and of no others.
  claim every career in result { is_career_among(career, newest_first) }

  // Every name that has two certificates gets an average.
  claim every named in newest_first {
    key = unicode.name_key(named.name)
    if filed_under(key, newest_first).size >= 2 {
      any career in result { unicode.name_key(career.name) == key }
    }
  }

  by_name(newest_first).values().filter(own => own.size >= 2).map(career_of)
}

spec fn is_career_among(career: Career, newest_first: [NamedVerdict]) -> Bool {
  own = filed_under(unicode.name_key(career.name), newest_first)
  own.size >= 2
    and career.name == own[0].name
    and career.certificates == own.size
    and career == career_of(own)
}

spec fn filed_under(key: Str, all: [NamedVerdict]) -> [NamedVerdict] {
  all.filter(named => unicode.name_key(named.name) == key)
}

fn by_name(all: [NamedVerdict]) -> Map<Text, List<NamedVerdict>> {
  claim every key, pile in result { pile == filed_under(key, all) }
  claim every named in all { result.has(unicode.name_key(named.name)) }

  var piles = Map<Text, List<NamedVerdict>>()
  for at, named in all {
    invariant every key: Text { (piles.get(key) else []) == filed_under(key, all[..at]) }

    piles.get_or_insert(unicode.name_key(named.name), []).push(named)
  }

  piles
}

fn career_of(own: [NamedVerdict]) -> Career {
  claim result.name == own[0].name and result.certificates == own.size

  found = own.map(named => named.verdict)
  Career {
    name: own[0].name,
    certificates: own.size,
    reading: average(found.map(verdict => (verdict.reading, verdict.counted_rounds))),
    switching: average(found.map(verdict => (verdict.switching, verdict.counted_rounds))),
  }
}

// The errors of separate sessions partly cancel, so the margin narrows as they add up.
fn average(weighted: [(Delay, Int)]) -> Delay {
  total = F64(weighted.sum(((_, weight)) => weight))
  squares = weighted.sum(((delay, weight)) => F64((weight * delay.margin_ms).pow(2)))
  Delay {
    ms: whole(F64(weighted.sum(((delay, weight)) => weight * delay.ms)) / total),
    margin_ms: whole(squares.sqrt() / total),
  }
}
