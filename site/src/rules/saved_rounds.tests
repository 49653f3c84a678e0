import ./inspectors { steady_filings }

test "a round is read and saved in just these words, whatever its types are called" {
  trial = `{"rule":"ink","sign":{"word":"tea","ink":"red","position":"left","arrow":"right"}}`
  text = `{"finished_at":"2027-03-01T09:00:00.250Z","filings":[{"trial":`
    + trial
    + `,"transition":"new_rule","tray":"right","ms":620,"refiled_ms":900}],`
    + `"name":"Ann","posting":{"certificate":"first","serial":2}}`
  round = json.decode<SavedRound>(text)
  expect round.name == "Ann" and round.posting == Posting { certificate: "first", serial: 2 }
  expect round.filings.map(filing => (filing.ms, filing.final_ms())) == [(620, 900)]
  expect json.encode(round) == text
}

test "no name is saved with a notice of no verdict" {
  verdict = verdicts.combine([steady_filings(1)]) else panic("a steady inspector gets a verdict")
  var notice = SavedRound { finished_at: Clock.now(), filings: [] }
  notice.inherit_name(each(none, some("South")), [NamedVerdict { name: "North", verdict }])
  expect notice.name is none
}

// With no name at all, it would go by a browser's old one.
test "a first certificate starts with a blank name of its own" {
  var first = SavedRound { finished_at: Clock.now(), filings: steady_filings(1) }
  first.inherit_name(none, [])
  expect first.name == some("")
}
