import test_tabs { css, wait }
import ../clerk { report_on }
import ../player { Move, answer_signs, end_break, seated, text_of }
import ../rules/inspectors { steady_filings, with_mistakes, with_one_at }
import ../rules/samples { groups }

with test_tabs

test "sorted by time, each answer keeps its number and the picture of its own sign" {
  // No two times are the same, and as text the quickest wouldn't come first.
  var filings = steady_filings(1)
  for at in 0..75 { filings[at].ms = 900 + at * 31 % 75 * 10 }
  tab = report_on([filings])
  for label in ["See all 75 signs", "Time"] { tab.click(label) }

  quickest = List.filled_by(75, at => at).sorted_by(at => filings[at].ms)[..25]
  expect tab.texts(css(".ledger tbody td:nth-child(7)"))
    == List.filled_by(25, row => "{900 + row * 10} ms")
  expect tab.texts(css(".ledger tbody td:first-child")) == quickest.map(at => "{at + 1}")
  for row, at in quickest {
    sign = filings[at].trial.sign
    expect tab.name_of(css(".ledger tbody tr:nth-child({row + 1}) .plate"))
      == "{sign.word.printed} in {sign.ink.name} ink, hanging {sign.position.name}, pointing {sign.arrow.name}"
  }
}

test "the ledger says why each answer was set aside" {
  set_time_limit(2m)
  tab = seated()
  var seen = answer_signs(tab, 1, 10, (number, _, _) => match number {
    2 => Move { ms: 100 }
    3 | 4 => Move { ms: 5000 }
    5..=7 => Move { ms: 500, is_right: false }
    else => Move { ms: 500 }
  })

  tab.press("escape")
  end_break(tab)
  seen.append(answer_signs(tab, 11, 75, (_, _, _) => Move { ms: 500 }))
  wait(2s)
  expect text_of(tab, ".ledger dt")
    == "Valid | Wrong tray | Warm-up | Too hasty | Too slow | Lapses"
  expect text_of(tab, ".ledger dd") == "65 | 3 | 4 | 1 | 2 | 0"

  tab.click("See all 75 signs")
  expect tab.texts(css(".ledger .plate text")) == seen[..25].map(sign => sign.word)
  third = seen[2]
  switch = if third.rule == seen[1].rule { "same" } else { "new" }
  expect text_of(tab, ".ledger tbody tr:nth-child(3)").lower_ascii()
    == "3 1 {third.word} {third.rule} {third.wording()} {switch} rule 5000 ms too slow".lower_ascii()
}

test "the ledger gives each answer's round, and judges a lapse by that round alone" {
  slow = with_one_at(1001, usual_ms: 900)
  tab = report_on([slow, with_one_at(1001), with_mistakes(with_one_at(1001), [groups[0]; 4])])
  expect text_of(tab, ".ledger dd") == "212 | 4 | 9 | 0 | 0 | 2"
  tab.click("See all 225 signs")
  var labels = List<Text>(), lapses = List<Text>()
  for page in 1..=9 {
    tab.click("Page {page}")
    shown = tab.texts(css(".ledger tbody td:nth-child(2)"))
    for at, ruling in tab.texts(css(".ledger tbody td:last-child")) {
      if ruling == "Valid, but a lapse" { lapses.push(shown[at]) }
    }

    labels.append(shown)
  }

  expect labels == ["1", "2", "3 (void)"].flat_map(label => List.filled(75, "{label}"))
  expect lapses == ["2", "3 (void)"]
}
