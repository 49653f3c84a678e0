import test_tabs { css }
import ../clerk { report_on }
import ../rules/inspectors { steady_filings }

with test_tabs

test "sorted by time, each answer keeps its number and the picture of its own sign" {
  // No two times are the same, and as text the quickest wouldn't come first.
  var filings = steady_filings(1)
  for at in 0..75 { filings[at].ms = 900 + at * 31 % 75 * 10 }
  tab = report_on([filings])
  for label in ["See all 75 signs", "Time"] { tab.click(label) }

  quickest = List.filled_by(75, at => at).sorted_by(at => filings[at].ms)[..25]
  expect tab.texts(css(".ledger tbody td:nth-child(7)"))
    == List.filled_by(25, row => "{900 + row * 10} ms")
  expect tab.texts(css(".ledger tbody td:first-child")) == quickest.map(at => "{at + 1}")
  for row, at in quickest {
    sign = filings[at].trial.sign
    expect tab.name_of(css(".ledger tbody tr:nth-child({row + 1}) .plate"))
      == "{sign.word.printed} in {sign.ink.name} ink, hanging {sign.position.name}, pointing {sign.arrow.name}"
  }
}
