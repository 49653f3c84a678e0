import test_tabs { css }
import ../clerk { report_on }
import ../player { text_of }
import ../rules/inspectors {
  steady_filings, timed_filings, uneven_round, void_round, with_mistakes, with_one_at,
}
import ../rules/samples { groups }

with test_tabs

test "each round has its own figures, or the reason that it's void" {
  lopsided = with_mistakes(timed_filings(), [groups[0]; 4])
  tab = report_on([uneven_round(), void_round(), with_one_at(1001), lopsided, steady_filings(1)])
  expect tab.texts(css(".timesheet tbody tr")) == [
    "Round 1 72 0 +50 ms (±53) 0 ms (±35) Counts",
    "Round 2 53 0 – – Void. You gave 53 valid answers, and a verdict needs 54.",
    "Round 3 72 1 0 ms (±0) 0 ms (±0) Counts",
    "Round 4 68 0 – – Void. You gave no valid answer to a helpful sign when the rule stayed on ink, so the comparison wouldn’t be fair.",
    "Round 5 72 0 +80 ms (±0) +130 ms (±0) Counts",
  ]
  expect tab.texts(css(".stage"))
    == ["After round 1 +50 ms (±53)", "After round 3 +25 ms (±26)", "After round 5 +43 ms (±18)"]
}

test "the chart's margin narrows with each round, and draws clear of zero" {
  tab = report_on(List.filled(5, uneven_round()))
  expect tab.texts(css(".stage b")) == [53, 37, 30, 26, 24].map(ms => "+50 ms (±{ms})")

  // The scale runs from −100 to 200, so 3 ms is one percent.
  expect tab.count(css(`.trend .zero[x1="33.3%"][x2="33.3%"]`)) == 5
  expect tab.count(css(`.trend circle[cx="50.0%"]`)) == 5
  expect tab.count(css(`.trend svg:nth-of-type(1) .reach[x1="32.3%"][x2="67.7%"]`)) == 1
  expect tab.count(css(`.trend svg:nth-of-type(5) .reach[x1="42.0%"][x2="58.0%"]`)) == 1
}

test "zero is on the chart, however far off the delay is" {
  (ms, zero) = each((900, "0.0%"), (200, "75.0%"))
  tab = report_on([timed_filings(misleading: [ms; 4]), void_round()])
  expect tab.attribute(css(".trend .zero"), "x1") == zero
}

test "without overtime, nothing is said about rounds that count" {
  expect text_of(report_on([uneven_round()]), ".timesheet, .counted, .score b") == "75 of 75"
}
