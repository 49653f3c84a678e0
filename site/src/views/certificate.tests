import test_tabs { css, open_tab }
import ../clerk { open_line, report_on, store_rounds }
import ../player { text_of }
import ../rules/inspectors { spread_out, steady_filings, timed_filings }

with test_tabs

// Every group has two signs for each tray, so these are the margins that verdicts.tests works out.
test "each delay is shown with its own margin, and each rule with its own delays" {
  var filings = steady_filings(1)
  for edit filing in filings {
    filing.ms += if filing.tray == :left { 90 } else { -90 }
    if filing.trial.is_kind(:arrow, :misleading) { filing.ms -= 90 }
  }

  tab = open_tab("/")
  for id in ["first", "second"] { store_rounds(tab, id, [filings]) }
  expect tab.texts(css(".margin"))
    == ["Give or take 42 ms, unlikely to be chance.", "Give or take 35 ms, unlikely to be chance."]

  tab.click(css(".personnel tbody tr:first-child button"))
  expect text_of(tab, ".delay") == "+50 ms | +130 ms"
  expect tab.texts(css(".margin")) == [
    "Give or take 60 ms, so this could be chance.",
    "Give or take 49 ms, unlikely to be chance.",
  ]
  expect tab.texts(css(".breakdown tbody tr")) == [
    "Ink 698 ms +80 ms +130 ms",
    "Position 498 ms +80 ms +130 ms",
    "Arrow 568 ms −10 ms +130 ms",
  ]

  tab.click("Copy result")
  expect (tab.copied() else "").contains(
    "Reading delay: +50 ms (±60). Switching delay: +130 ms (±49)."
  )
}

test "a rank that could be chance is provisional in the file, on the certificate, copied and printed" {
  set_time_limit(2m)
  (reading_ms, rank, confidence) = each(
    (50, "Occasional Glancer (provisional)", "so this could be chance"),
    (53, "Occasional Glancer (provisional)", "so this could be chance"),
    (54, "Occasional Glancer", "unlikely to be chance"),
  )

  misleading = spread_out.map(ms => ms + reading_ms - 50)
  tab = open_tab("/")
  store_rounds(tab, "north", [timed_filings(misleading: misleading)])
  tab.resize(320, 640)
  expect text_of(tab, ".personnel tbody button") == rank

  open_line(tab, 1)
  expect text_of(tab, ".award strong") == rank and not tab.overflows_horizontally(css(".award"))
  expect text_of(tab, ".delay") == "+{reading_ms} ms | 0 ms"
  expect tab.texts(css(".margin"))
    == ["Give or take 53 ms, {confidence}.", "Give or take 35 ms, so this could be chance."]

  tab.click("Copy result")
  expect (tab.copied() else "").contains("ranks me {rank}. Reading delay: +{reading_ms} ms (±53).")
  tab.set_printing(true)
  expect text_of(tab, ".award strong") == rank
}

test "a printout has the certificate, with all of a long name, and nothing else" {
  set_time_limit(2m)
  tab = report_on([steady_filings(1)])
  tab.set_storage_full(each(false, true))
  tab.type("Your name", "Maximiliana Featherstonehaugh Jr")
  tab.click("Copy result")

  // This much fits on both A4 and Letter paper.
  tab.resize(710, 970)
  tab.set_printing(true)
  expect tab.texts(css("body")) == tab.texts(css(".certificate"))
  expect text_of(tab, ".delay") == "+80 ms | +130 ms"
  expect tab.bounding_box(css(".report")).height <= 970.0
  expect not tab.overflows_horizontally("Your name")
}
