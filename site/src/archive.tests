import test_tabs { css, open_tab }
import ./clerk { store_rounds, stored_text }
import ./player { earn_another, play, seated, text_of }
import ./rules/filings { Filing }
import ./rules/inspectors { steady_filings }

with test_tabs

test "the personnel file lists every inspection, and averages just the certificates" {
  set_time_limit(6m)
  tab = seated()
  _ = play(tab, reading_ms: 40)
  tab.type("Your name", "Jo Finch")
  earn_another(tab, mistakes: 19)
  earn_another(tab, reading_ms: 150)

  tab.reload()
  expect text_of(tab, ".personnel tbody button")
    == "Incurable Reader | No verdict | Occasional Glancer"
  expect text_of(tab, ".personnel tbody tr:first-child").ends_with("+150 ms +130 ms")
  expect tab.is_visible("This is the average of 2 certificates.")
  expect text_of(tab, ".delay") == "+95 ms | +130 ms"

  tab.click("Occasional Glancer")
  expect text_of(tab, ".delay") == "+40 ms | +130 ms"
  expect tab.value("Your name") == "Jo Finch" and tab.is_visible("Ministry of Signs · Mar 1, 2027")
}

test "an inspection that can't be read is owned up to, and spoils neither the list nor the average" {
  tab = open_tab("/")
  for id in ["0", "2"] { store_rounds(tab, id, [steady_filings(1)]) }
  good = stored_text(tab, "0") else panic("it has been stored")
  bad: Text = each(
    "",
    "null",
    good.first_bytes(good.size / 2),
    good.replace(`"ink":"red"`, `"ink":"green"`),
    good.replace(`"tray"`, `"bin"`),
  )

  tab.store_file("inspections/1", bad.bytes)
  tab.reload()
  expect text_of(tab, ".personnel tbody button") == "Habitual Reader | Habitual Reader"
  expect tab.is_visible("This is the average of 2 certificates.")
  expect text_of(tab, ".delay") == "+80 ms | +130 ms"
  expect tab.is_visible("This leaves out 1 saved inspection that the Ministry can’t read.")

  // It's kept, since another version of the page may be able to read it.
  expect stored_text(tab, "1") == bad
}

test "a saved inspection with no answers, or impossible times, opens with no verdict" {
  (count, ms) = each((0, 500), (75, -1), (75, Int.max_value()))
  filings = steady_filings(1)[..count].map(filing => Filing { ..filing, ms })
  tab = open_tab("/")
  store_rounds(tab, "odd", [filings], name: none)
  tab.reload()
  tab.click("No verdict")
  expect text_of(tab, ".reason") == "You gave 0 valid answers, and a verdict needs 54."
  expect text_of(tab, ".score b") == "{count} of {count}"
}
