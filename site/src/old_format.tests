// Inspections as they were first saved, when a browser had just one name and there was neither
// overtime nor refiling.
import json { Json }
import test_tabs { BrowserTab, css, open_tab }
import ./clerk {
  averages, names_and_delays, open_line, opened_names, shred_file, store_old_name, stored_text,
}
import ./player { begin_overtime, play, seated, text_of }
import ./rules/filings { Filing }
import ./rules/inspectors { steady_filings, void_round, with_one_at }

with test_tabs

// These use none of the page's own types, so that they don't change when those do.
data OldInspection { finished_at: Moment, filings: List<OldFiling> }
OldInspection is Json

data OldFiling { trial: OldTrial, transition: Text, tray: Text, ms: Int }
OldFiling is Json

data OldTrial { rule: Text, sign: OldSign }
OldTrial is Json

data OldSign { word: Text, ink: Text, position: Text, arrow: Text }
OldSign is Json

fn old_filing(filing: Filing) -> OldFiling {
  sign = filing.trial.sign
  OldFiling {
    trial: OldTrial {
      rule: filing.trial.rule.name,
      sign: OldSign {
        word: sign.word.name,
        ink: sign.ink.name,
        position: sign.position.name,
        arrow: sign.arrow.name,
      },
    },
    transition: filing.transition.name,
    tray: filing.tray.name,
    ms: filing.ms,
  }
}

// Opens the lobby of a browser that's named North. The inspections' ids are 0, 1 and so on, and
// each is an hour older than the one before.
fn old_file(inspections: [List<Filing>]) -> BrowserTab {
  tab = open_tab("/")
  for at, filings in inspections {
    saved = OldInspection { finished_at: Clock.now() - at * 1h, filings: filings.map(old_filing) }
    tab.store_file("inspections/{at}", json.encode(saved).bytes)
  }

  store_old_name(tab, "North")
  tab.reload()
  tab
}

fn two_old_certificates() -> BrowserTab {
  old_file([steady_filings(2, reading_ms: 200), steady_filings(1, reading_ms: 20)])
}

test "old certificates keep the name that they shared, until each is typed on or shredded" {
  set_time_limit(2m)
  tab = two_old_certificates()
  expect opened_names(tab) == ["North", "North"]
  expect averages(tab) == "North | This is the average of 2 certificates. | +110 ms | +130 ms"

  open_line(tab, 1)
  tab.type("Your name", "South")
  tab.reload()
  expect names_and_delays(tab) == "South | +200 ms | North | +20 ms"
  expect opened_names(tab) == ["South", "North"] and averages(tab) == ""

  shred_file(tab)
  expect tab.stored_file("inspections/0") is none and tab.stored_file("inspections/1") is none
  expect tab.stored_keys(:local).is_empty()
  next = seated()
  _ = play(next)
  expect next.value("Your name") == ""
}

test "overtime on an old certificate is in its old name, and leaves what was saved alone" {
  set_time_limit(2m)
  tab = two_old_certificates()
  before = tab.stored_file("inspections/1")
  open_line(tab, 1)
  tab.type("Your name", "South")
  tab.click("Back to the lobby")
  open_line(tab, 2)
  expect begin_overtime(tab) == "Round 2 of the certificate for North"
  _ = play(tab, reading_ms: 60)
  tab.reload()
  expect names_and_delays(tab) == "South | +200 ms | North | +40 ms"
  expect tab.stored_file("inspections/1") == before

  shred_file(tab)
  expect open_tab("/").count(css(".personnel")) == 0
}

test "a lapse in an old certificate is in the ledger, but in no figure or plot" {
  tab = old_file([with_one_at(2900)])
  open_line(tab, 1)
  expect text_of(tab, ".delay") == "0 ms | 0 ms" and tab.value("Your name") == "North"
  expect tab.count(css(".by-word circle")) == 71 and tab.count(css(".by-transition circle")) == 71
  expect tab.is_visible("Work overtime")
  expect text_of(tab, ".by-word text") == "500 | 600"
  expect text_of(tab, ".ledger dd") == "72 | 0 | 3 | 0 | 0 | 1"

  tab.click("See all 75 signs")
  marked = tab.texts(css(".ledger tbody tr")).filter(line => line.contains("lapse"))
  expect marked.size == 1 and marked[0].ends_with("2900 ms Valid, but a lapse")
}

test "an old inspection's mistakes stay mistakes, and its report doesn't mention refiling" {
  tab = old_file([void_round()])
  open_line(tab, 1)
  tab.click("See all 75 signs")
  expect text_of(tab, ".score > *") == "56 of 75 | filed correctly"
  expect text_of(tab, ".ledger dd") == "53 | 19 | 3 | 0 | 0 | 0"
  expect not tab.screen().lower_ascii().contains("refil")
}

test "naming an old certificate leaves its date and its answers as they were saved" {
  set_time_limit(2m)
  tab = two_old_certificates()
  original = json.decode<OldInspection>(stored_text(tab, "0") else panic("it has been stored"))
  open_line(tab, 1)
  tab.type("Your name", "South")
  text = stored_text(tab, "0") else panic("nothing was shredded")
  expect text.contains("South") and json.try_decode<OldInspection>(text) == original
}
