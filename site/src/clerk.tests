// Puts certificates in a browser's store, as another tab would, and reads the personnel file.
import json
import test_tabs { BrowserTab, css, open_tab, role, wait }
import ./player { text_of }
import ./rules/filings { Filing }
import ./rules/inspectors { steady_filings }
import ./rules/saved_rounds { Posting, SavedRound }

// With no name, the certificate goes by the browser's old single one.
pub fn store_rounds(
  tab: BrowserTab,
  id: Str,
  rounds: [List<Filing>],
  name: Text? = "North",
  age: Duration = 0s,
) {
  for serial, filings in rounds {
    posting: Posting? = if serial == 0 { none } else { Posting { certificate: id, serial } }
    text = json.encode(SavedRound { finished_at: Clock.now() - age, filings, name, posting })
    tab.store_file("inspections/{id}{"+".repeat(serial)}", text.bytes)
  }
}

pub fn stored_text(tab: BrowserTab, id: Str) -> Text? {
  tab.stored_file("inspections/{id}")?.text()
}

pub fn stored_round(tab: BrowserTab, id: Str) -> SavedRound {
  json.decode<SavedRound>(stored_text(tab, id) else panic("nothing was shredded"))
}

pub fn store_old_name(tab: BrowserTab, name: Str) { tab.store(:local, "name", json.encode(name)) }

// Opens the lobby on two certificates. The older has a reading delay of 20 ms, and the newer 200.
pub fn two_certificates(name: Text?) -> BrowserTab {
  tab = open_tab("/")
  store_rounds(tab, "older", [steady_filings(1, reading_ms: 20)], name: name, age: 1h)
  store_rounds(tab, "newer", [steady_filings(2, reading_ms: 200)], name: name)
  tab.reload()
  tab
}

// Opens the newest certificate in a new tab.
pub fn reopened() -> BrowserTab {
  tab = open_tab("/")
  tab.click(css(".personnel tbody tr:first-child button"))
  tab
}

pub fn report_on(rounds: [List<Filing>]) -> BrowserTab {
  tab = open_tab("/")
  store_rounds(tab, "north", rounds)
  tab.close()
  reopened()
}

// Opens the inspection on a line of the personnel file, where the newest is line 1.
pub fn open_line(tab: BrowserTab, line: Int) {
  tab.click(css(".personnel tbody tr:nth-child({line}) button"))
}

// The name on each line of the saved personnel file, after its rounds if it has overtime.
pub fn file_lines() -> Text {
  tab = open_tab("/")
  lines = tab.texts(css(".personnel tbody :is(.counted, .name)")).join(" | ")
  tab.close()
  lines
}

// The name that each line opens with, newest first. A notice has no field for one.
pub fn opened_names(tab: BrowserTab) -> List<Text?> {
  List.filled_by(tab.count(css(".personnel tbody tr")), at => {
    open_line(tab, at + 1)
    shown: Text? = if tab.count(role(:field)) > 0 { tab.value("Your name") } else { none }
    tab.click("Back to the lobby")
    shown
  })
}

pub fn names_and_delays(tab: BrowserTab) -> Text {
  text_of(tab, ".personnel td:nth-child(2), .personnel td:nth-child(4)")
}

pub fn averages(tab: BrowserTab) -> Text {
  text_of(tab, ".career h3, .career .note, .career .delay")
}

// Ann's certificate, in a browser whose sound is off.
pub fn anns_report(browser: Str = "tab") -> BrowserTab {
  tab = open_tab("/", browser: browser)
  tab.store(:local, "sound", "false")
  store_rounds(tab, "ann", [steady_filings(1)], name: "Ann")
  open_line(tab, 1)
  tab
}

pub fn shred_file(tab: BrowserTab) {
  tab.click("Shred my file")
  tab.click("Shred it")
  wait(1s)
}
