// Puts certificates in a browser's store, as another tab would.
import json
import test_tabs { BrowserTab, css, open_tab, wait }
import ./rules/careers { Inspection, Posting }
import ./rules/filings { Filing }
import ./rules/inspectors { steady_filings }

pub fn store_rounds(tab: BrowserTab, id: Str, rounds: [List<Filing>], name: Text? = "North") {
  for serial, filings in rounds {
    posting: Posting? = if serial == 0 { none } else { Posting { certificate: id, serial } }
    text = json.encode(Inspection { finished_at: Clock.now(), filings, name, posting })
    tab.store_file("inspections/{id}{"+".repeat(serial)}", text.bytes)
  }
}

// Opens the newest certificate in a new tab.
pub fn reopened() -> BrowserTab {
  tab = open_tab("/")
  tab.click(css(".personnel tbody tr:first-child button"))
  tab
}

pub fn report_on(rounds: [List<Filing>]) -> BrowserTab {
  tab = open_tab("/")
  store_rounds(tab, "north", rounds)
  tab.close()
  reopened()
}

// Opens the inspection on a line of the personnel file, where the newest is line 1.
pub fn open_line(tab: BrowserTab, line: Int) {
  tab.click(css(".personnel tbody tr:nth-child({line}) button"))
}

// The name on each line of the saved personnel file, after its rounds if it has overtime.
pub fn file_lines() -> Text {
  tab = open_tab("/")
  lines = tab.texts(css(".personnel tbody :is(.counted, .name)")).join(" | ")
  tab.close()
  lines
}

// Ann's certificate, in a browser whose sound is off.
pub fn anns_report(browser: Str = "tab") -> BrowserTab {
  tab = open_tab("/", browser: browser)
  tab.store(:local, "sound", "false")
  store_rounds(tab, "ann", [steady_filings(1)], name: "Ann")
  open_line(tab, 1)
  tab
}

pub fn shred_file(tab: BrowserTab) {
  tab.click("Shred my file")
  tab.click("Shred it")
  wait(1s)
}
