// What one tab has failed to save, while another tab changes the file.
import test_tabs { BrowserTab, css, open_tab, role, wait }
import ./clerk { anns_report, file_lines, open_line, reopened, shred_file, store_rounds }
import ./player { begin_overtime, earn_another, play, play_to, seated, text_of }
import ./rules/inspectors { steady_filings }

with test_tabs

test "shredding erases a name that another tab failed to save, and its certificate stays shredded" {
  set_time_limit(2m)
  tab = anns_report()
  tab.set_storage_full(true)
  tab.type("Your name", "Anna")
  shred_file(open_tab("/"))
  tab.set_storage_full(false)
  expect tab.value("Your name") == "" and not tab.is_visible("Work overtime")
  expect tab.count(role(:alert)) == 0

  tab.type("Your name", "Annie")
  expect file_lines() == ""
  earn_another(tab)
  expect tab.value("Your name") == "" and file_lines() == "Unnamed"
  expect tab.stored_file("inspections/ann") is none and tab.stored_keys(:local) == ["sound"]
}

test "shredding erases the overtime and the certificates that another tab failed to save" {
  set_time_limit(3m)
  tab = anns_report()
  tab.set_storage_full(true)
  _ = begin_overtime(tab)
  _ = play(tab)
  earn_another(tab)
  shred_file(open_tab("/"))
  tab.set_storage_full(false)
  earn_another(tab)
  expect file_lines() == "Unnamed"
}

// Everything that a tab saves.
type Work = name | certificate | overtime | refiling

fn fail_to_save(tab: BrowserTab, work: Work) {
  tab.set_storage_full(work != :refiling)
  match work {
    :name => tab.type("Your name", "Anna")
    :certificate => earn_another(tab)
    :overtime => {
      _ = begin_overtime(tab)
      _ = play(tab)
    }
    :refiling => {
      for label in ["Inspect again", "Ready"] { tab.click(label) }
      play_to(tab, 75, is_last_right: false)
      wait(100ms)
      tab.set_storage_full(true)
      for side in ["left", "right"] { tab.press(side) }
      wait(1s)
    }
  }

  expect tab.count(role(:alert)) == 1
}

// Has a tab in the lobby save all that it holds, by signing a certificate for Cy.
fn save_again(tab: BrowserTab) {
  tab.set_storage_full(false)
  store_rounds(tab, "cy", [steady_filings(3)], name: "")
  open_line(tab, 1)
  tab.type("Your name", "Cy")
  expect tab.count(role(:alert)) == 0
}

test "whatever a tab has yet to save, and whichever tab shreds, it's never in the file afterward" {
  set_time_limit(2m)
  (work, is_own_shredding) = (each(Work.all), each(false, true))
  tab = anns_report()
  fail_to_save(tab, work)
  if not is_own_shredding {
    score = text_of(tab, ".score")
    tab.set_storage_full(work is :name | :overtime)
    shred_file(open_tab("/"))
    expect text_of(tab, ".score") == score
    expect tab.value("Your name") == "" and not tab.is_visible("Work overtime")
  }

  tab.click("Back to the lobby")
  if is_own_shredding { shred_file(tab) }
  expect tab.count(css(".personnel")) == 0 and tab.count(role(:alert)) == 0
  save_again(tab)
  expect file_lines() == "Cy"
}

test "shredding reaches another tab even if nothing was ever saved" {
  set_time_limit(2m)
  (tab, other) = (seated(), seated())
  tab.set_storage_full(true)
  for each_tab in [tab, other] {
    _ = play(each_tab)
    each_tab.click("Back to the lobby")
  }

  shred_file(other)
  expect tab.count(css(".personnel")) == 0
  save_again(tab)
  expect file_lines() == "Cy"
}

test "a name that failed to save doesn't overwrite one that another tab has typed since" {
  set_time_limit(2m)
  tab = anns_report()
  tab.set_storage_full(true)
  tab.type("Your name", "Anna")
  tab.set_storage_full(false)
  reopened().type("Your name", "Bo")
  earn_another(tab)
  expect file_lines() == "Bo | Bo"
}

test "a name that failed to save is saved later, over one that another tab typed before" {
  set_time_limit(2m)
  tab = anns_report()
  reopened().type("Your name", "Bo")
  tab.set_storage_full(true)
  tab.type("Your name", "Anna")
  tab.set_storage_full(false)
  earn_another(tab)
  expect file_lines() == "Anna | Anna"
}
