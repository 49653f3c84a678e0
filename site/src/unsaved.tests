// What one tab has failed to save, while another tab changes the file.
import random
import test_tabs { BrowserTab, css, open_tab, role, wait }
import ./clerk {
  anns_report, file_lines, open_line, reopened, shred_file, store_rounds, stored_round,
}
import ./player {
  begin_another, begin_overtime, earn_another, misfile_last, play, refile, seated, text_of,
}
import ./rules/inspectors { steady_filings }

with test_tabs

test "shredding erases a name that another tab failed to save, and its certificate stays shredded" {
  set_time_limit(4m)
  tab = anns_report()
  tab.set_storage_full(true)
  tab.type("Your name", "Anna")
  shred_file(open_tab("/"))
  tab.set_storage_full(false)
  expect tab.value("Your name") == "" and not tab.is_visible("Work overtime")
  expect tab.count(role(:alert)) == 0

  tab.type("Your name", "Annie")
  expect file_lines() == ""
  earn_another(tab)
  expect tab.value("Your name") == "" and file_lines() == "Unnamed"
  expect tab.stored_file("inspections/ann") is none and tab.stored_keys(:local) == ["sound"]
}

test "shredding erases the overtime and the certificates that another tab failed to save" {
  set_time_limit(5m)
  tab = anns_report()
  tab.set_storage_full(true)
  _ = begin_overtime(tab)
  _ = play(tab)
  earn_another(tab)
  shred_file(open_tab("/"))
  tab.set_storage_full(false)
  earn_another(tab)
  expect file_lines() == "Unnamed"
}

// Everything that a tab saves.
type Work = name | certificate | overtime | refiling

fn fail_to_save(tab: BrowserTab, work: Work) {
  tab.set_storage_full(work != :refiling)
  match work {
    :name => tab.type("Your name", "Anna")
    :certificate => earn_another(tab)
    :overtime => {
      _ = begin_overtime(tab)
      _ = play(tab)
    }
    :refiling => {
      begin_another(tab)
      seen = misfile_last(tab)
      wait(100ms)
      tab.set_storage_full(true)
      refile(tab, seen)
      wait(1s)
    }
  }

  expect tab.count(role(:alert)) == 1
}

// Has a tab in the lobby save all that it holds, by signing a certificate for Cy.
fn save_again(tab: BrowserTab) {
  tab.set_storage_full(false)
  store_rounds(tab, "cy", [steady_filings(3)], name: "")
  open_line(tab, 1)
  tab.type("Your name", "Cy")
  expect tab.count(role(:alert)) == 0
}

test "whatever a tab has yet to save, and whichever tab shreds, it's never in the file afterward" {
  set_time_limit(4m)
  (work, is_own_shredding) = (each(Work.all), each(false, true))
  tab = anns_report()
  fail_to_save(tab, work)
  if not is_own_shredding {
    score = text_of(tab, ".score")
    tab.set_storage_full(work is :name | :overtime)
    shred_file(open_tab("/"))
    expect text_of(tab, ".score") == score
    expect tab.value("Your name") == "" and not tab.is_visible("Work overtime")
  }

  tab.click("Back to the lobby")
  if is_own_shredding { shred_file(tab) }
  expect tab.count(css(".personnel")) == 0 and tab.count(role(:alert)) == 0
  save_again(tab)
  expect file_lines() == "Cy"
}

test "shredding reaches another tab even if nothing was ever saved" {
  set_time_limit(4m)
  (tab, other) = (seated(), seated())
  tab.set_storage_full(true)
  for each_tab in [tab, other] {
    _ = play(each_tab)
    each_tab.click("Back to the lobby")
  }

  shred_file(other)
  expect tab.count(css(".personnel")) == 0
  save_again(tab)
  expect file_lines() == "Cy"
}

test "a name that failed to save doesn't overwrite one that another tab has typed since" {
  set_time_limit(4m)
  tab = anns_report()
  tab.set_storage_full(true)
  tab.type("Your name", "Anna")
  tab.set_storage_full(false)
  reopened().type("Your name", "Bo")
  earn_another(tab)
  expect file_lines() == "Bo | Bo"
}

test "a name that failed to save is saved later, over one that another tab typed before" {
  set_time_limit(4m)
  tab = anns_report()
  reopened().type("Your name", "Bo")
  tab.set_storage_full(true)
  tab.type("Your name", "Anna")
  tab.set_storage_full(false)
  earn_another(tab)
  expect file_lines() == "Anna | Anna"
}

test "however tabs' saves fail, a name only ever gives way to the one that was typed last" {
  set_time_limit(5m)
  var rng = random.new(each(1..=4))
  first = anns_report()
  wait(1m)
  store_rounds(first, "newer", [steady_filings(2)], name: "Ann")
  first.click("Back to the lobby")
  tabs = [first, open_tab("/"), open_tab("/")]

  // For each line, the last name that was typed on it, and in which tab.
  var last: List<(Text, Int)> = [("Ann", 0), ("Ann", 0)], on_disk: List<Text> = ["Ann", "Ann"]
  for _ in 0..50 {
    (typist, line, is_full) = (rng.below(3), rng.below(2), rng.below(5) < 3)

    // With so few names, one is often typed that's already on the disk.
    last[line] = (["Ann", "Bo", "Cy", ""][rng.below(4)], typist)
    tab = tabs[typist]
    tab.set_storage_full(is_full)
    open_line(tab, line + 1)

    // Clearing a field that's already blank would type nothing.
    if tab.value("Your name") == "" { tab.type("Your name", "x") }
    tab.type("Your name", last[line].0)
    expect tab.value("Your name") == last[line].0
    tab.click("Back to the lobby")
    wait(1s)

    now = ["newer", "ann"].map(id => saved_name(tab, id))
    for at, (name, by) in last {
      is_due = by == typist and not is_full
      expect now[at] == name or (now[at] == on_disk[at] and not is_due)
    }

    on_disk = now
  }
}

fn saved_name(tab: BrowserTab, id: Str) -> Text {
  stored_round(tab, id).name else panic("it was saved with a name")
}

test "a refiling and another tab's name both last, whichever is made first or saved first" {
  set_time_limit(4m)
  (is_name_made_first, is_name_saved_first) = (each(true, false), each(true, false))
  refiler = anns_report()
  begin_another(refiler)
  seen = misfile_last(refiler)
  wait(100ms)
  signer = reopened()
  signer.set_storage_full(true)
  if is_name_made_first { signer.type("Your name", "Bo") }
  refile(refiler, seen)
  wait(1s)
  if not is_name_made_first { signer.type("Your name", "Bo") }
  for tab in if is_name_saved_first { [signer, refiler] } else { [refiler, signer] } {
    expect tab.count(role(:alert)) == 1
    tab.click("Back to the lobby")
    save_again(tab)
  }

  reader = open_tab("/")
  open_line(reader, 2)
  expect reader.value("Your name") == "Bo"
  expect reader.has_text(css(".score"), "1 of them refiled")
}
