// unsaved.tests has shredding while a tab has something yet to save.
import test_tabs { css, open_tab, wait }
import ./clerk {
  open_line, report_on, shred_file, store_old_name, store_rounds, stored_text, two_certificates,
}
import ./player { play, seated }
import ./rules/inspectors { steady_filings }

with test_tabs

test "two tabs share one file, which is shredded only after asking" {
  set_time_limit(4m)
  (first, second) = (seated(), seated())
  _ = play(first)
  _ = play(second)
  second.type("Your name", "Jo Finch")

  first.click("Back to the lobby")
  first.click("Shred my file")
  first.click("Cancel")
  expect first.count(css(".personnel tbody tr")) == 2
  first.click("Shred my file")
  first.click("Shred it")
  wait(1s)
  expect open_tab("/").count(css(".personnel")) == 0
  expect first.stored(:local, "name") is none
}

test "a certificate that another tab shreds loses its name, and typing doesn't bring it back" {
  set_time_limit(2m)
  tab = two_certificates(none)
  store_old_name(tab, "North")
  open_line(tab, 1)
  if each(false, true) { tab.type("Your name", "South") }
  shred_file(open_tab("/"))
  expect tab.value("Your name") == ""
  tab.type("Your name", "West")
  expect tab.value("Your name") == "West"
  tab.reload()
  expect tab.count(css(".personnel")) == 0
}

test "a file can be shredded while the store is full, with a name that was saved or wasn't" {
  set_time_limit(2m)
  is_name_saved = each(true, false)
  tab = report_on([steady_filings(1)])
  tab.set_storage_full(not is_name_saved)
  tab.type("Your name", "Jo Finch")
  tab.click("Back to the lobby")

  tab.set_storage_full(true)
  shred_file(tab)
  expect tab.stored(:local, "name") is none and stored_text(tab, "north") is none
  expect tab.count(css(".personnel")) == 0

  // Nor is the name on the next person's certificate.
  tab.set_storage_full(false)
  store_rounds(tab, "next", [steady_filings(2)], name: none)
  tab.click("Habitual Reader")
  expect tab.value("Your name") == ""
}

test "a file can be shredded even if none of it can be read" {
  set_time_limit(2m)
  tab = open_tab("/")
  for at, text in ["smudged", "torn"] { tab.store_file("inspections/{at}", text.bytes) }
  tab.reload()
  expect tab.is_visible("This leaves out 2 saved inspections that the Ministry can’t read.")
  shred_file(tab)
  expect tab.stored_file("inspections/0") is none and tab.stored_file("inspections/1") is none
  expect tab.count(css(".personnel")) == 0
}
