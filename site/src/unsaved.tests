// What one tab has failed to save, while another tab changes the file.
import test_tabs { open_tab, role, wait }
import ./clerk { anns_report, file_lines, shred_file }
import ./player { begin_overtime, earn_another, play }

with test_tabs

test "shredding erases a name that another tab failed to save, and its certificate stays shredded" {
  set_time_limit(2m)
  tab = anns_report()
  tab.set_storage_full(true)
  tab.type("Your name", "Anna")
  shred_file(open_tab("/"))
  tab.set_storage_full(false)
  expect tab.value("Your name") == "" and not tab.is_visible("Work overtime")
  expect tab.count(role(:alert)) == 0

  tab.type("Your name", "Annie")
  expect file_lines() == ""
  earn_another(tab)
  expect tab.value("Your name") == "" and file_lines() == "Unnamed"
  expect tab.stored_file("inspections/ann") is none and tab.stored_keys(:local) == ["sound"]
}

test "shredding erases the overtime and the certificates that another tab failed to save" {
  set_time_limit(3m)
  tab = anns_report()
  tab.set_storage_full(true)
  _ = begin_overtime(tab)
  _ = play(tab)
  earn_another(tab)
  shred_file(open_tab("/"))
  tab.set_storage_full(false)
  earn_another(tab)
  expect file_lines() == "Unnamed"
}
