import test_tabs { open_tab }
import ./clerk { file_lines, store_old_name }
import ./player { play, seated }

with test_tabs

test "a first certificate starts blank, even in a browser that has an old name" {
  set_time_limit(2m)
  store_old_name(open_tab("/"), "North")
  tab = seated()
  _ = play(tab)
  expect tab.value("Your name") == "" and file_lines() == "Unnamed"
  expect tab.stored(:local, "name") == `"North"`
}
