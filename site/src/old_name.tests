import test_tabs { css, open_tab }
import ./clerk { file_lines, shred_file, store_old_name, store_rounds, two_certificates }
import ./player { play, seated }
import ./rules/inspectors { steady_filings }

with test_tabs

test "a first certificate starts blank, even in a browser that has an old name" {
  set_time_limit(2m)
  store_old_name(open_tab("/"), "North")
  tab = seated()
  _ = play(tab)
  expect tab.value("Your name") == "" and file_lines() == "Unnamed"
  expect tab.stored(:local, "name") == `"North"`
}

test "a name can be shredded even if its inspection was never saved" {
  set_time_limit(2m)
  tab = open_tab("/")
  tab.store(:local, "name", `"Jo Finch"`)
  shred_file(tab)
  expect tab.stored(:local, "name") is none and tab.count(css(".personnel")) == 0
}

test "a name that can't be read is shredded too" {
  set_time_limit(2m)
  tab = two_certificates(none)
  tab.store(:local, "name", `"Jo Finch`)
  shred_file(tab)
  expect tab.stored(:local, "name") is none
}

test "whatever became of the name, shredding is offered and leaves nothing but the sound setting" {
  set_time_limit(2m)
  is_retyped = each(false, true)
  tab = open_tab("/")
  if is_retyped { store_rounds(tab, "north", [steady_filings(1)], name: none) }
  tab.store(:local, "sound", "false")
  tab.store(:local, "name", each(`"Jo Finch`, `{"first":"Jo"}`, `"Jo Finch"`))
  if is_retyped {
    // Typing over a shared name that couldn't be read used to leave this copy.
    tab.store(:local, "name.unread", `"Jo Finch`)
    tab.click("Habitual Reader")
    tab.type("Your name", "Al")
    tab.click("Back to the lobby")
  }

  tab.set_storage_full(each(false, true))
  shred_file(tab)
  expect tab.stored_keys(:local) == ["sound"] and tab.count(css(".personnel")) == 0
}
