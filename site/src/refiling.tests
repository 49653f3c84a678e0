import test_tabs { BrowserTab, css, open_tab, wait }
import ./clerk { file_lines, reopened, report_on, shred_file }
import ./player {
  begin_overtime, end_break, file_signs, in_training, misfile, misfile_last, next_sign, refile,
  seated, text_of,
}
import ./rules/inspectors { uneven_round }

with test_tabs

fn expect_stamp_for(tab: BrowserTab, time: Duration) {
  wait(time - 1ms)
  expect tab.count(css(".stamp")) == 1
  wait(1ms)
  expect tab.count(css(".stamp")) == 0
}

fn score(tab: BrowserTab) -> Text { tab.texts(css(".score > *")).join(" ") }

fn choose(tab: BrowserTab, side: Str, way: Str) {
  match way {
    "key" => tab.press(side)
    "click" => tab.click(css(".tray-{side}"))
    else => tab.tap(css(".tray-{side}"))
  }
}

test "in training, the other tray refiles a sign, by key, click or tap" {
  set_time_limit(2m)
  way = each("key", "click", "tap")
  tab = in_training()
  expect next_sign(tab).word == "MEMO"
  choose(tab, "right", way)
  wait(1s)
  expect text_of(tab, ".stamp") == "Misfiled" and tab.count(css(".to-left, .to-right")) == 0

  choose(tab, "left", way)
  expect text_of(tab, ".remark, .stamp") == "Better late. | Refiled"
  expect tab.count(css(".hung.to-left")) == 1 and tab.count(css(".supervisor.pleased")) == 1
  expect (tab.attribute(css(".tray-left .sheets"), "style") else "").contains("1px")
  expect (tab.attribute(css(".tray-right .sheets"), "style") else "").contains("0px")
  expect_stamp_for(tab, 450ms)

  // The last sign can be refiled too, even at the end of training's longer scolding.
  file_signs(tab, 2, 11)
  seen = misfile(tab)
  wait(2699ms)
  refile(tab, seen)
  expect_stamp_for(tab, 450ms)
  expect tab.is_visible("You filed 12 of 12 correctly. From here on, you’re timed.")
}

test "a refiled sign is filed correctly everywhere, and is saved with its time" {
  set_time_limit(2m)
  tab = seated()
  refile(tab, misfile(tab))
  expect tab.count(css(".punches .filed")) == 1 and tab.count(css(".punches .misfiled")) == 0
  file_signs(tab, 2, 10)
  expect text_of(tab, ".remark") == "Ten in a row. Adequate."
  file_signs(tab, 11, 25)
  wait(1s)
  expect tab.is_visible("You filed 25 of that shift’s 25 signs correctly.")
  end_break(tab)
  file_signs(tab, 26, 75)
  wait(1s)

  expect tab.texts(css(".delay"))[0] == "+40 ms"
  expect tab.texts(css(".margin"))[0] == "Give or take 0 ms, unlikely to be chance."
  expect score(tab) == "75 of 75 filed correctly, 1 of them refiled"
  tab.click("See all 75 signs")
  expect text_of(tab, ".ledger tbody tr:first-child").ends_with("700 ms Refiled")

  before = tab.screen()
  tab.reload()
  for label in ["Occasional Glancer", "See all 75 signs"] { tab.click(label) }
  expect tab.screen() == before
}

test "the wrong tray again does nothing, and nor does the right one once the stamp is gone" {
  set_time_limit(2m)
  tab = seated()
  file_signs(tab, 1, 25)
  end_break(tab)
  seen = misfile(tab)
  wait(1s)
  tab.press(seen.wrong_answer())
  expect text_of(tab, ".stamp") == "Misfiled"
  expect_stamp_for(tab, 800ms)

  wait(100ms)
  tab.press(seen.answer)
  wait(1s)
  expect text_of(tab, ".tally, .stamp") == "26 / 75" and tab.count(css(".plate")) == 1
  file_signs(tab, 27, 75)
  wait(1s)
  expect score(tab) == "74 of 75 filed correctly"
  expect not tab.screen().lower_ascii().contains("refil")
}

test "a pause leaves a sign misfiled" {
  set_time_limit(2m)
  tab = seated()
  file_signs(tab, 1, 50)
  end_break(tab)
  seen = misfile(tab)
  tab.press("escape")
  tab.press(seen.answer)
  expect tab.is_visible("Paused") and tab.count(css(".punches .misfiled")) == 1
  tab.press("space")
  _ = next_sign(tab)
  expect text_of(tab, ".tally") == "51 / 75"
  file_signs(tab, 52, 75)
  wait(1s)
  expect score(tab) == "74 of 75 filed correctly"
}

test "a shift's last sign can be refiled while its stamp is up, even after Esc" {
  tab = seated()
  file_signs(tab, 1, 24)
  seen = misfile(tab)
  if each(false, true) { tab.press("escape") }
  refile(tab, seen)
  expect_stamp_for(tab, 450ms)
  expect tab.is_visible("You filed 25 of that shift’s 25 signs correctly.")
}

test "no tray changes a sign that's refiled, or one that's filed" {
  tab = seated()
  refile(tab, misfile(tab))
  for side in ["left", "right"] {
    wait(100ms)
    tab.press(side)
    expect text_of(tab, ".tally, .stamp") == "1 / 75 | Refiled"
  }

  expect_stamp_for(tab, 250ms)
  seen = next_sign(tab)
  tab.press(seen.answer)
  tab.press(seen.wrong_answer())
  expect text_of(tab, ".tally, .stamp") == "2 / 75 | Filed"
}

test "a held key refiles nothing, and one that has refiled a sign doesn't answer the next" {
  way = each("arrow", "enter", "space")
  tab = seated()
  seen = next_sign(tab)
  key = if way == "arrow" { seen.answer } else { way }

  // After a pause the same sign comes back, and the key goes down while only its rule is showing.
  tab.press("escape")
  tab.press("space")
  tab.focus(css(".tray-{seen.answer}"))
  tab.key_down(key)
  _ = next_sign(tab)
  tab.press(if seen.answer == "left" { "j" } else { "f" })
  tab.key_repeat(key)
  tab.key_up(key)
  expect text_of(tab, ".stamp") == "Misfiled"

  tab.key_down(key)
  expect text_of(tab, ".stamp") == "Refiled"
  _ = next_sign(tab)
  tab.key_repeat(key)
  tab.key_up(key)
  expect text_of(tab, ".tally, .stamp") == "1 / 75"
}

test "a tray that's held down to refile a sign doesn't answer the next when it's let go" {
  tab = seated()
  tab.hover(css(".tray-{misfile(tab).answer}"))
  tab.pointer_down()
  expect text_of(tab, ".stamp") == "Refiled"
  _ = next_sign(tab)
  tab.pointer_up()
  expect text_of(tab, ".tally, .stamp") == "1 / 75"
}

test "overtime's last sign is saved when it's misfiled, and amended when it's refiled" {
  set_time_limit(2m)
  (is_refiled, expected) = each(
    (true, "150 of 150 filed correctly, 1 of them refiled"),
    (false, "149 of 150 filed correctly"),
  )

  tab = report_on([uneven_round()])
  _ = begin_overtime(tab)
  file_signs(tab, 1, 74)
  _ = next_sign(tab)
  tab.press("escape")
  tab.press("space")
  seen = misfile(tab)
  if is_refiled { refile(tab, seen) }
  wait(100ms)
  tab.reload()
  expect text_of(tab, ".personnel tbody :is(.counted, .name)") == "2 of 2 rounds count | North"
  expect score(reopened()) == expected
}

test "a last sign that's refiled at once is saved in one round, and the next round is its own" {
  set_time_limit(4m)
  tab = seated()
  is_store_full = each(false, true)
  tab.set_storage_full(is_store_full)
  tab.press(misfile_last(tab).answer)
  expect_stamp_for(tab, 450ms)
  expect score(tab) == "75 of 75 filed correctly, 1 of them refiled"
  expect tab.texts(css(".delay"))[0] == "+40 ms"
  expect text_of(tab, ".ledger dd") == "71 | 0 | 1 | 3 | 0 | 0 | 0"
  expect file_lines() == if is_store_full { "" } else { "Unnamed" }

  tab.set_storage_full(false)
  _ = begin_overtime(tab)
  _ = misfile_last(tab)
  wait(2s)
  expect file_lines() == "2 of 2 rounds count | Unnamed"
  expect score(reopened()) == "149 of 150 filed correctly, 1 of them refiled"
}

test "refiling a fifth round's last sign makes no sixth, and another tab follows it" {
  set_time_limit(2m)
  (tab, other) = (report_on(List.filled(4, uneven_round())), reopened())
  _ = begin_overtime(tab)
  seen = misfile_last(tab)
  wait(100ms)
  expect score(other) == "374 of 375 filed correctly"
  refile(tab, seen)
  wait(1s)
  for reader in [tab, other] {
    expect text_of(reader, ".turned-away, .score > *")
      == "375 of 375 | filed correctly, 1 of them refiled"
  }

  expect file_lines() == "5 of 5 rounds count | North"
}

test "refiling a last sign keeps a name that another tab has just typed" {
  set_time_limit(2m)
  tab = seated()
  seen = misfile_last(tab)
  wait(100ms)
  reopened().type("Your name", "South")
  refile(tab, seen)
  wait(1s)
  expect file_lines() == "South"
  expect score(reopened()) == "75 of 75 filed correctly, 1 of them refiled"
}

test "refiling a last sign shows on the report, but doesn't bring back a round that's been shredded" {
  set_time_limit(2m)
  (tab, other) = (report_on([uneven_round(), uneven_round()]), open_tab("/"))
  (button, total) = each(("Inspect again", 75), ("Work overtime", 225))
  for label in [button, "Mute", "Ready"] { tab.click(label) }
  seen = misfile_last(tab)
  wait(100ms)
  shred_file(other)
  refile(tab, seen)
  wait(1s)
  expect score(tab) == "{total} of {total} filed correctly, 1 of them refiled"
  expect tab.value("Your name") == "" and open_tab("/").count(css(".personnel")) == 0
}
