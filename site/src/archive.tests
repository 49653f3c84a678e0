import test_tabs { BrowserTab, css, open_tab, wait }
import ./player { play, seated, text_of }

with test_tabs

fn sit_again(tab: BrowserTab) {
  tab.click("Inspect again")
  tab.click("Ready")
}

test "the personnel file lists every inspection, and averages just the certificates" {
  set_time_limit(3m)
  tab = seated()
  _ = play(tab, reading_ms: 40)
  tab.type("Your name", "Jo Finch")
  sit_again(tab)
  _ = play(tab, mistakes: 19)
  sit_again(tab)
  _ = play(tab, reading_ms: 150)

  tab.reload()
  expect text_of(tab, ".personnel tbody button")
    == "Incurable Reader | No verdict | Occasional Glancer"
  expect text_of(tab, ".personnel tbody tr:first-child").ends_with("+150 ms +130 ms")
  expect tab.is_visible("This is the average of your 2 certificates.")
  expect text_of(tab, ".delay") == "+95 ms | +130 ms"

  tab.click("Occasional Glancer")
  expect text_of(tab, ".delay") == "+40 ms | +130 ms"
  expect tab.value("Your name") == "Jo Finch" and tab.is_visible("Ministry of Signs · Mar 1, 2027")
}

test "two tabs share one file, which is shredded only after asking" {
  set_time_limit(2m)
  (first, second) = (seated(), seated())
  _ = play(first)
  _ = play(second)
  second.type("Your name", "Jo Finch")

  first.click("Back to the lobby")
  first.click("Shred my file")
  first.click("Cancel")
  expect first.count(css(".personnel tbody tr")) == 2
  first.click("Shred my file")
  first.click("Shred it")
  wait(1s)
  expect open_tab("/").count(css(".personnel")) == 0
  expect first.stored(:local, "name") == `""`
}
