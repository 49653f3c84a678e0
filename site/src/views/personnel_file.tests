import test_tabs { css, open_tab, wait }
import ../clerk { open_line, store_rounds }
import ../rules/inspectors { steady_filings }

with test_tabs

test "the file shows 25 lines at a time, and a line on its second page opens its own certificate" {
  set_time_limit(2m)
  (tab, filings) = (open_tab("/"), steady_filings(1))
  for number in 1..=26 {
    store_rounds(tab, "{number}", [filings], name: "No. {number}")
    wait(1m)
  }

  names = css(".personnel tbody .name")
  expect tab.texts(names) == List.filled_by(25, at => "No. {26 - at}")
  tab.click("Page 2")
  expect tab.texts(names) == ["No. 1"]
  open_line(tab, 1)
  expect tab.value("Your name") == "No. 1"
}
