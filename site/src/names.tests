// The name on a certificate, and whose average it goes into.
import test_tabs { css, open_tab }
import ./clerk { file_lines, open_line, report_on, store_rounds }
import ./rules/inspectors { steady_filings }

with test_tabs

test "a name stops at 32 characters" {
  set_time_limit(2m)
  tab = report_on([steady_filings(1)])
  tab.type("Your name", "ABCDEFGHIJ".repeat(4))
  expect tab.value("Your name") == "ABCDEFGHIJABCDEFGHIJABCDEFGHIJAB"
  expect file_lines() == "ABCDEFGHIJABCDEFGHIJABCDEFGHIJAB"
}

test "I is the capital of i, and not of ı" {
  set_time_limit(2m)
  (name, average_count) = each(("Yilmaz", 1), ("Yılmaz", 0))
  tab = open_tab("/")
  for id in ["first", "second"] { store_rounds(tab, id, [steady_filings(1)]) }
  for at, typed in [name, "YILMAZ"] {
    open_line(tab, at + 1)
    tab.type("Your name", typed)
    tab.click("Back to the lobby")
  }

  expect file_lines() == "{name} | YILMAZ" and tab.count(css(".career")) == average_count
}
