// What fits in which window. warning.tests has the same for the warning that a save failed.
import test_tabs { css, open_tab, wait }
import ./clerk { open_line, report_on, store_rounds, two_certificates }
import ./player { in_training, next_sign, play, seated }
import ./ruler { is_in_window }
import ./rules/inspectors {
  spread_out, steady_filings, timed_filings, uneven_round, with_mistakes, with_one_at,
}
import ./rules/samples { groups }

with test_tabs

test "the whole desk is in view, and the sign hangs on the side that it should" {
  set_time_limit(2m)
  (width, height) = each((320, 480), (360, 640), (568, 270), (800, 300), (800, 360), (1280, 800))
  tab = open_tab("/")
  tab.resize(width, height)
  tab.click("Start with training")
  tab.click("Ready")
  _ = next_sign(tab)

  expect tab.name_of(css(".plate")) == "MEMO in red ink, hanging left, pointing left"
  (sign, tray) = (tab.bounding_box(css(".plate")), tab.bounding_box(css(".tray-left")))
  expect sign.x >= 0.0 and sign.x + sign.width < F64(width) / 2.0
  expect sign.y + sign.height < tray.y and tray.y + tray.height <= F64(height)
  for box in tab.bounding_boxes(css(".desk button, .rule, .plate")) {
    expect is_in_window(box, width, height)
  }
}

test "every tray's label fits, and the trays stay apart and in view" {
  set_time_limit(2m)
  tab = in_training()

  // Each of these signs brings a new rule.
  for count in 1..=7 {
    seen = next_sign(tab)
    if count is 1 | 4 | 7 {
      for (width, height) in [(320, 480), (568, 270), (800, 300), (800, 360), (1280, 800)] {
        tab.resize(width, height)
        expect not tab.overflows_horizontally(css(".tray, .tray .label"))
        trays = tab.bounding_boxes(css(".tray"))
        expect trays[0].x >= 0.0 and trays[1].x + trays[1].width <= F64(width)
        expect not trays[0].overlaps(trays[1])
      }
    }

    tab.press(seen.answer)
  }
}

test "the desk fits a phone that's held sideways" {
  tab = seated()
  tab.resize(800, 300)
  expect tab.bounding_box(css(".desk")).height <= 300.0
}

test "the card before the first sign mentions refiling, and all of it is in view" {
  set_time_limit(2m)
  tab = report_on([uneven_round()])
  tab.type("Your name", "WWWWWWWWW ".repeat(3))
  button = each("Start with training", "Begin inspection", "Work overtime")
  if button != "Work overtime" { tab.click("Back to the lobby") }
  tab.click(button)
  expect tab.has_text(css(".interval"), "The other tray refiles a mistake.")
  for (width, height) in [(320, 480), (320, 561), (385, 465), (568, 270), (800, 300)] {
    tab.resize(width, height)
    expect is_in_window(tab.bounding_box(css(".interval")), width, height)
    expect not tab.overflows_horizontally(css(".interval"))
  }
}

test "overtime's card is in view with any name, and the progress strip is no stub" {
  set_time_limit(2m)
  tab = report_on([uneven_round()])
  tab.type("Your name", each("W".repeat(32), "WWWWWWWWW ".repeat(3), "省".repeat(32)))
  tab.click("Work overtime")
  for (width, height) in [(320, 480), (390, 640), (490, 640), (568, 270), (800, 300), (1280, 800)] {
    tab.resize(width, height)
    expect tab.bounding_box(css(".punches")).width >= if width == 320 { 280.0 } else { 150.0 }
    expect not tab.overflows_horizontally(css(".desk header, .assignment"))
    for box in tab.bounding_boxes(css(".desk button, .assignment")) {
      expect is_in_window(box, width, height)
    }
  }
}

test "the report and the personnel file fit a phone" {
  set_time_limit(3m)
  tab = seated()
  tab.resize(360, 640)
  expect not tab.overflows_horizontally(css(".desk header"))
  _ = play(tab)
  tab.click("See all 75 signs")
  expect not tab.overflows_horizontally(css("html"))
  tab.click("Back to the lobby")
  wait(2s)
  expect not tab.overflows_horizontally(css("html"))
}

test "a report of five rounds fits a narrow phone, with its date on one line" {
  set_time_limit(2m)
  void = with_mistakes(timed_filings(), [groups[9]; 4])
  slow = steady_filings(1, reading_ms: 3000)
  tab = report_on([slow, slow, void, uneven_round(), with_one_at(1001)])
  tab.click("See all 375 signs")
  tab.click("Page 5")
  tab.resize(320, 640)
  expect not tab.overflows_horizontally(css("html, .certificate, .paper, .paper div:has(> table)"))
  expect tab.bounding_box(css(".date")).height < 20.0
  numbers = tab.bounding_boxes(css(".by-word text"))
  expect numbers.size >= 3 and numbers.all(box => numbers.count(other => box.overlaps(other)) == 1)

  tab.click("Back to the lobby")
  wait(2s)
  expect not tab.overflows_horizontally(css("html, .personnel, .personnel :is(div, td)"))
}

test "all of a long name shows on a narrow phone" {
  set_time_limit(2m)
  tab = two_certificates("Ministry Night Shift, West Wing")
  tab.resize(320, 640)
  open_line(tab, 1)
  tab.type("Your name", "Ministry Night Shift, West Wing")
  expect not tab.overflows_horizontally("Your name")
  expect not tab.overflows_horizontally(css("html"))
  tab.click("Back to the lobby")
  wait(2s)
  expect not tab.overflows_horizontally(css("html"))
}

test "no name makes the personnel file scroll sideways, or is cut off in it" {
  set_time_limit(2m)
  name: Text = each("Maximiliana Featherstonehaugh Jr", "W".repeat(32), "省".repeat(32))
  tab = two_certificates(name)

  // This one has the longest rank, Certified Contrarian (provisional).
  store_rounds(tab, "newest", [timed_filings(helpful: spread_out)], name: name)
  wait(2s)
  for width in [320, 480, 600, 650, 700, 800, 1280] {
    tab.resize(width, 640)
    expect not tab.overflows_horizontally(css("html, .personnel, .personnel :is(div, h3, td)"))
  }
}
