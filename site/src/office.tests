import test_tabs { BrowserTab, css, open_tab, wait }
import ./player {
  Seen, end_break, file_signs, in_training, misfile_last, next_sign, seated, text_of,
}

with test_tabs

test "a right answer is filed, and a wrong one is explained" {
  tab = seated()
  tab.press(next_sign(tab).answer)
  expect text_of(tab, ".stamp") == "Filed" and text_of(tab, ".tally") == "1 / 75"

  seen = next_sign(tab)
  tab.press(seen.wrong_answer())
  expect text_of(tab, ".stamp") == "Misfiled"
  expect text_of(tab, ".remark").ends_with("so it goes {seen.answer}.")
  expect tab.count(css(".punches .filed")) == 1 and tab.count(css(".punches .misfiled")) == 1
}

test "the letters and the trays answer as the arrow keys do" {
  way = each("letter", "click", "tap", "enter")
  tab = seated()
  for count in 1..=6 {
    side = next_sign(tab).answer
    match way {
      "letter" => tab.press(if side == "left" { "f" } else { "j" })
      "click" => tab.click(css(".tray-{side}"))
      "tap" => tab.tap(css(".tray-{side}"))
      else => tab.press_in(css(".tray-{side}"), "enter")
    }

    expect text_of(tab, ".stamp") == "Filed" and text_of(tab, ".tally") == "{count} / 75"
  }
}

test "a key does nothing if it's early, pressed twice or held down" {
  tab = seated()
  tab.press("left")
  expect text_of(tab, ".tally") == "0 / 75"
  _ = next_sign(tab)
  tab.key_down("left")
  tab.press("right")
  _ = next_sign(tab)
  tab.key_repeat("left")
  expect text_of(tab, ".tally") == "1 / 75"
}

test "a tray that's held down doesn't answer the next sign when it's let go" {
  tab = seated()
  _ = next_sign(tab)
  tab.hover(css(".tray-left"))
  tab.pointer_down()
  _ = next_sign(tab)
  tab.pointer_up()
  expect text_of(tab, ".tally") == "1 / 75"
}

test "Space on a tray doesn't answer a sign that came while it was down" {
  tab = seated()
  tab.focus(css(".tray-left"))
  tab.key_down("space")
  _ = next_sign(tab)
  tab.key_up("space")
  expect text_of(tab, ".tally") == "0 / 75"
}

test "every key answers as it goes down, and not again as it repeats or comes up" {
  key = each("left", "right", "f", "j", "enter", "space")
  tab = seated()
  tab.focus(css(".tray-left"))
  _ = next_sign(tab)
  tab.key_down(key)
  expect text_of(tab, ".tally") == "1 / 75"
  _ = next_sign(tab)
  tab.key_repeat(key)
  tab.key_up(key)
  expect text_of(tab, ".tally") == "1 / 75"
}

type Interruption = escape_key | pause_button | other_tab | lost_focus

fn interrupt(tab: BrowserTab, way: Interruption) {
  match way {
    :escape_key => tab.press("escape")
    :pause_button => tab.click("Pause")
    :other_tab => {
      tab.hide()
      tab.show()
    }

    // Tab goes from the last control to the browser's own toolbar, and the page stays in view.
    :lost_focus => tab.press_in(css(".tray-right"), "tab")
  }
}

test "a pause takes the sign down until the inspector is ready" {
  way: Interruption = each(:escape_key, :pause_button, :other_tab, :lost_focus)
  tab = seated()
  before = next_sign(tab)
  interrupt(tab, way)

  wait(1m)
  tab.press("left")
  expect tab.is_visible("Paused") and tab.count(css(".plate")) == 0
  tab.press("space")
  expect next_sign(tab) == before and text_of(tab, ".tally") == "0 / 75"
}

test "a pause between two signs keeps the answer, and holds back the next sign" {
  way: Interruption = each(:escape_key, :pause_button, :other_tab, :lost_focus)
  (delay, stamp) = each((100ms, "Filed"), (700ms, ""))
  tab = seated()
  tab.press(next_sign(tab).answer)
  wait(delay)
  expect text_of(tab, ".stamp") == stamp
  interrupt(tab, way)

  wait(1m)
  expect tab.is_visible("Paused") and tab.count(css(".plate")) == 0
  tab.click("Ready")
  tab.press(next_sign(tab).answer)
  expect text_of(tab, ".tally") == "2 / 75"
}

test "the trays follow the rule, and a shift ends in a break that counts the right answers" {
  tab = seated()
  for count in 1..=25 {
    seen = next_sign(tab)
    expect text_of(tab, ".tray .label") == match seen.rule {
      "Ink" => "Red ink | Blue ink"
      "Position" => "Hangs left | Hangs right"
      else => "Points left | Points right"
    }

    tab.press(if count % 10 == 0 { seen.wrong_answer() } else { seen.answer })
  }

  wait(1m)
  expect tab.is_visible("You filed 23 of that shift’s 25 signs correctly.")
  expect tab.is_visible("Shift 2 of 3") and tab.is_focused("Ready")
}

test "the supervisor remarks on a long run of right answers, and before each shift" {
  set_time_limit(2m)
  tab = seated()
  for (first, last, remark) in [
    (1, 20, "Twenty. Hm."),
    (21, 25, "That was your tea break. I trust you didn’t read the cup."),
    (26, 40, "Forty. People will talk."),
    (41, 50, "One more shift, and I shall warm up the rubber stamp."),
    (51, 60, "Sixty. Can you read at all?"),
  ] {
    if first is 26 | 51 { end_break(tab) }
    file_signs(tab, first, last)
    if last is 25 | 50 { wait(1s) }
    expect text_of(tab, ".remark") == remark
  }
}

test "leaving asks first, and the next inspection starts afresh" {
  tab = seated()
  tab.press(next_sign(tab).answer)
  tab.press("escape")
  tab.click("Leave")
  expect tab.is_visible("Your 1 answer will be shredded.")
  tab.click("Stay")
  expect text_of(tab, ".tally") == "1 / 75"
  tab.click("Leave")
  tab.click("Shred and leave")
  tab.click("Begin inspection")
  expect text_of(tab, ".tally") == "0 / 75"
}

test "training gives advice, issues no certificate, and leads to an inspection" {
  tab = open_tab("/")
  tab.click("Start with training")
  tab.click("Ready")
  for count in 1..=12 {
    seen = next_sign(tab)
    if count == 7 {
      expect text_of(tab, ".remark") == "New rule. Follow the arrow."
    }

    tab.press(if count == 3 { seen.wrong_answer() } else { seen.answer })
    if count == 3 {
      expect text_of(tab, ".remark") == "You read it! Its ink is red, so it goes left."
    }
  }

  wait(1s)
  expect tab.is_visible("You filed 11 of 12 correctly. From here on, you’re timed.")
  tab.press("space")
  expect text_of(tab, "h1") == "Shift 1 of 3" and text_of(tab, ".tally") == "0 / 75"
  expect tab.is_focused("Ready")
}

test "the sound stays off after a reload" {
  tab = open_tab("/")
  tab.click("Begin inspection")
  tab.click("Mute")
  tab.reload()
  tab.click("Begin inspection")
  expect tab.is_visible("Unmute")
}

test "Space starts the shift, as the card says, even after a click elsewhere" {
  tab = open_tab("/")
  tab.click("Begin inspection")
  tab.click(css(each("header .icon", ".tray-left", ".remark")))
  tab.press("space")
  wait(1s)
  expect tab.count(css(".plate")) == 1
}

// Otherwise a key would lose the time of its press, as test/live.mjs measures.
test "the page has the focus during a shift, whatever was clicked before it" {
  tab = open_tab("/")
  tab.set_storage_full(true)
  tab.click("Begin inspection")
  tab.click("Mute")
  tab.click(css(each(".save-warning button", ".tray-left", ".remark", ".interval h2")))
  tab.press("space")
  _ = next_sign(tab)
  expect tab.count(css("main:focus-within")) == 1
}

test "Space on the Leave button leaves" {
  tab = open_tab("/")
  tab.click("Begin inspection")
  tab.press_in("Leave", "space")
  expect tab.is_visible("Start with training")
}

// The wall stays bare for this long, and then a sign comes under the same rule. It may wait for the
// next frame, which is at most 17 ms away.
fn expect_sign_after(tab: BrowserTab, time: Duration) {
  rule = text_of(tab, ".rule .placard")
  wait(time - 1ms)
  expect tab.count(css(".plate")) == 0
  wait(18ms)
  expect tab.count(css(".plate")) == 1 and text_of(tab, ".rule .placard") == rule
}

test "the rule shows for 450 ms before a sign, whether it's new and however the last one went" {
  (is_right, stamp_time) = each((true, 450ms), (false, 1800ms))
  tab = seated()
  for _ in 0..25 {
    expect_sign_after(tab, 450ms)
    seen = next_sign(tab)
    tab.press(if is_right { seen.answer } else { seen.wrong_answer() })

    // The next rule isn't given away while the stamp is up.
    wait(stamp_time - 1ms)
    expect tab.count(css(".stamp")) == 1 and text_of(tab, ".rule .placard") == seen.rule
    wait(1ms)
    expect tab.count(css(".stamp")) == 0
  }
}

test "the rule shows for its full time again after a pause" {
  tab = seated()
  wait(each(300ms, 1s))
  tab.press("escape")
  tab.press("space")
  expect_sign_after(tab, 450ms)
}

test "an early key neither shortens the rule's time nor lengthens it" {
  tab = seated()
  wait(200ms)
  tab.press(each("left", "space"))
  expect_sign_after(tab, 250ms)
}

// Plays the first few signs of an inspection, and goes back to the lobby.
fn sample_order(tab: BrowserTab) -> List<Seen> {
  var order = List<Seen>()
  for _ in 0..6 {
    order.push(next_sign(tab))
    tab.press("left")
  }

  tab.press("escape")
  tab.click("Leave")
  tab.click("Shred and leave")
  order
}

test "each inspection is dealt in a new order, on one visit and on the next" {
  tab = seated()
  var orders: List<List<Seen>> = [sample_order(tab)]
  for is_new_visit in [false, true, true] {
    if is_new_visit { tab.reload() }
    tab.click("Begin inspection")
    tab.click("Ready")
    order = sample_order(tab)
    expect not orders.has(order)
    orders.push(order)
  }
}

test "training can be taken again from its first sign, and adds nothing to the personnel file" {
  tab = in_training()
  file_signs(tab, 1, 12)
  wait(1s)
  expect text_of(tab, ".remark") == "You’ll do."

  tab.click("Train again")
  expect text_of(tab, "h1, .tally") == "Training | 0 / 12"
  tab.click("Ready")
  _ = next_sign(tab)
  expect tab.name_of(css(".plate")) == "MEMO in red ink, hanging left, pointing left"
  for label in ["Pause", "Leave"] { tab.click(label) }
  expect tab.is_visible("Start with training") and tab.count(css(".personnel")) == 0
  expect open_tab("/").count(css(".personnel")) == 0
}

test "an inspection is kept from its last answer, without waiting for the stamp" {
  set_time_limit(2m)
  tab = seated()
  _ = misfile_last(tab)
  wait(1s)
  tab.reload()
  expect tab.count(css(".personnel tbody tr")) == 1
}

test "wherever a reload comes, the answers have been kept or else the browser asks first" {
  set_time_limit(3m)
  (count, delay) = (each(0, 1, 25, 74, 75), each(100ms, 5s))
  tab = seated()
  file_signs(tab, 1, count)
  wait(delay)
  tab.reload()
  expect tab.count(css(".personnel tbody tr")) == if count == 75 { 1 } else { 0 }
  expect tab.browser_messages().has("Leave site?") == (0 < count < 75)
}

test "a reload asks nothing in training, or once the answers have been given up" {
  is_practice = each(true, false)
  tab = if is_practice { in_training() } else { seated() }
  file_signs(tab, 1, if is_practice { each(2, 12) } else { 2 })
  if not is_practice {
    tab.press("escape")
    tab.click("Leave")
    tab.click("Shred and leave")
  }

  wait(1s)
  tab.reload()
  expect tab.browser_messages().is_empty() and tab.count(css(".personnel")) == 0
}
