// Plays at the desk as a person does, from what's drawn and without any of the page's own rules.
import test_tabs { BrowserTab, css, open_tab, wait }

pub data Seen { rule: Text, word: Text, answer: Text }

// Sound needs Chromium, which is much slower than the simulated browser, so this mutes it.
pub fn seated() -> BrowserTab {
  tab = open_tab("/")
  tab.click("Begin inspection")
  get_ready(tab)
  tab
}

// Returns what the card before the first sign said.
pub fn begin_overtime(tab: BrowserTab) -> Text {
  tab.click("Work overtime")
  assignment = text_of(tab, ".assignment")
  get_ready(tab)
  assignment
}

fn get_ready(tab: BrowserTab) {
  // Tabs share the setting, so a second one is quiet already.
  if tab.is_visible("Mute") { tab.click("Mute") }
  tab.click("Ready")
}

pub fn text_of(tab: BrowserTab, selector: Str) -> Text { tab.texts(css(selector)).join(" | ") }

fn has(tab: BrowserTab, selector: Str) -> Bool { tab.count(css(selector)) > 0 }

// Waits for a sign that hasn't been stamped, and works out where it belongs.
pub fn next_sign(tab: BrowserTab) -> Seen {
  expect test_tabs.becomes_true(5s, () => has(tab, ".desk .plate") and not has(tab, ".stamp"))
  rule = text_of(tab, ".rule .placard")
  goes_left = match rule {
    "Ink" => has(tab, ".plate.ink-red")
    "Position" => has(tab, ".place:first-child .plate")

    // An arrow is drawn from its tip.
    else => (tab.attribute(css(".plate .arrow"), "d") else "").starts_with("M78 ")
  }

  Seen { rule, word: text_of(tab, ".plate text"), answer: if goes_left { "left" } else { "right" } }
}

pub fn Seen.wrong_answer(self) -> Text {
  if @answer == "left" { "right" } else { "left" }
}

pub fn Seen.wording(self) -> Text {
  urged = match @word {
    "RED" | "LEFT" => "left"
    "BLUE" | "RIGHT" => "right"
    else => return "meaningless"
  }

  if urged == @answer { "helpful" } else { "misleading" }
}

// Plays three shifts, and gets the first `mistakes` timed signs wrong, slowly. Ink takes 600 ms,
// position 400 and arrow 500. A meaningless word adds 20 ms, and a new rule 130.
pub fn play(tab: BrowserTab, reading_ms: Int = 80, mistakes: Int = 0) -> List<Seen> {
  var all = List<Seen>()
  for at in 0..75 {
    if at is 25 | 50 {
      wait(2s)
      tab.press("space")
    }

    seen = next_sign(tab)
    is_mistake = 1 <= at <= mistakes
    switching_ms = if all.last()?.rule == seen.rule { 0 } else { 130 }
    wait(if is_mistake { 3s } else { (seen.plain_ms(reading_ms) + switching_ms) * 1ms })
    tab.press(if is_mistake { seen.wrong_answer() } else { seen.answer })
    all.push(seen)
  }

  wait(2s)
  all
}

// Goes from one report to the next.
pub fn earn_another(tab: BrowserTab) {
  tab.click("Inspect again")
  get_ready(tab)
  _ = play(tab)
}

fn Seen.plain_ms(self, reading_ms: Int) -> Int {
  rule_ms = match @rule {
    "Ink" => 600
    "Position" => 400
    else => 500
  }

  word_ms = match @wording() {
    "helpful" => 0
    "meaningless" => 20
    else => reading_ms
  }

  rule_ms + word_ms
}

// Files the signs up to number `last`, and returns while that one's stamp is still up.
pub fn play_to(tab: BrowserTab, last: Int, is_last_right: Bool = true) {
  for number in 1..=last {
    if number is 26 | 51 {
      wait(2s)
      tab.press("space")
    }

    seen = next_sign(tab)
    wait(200ms)
    tab.press(if number < last or is_last_right { seen.answer } else { seen.wrong_answer() })
  }
}

// Each of the six misleading groups takes 400, 500, 600 and 700 ms, and every other sign 500.
pub fn play_unevenly(tab: BrowserTab) -> List<Seen> {
  var all = List<Seen>(), next_ms = Map<(Text, Bool), Int>()
  for at in 0..75 {
    if at is 25 | 50 {
      wait(2s)
      tab.press("space")
    }

    seen = next_sign(tab)
    if seen.wording() == "misleading" {
      edit ms = next_ms.get_or_insert((seen.rule, all.last()?.rule == seen.rule), 400)
      wait(ms * 1ms)
      ms += 100
    } else {
      wait(500ms)
    }

    tab.press(seen.answer)
    all.push(seen)
  }

  wait(2s)
  all
}
