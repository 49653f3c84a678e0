// Plays at the desk as a person does, from what's drawn and without any of the page's own rules.
import test_tabs { BrowserTab, css, open_tab, wait }

pub data Seen { rule: Text, word: Text, answer: Text }

// Sound needs Chromium, which is much slower than the simulated browser, so this mutes it.
pub fn seated() -> BrowserTab {
  tab = open_tab("/")
  tab.click("Begin inspection")
  get_ready(tab)
  tab
}

pub fn in_training() -> BrowserTab {
  tab = open_tab("/")
  tab.click("Start with training")
  get_ready(tab)
  tab
}

pub fn begin_another(tab: BrowserTab) {
  tab.click("Inspect again")
  get_ready(tab)
}

// Returns what the card before the first sign said.
pub fn begin_overtime(tab: BrowserTab) -> Text {
  tab.click("Work overtime")
  assignment = text_of(tab, ".assignment")
  get_ready(tab)
  assignment
}

fn get_ready(tab: BrowserTab) {
  // Tabs share the setting, so a second one is quiet already.
  if tab.is_visible("Mute") { tab.click("Mute") }
  tab.click("Ready")
}

pub fn text_of(tab: BrowserTab, selector: Str) -> Text { tab.texts(css(selector)).join(" | ") }

fn has(tab: BrowserTab, selector: Str) -> Bool { tab.count(css(selector)) > 0 }

// Waits for a sign that hasn't been stamped, and works out where it belongs.
pub fn next_sign(tab: BrowserTab) -> Seen {
  expect test_tabs.becomes_true(5s, () => has(tab, ".desk .plate") and not has(tab, ".stamp"))
  rule = text_of(tab, ".rule .placard")
  goes_left = match rule {
    "Ink" => has(tab, ".plate.ink-red")
    "Position" => has(tab, ".place:first-child .plate")

    // An arrow is drawn from its tip.
    else => (tab.attribute(css(".plate .arrow"), "d") else "").starts_with("M78 ")
  }

  Seen { rule, word: text_of(tab, ".plate text"), answer: if goes_left { "left" } else { "right" } }
}

pub fn Seen.wrong_answer(self) -> Text {
  if @answer == "left" { "right" } else { "left" }
}

pub fn Seen.wording(self) -> Text {
  urged = match @word {
    "RED" | "LEFT" => "left"
    "BLUE" | "RIGHT" => "right"
    else => return "meaningless"
  }

  if urged == @answer { "helpful" } else { "misleading" }
}

// How long the player takes over a sign, and whether they then choose its tray.
pub data Move { ms: Int, is_right: Bool = true }

// Answers the signs from `first` to `last`, which are numbered from 1, as on the tally. It takes
// any tea break that comes between them, and returns while the last one's stamp is still up.
// `decide` gets a sign's number, the sign, and whether its rule is the same as for the one before.
pub fn answer_signs(
  tab: BrowserTab,
  first: Int,
  last: Int,
  decide: fn(Int, Seen, Bool) -> Move,
) -> List<Seen> {
  var all = List<Seen>()
  for number in first..=last {
    if number > first and number is 26 | 51 { end_break(tab) }
    seen = next_sign(tab)
    move = decide(number, seen, all.last()?.rule == seen.rule)
    wait(move.ms * 1ms)
    tab.press(if move.is_right { seen.answer } else { seen.wrong_answer() })
    all.push(seen)
  }

  all
}

// Waits out the stamp that's up, and goes on from the tea break or the pause that follows it.
pub fn end_break(tab: BrowserTab) {
  wait(2s)
  tab.press("space")
}

// Files these signs correctly. A misleading one takes 240 ms, and others 200.
pub fn file_signs(tab: BrowserTab, first: Int, last: Int) {
  _ = answer_signs(tab, first, last, (_, seen, _) => {
    Move { ms: if seen.wording() == "misleading" { 240 } else { 200 } }
  })
}

// Plays a round through to its report, and gets the first `mistakes` timed signs wrong, slowly. Ink
// takes 600 ms, position 400 and arrow 500. A meaningless word adds 20 ms, and a new rule 130.
pub fn play(tab: BrowserTab, reading_ms: Int = 80, mistakes: Int = 0) -> List<Seen> {
  all = answer_signs(tab, 1, 75, (number, seen, is_same_rule) => {
    if 1 < number <= 1 + mistakes { return Move { ms: 3000, is_right: false } }
    Move { ms: seen.plain_ms(reading_ms) + if is_same_rule { 0 } else { 130 } }
  })

  wait(2s)
  all
}

fn Seen.plain_ms(self, reading_ms: Int) -> Int {
  rule_ms = match @rule {
    "Ink" => 600
    "Position" => 400
    else => 500
  }

  word_ms = match @wording() {
    "helpful" => 0
    "meaningless" => 20
    else => reading_ms
  }

  rule_ms + word_ms
}

// Each of the six misleading groups takes 400, 500, 600 and 700 ms, and every other sign 500.
pub fn play_unevenly(tab: BrowserTab) -> List<Seen> {
  var last_ms = Map<(Text, Bool), Int>()
  all = answer_signs(tab, 1, 75, (_, seen, is_same_rule) => {
    if seen.wording() != "misleading" { return Move { ms: 500 } }
    edit ms = last_ms.get_or_insert((seen.rule, is_same_rule), 300)
    ms += 100
    Move { ms }
  })

  wait(2s)
  all
}

// Goes from one report to the next.
pub fn earn_another(tab: BrowserTab, reading_ms: Int = 80, mistakes: Int = 0) {
  begin_another(tab)
  _ = play(tab, reading_ms: reading_ms, mistakes: mistakes)
}

// Takes 400 ms over the next sign, and returns while its "Misfiled" stamp is up.
pub fn misfile(tab: BrowserTab) -> Seen {
  seen = next_sign(tab)
  wait(400ms)
  tab.press(seen.wrong_answer())
  expect text_of(tab, ".stamp") == "Misfiled"
  seen
}

// Plays a round, and returns while its last sign can still be refiled.
pub fn misfile_last(tab: BrowserTab) -> Seen {
  file_signs(tab, 1, 74)
  misfile(tab)
}

pub fn refile(tab: BrowserTab, seen: Seen) {
  wait(300ms)
  tab.press(seen.answer)
  expect text_of(tab, ".stamp") == "Refiled"
}
