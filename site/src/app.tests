import test_tabs { css, open_tab }
import ./player { next_sign }

with test_tabs

test "the lobby explains each rule by a misleading sign" {
  tab = open_tab("/")
  expect tab.texts(css(".specimens .placard")) == ["Ink", "Position", "Arrow"]
  expect tab.texts(css(".specimens p")) == [
    "It says BLUE. Never mind. Its ink is red, so it goes left.",
    "It says LEFT. Never mind. It hangs on the right, so it goes right.",
    "It says LEFT. Never mind. Its arrow points right, so it goes right.",
  ]
}

test "nothing that's pressed at random breaks the page" {
  set_time_limit(2m)
  open_tab("/").run_random_steps(60)
}

// test/pixels.mjs calls this, and looks at the pictures. Each is named for the rule on display, the
// tray that the page then accepted, and what the page says that it drew.
pub fn photograph_training(width: Int, height: Int, is_dark: Bool) {
  tab = open_tab("/")
  tab.resize(width, height)
  tab.set_dark_mode(is_dark)
  tab.click("Start with training")
  tab.click("Mute")
  tab.click("Ready")
  for count in 1..=12 {
    seen = next_sign(tab)
    words = tab.name_of(css(".plate")).replace(",", "").replace(" ", "-")
    tab.screenshot("pixels-{width}-{count}-by-{seen.rule}-goes-{seen.answer}-{words}")
    tab.press(seen.answer)
    expect tab.texts(css(".stamp")) == ["Filed"]
  }
}
