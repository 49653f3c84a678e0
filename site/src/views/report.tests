import test_tabs
import ../player { play, seated, text_of }

with test_tabs

test "the certificate finds the delays that the inspector really had" {
  tab = seated()
  seen = play(tab, mistakes: 3)
  expect text_of(tab, ".delays dt") == "Reading delay | Switching delay"
  expect text_of(tab, ".delay") == "+80 ms | +130 ms"
  expect text_of(tab, ".award strong") == "Habitual Reader"
  expect text_of(tab, ".score b") == "72 of 75"

  // The signs that were drawn are as balanced as the ones that were dealt.
  for rule in ["Ink", "Position", "Arrow"] {
    for wording in ["helpful", "misleading"] {
      expect seen.count(sign => sign.rule == rule and sign.wording() == wording) == 8
    }
  }

  tab.click("Inspect again")
  expect text_of(tab, ".tally") == "0 / 75"
}

test "too many mistakes leave no verdict, and no figures" {
  tab = seated()
  _ = play(tab, mistakes: 19)
  expect tab.is_visible("No verdict")
  expect text_of(tab, ".reason") == "You gave 53 valid answers, and a verdict needs 54."
  expect text_of(tab, ".delay, .award, .strip") == ""
}
