import test_tabs { css, wait }
import ../player { next_sign, play, seated, text_of }

with test_tabs

test "the certificate finds the delays that the inspector really had" {
  set_time_limit(2m)
  tab = seated()
  seen = play(tab, mistakes: 3)
  expect text_of(tab, ".delays dt") == "Reading delay | Switching delay"
  expect text_of(tab, ".delay") == "+80 ms | +130 ms"
  expect text_of(tab, ".award strong") == "Habitual Reader"
  expect text_of(tab, ".score b") == "72 of 75"
  expect tab.texts(css(".breakdown tbody tr")) == [
    "Ink 698 ms +80 ms +130 ms",
    "Position 498 ms +80 ms +130 ms",
    "Arrow 598 ms +80 ms +130 ms",
  ]

  // The signs that were drawn are as balanced as the ones that were dealt.
  for rule in ["Ink", "Position", "Arrow"] {
    for wording in ["helpful", "misleading"] {
      expect seen.count(sign => sign.rule == rule and sign.wording() == wording) == 8
    }
  }

  tab.click("Copy result")
  expect tab.copied()
    == "The Ministry of Signs ranks me Habitual Reader. Reading delay: +80 ms (±0). "
      + "Switching delay: +130 ms (±0). Do not read this message."

  tab.click("Inspect again")
  expect text_of(tab, ".tally") == "0 / 75"
}

test "too many mistakes leave no verdict, and no figures" {
  set_time_limit(2m)
  tab = seated()
  _ = play(tab, mistakes: 19)
  expect tab.is_visible("No verdict")
  expect text_of(tab, ".reason") == "You gave 53 valid answers, and a verdict needs 54."
  expect text_of(tab, ".delay, .award, .strip") == ""
}

test "the ledger says why each answer was set aside" {
  set_time_limit(2m)
  tab = seated()
  var seen = List<player.Seen>()
  for at in 0..75 {
    if at == 10 { tab.press("escape") }
    if at is 10 | 25 | 50 {
      wait(2s)
      tab.press("space")
    }

    sign = next_sign(tab)
    wait(match at {
      1 => 100ms
      2 | 3 => 5s
      else => 500ms
    })

    tab.press(if at is 4..=6 { sign.wrong_answer() } else { sign.answer })
    seen.push(sign)
  }

  wait(2s)
  expect text_of(tab, ".ledger dt")
    == "Valid | Wrong tray | Warm-up | Too hasty | Too slow | Lapses"
  expect text_of(tab, ".ledger dd") == "65 | 3 | 4 | 1 | 2 | 0"

  tab.click("See all 75 signs")
  expect tab.texts(css(".ledger .plate text")) == seen[..25].map(sign => sign.word)
  third = seen[2]
  switch = if third.rule == seen[1].rule { "same" } else { "new" }
  expect text_of(tab, ".ledger tbody tr:nth-child(3)").lower_ascii()
    == "3 {third.word} {third.rule} {third.wording()} {switch} rule 5000 ms too slow".lower_ascii()
}
