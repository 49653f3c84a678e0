import test_tabs { css, open_tab }
import ../clerk { report_on, store_rounds }
import ../player { play, seated, text_of }
import ../rules/filings { Filing }
import ../rules/inspectors { timed_filings, uneven_round, void_round, with_mistakes, with_refiling }
import ../rules/samples { groups }

with test_tabs

test "the certificate finds the delays that the inspector really had" {
  set_time_limit(2m)
  tab = seated()
  seen = play(tab, mistakes: 3)
  expect text_of(tab, ".delays dt") == "Reading delay | Switching delay"
  expect text_of(tab, ".delay") == "+80 ms | +130 ms"
  expect text_of(tab, ".award strong") == "Habitual Reader"
  expect text_of(tab, ".score b") == "72 of 75"
  expect tab.texts(css(".breakdown tbody tr")) == [
    "Ink 698 ms +80 ms +130 ms",
    "Position 498 ms +80 ms +130 ms",
    "Arrow 598 ms +80 ms +130 ms",
  ]

  // The signs that were drawn are as balanced as the ones that were dealt.
  for rule in ["Ink", "Position", "Arrow"] {
    for wording in ["helpful", "misleading"] {
      expect seen.count(sign => sign.rule == rule and sign.wording() == wording) == 8
    }
  }

  tab.click("Copy result")
  expect tab.copied()
    == "The Ministry of Signs ranks me Habitual Reader. Reading delay: +80 ms (±0). "
      + "Switching delay: +130 ms (±0). Do not read this message."

  tab.click("Inspect again")
  expect text_of(tab, ".tally") == "0 / 75"
}

test "too many mistakes leave no verdict, and no figures" {
  set_time_limit(2m)
  tab = seated()
  _ = play(tab, mistakes: 19)
  expect tab.is_visible("No verdict")
  expect text_of(tab, ".reason") == "You gave 53 valid answers, and a verdict needs 54."
  expect text_of(tab, ".delay, .award, .strip") == ""
  expect text_of(tab, ".actions button") == "Inspect again | Back to the lobby"
}

test "the certificate, the plots and the rules' table follow the rounds that count" {
  misleading = groups.filter(group => group.wording == :misleading)
  slow = timed_filings(helpful: [700; 4], meaningless: [700; 4], misleading: [740; 4])
  quick = with_mistakes(timed_filings(misleading: [540; 4]), misleading + misleading)
  has_void = each(false, true)
  tab = report_on(if has_void { [slow, void_round(), quick] } else { [slow, quick] })
  expect text_of(tab, ".delay") == "+40 ms | 0 ms"
  expect tab.texts(css(".margin"))[0] == "Give or take 0 ms, unlikely to be chance."
  expect text_of(tab, ".score b") == if has_void { "194 of 225" } else { "138 of 150" }
  expect text_of(tab, ".by-word .strip")
    == "Helpful 600 ms | Meaningless 600 ms | Misleading 640 ms"
  expect tab.count(css(".by-word circle")) == 132 and tab.count(css(".by-transition circle")) == 132
  expect text_of(tab, ".breakdown tbody tr:first-child") == "Ink 613 ms +40 ms 0 ms"
}

test "the rounds that count are given on the certificate, copied, printed and in the file" {
  set_time_limit(2m)
  (second, words) =
    each((uneven_round(), "2 of 2 rounds count"), (void_round(), "1 of 2 rounds counts"))
  tab = report_on([uneven_round(), second])
  tab.click("Copy result")
  expect (tab.copied() else "").ends_with("). {words}. Do not read this message.")
  for is_printing in [true, false] {
    tab.set_printing(is_printing)
    expect text_of(tab, ".counted") == "With overtime, {words}."
    expect (tab.texts(css("body")) == tab.texts(css(".certificate"))) == is_printing
  }

  tab.click("Back to the lobby")
  expect text_of(tab, ".counted") == words and tab.count(css(".personnel tbody tr")) == 1
}

test "an average weighs each certificate by its counted rounds" {
  var long: List<List<Filing>> = [uneven_round(), uneven_round()]
  var short: List<List<Filing>> = [timed_filings(misleading: [520; 4])]
  if each(false, true) { long.push(void_round()) }
  if each(false, true) { short.push(void_round()) }
  tab = open_tab("/")
  store_rounds(tab, "long", long)
  store_rounds(tab, "short", short)
  expect tab.is_visible("This is the average of 2 certificates.")
  expect text_of(tab, ".delay") == "+40 ms | 0 ms"
  expect tab.texts(css(".margin")) == [
    "Give or take 25 ms, unlikely to be chance.",
    "Give or take 17 ms, so this could be chance.",
  ]
}

test "refiled signs are filed correctly, and are in the ledger but in no figure or plot" {
  misleading = groups.filter(group => group.wording == :misleading)
  rounds = [misleading, misleading[..1]].map(
    spoiled => with_refiling(with_mistakes(timed_filings(), spoiled))
  )
  tab = report_on(rounds + [with_mistakes(timed_filings(), [groups[0]])])
  expect text_of(tab, ".score > *") == "224 of 225 | filed correctly, 7 of them refiled"
  expect text_of(tab, ".delay") == "0 ms | 0 ms" and tab.count(css(".by-word circle")) == 208
  expect text_of(tab, ".ledger dt")
    == "Valid | Wrong tray | Refiled | Warm-up | Too hasty | Too slow | Lapses"
  expect text_of(tab, ".ledger dd") == "208 | 1 | 7 | 9 | 0 | 0 | 0"

  tab.click("See all 225 signs")
  var marked = List<Text>()
  for page in 1..=9 {
    tab.click("Page {page}")
    marked.append(tab.texts(css(".ledger tbody tr")).filter(line => line.contains("Refiled")))
  }

  expect marked.size == 7 and marked.all(line => line.ends_with(" 800 ms Refiled"))
}

test "a notice says how many were refiled, and why they earn no verdict" {
  tab = report_on([with_refiling(void_round())])
  expect text_of(tab, ".score > *") == "75 of 75 | filed correctly, 19 of them refiled"
  expect text_of(tab, ".reason") == "You gave 53 valid answers, and a verdict needs 54."
  expect tab.has_text(css(".ledger"), "its first answer was wrong, so it isn’t valid")
}
