import json
import test_tabs { BrowserTab, css, open_tab, wait }
import ./clerk {
  file_lines, open_line, reopened, report_on, shred_file, store_old_name, store_rounds,
}
import ./player { begin_overtime, earn_another, file_signs, play, play_unevenly, seated, text_of }
import ./rules/inspectors { steady_filings, uneven_round }
import ./rules/saved_rounds { Posting, SavedRound }

with test_tabs

test "overtime confirms a rank, and keeps the certificate's name and date, up to five rounds" {
  set_time_limit(12m)
  tab = seated()
  var deals: List<List<player.Seen>> = [play_unevenly(tab)]
  tab.type("Your name", "North")
  expect text_of(tab, ".award strong, .primary")
    == "Occasional Glancer (provisional) | Work overtime"

  wait(24h)
  tab.reload()
  tab.click("Occasional Glancer (provisional)")
  expect begin_overtime(tab) == "Round 2 of the certificate for North"
  deals.push(play_unevenly(tab))
  expect text_of(tab, ".award strong, .primary") == "Occasional Glancer | Inspect again"
  expect text_of(tab, ".delay, .score b") == "+50 ms | 0 ms | 150 of 150"
  expect tab.texts(css(".margin")) == [
    "Give or take 37 ms, unlikely to be chance.",
    "Give or take 25 ms, so this could be chance.",
  ]

  tab.reload()
  expect file_lines() == "2 of 2 rounds count | North" and tab.count(css(".career")) == 0
  expect text_of(tab, ".personnel td:nth-child(3)").starts_with("Mar 1, 2027")

  tab.click("Occasional Glancer")
  for round in 3..=5 {
    expect begin_overtime(tab) == "Round {round} of the certificate for North"
    deals.push(play_unevenly(tab))
  }

  expect text_of(tab, ".score b") == "375 of 375" and not tab.is_visible("Work overtime")

  // Each round is freshly dealt, and the whole certificate is balanced.
  expect Set.of(deals).size == 5
  for rule in ["Ink", "Position", "Arrow"] {
    for wording in ["helpful", "misleading"] {
      expect deals.sum(seen => seen.count(sign => sign.rule == rule and sign.wording() == wording))
        == 40
    }
  }
}

test "a void round changes no figure, and uses up one of the five" {
  set_time_limit(2m)
  tab = report_on([uneven_round()])
  before = text_of(tab, ".award, .delays, .strip, .breakdown")
  _ = begin_overtime(tab)
  _ = play(tab, mistakes: 19)
  expect text_of(tab, ".award, .delays, .strip, .breakdown") == before
  expect text_of(tab, ".counted, .score b") == "With overtime, 1 of 2 rounds counts. | 131 of 150"
  tab.type("Your name", " ")
  expect begin_overtime(tab) == "Round 3 of the certificate for Unnamed"
}

test "a reload before overtime's last answer asks first, and loses only that round" {
  set_time_limit(2m)
  tab = report_on([uneven_round()])
  before = tab.screen()
  _ = begin_overtime(tab)
  file_signs(tab, 1, 74)
  tab.reload()
  expect tab.browser_messages() == ["Leave site?"]
  tab.click("Occasional Glancer (provisional)")
  expect tab.screen() == before

  _ = begin_overtime(tab)
  file_signs(tab, 1, 75)
  wait(100ms)
  expect text_of(tab, ".stamp") == "Filed"
  tab.reload()
  expect file_lines() == "2 of 2 rounds count | North"
}

test "after overtime is given up, the next inspection is one of its own" {
  set_time_limit(2m)
  tab = report_on([uneven_round()])
  _ = begin_overtime(tab)
  file_signs(tab, 1, 2)
  tab.press("escape")
  for label in ["Leave", "Shred and leave", "Begin inspection"] { tab.click(label) }
  expect text_of(tab, ".assignment") == ""
  tab.click("Ready")
  _ = play(tab)
  expect file_lines() == "North | North"
}

test "two tabs' rounds are both added, unless the first is the fifth" {
  set_time_limit(4m)
  earlier = each(1, 4)
  (first, second) = (report_on(List.filled(earlier, uneven_round())), reopened())
  expect begin_overtime(first) == begin_overtime(second)
  _ = play(first)
  first.type("Your name", "South")
  _ = play(second)

  expect second.value("Your name") == "South"
  if earlier == 1 {
    expect file_lines() == "3 of 3 rounds count | South"
    for tab in [first, second] {
      expect text_of(tab, ".turned-away, .score b") == "225 of 225"
    }
  } else {
    expect file_lines() == "South | 5 of 5 rounds count | South"
    expect text_of(second, ".turned-away, .score b")
      == "The certificate that you were working on already has five rounds, so this round is a new inspection. | 75 of 75"
    second.click("Back to the lobby")
    second.click("Habitual Reader")
    expect text_of(second, ".turned-away, .score b") == "75 of 75"
  }
}

test "overtime on a certificate that's shredded meanwhile is a new inspection, with no name" {
  set_time_limit(2m)
  tab = report_on([uneven_round(), uneven_round()])
  _ = begin_overtime(tab)
  shred_file(open_tab("/"))
  _ = play(tab)
  expect text_of(tab, ".turned-away, .score b")
    == "The certificate that you were working on has been shredded, so this round is a new inspection. | 75 of 75"
  expect tab.value("Your name") == "" and file_lines() == "Unnamed"
}

test "a shredded certificate stays on show with all its rounds, but promises no more" {
  set_time_limit(2m)
  (reader, worker) = (report_on([uneven_round()]), reopened())
  worker.click("Work overtime")
  store_rounds(reader, "north", [uneven_round(), uneven_round()])
  expect text_of(worker, ".assignment") == "Round 3 of the certificate for North"
  shred_file(open_tab("/"))
  expect text_of(reader, ".score b") == "150 of 150" and not reader.is_visible("Work overtime")
  expect text_of(worker, ".assignment")
    == "That certificate has been shredded, so this will be a new inspection."
}

test "a round that's saved late overwrites neither another tab's round nor its name" {
  set_time_limit(6m)
  earlier = each(1, 4)
  (late, prompt) = (report_on(List.filled(earlier, uneven_round())), reopened())
  expect begin_overtime(late) == begin_overtime(prompt)
  late.set_storage_full(true)
  _ = play(late)
  late.set_storage_full(false)
  _ = play(prompt)
  prompt.type("Your name", "South")
  expect file_lines() == "{earlier + 1} of {earlier + 1} rounds count | South"

  // What couldn't be saved goes along with the next inspection.
  earn_another(late, mistakes: 19)
  expect file_lines()
    == if earlier == 1 {
      "– | 3 of 3 rounds count | South"
    } else {
      "– | North | 5 of 5 rounds count | South"
    }
}

// Ann has these rounds at +200 ms, and Bo has a newer certificate at +40.
fn store_ann_and_bo(rounds: Int, name: Text? = "Ann") {
  tab = open_tab("/")
  store_rounds(tab, "ann", List.filled(rounds, steady_filings(1, reading_ms: 200)), name: name)
  wait(1m)
  store_rounds(tab, "bo", [steady_filings(2, reading_ms: 40)], name: "Bo")
  tab.close()
}

fn older_report() -> BrowserTab {
  tab = open_tab("/")
  open_line(tab, 2)
  tab
}

test "a fifth round that another tab has filled first is still Ann's, and in her average" {
  set_time_limit(6m)
  store_ann_and_bo(4)
  (late, prompt) = (older_report(), older_report())
  expect begin_overtime(late) == "Round 5 of the certificate for Ann"
  _ = begin_overtime(prompt)
  _ = play(prompt, reading_ms: 200)
  _ = play(late, reading_ms: 200)

  expect late.has_text(css(".turned-away"), "already has five rounds")
  expect late.value("Your name") == "Ann"
  expect file_lines() == "Ann | Bo | 5 of 5 rounds count | Ann"
  expect text_of(open_tab("/"), ".career h3, .career .note, .career .delay")
    == "Ann | This is the average of 2 certificates. | +200 ms | +130 ms"
}

test "overtime whose certificate can no longer be read is still Ann's, and in nobody's average" {
  set_time_limit(2m)
  store_ann_and_bo(1)
  tab = older_report()
  _ = begin_overtime(tab)
  _ = play(tab)
  tab.store_file("inspections/ann", "smudged".bytes)
  tab.reload()
  expect tab.is_visible("This leaves out 1 saved inspection that the Ministry can’t read.")
  expect file_lines() == "Ann | Bo" and tab.count(css(".career")) == 0
}

// What can keep a round from joining its certificate.
type Mishap = filled | unreadable | missing

fn befall_anns_certificate(tab: BrowserTab, mishap: Mishap) {
  match mishap {
    // Another tab's fifth round, which was worked first.
    :filled => {
      posting = Posting { certificate: "ann", serial: 4 }
      fifth = SavedRound { finished_at: Clock.now() - 1h, filings: uneven_round(), posting }
      tab.store_file("inspections/fifth", json.encode(fifth).bytes)
    }
    :unreadable => tab.store_file("inspections/ann", "smudged".bytes)
    :missing => tab.store_file("inspections/ann", none)
  }
}

test "however overtime gets its own line, it has the name that its certificate had as it ended" {
  set_time_limit(6m)
  (mishap, is_before_end) = (each(Mishap.all), each(true, false))
  store_ann_and_bo(4, name: none)
  (tab, other) = (older_report(), older_report())
  store_old_name(other, "Ann")
  _ = begin_overtime(tab)

  // The certificate has a browser's old single name, unless another is typed during the round.
  retyped: Text? = [some("Anna"), none, some("")][(Int(mishap) + Int(is_before_end)) % 3]
  if retyped is some(name) { other.type("Your name", name) }
  if is_before_end { befall_anns_certificate(other, mishap) }
  _ = play(tab)
  other.type("Your name", "Too late")
  if not is_before_end { befall_anns_certificate(other, mishap) }

  was_gone = is_before_end and mishap != :filled
  newest = reopened()
  expect text_of(newest, ".delay, .score b") == "+80 ms | +130 ms | 75 of 75"
  expect newest.value("Your name") == if was_gone { "Bo" } else { retyped else "Ann" }
}
