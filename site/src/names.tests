// The name on a certificate, and whose average it goes into.
import random
import test_tabs { css, open_tab }
import ./clerk {
  averages, file_lines, names_and_delays, open_line, opened_names, report_on, store_old_name,
  store_rounds, stored_round, two_certificates,
}
import ./player { earn_another, play, seated, text_of }
import ./rules/inspectors { steady_filings }
import ./rules/saved_rounds { SavedRound }

with test_tabs

test "a name stops at 32 characters" {
  set_time_limit(2m)
  tab = report_on([steady_filings(1)])
  tab.type("Your name", "ABCDEFGHIJ".repeat(4))
  expect tab.value("Your name") == "ABCDEFGHIJABCDEFGHIJABCDEFGHIJAB"
  expect file_lines() == "ABCDEFGHIJABCDEFGHIJABCDEFGHIJAB"
}

test "I is the capital of i, and not of ı" {
  set_time_limit(2m)
  (name, average_count) = each(("Yilmaz", 1), ("Yılmaz", 0))
  tab = open_tab("/")
  for id in ["first", "second"] { store_rounds(tab, id, [steady_filings(1)]) }
  for at, typed in [name, "YILMAZ"] {
    open_line(tab, at + 1)
    tab.type("Your name", typed)
    tab.click("Back to the lobby")
  }

  expect file_lines() == "{name} | YILMAZ" and tab.count(css(".career")) == average_count
}

test "a second player takes over neither the first one's certificate nor their average" {
  set_time_limit(6m)
  tab = seated()
  _ = play(tab, reading_ms: 20)
  tab.type("Your name", "North")
  earn_another(tab, reading_ms: 200)
  expect tab.value("Your name") == "North"
  tab.type("Your name", "South")

  tab.reload()
  expect opened_names(tab) == ["South", "North"]
  expect text_of(tab, ".delay") == ""
  expect names_and_delays(tab) == "South | +200 ms | North | +20 ms"

  // A notice has no name, and the next certificate's comes from the one before it.
  tab.click("Begin inspection")
  tab.click("Ready")
  _ = play(tab, mistakes: 19)
  earn_another(tab, reading_ms: 60)
  expect tab.value("Your name") == "South"
  tab.type("Your name", " north ")
  tab.click("Back to the lobby")
  expect names_and_delays(tab) == "north | +60 ms | – | – | South | +200 ms | North | +20 ms"
  expect averages(tab) == "north | This is the average of 2 certificates. | +40 ms | +130 ms"

  open_line(tab, 3)
  tab.type("Your name", "NORTH")
  tab.click("Back to the lobby")
  expect averages(tab) == "north | This is the average of 3 certificates. | +93 ms | +130 ms"
  expect opened_names(tab) == [" north ", none, "NORTH", "North"]
}

test "a new certificate takes the newest one's name as it ends, and keeps it when that changes" {
  set_time_limit(2m)
  retyped: Text? = each(none, some("South"), some(""))
  (other, tab) = (two_certificates(none), seated())
  store_old_name(other, "North")
  open_line(other, 1)
  if retyped is some(typed) { other.type("Your name", typed) }

  // The name that was typed last isn't the newest certificate's.
  other.click("Back to the lobby")
  open_line(other, 2)
  other.type("Your name", "East")
  other.click("Back to the lobby")
  _ = play(tab)

  open_line(other, 2)
  other.type("Your name", "West")
  tab.reload()
  expect opened_names(tab) == [retyped else "North", "West", "East"]
}

test "blank names are averaged together, as Unnamed" {
  set_time_limit(2m)
  tab = two_certificates(none)
  open_line(tab, 1)
  tab.type("Your name", " \u{3000}")
  tab.click("Back to the lobby")
  expect names_and_delays(tab) == "Unnamed | +200 ms | Unnamed | +20 ms"
  expect averages(tab) == "Unnamed | This is the average of 2 certificates. | +110 ms | +130 ms"
}

test "a name takes no line break, whether it's typed or pasted" {
  set_time_limit(2m)
  tab = two_certificates("")
  open_line(tab, 1)
  tab.paste("Your name", "Jo\nFinch")
  tab.press_in("Your name", each("enter", "shift+enter"))
  expect tab.value("Your name") == "Jo Finch"
}

table Signature | typed: Str | person: Str {
  north         | "North"    | "north"
  north_padded  | " nORTH  " | "north"
  north_split   | "Nor th"   | "nor th"
  emile         | "Émile"    | "émile"
  emile_lower   | "émile"    | "émile"
  empty         | ""         | "nobody"
  spaces        | "  "       | "nobody"
}

// The reading delays on a file's lines. No two sets of them have the same average.
const line_delays: List<Int> = [0, 24, 120, 600]

fn expected_averages(signatures: [Signature]) -> List<Text> {
  var delays = Map<Text, List<Int>>()
  for at, signature in signatures {
    delays.get_or_insert(signature.person, []).push(line_delays[at])
  }

  delays.values().filter(own => own.size >= 2).map(own => "+{own.sum() / own.size} ms")
}

test "whoever signs whichever certificate, no other name or answer changes, and no average is mixed" {
  set_time_limit(6m)
  var rng = random.new(each(1..=3))
  first = open_tab("/")
  for at, reading_ms in line_delays {
    store_rounds(
      first,
      "{at}",
      [steady_filings(at, reading_ms: reading_ms)],
      name: none,
      age: at * 1h,
    )
  }

  store_old_name(first, "North")
  first.reload()
  originals = List.filled_by(4, at => stored_round(first, "{at}"))
  tabs = [first, open_tab("/")]
  var signatures = List.filled(4, Signature.north)
  for _ in 0..8 {
    (tab, at) = (tabs[rng.below(2)], rng.below(4))
    signatures[at] = Signature.all[rng.below(Signature.all.size)]
    open_line(tab, at + 1)
    tab.type("Your name", signatures[at].typed)
    if rng.below(2) == 0 { tab.reload() } else { tab.click("Back to the lobby") }

    reader = tabs[rng.below(2)]
    expect opened_names(reader) == signatures.map(signature => some("{signature.typed}"))
    expect reader.texts(css(".delays > :first-child .delay")) == expected_averages(signatures)
  }

  for at, original in originals {
    expect SavedRound { ..stored_round(first, "{at}"), name: none } == original
  }
}
