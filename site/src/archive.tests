import random
import test_tabs { BrowserTab, css, open_tab, role, wait }
import ./clerk {
  averages, names_and_delays, open_line, opened_names, report_on, shred_file, store_old_name,
  store_rounds, stored_round, stored_text, two_certificates,
}
import ./player { earn_another, file_signs, in_training, misfile_last, play, seated, text_of }
import ./rules/careers { Inspection }
import ./rules/filings { Filing }
import ./rules/inspectors { spread_out, steady_filings, timed_filings }

with test_tabs

test "the personnel file lists every inspection, and averages just the certificates" {
  set_time_limit(6m)
  tab = seated()
  _ = play(tab, reading_ms: 40)
  tab.type("Your name", "Jo Finch")
  earn_another(tab, mistakes: 19)
  earn_another(tab, reading_ms: 150)

  tab.reload()
  expect text_of(tab, ".personnel tbody button")
    == "Incurable Reader | No verdict | Occasional Glancer"
  expect text_of(tab, ".personnel tbody tr:first-child").ends_with("+150 ms +130 ms")
  expect tab.is_visible("This is the average of 2 certificates.")
  expect text_of(tab, ".delay") == "+95 ms | +130 ms"

  tab.click("Occasional Glancer")
  expect text_of(tab, ".delay") == "+40 ms | +130 ms"
  expect tab.value("Your name") == "Jo Finch" and tab.is_visible("Ministry of Signs · Mar 1, 2027")
}

test "a second player takes over neither the first one's certificate nor their average" {
  set_time_limit(6m)
  tab = seated()
  _ = play(tab, reading_ms: 20)
  tab.type("Your name", "North")
  earn_another(tab, reading_ms: 200)
  expect tab.value("Your name") == "North"
  tab.type("Your name", "South")

  tab.reload()
  expect opened_names(tab) == ["South", "North"]
  expect text_of(tab, ".delay") == ""
  expect names_and_delays(tab) == "South | +200 ms | North | +20 ms"

  // A notice has no name, and the next certificate's comes from the one before it.
  tab.click("Begin inspection")
  tab.click("Ready")
  _ = play(tab, mistakes: 19)
  earn_another(tab, reading_ms: 60)
  expect tab.value("Your name") == "South"
  tab.type("Your name", " north ")
  tab.click("Back to the lobby")
  expect names_and_delays(tab) == "north | +60 ms | – | – | South | +200 ms | North | +20 ms"
  expect averages(tab) == "north | This is the average of 2 certificates. | +40 ms | +130 ms"

  open_line(tab, 3)
  tab.type("Your name", "NORTH")
  tab.click("Back to the lobby")
  expect averages(tab) == "north | This is the average of 3 certificates. | +93 ms | +130 ms"
  expect opened_names(tab) == [" north ", none, "NORTH", "North"]
}

test "a new certificate takes the newest one's name as it ends, and keeps it when that changes" {
  set_time_limit(2m)
  retyped: Text? = each(none, some("South"), some(""))
  (other, tab) = (two_certificates(none), seated())
  store_old_name(other, "North")
  open_line(other, 1)
  if retyped is some(typed) { other.type("Your name", typed) }

  // The name that was typed last isn't the newest certificate's.
  other.click("Back to the lobby")
  open_line(other, 2)
  other.type("Your name", "East")
  other.click("Back to the lobby")
  _ = play(tab)

  open_line(other, 2)
  other.type("Your name", "West")
  tab.reload()
  expect opened_names(tab) == [retyped else "North", "West", "East"]
}

test "blank names are averaged together, as Unnamed" {
  set_time_limit(2m)
  tab = two_certificates(none)
  open_line(tab, 1)
  tab.type("Your name", " \u{3000}")
  tab.click("Back to the lobby")
  expect names_and_delays(tab) == "Unnamed | +200 ms | Unnamed | +20 ms"
  expect averages(tab) == "Unnamed | This is the average of 2 certificates. | +110 ms | +130 ms"
}

test "a certificate that another tab shreds loses its name, and typing doesn't bring it back" {
  set_time_limit(2m)
  tab = two_certificates(none)
  store_old_name(tab, "North")
  open_line(tab, 1)
  if each(false, true) { tab.type("Your name", "South") }
  shred_file(open_tab("/"))
  expect tab.value("Your name") == ""
  tab.type("Your name", "West")
  expect tab.value("Your name") == "West"
  tab.reload()
  expect tab.count(css(".personnel")) == 0
}

test "two tabs share one file, which is shredded only after asking" {
  set_time_limit(4m)
  (first, second) = (seated(), seated())
  _ = play(first)
  _ = play(second)
  second.type("Your name", "Jo Finch")

  first.click("Back to the lobby")
  first.click("Shred my file")
  first.click("Cancel")
  expect first.count(css(".personnel tbody tr")) == 2
  first.click("Shred my file")
  first.click("Shred it")
  wait(1s)
  expect open_tab("/").count(css(".personnel")) == 0
  expect first.stored(:local, "name") is none
}

test "an inspection is kept from its last answer, without waiting for the stamp" {
  set_time_limit(2m)
  tab = seated()
  _ = misfile_last(tab)
  wait(1s)
  tab.reload()
  expect tab.count(css(".personnel tbody tr")) == 1
}

test "wherever a reload comes, the answers have been kept or else the browser asks first" {
  set_time_limit(3m)
  (count, delay) = (each(0, 1, 25, 74, 75), each(100ms, 5s))
  tab = seated()
  file_signs(tab, 1, count)
  wait(delay)
  tab.reload()
  expect tab.count(css(".personnel tbody tr")) == if count == 75 { 1 } else { 0 }
  expect tab.browser_messages().has("Leave site?") == (0 < count < 75)
}

test "a reload asks nothing in training, or once the answers have been given up" {
  is_training = each(true, false)
  tab = if is_training { in_training() } else { seated() }
  file_signs(tab, 1, if is_training { each(2, 12) } else { 2 })
  if not is_training {
    tab.press("escape")
    tab.click("Leave")
    tab.click("Shred and leave")
  }

  wait(1s)
  tab.reload()
  expect tab.browser_messages().is_empty() and tab.count(css(".personnel")) == 0
}

table Signature | typed: Str | person: Str {
  north         | "North"    | "north"
  north_padded  | " nORTH  " | "north"
  north_split   | "Nor th"   | "nor th"
  emile         | "Émile"    | "émile"
  emile_lower   | "émile"    | "émile"
  empty         | ""         | "nobody"
  spaces        | "  "       | "nobody"
}

// The reading delays on a file's lines. No two sets of them have the same average.
const line_delays: List<Int> = [0, 24, 120, 600]

fn expected_averages(signatures: [Signature]) -> List<Text> {
  var delays = Map<Text, List<Int>>()
  for at, signature in signatures {
    delays.get_or_insert(signature.person, []).push(line_delays[at])
  }

  delays.values().filter(own => own.size >= 2).map(own => "+{own.sum() / own.size} ms")
}

test "whoever signs whichever certificate, no other name or answer changes, and no average is mixed" {
  set_time_limit(6m)
  var rng = random.new(each(1..=3))
  first = open_tab("/")
  for at, reading_ms in line_delays {
    store_rounds(
      first,
      "{at}",
      [steady_filings(at, reading_ms: reading_ms)],
      name: none,
      age: at * 1h,
    )
  }

  store_old_name(first, "North")
  first.reload()
  originals = List.filled_by(4, at => stored_round(first, "{at}"))
  tabs = [first, open_tab("/")]
  var signatures = List.filled(4, Signature.north)
  for _ in 0..8 {
    (tab, at) = (tabs[rng.below(2)], rng.below(4))
    signatures[at] = Signature.all[rng.below(Signature.all.size)]
    open_line(tab, at + 1)
    tab.type("Your name", signatures[at].typed)
    if rng.below(2) == 0 { tab.reload() } else { tab.click("Back to the lobby") }

    reader = tabs[rng.below(2)]
    expect opened_names(reader) == signatures.map(signature => some("{signature.typed}"))
    expect reader.texts(css(".delays > :first-child .delay")) == expected_averages(signatures)
  }

  for at, original in originals {
    expect Inspection { ..stored_round(first, "{at}"), name: none } == original
  }
}

test "with a full store, a certificate comes with a warning, and is saved along with the next" {
  set_time_limit(6m)
  tab = seated()
  tab.set_storage_full(true)
  _ = play(tab, reading_ms: 40)
  expect text_of(tab, ".delay") == "+40 ms | +130 ms"
  expect tab.has_text(role(:alert), "couldn't be saved on this device")
  other = open_tab("/")
  expect other.count(css(".personnel")) == 0

  tab.set_storage_full(false)
  earn_another(tab, reading_ms: 150)
  expect tab.count(role(:alert)) == 0
  other.reload()
  expect text_of(other, ".personnel tbody button") == "Incurable Reader | Occasional Glancer"
}

test "no message shows while signs are being timed, and a warning is back at the next break" {
  set_time_limit(2m)
  tab = report_on([steady_filings(1)])
  tab.set_storage_full(true)
  tab.type("Your name", "Jo")
  tab.click("Copy result")
  tab.click("Inspect again")
  expect tab.screen().contains("couldn't be saved") and tab.screen().contains("has been copied")

  tab.click("Ready")
  expect tab.texts(css("body")) == tab.texts(css(".desk"))
  _ = player.next_sign(tab)
  expect tab.texts(css("body")) == tab.texts(css(".desk"))
  tab.press("escape")
  expect tab.screen().contains("couldn't be saved")
}

test "a file can be shredded while the store is full, with a name that was saved or wasn't" {
  set_time_limit(2m)
  is_name_saved = each(true, false)
  tab = report_on([steady_filings(1)])
  tab.set_storage_full(not is_name_saved)
  tab.type("Your name", "Jo Finch")
  tab.click("Back to the lobby")

  tab.set_storage_full(true)
  shred_file(tab)
  expect tab.stored(:local, "name") is none and stored_text(tab, "north") is none
  expect tab.count(css(".personnel")) == 0

  // Nor is the name on the next person's certificate.
  tab.set_storage_full(false)
  store_rounds(tab, "next", [steady_filings(2)], name: none)
  tab.click("Habitual Reader")
  expect tab.value("Your name") == ""
}

test "an inspection that can't be read is owned up to, and spoils neither the list nor the average" {
  tab = open_tab("/")
  for id in ["0", "2"] { store_rounds(tab, id, [steady_filings(1)]) }
  good = stored_text(tab, "0") else panic("it has been stored")
  bad: Text = each(
    "",
    "null",
    good.first_bytes(good.size / 2),
    good.replace(`"ink":"red"`, `"ink":"green"`),
    good.replace(`"tray"`, `"bin"`),
  )

  tab.store_file("inspections/1", bad.bytes)
  tab.reload()
  expect text_of(tab, ".personnel tbody button") == "Habitual Reader | Habitual Reader"
  expect tab.is_visible("This is the average of 2 certificates.")
  expect text_of(tab, ".delay") == "+80 ms | +130 ms"
  expect tab.is_visible("This leaves out 1 saved inspection that the Ministry can’t read.")

  // It's kept, since another version of the page may be able to read it.
  expect stored_text(tab, "1") == bad
}

test "a file can be shredded even if none of it can be read" {
  set_time_limit(2m)
  tab = open_tab("/")
  for at, text in ["smudged", "torn"] { tab.store_file("inspections/{at}", text.bytes) }
  tab.reload()
  expect tab.is_visible("This leaves out 2 saved inspections that the Ministry can’t read.")
  shred_file(tab)
  expect tab.stored_file("inspections/0") is none and tab.stored_file("inspections/1") is none
  expect tab.count(css(".personnel")) == 0
}

test "a name can be shredded even if its inspection was never saved" {
  set_time_limit(2m)
  tab = open_tab("/")
  tab.store(:local, "name", `"Jo Finch"`)
  shred_file(tab)
  expect tab.stored(:local, "name") is none and tab.count(css(".personnel")) == 0
}

test "a name that can't be read is shredded too" {
  set_time_limit(2m)
  tab = two_certificates(none)
  tab.store(:local, "name", `"Jo Finch`)
  shred_file(tab)
  expect tab.stored(:local, "name") is none
}

test "whatever became of the name, shredding is offered and leaves nothing but the sound setting" {
  set_time_limit(2m)
  is_retyped = each(false, true)
  tab = open_tab("/")
  if is_retyped { store_rounds(tab, "north", [steady_filings(1)], name: none) }
  tab.store(:local, "sound", "false")
  tab.store(:local, "name", each(`"Jo Finch`, `{"first":"Jo"}`, `"Jo Finch"`))
  if is_retyped {
    // Typing over a shared name that couldn't be read used to leave this copy.
    tab.store(:local, "name.unread", `"Jo Finch`)
    tab.click("Habitual Reader")
    tab.type("Your name", "Al")
    tab.click("Back to the lobby")
  }

  tab.set_storage_full(each(false, true))
  shred_file(tab)
  expect tab.stored_keys(:local) == ["sound"] and tab.count(css(".personnel")) == 0
}

test "a saved inspection with no answers, or impossible times, opens with no verdict" {
  (count, ms) = each((0, 500), (75, -1), (75, Int.max_value()))
  filings = steady_filings(1)[..count].map(filing => Filing { ..filing, ms })
  tab = open_tab("/")
  store_rounds(tab, "odd", [filings], name: none)
  tab.reload()
  tab.click("No verdict")
  expect text_of(tab, ".reason") == "You gave 0 valid answers, and a verdict needs 54."
  expect text_of(tab, ".score b") == "{count} of {count}"
}

// Every group has two signs for each tray, so these are the margins that verdicts.tests works out.
test "each delay is shown with its own margin, and each rule with its own delays" {
  var filings = steady_filings(1)
  for edit filing in filings {
    filing.ms += if filing.tray == :left { 90 } else { -90 }
    if filing.trial.is_kind(:arrow, :misleading) { filing.ms -= 90 }
  }

  tab = open_tab("/")
  for id in ["first", "second"] { store_rounds(tab, id, [filings]) }
  expect tab.texts(css(".margin"))
    == ["Give or take 42 ms, unlikely to be chance.", "Give or take 35 ms, unlikely to be chance."]

  tab.click(css(".personnel tbody tr:first-child button"))
  expect text_of(tab, ".delay") == "+50 ms | +130 ms"
  expect tab.texts(css(".margin")) == [
    "Give or take 60 ms, so this could be chance.",
    "Give or take 49 ms, unlikely to be chance.",
  ]
  expect tab.texts(css(".breakdown tbody tr")) == [
    "Ink 698 ms +80 ms +130 ms",
    "Position 498 ms +80 ms +130 ms",
    "Arrow 568 ms −10 ms +130 ms",
  ]

  tab.click("Copy result")
  expect (tab.copied() else "").contains(
    "Reading delay: +50 ms (±60). Switching delay: +130 ms (±49)."
  )
}

test "a rank that could be chance is provisional in the file, on the certificate, copied and printed" {
  set_time_limit(2m)
  (reading_ms, rank, confidence) = each(
    (50, "Occasional Glancer (provisional)", "so this could be chance"),
    (53, "Occasional Glancer (provisional)", "so this could be chance"),
    (54, "Occasional Glancer", "unlikely to be chance"),
  )

  misleading = spread_out.map(ms => ms + reading_ms - 50)
  tab = open_tab("/")
  store_rounds(tab, "north", [timed_filings(misleading: misleading)])
  tab.resize(320, 640)
  expect text_of(tab, ".personnel tbody button") == rank

  open_line(tab, 1)
  expect text_of(tab, ".award strong") == rank and not tab.overflows_horizontally(css(".award"))
  expect text_of(tab, ".delay") == "+{reading_ms} ms | 0 ms"
  expect tab.texts(css(".margin"))
    == ["Give or take 53 ms, {confidence}.", "Give or take 35 ms, so this could be chance."]

  tab.click("Copy result")
  expect (tab.copied() else "").contains("ranks me {rank}. Reading delay: +{reading_ms} ms (±53).")
  tab.set_printing(true)
  expect text_of(tab, ".award strong") == rank
}

test "all of a long name shows on a narrow phone" {
  set_time_limit(2m)
  tab = two_certificates("Ministry Night Shift, West Wing")
  tab.resize(320, 640)
  open_line(tab, 1)
  tab.type("Your name", "Ministry Night Shift, West Wing")
  expect not tab.overflows_horizontally("Your name")
  expect not tab.overflows_horizontally(css("html"))
  tab.click("Back to the lobby")
  wait(2s)
  expect not tab.overflows_horizontally(css("html"))
}

test "a name takes no line break, whether it's typed or pasted" {
  set_time_limit(2m)
  tab = two_certificates("")
  open_line(tab, 1)
  tab.paste("Your name", "Jo\nFinch")
  tab.press_in("Your name", each("enter", "shift+enter"))
  expect tab.value("Your name") == "Jo Finch"
}

test "no name makes the personnel file scroll sideways, or is cut off in it" {
  set_time_limit(2m)
  name: Text = each("Maximiliana Featherstonehaugh Jr", "W".repeat(32), "省".repeat(32))
  tab = two_certificates(name)

  // This one has the longest rank, Certified Contrarian (provisional).
  store_rounds(tab, "newest", [timed_filings(helpful: spread_out)], name: name)
  wait(2s)
  for width in [320, 480, 600, 650, 700, 800, 1280] {
    tab.resize(width, 640)
    expect not tab.overflows_horizontally(css("html, .personnel, .personnel :is(div, h3, td)"))
  }
}

test "a printout has the certificate, with all of a long name, and nothing else" {
  set_time_limit(2m)
  tab = report_on([steady_filings(1)])
  tab.set_storage_full(each(false, true))
  tab.type("Your name", "Maximiliana Featherstonehaugh Jr")
  tab.click("Copy result")

  // This much fits on both A4 and Letter paper.
  tab.resize(710, 970)
  tab.set_printing(true)
  expect tab.texts(css("body")) == tab.texts(css(".certificate"))
  expect text_of(tab, ".delay") == "+80 ms | +130 ms"
  expect tab.bounding_box(css(".report")).height <= 970.0
  expect not tab.overflows_horizontally("Your name")
}
