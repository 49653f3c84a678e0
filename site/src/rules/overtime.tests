import ./inspectors { steady_filings }

// Each round is finished before the last, by a clock that keeps being set back.
fn save(edit saved: Map<Text, SavedRound>, id: Str, on: Str? = none) {
  saved[id] = SavedRound {
    finished_at: Clock.now() - saved.size * 1h,
    filings: steady_filings(saved.size),
    posting: on.map(certificate => next_posting(saved, certificate)),
  }
}

// The ids of each line's rounds, when the store gives them newest first.
fn lines(saved: Map<Text, SavedRound>) -> List<Text> {
  ids = Map.of(saved.keys(), id => (saved[id].filings, id))
  by_id = collate(Map.of(saved.keys().reversed(), id => (id, saved[id])))
  by_id.map((_, certificate) => certificate.rounds().map(round => ids[round]).join(" ")).sorted()
}

test "rounds join their own certificate, in the order that they were saved" {
  var saved = Map<Text, SavedRound>()
  for id in ["north", "south"] { save(edit saved, id) }
  save(edit saved, "z", on: "north")
  save(edit saved, "y", on: "south")
  save(edit saved, "x", on: "north")
  expect lines(saved) == ["north z x", "south y"]
}

test "a sixth round, or one with no certificate, stands alone and can have overtime of its own" {
  var saved = Map<Text, SavedRound>()
  save(edit saved, "a")
  for id in ["b", "c", "d", "e", "f"] { save(edit saved, id, on: "a") }
  save(edit saved, "g", on: "f")
  save(edit saved, "h", on: "shredded")
  save(edit saved, "i", on: "h")
  expect lines(saved) == ["a b c d e", "f g", "h i"]
}
