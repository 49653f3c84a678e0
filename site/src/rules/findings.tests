test "each rank starts where it should" {
  expect [-20, -19, 19, 20].map(rank) == [:contrarian, :illiterate, :illiterate, :glancer]
  expect [59, 60, 119, 120].map(rank) == [:glancer, :habitual, :habitual, :incurable]
}

test "a delay has to pass its margin, in either direction, to be more than chance" {
  expect confidence(Delay { ms: 40, margin_ms: 40 }).ends_with("could be chance.")
  expect confidence(Delay { ms: each(41, -41), margin_ms: 40 }).ends_with("unlikely to be chance.")
}

test "a rank is provisional up to its margin, in either direction" {
  titles = [-41, -40, 40, 41].map(ms => rank_title(Delay { ms, margin_ms: 40 }))
  expect titles == [
    "Certified Contrarian",
    "Certified Contrarian (provisional)",
    "Occasional Glancer (provisional)",
    "Occasional Glancer",
  ]
  expect rank_title(Delay { ms: 0, margin_ms: 0 }) == "Honorary Illiterate (provisional)"
}

test "a missing group is named in full" {
  why = why_none_in(Group { rule: :ink, wording: :misleading, transition: :new_rule })
  expect why.contains("to a misleading sign when the rule had just changed to ink, so")
}

expect [-5, 0, 5].map(signed_ms) == ["−5 ms", "0 ms", "+5 ms"]
