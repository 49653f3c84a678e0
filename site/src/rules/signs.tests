test "BLUE in red ink goes left, and is misleading" {
  trial = Trial {
    rule: :ink,
    sign: Sign { word: :blue, ink: :red, position: :right, arrow: :right },
  }

  expect trial.answer() == :left
  expect trial.wording() == :misleading
  expect trial.urging(:left).sign.word.printed == "RED"
}

test "LEFT hung on the right misleads about its position, but helps with its arrow" {
  sign = Sign { word: :left, ink: :red, position: :right, arrow: :left }
  expect Trial { rule: :position, sign }.answer() == :right
  expect Trial { rule: :position, sign }.wording() == :misleading
  expect Trial { rule: :arrow, sign }.answer() == :left
  expect Trial { rule: :arrow, sign }.wording() == :helpful
}

test "a sign is meaningless just when its word is" (trial: Trial) {
  expect (trial.wording() == :meaningless) == meaningless_words.has(trial.sign.word)
}

test "a word is printed as it's named" (word: Word) {
  expect word.printed == word.name.upper_ascii()
}
