// The words in which the Ministry gives its verdict, or declines to.
import unicode
import ./samples { Group }
import ./verdicts { Delay, Verdict, fewest_valid }

// This is private, so that no other file can show a title without its mark.
table Rank   | title: Str             | citation: Str {
  contrarian | "Certified Contrarian" | "who did best when lied to, and has a future in policy."
  illiterate | "Honorary Illiterate"  | "upon whom words had next to no effect. There is no higher honor."
  glancer    | "Occasional Glancer"   | "who peeked at the words, but thought better of it."
  habitual   | "Habitual Reader"      | "who was asked nicely not to, and read the signs anyway."
  incurable  | "Incurable Reader"     | "who must never be left alone with a cereal box."
}

fn rank(reading_ms: Int) -> Rank {
  if reading_ms <= -20 { return :contrarian }
  if reading_ms < 20 { return :illiterate }
  if reading_ms < 60 { return :glancer }
  if reading_ms < 120 { :habitual } else { :incurable }
}

pub fn rank_title(reading: Delay) -> Text {
  // The mark is there exactly when the delay, without its sign, is no more than its margin.
  claim result.ends_with("(provisional)") == (-reading.margin_ms <= reading.ms <= reading.margin_ms)

  title = rank(reading.ms).title
  if could_be_chance(reading) { "{title} (provisional)" } else { title }
}

pub fn citation(reading: Delay) -> Text { rank(reading.ms).citation }

pub fn could_be_chance(delay: Delay) -> Bool { delay.ms.abs() <= delay.margin_ms }

pub fn shown_name(name: Str) -> Text {
  trimmed = unicode.trim(name)
  if trimmed.is_empty() { "Unnamed" } else { trimmed }
}

pub fn signed_ms(ms: Int) -> Text {
  if ms < 0 { "−{ms.abs()} ms" } else if ms > 0 { "+{ms} ms" } else { "0 ms" }
}

pub fn confidence(delay: Delay) -> Text {
  claim result.ends_with("could be chance.") == (-delay.margin_ms <= delay.ms <= delay.margin_ms)

  reading = if could_be_chance(delay) { "so this could be chance" } else { "unlikely to be chance" }
  "Give or take {delay.margin_ms} ms, {reading}."
}

// Without overtime, there's nothing to say.
pub fn rounds_that_count(verdict: Verdict, worked: Int) -> Text? {
  if worked == 1 { return none }
  verb = if verdict.counted_rounds == 1 { "counts" } else { "count" }
  "{verdict.counted_rounds} of {worked} rounds {verb}"
}

// The certificate in a sentence or two, for a friend.
pub fn boast(verdict: Verdict, worked: Int) -> Text {
  rounds = rounds_that_count(verdict, worked).map(words => "{words}. ") else ""
  "The Ministry of Signs ranks me {rank_title(verdict.reading)}. "
    + "Reading delay: {with_margin(verdict.reading)}. Switching delay: {with_margin(verdict.switching)}. "
    + "{rounds}Do not read this message."
}

pub fn with_margin(delay: Delay) -> Text { "{signed_ms(delay.ms)} (±{delay.margin_ms})" }

pub fn why_too_few(valid: Int) -> Text {
  "You gave {valid.with_noun("valid answer", "valid answers")}, and a verdict needs {fewest_valid}."
}

pub fn why_none_in(group: Group) -> Text {
  occasion = if group.transition == :new_rule { "had just changed to" } else { "stayed on" }
  "You gave no valid answer to a {group.wording.name} sign when the rule {occasion} {group.rule.name}, "
    + "so the comparison wouldn’t be fair."
}
