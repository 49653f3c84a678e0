// The words in which the Ministry describes a sign.
import ./filings { Filing }
import ./signs { Rule, Side, Sign, Trial }

pub table tray_label(rule: Rule, tray: Side) -> Str {
  :ink      | :left  => "Red ink"
  :ink      | :right => "Blue ink"
  :position | :left  => "Hangs left"
  :position | :right => "Hangs right"
  :arrow    | :left  => "Points left"
  :arrow    | :right => "Points right"
}

pub fn describe(sign: Sign) -> Text {
  "{sign.word.printed} in {sign.ink.name} ink, hanging {sign.position.name}, pointing {sign.arrow.name}"
}

pub fn explain(trial: Trial) -> Text {
  reason = match trial.rule {
    :ink => "Its ink is {trial.sign.ink.name}"
    :position => "It hangs on the {trial.sign.position.name}"
    :arrow => "Its arrow points {trial.sign.arrow.name}"
  }

  "{reason}, so it goes {trial.answer().name}."
}

// What the supervisor says about an answer.
pub fn remark_on(filing: Filing, streak: Int) -> Text {
  if filing.is_refiled() { return "Better late." }
  if filing.is_right() { return praise(streak) }
  complaint = if filing.trial.wording() == :misleading { "You read it!" } else { "Wrong tray." }
  "{complaint} {explain(filing.trial)}"
}

table praise(streak: Int) -> Str {
  10   => "Ten in a row. Adequate."
  20   => "Twenty. Hm."
  40   => "Forty. People will talk."
  60   => "Sixty. Can you read at all?"
  else => "Filed."
}

pub table before_shift(shift: Int) -> Str {
  1    => "Be quick, but be right. I shall change the rule whenever I like."
  2    => "That was your tea break. I trust you didn’t read the cup."
  else => "One more shift, and I shall warm up the rubber stamp."
}
