// The words in which the Ministry describes a sign.
import ./signs { Rule, Side, Sign, Trial }

pub table tray_label(rule: Rule, tray: Side) -> Str {
  :ink      | :left  => "Red ink"
  :ink      | :right => "Blue ink"
  :position | :left  => "Hangs left"
  :position | :right => "Hangs right"
  :arrow    | :left  => "Points left"
  :arrow    | :right => "Points right"
}

pub fn describe(sign: Sign) -> Text {
  "{sign.word.printed} in {sign.ink.name} ink, hanging {sign.position.name}, pointing {sign.arrow.name}"
}

pub fn explain(trial: Trial) -> Text {
  reason = match trial.rule {
    :ink => "Its ink is {trial.sign.ink.name}"
    :position => "It hangs on the {trial.sign.position.name}"
    :arrow => "Its arrow points {trial.sign.arrow.name}"
  }

  "{reason}, so it goes {trial.answer().name}."
}
