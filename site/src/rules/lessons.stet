// The training: each rule in turn, and then all three mixed.
import ./signs { Ink, Rule, Side, Sign, Trial, Word }

pub data Lesson { trial: Trial, advice: Text }

fn lesson(rule: Rule, word: Word, ink: Ink, position: Side, arrow: Side, advice: Str) -> Lesson {
  Lesson { trial: Trial { rule, sign: Sign { word, ink, position, arrow } }, advice }
}

pub const course: List<Lesson> = [
  lesson(:ink, :memo, :red, :left, :left, "Red ink goes in the left tray."),
  lesson(:ink, :tea, :blue, :left, :right, "Blue ink goes right, wherever it hangs."),
  lesson(:ink, :blue, :red, :right, :left, "Only the ink. Do not read the sign."),
  lesson(:position, :form, :red, :right, :right, "New rule. File it on the side where it hangs."),
  lesson(
    :position,
    :left,
    :blue,
    :left,
    :right,
    "Some signs tell the truth. Don’t get used to it.",
  ),
  lesson(:position, :left, :red, :right, :left, "Where it hangs, and not what it says."),
  lesson(:arrow, :queue, :blue, :right, :left, "New rule. Follow the arrow."),
  lesson(:arrow, :left, :red, :left, :right, "The arrow, and nothing but the arrow."),
  lesson(:ink, :red, :blue, :left, :left, "Now I change the rule without warning."),
  lesson(:position, :right, :blue, :left, :right, "Keep one eye on my board."),
  lesson(:arrow, :right, :red, :right, :left, "Nearly there."),
  lesson(:ink, :red, :blue, :right, :left, "Last one. Make me proud, or at least not angry."),
]
