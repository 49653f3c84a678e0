// What a sign is, where it belongs under each rule, and whether its word helps.
import json { Json }

// A side of the wall, a way for an arrow to point, and one of the two trays.
pub type Side = left | right

pub fn Side.opposite(self) -> Side {
  if self == :left { :right } else { :left }
}

pub table Ink | tray: Side {
  red         | :left
  blue        | :right
}

// The property that signs are to be filed by.
pub table Rule | label: Str {
  ink          | "Ink"
  position     | "Position"
  arrow        | "Arrow"
}

// `urges` is the tray that an inspector would choose by obeying the word.
pub table Word | printed: Str | urges: Side? {
  red          | "RED"        | some(:left)
  blue         | "BLUE"       | some(:right)
  left         | "LEFT"       | some(:left)
  right        | "RIGHT"      | some(:right)
  tea          | "TEA"        | none
  memo         | "MEMO"       | none
  form         | "FORM"       | none
  queue        | "QUEUE"      | none
}

// These are as long as the words that mean something, so that length gives nothing away.
pub const meaningless_words: List<Word> = [:tea, :memo, :form, :queue]

pub data Sign { word: Word, ink: Ink, position: Side, arrow: Side }

// A sign, and the rule that is on display while it's filed.
pub data Trial { rule: Rule, sign: Sign }

// Finished inspections are saved, sign by sign.
pub Side is Json
pub Ink is Json
pub Rule is Json
pub Word is Json
pub Sign is Json
pub Trial is Json

pub table Wording | label: Str {
  helpful         | "Helpful"
  meaningless     | "Meaningless"
  misleading      | "Misleading"
}

pub fn Trial.answer(self) -> Side {
  match @rule {
    :ink => @sign.ink.tray
    :position => @sign.position
    :arrow => @sign.arrow
  }
}

pub fn Trial.accepts(self, tray: Side) -> Bool { tray == @answer() }

pub fn Trial.wording(self) -> Wording {
  urged = @sign.word.urges else return :meaningless
  if @accepts(urged) { :helpful } else { :misleading }
}

pub fn Trial.is_kind(self, rule: Rule, wording: Wording) -> Bool {
  @rule == rule and @wording() == wording
}

// The same sign with another word, which names `tray` in the terms of the rule.
pub fn Trial.urging(self, tray: Side) -> Trial {
  claim result.rule == @rule
  claim result.wording() == if @accepts(tray) { Wording.helpful } else { Wording.misleading }

  Trial { rule: @rule, sign: Sign { ..@sign, word: word_for(@rule, tray) } }
}

table word_for(rule: Rule, tray: Side) -> Word {
  :ink | :left  => :red
  :ink | :right => :blue
  _    | :left  => :left
  _    | :right => :right
}

pub proof fn has_exactly_one_right_answer(trial: Trial) {
  claim trial.accepts(:left) != trial.accepts(:right)
}

// Neither the word nor the two other properties can change where a sign belongs.
pub proof fn only_the_named_property_matters(rule: Rule, a: Sign, b: Sign) {
  spec is_alike = match rule {
    :ink => a.ink == b.ink
    :position => a.position == b.position
    :arrow => a.arrow == b.arrow
  }

  claim is_alike == (Trial { rule, sign: a }.answer() == Trial { rule, sign: b }.answer())
}
