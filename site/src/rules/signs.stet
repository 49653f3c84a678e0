// What a sign is, where it belongs under each rule, and whether its word helps.
import json { Json }

// A side of the wall, a way for an arrow to point, and one of the two trays.
pub type Side = left | right

pub fn Side.opposite(self) -> Side {
  if self == :left { :right } else { :left }
}

pub table Ink | tray: Side {
  red         | :left
  blue        | :right
}

// The property that signs are to be filed by.
pub table Rule | label: Str {
  ink          | "Ink"
  position     | "Position"
  arrow        | "Arrow"
}

// `urges` is the tray that an inspector would choose by obeying the word.
pub table Word | printed: Str | urges: Side? {
  red          | "RED"        | some(:left)
  blue         | "BLUE"       | some(:right)
  left         | "LEFT"       | some(:left)
  right        | "RIGHT"      | some(:right)
  tea          | "TEA"        | none
  memo         | "MEMO"       | none
  form         | "FORM"       | none
  queue        | "QUEUE"      | none
}

// These are as long as the words that mean something, so that length gives nothing away.
pub const meaningless_words: List<Word> = [:tea, :memo, :form, :queue]

pub data Sign { word: Word, ink: Ink, position: Side, arrow: Side }

// A sign, and the rule that is on display while it's filed.
pub data Trial { rule: Rule, sign: Sign }

// Finished inspections are saved, sign by sign.
pub Side is Json
pub Ink is Json
pub Rule is Json
pub Word is Json
pub Sign is Json
pub Trial is Json

pub table Wording | label: Str {
  helpful         | "Helpful"
  meaningless     | "Meaningless"
  misleading      | "Misleading"
}

pub fn Trial.answer(self) -> Side {
  claim if @rule == :ink { (result == :left) == (@sign.ink == :red) }
  claim if @rule == :position { result == @sign.position }
  claim if @rule == :arrow { result == @sign.arrow }

  match @rule {
    :ink => @sign.ink.tray
    :position => @sign.position
    :arrow => @sign.arrow
  }
}

pub fn Trial.accepts(self, tray: Side) -> Bool { tray == @answer() }

spec fn names(word: Word, tray: Side) -> Bool {
  if tray == :left { word is :red | :left } else { word is :blue | :right }
}

pub fn Trial.wording(self) -> Wording {
  claim (result == :helpful) == names(@sign.word, @answer())
  claim (result == :misleading) == any tray: Side { tray != @answer() and names(@sign.word, tray) }

  urged = @sign.word.urges else return :meaningless
  if @accepts(urged) { :helpful } else { :misleading }
}

pub fn Trial.is_kind(self, rule: Rule, wording: Wording) -> Bool {
  @rule == rule and @wording() == wording
}

// The same sign with another word, which names `tray` in the terms of the rule.
pub fn Trial.urging(self, tray: Side) -> Trial {
  claim result.rule == @rule
  claim result.wording() == if @accepts(tray) { Wording.helpful } else { Wording.misleading }

  Trial { rule: @rule, sign: Sign { ..@sign, word: word_for(@rule, tray) } }
}

table word_for(rule: Rule, tray: Side) -> Word {
  :ink | :left  => :red
  :ink | :right => :blue
  _    | :left  => :left
  _    | :right => :right
}

pub proof fn has_exactly_one_right_answer(trial: Trial) {
  claim trial.accepts(:left) != trial.accepts(:right)
  claim trial.accepts(trial.answer())
}

// The deck's balance is counted by `is_kind`, so that mustn't miss a sign or count one twice.
pub proof fn is_of_exactly_one_kind(trial: Trial, rule: Rule, wording: Wording) {
  claim trial.is_kind(trial.rule, trial.wording())
  claim if rule != trial.rule or wording != trial.wording() { not trial.is_kind(rule, wording) }
}

// Neither the word nor the two other properties can change where a sign belongs.
pub proof fn only_the_named_property_matters(rule: Rule, a: Sign, b: Sign) {
  spec is_alike = match rule {
    :ink => a.ink == b.ink
    :position => a.position == b.position
    :arrow => a.arrow == b.arrow
  }

  claim is_alike == (Trial { rule, sign: a }.answer() == Trial { rule, sign: b }.answer())
}
