// The signs of a full session. The deck is balanced as it's made, and dealing only reorders it.
import random { Rng }
import ./rota { Call, Transition }
import ./signs { Ink, Rule, Side, Sign, Trial, Word, Wording, meaningless_words }

pub const shift_size = 25

// A trial, and the transition that it's meant to come after.
data Card { trial: Trial, transition: Transition }

pub fn deal(seed: Int) -> List<Trial> {
  claim result.size == 75
  claim every rule: Rule {
    result.count(trial => trial.is_kind(rule, :helpful)) == 8
      and result.count(trial => trial.is_kind(rule, :misleading)) == 8
  }

  var rng = random.new(seed)
  deck = if rng.chance(0.5) { left_deck } else { right_deck }
  calls = rota.draw_up(edit rng)
  deal_from(deck, calls, edit rng)
}

fn deal_from(deck: [Card], calls: [Call], edit rng: Rng) -> List<Trial> {
  claim result.size == deck.size
  claim every rule: Rule {
    every wording: Wording {
      result.count(trial => trial.is_kind(rule, wording))
        == deck.count(card => card.trial.is_kind(rule, wording))
    }
  }

  var cards: List<Card> = copy deck
  rng.shuffle(edit cards)
  arrange(edit cards, calls)
  cards.map(card => card.trial)
}

// The decks are constants, so the build counts their cards, and the proof starts from that count.
type Deck = List<Card>
  where is_balanced(it, :ink) and is_balanced(it, :position) and is_balanced(it, :arrow)

fn is_balanced(cards: [Card], rule: Rule) -> Bool {
  cards.count(card => card.trial.is_kind(rule, :helpful)) == 8
    and cards.count(card => card.trial.is_kind(rule, :misleading)) == 8
}

// Brings to each place the next card that suits the call for that place.
fn arrange(edit cards: List<Card>, calls: [Call]) {
  claim is_permutation(cards, old cards)

  for place, call in calls {
    distance = cards[place..].find_where(card => card.suits(call))
      else panic("the deck has a card for every call")
    cards.swap(place, place + distance)
  }
}

fn Card.suits(self, call: Call) -> Bool {
  @trial.rule == call.rule and @transition == call.transition
}

// Between them, the two decks have all eight mixes of ink, position and arrow.
const left_deck: Deck = full_deck(:left)
const right_deck: Deck = full_deck(:right)

// The same four signs come with each wording and after each transition. So two groups that are
// compared differ in just the thing that is being measured.
fn full_deck(first_arrow: Side) -> List<Card> {
  signs = plain_signs(first_arrow)
  var cards = List<Card>()
  for rule in Rule.all {
    cards.push(Card { trial: Trial { rule, sign: signs[Int(rule)] }, transition: :warm_up })

    // Reversing the meaningless words takes each to the other tray, so none comes to stand for one.
    by_tray = signs.map(sign => Trial { rule, sign }).sorted_by(trial => trial.accepts(:right))
    cards.append(timed_cards(by_tray, meaningless_words, :same_rule))
    cards.append(timed_cards(by_tray, meaningless_words.reversed(), :new_rule))
  }

  cards
}

// Each trial comes with its own meaningless word, with a helpful one and with a misleading one.
fn timed_cards(trials: [Trial], words: [Word], transition: Transition) -> List<Card> {
  var worded = List<Trial>()
  for at, trial in trials {
    worded.push(Trial { ..trial, sign: Sign { ..trial.sign, word: words[at] } })
    for tray in Side.all { worded.push(trial.urging(tray)) }
  }

  worded.map(trial => Card { trial, transition })
}

// Each property is split evenly among these, and any two properties agree on half of them.
fn plain_signs(arrow: Side) -> List<Sign> {
  [
    Sign { word: :tea, ink: :red, position: :left, arrow },
    Sign { word: :memo, ink: :red, position: :right, arrow: arrow.opposite() },
    Sign { word: :form, ink: :blue, position: :left, arrow: arrow.opposite() },
    Sign { word: :queue, ink: :blue, position: :right, arrow },
  ]
}
