// How saved rounds make up the lines of the personnel file. Each round is saved by itself, so one
// tab's round can't overwrite another's, or a name that's being typed there.
import ./certificates { Certificate }
import ./saved_rounds { Posting, SavedRound }

// Why a certificate can't take another round.
pub table Obstacle | words: Str {
  shredded         | "has been shredded"
  full             | "already has five rounds"
}

pub fn obstacle(certificate: Certificate?) -> Obstacle? {
  found = certificate else return :shredded
  if found.has_room() { none } else { :full }
}

pub fn collate(saved: Map<Text, SavedRound>) -> Map<Text, Certificate> {
  // A certificate has the name, the date and the first round that it was saved with.
  claim every id, certificate in result {
    certificate.id == id
      and saved.get(id) == certificate.first_round
      and certificate.later_rounds.size <= 4
  }

  // No round is lost, and only overtime joins another's certificate.
  claim every id, round in saved { is_entered(result, id, round) }

  in_order = saved
    .map((id, round) => (id, round))
    .sorted_by(((id, round)) => (serial(round), round.finished_at, id))

  prove every at, first in in_order {
    every later in at + 1..in_order.size { in_order[later].0 != first.0 }
  }

  var by_id = Map<Text, Certificate>()
  for at, (id, round) in in_order {
    invariant every done in in_order[..at] { is_entered(by_id, done.0, done.1) }
    invariant every later in at..in_order.size { not by_id.has(in_order[later].0) }

    enter(edit by_id, id, round)
  }

  by_id
}

spec fn is_entered(by_id: Map<Text, Certificate>, id: Str, round: SavedRound) -> Bool {
  by_id.has(id)
    or (round.posting is some(posting)
      and by_id.get(posting.certificate) is some(certificate)
      and certificate.later_rounds.has(round.filings))
}

// Tabs that haven't heard from each other may post a sixth round, or post one as the file is
// shredded. That round gets a line of its own, and isn't lost.
fn enter(edit by_id: Map<Text, Certificate>, id: Str, round: SavedRound) {
  proved require not by_id.has(id)
  claim is_entered(by_id, id, round)

  // Overtime only adds, and only to the end of its own certificate.
  claim every key, before in old by_id {
    is_joined = round.posting?.certificate == key and before.later_rounds.size < 4
    by_id.get(key) is some(after)
      and after.id == before.id
      and after.first_round == before.first_round
      and after.later_rounds
        == if is_joined { before.later_rounds + [round.filings] } else { before.later_rounds }
  }

  if round.posting is some(posting)
      and edit by_id.get(posting.certificate) is some(certificate)
      and certificate.has_room() {
    certificate.later_rounds.push(round.filings)
  } else {
    by_id[id] = Certificate { id, first_round: round }
  }
}

// Puts a round after all that have been saved, even if the clock has been set back.
pub fn next_posting(saved: Map<Text, SavedRound>, certificate: Str) -> Posting {
  claim result.certificate == certificate
  claim every _, round in saved { serial(round) < result.serial }

  latest = saved.map((_, round) => serial(round)).max() else 0
  Posting { certificate, serial: latest + 1 }
}

fn serial(round: SavedRound) -> Int { round.posting?.serial else 0 }
