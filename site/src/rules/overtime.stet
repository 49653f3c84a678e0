// How saved rounds make up the lines of the personnel file. Each round is saved by itself, so one
// tab's round can't overwrite another's, or a name that's being typed there.
import ./careers { Certificate, Inspection, Posting }
import ./filings { Filing }
import ./signs { Rule }
import ./verdicts { Outcome, Verdict }

const most_rounds = 5

// An inspection, which has the name, the date and the first round, and any rounds after that.
pub data Entry { id: Text, inspection: Inspection, later_rounds: List<List<Filing>> = [] }

pub fn Entry.rounds(self) -> List<List<Filing>> { [@inspection.filings] + @later_rounds }

pub fn Entry.answers(self) -> List<Filing> {
  // Balanced rounds make a balanced certificate, however many there are.
  claim every rule: Rule {
    if @rounds().all(round => is_balanced(round, rule)) { is_balanced(result, rule) }
  }

  @rounds().flat_map(round => round)
}

spec fn is_balanced(answers: [Filing], rule: Rule) -> Bool {
  answers.count(filing => filing.trial.is_kind(rule, :helpful))
    == answers.count(filing => filing.trial.is_kind(rule, :misleading))
}

pub fn Entry.round_count(self) -> Int { 1 + @later_rounds.size }

pub fn Entry.amend_last_round(edit self, filings: [Filing]) {
  claim @rounds() == old @rounds()[..old @later_rounds.size] + [filings]

  if @later_rounds.is_empty() {
    @inspection.filings = filings
  } else {
    @later_rounds[@later_rounds.size - 1] = filings
  }
}

fn Entry.has_room(self) -> Bool { @round_count() < most_rounds }

pub fn Entry.verdict(self) -> Verdict? {
  // Overtime never takes a verdict away.
  claim if verdicts.counts(@inspection.filings) { result is not none }

  verdicts.combine(@rounds())
}

pub fn Entry.outcome(self) -> Outcome {
  :verdict(@verdict() else return verdicts.assess(@inspection.filings))
}

pub fn Entry.certificate(self) -> Certificate? {
  Certificate { name: @inspection.bearer(), verdict: try @verdict() }
}

// Why a certificate can't take another round.
pub table Obstacle | words: Str {
  shredded         | "has been shredded"
  full             | "already has five rounds"
}

pub fn obstacle(entry: Entry?) -> Obstacle? {
  found = entry else return :shredded
  if found.has_room() { none } else { :full }
}

pub fn collate(saved: Map<Text, Inspection>) -> Map<Text, Entry> {
  // An entry has the name, the date and the first round that it was saved with.
  claim every id, entry in result {
    entry.id == id and saved.get(id) == entry.inspection and entry.later_rounds.size <= 4
  }

  // No round is lost, and only overtime joins another's entry.
  claim every id, inspection in saved { is_entered(result, id, inspection) }

  in_order = saved
    .map((id, inspection) => (id, inspection))
    .sorted_by(((id, inspection)) => (serial(inspection), inspection.finished_at, id))

  prove every at, first in in_order {
    every later in at + 1..in_order.size { in_order[later].0 != first.0 }
  }

  var entries = Map<Text, Entry>()
  for at, (id, inspection) in in_order {
    invariant every done in in_order[..at] { is_entered(entries, done.0, done.1) }
    invariant every later in at..in_order.size { not entries.has(in_order[later].0) }

    enter(edit entries, id, inspection)
  }

  entries
}

spec fn is_entered(entries: Map<Text, Entry>, id: Str, inspection: Inspection) -> Bool {
  entries.has(id)
    or (inspection.posting is some(posting)
      and entries.get(posting.certificate) is some(entry)
      and entry.later_rounds.has(inspection.filings))
}

// Tabs that haven't heard from each other may post a sixth round, or post one as the file is
// shredded. That round gets a line of its own, and isn't lost.
fn enter(edit entries: Map<Text, Entry>, id: Str, inspection: Inspection) {
  proved require not entries.has(id)
  claim is_entered(entries, id, inspection)

  // Overtime only adds, and only to the end of its own certificate.
  claim every key, before in old entries {
    is_joined = inspection.posting?.certificate == key and before.later_rounds.size < 4
    entries.get(key) is some(after)
      and after.id == before.id
      and after.inspection == before.inspection
      and after.later_rounds
        == if is_joined { before.later_rounds + [inspection.filings] } else { before.later_rounds }
  }

  if inspection.posting is some(posting)
      and edit entries.get(posting.certificate) is some(entry)
      and entry.has_room() {
    entry.later_rounds.push(inspection.filings)
  } else {
    entries[id] = Entry { id, inspection }
  }
}

// Puts a round after all that have been saved, even if the clock has been set back.
pub fn next_posting(saved: Map<Text, Inspection>, certificate: Str) -> Posting {
  claim result.certificate == certificate
  claim every _, inspection in saved { serial(inspection) < result.serial }

  latest = saved.map((_, inspection) => serial(inspection)).max() else 0
  Posting { certificate, serial: latest + 1 }
}

fn serial(inspection: Inspection) -> Int { inspection.posting?.serial else 0 }
