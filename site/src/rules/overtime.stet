// How saved rounds make up the lines of the personnel file. Each round is saved by itself, so one
// tab's round can't overwrite another's, or a name that's being typed there.
import ./careers { Certificate, Inspection, Posting }
import ./filings { Filing }
import ./verdicts { Outcome }

pub const most_rounds = 5

// An inspection, which has the name, the date and the first round, and any rounds after that.
pub data Entry { id: Text, inspection: Inspection, later_rounds: List<List<Filing>> = [] }

pub fn Entry.rounds(self) -> List<List<Filing>> { [@inspection.filings] + @later_rounds }

pub fn Entry.round_count(self) -> Int { 1 + @later_rounds.size }

pub fn Entry.has_room(self) -> Bool { @round_count() < most_rounds }

pub fn Entry.verdict(self) -> verdicts.Verdict? { verdicts.combine(@rounds()) }

pub fn Entry.outcome(self) -> Outcome {
  :verdict(@verdict() else return verdicts.assess(@inspection.filings))
}

pub fn Entry.certificate(self, shared_name: Str) -> Certificate? {
  Certificate { name: @inspection.bearer(shared_name), verdict: try @verdict() }
}

// Why a certificate can't take another round.
pub table Obstacle | words: Str {
  shredded         | "has been shredded"
  full             | "already has five rounds"
}

pub fn obstacle(entry: Entry?) -> Obstacle? {
  found = entry else return :shredded
  if found.has_room() { none } else { :full }
}

pub fn collate(saved: Map<Text, Inspection>) -> Map<Text, Entry> {
  in_order = saved
    .map((id, inspection) => (id, inspection))
    .sorted_by(((id, inspection)) => (serial(inspection), inspection.finished_at, id))

  var entries = Map<Text, Entry>()
  for (id, inspection) in in_order { enter(edit entries, id, inspection) }
  entries
}

// Tabs that haven't heard from each other may post a sixth round, or post one as the file is
// shredded. That round gets a line of its own, and isn't lost.
fn enter(edit entries: Map<Text, Entry>, id: Str, inspection: Inspection) {
  if inspection.posting is some(posting)
      and edit entries.get(posting.certificate) is some(entry)
      and entry.has_room() {
    entry.later_rounds.push(inspection.filings)
  } else {
    entries[id] = Entry { id, inspection }
  }
}

// Puts a round after all that have been saved, even if the clock has been set back.
pub fn next_posting(saved: Map<Text, Inspection>, certificate: Str) -> Posting {
  latest = saved.map((_, inspection) => serial(inspection)).max() else 0
  Posting { certificate, serial: latest + 1 }
}

fn serial(inspection: Inspection) -> Int { inspection.posting?.serial else 0 }
