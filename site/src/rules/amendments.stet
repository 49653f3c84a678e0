// What has been changed in a round since it was finished. Tabs pass these to each other in place of
// whole rounds, so that one tab's old copy never undoes another's change.
import json { Json }
import ./filings { Filing }
import ./saved_rounds { SavedRound }

pub data Amendment { name: Text? = none, filings: List<Filing>? = none }
pub Amendment is Json

pub fn Amendment.apply(self, edit round: SavedRound) {
  // It changes what it names, and nothing else.
  claim round.name == if @name is none { old round.name } else { @name }
  claim round.filings == (@filings else old round.filings)
  claim round.finished_at == old round.finished_at
  claim round.posting == old round.posting

  if @name is some(name) { round.sign(name) }
  if @filings is some(filings) { round.filings = filings }
}

pub fn Amendment.add(edit self, later: Amendment) {
  // The later name wins, even if it's blank, and an earlier one is kept if there's no later.
  claim @name == if later.name is none { old @name } else { later.name }
  claim @filings == if later.filings is none { old @filings } else { later.filings }

  if later.name is not none { @name = later.name }
  if later.filings is not none { @filings = later.filings }
}
