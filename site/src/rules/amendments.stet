// What has been changed in a round since it was finished. Tabs pass these to each other in place of
// whole rounds, so that one tab's old copy never undoes another's change.
import json { Json }
import ./careers { Inspection }
import ./filings { Filing }

pub data Amendment { name: Text? = none, filings: List<Filing>? = none }
pub Amendment is Json

pub fn Amendment.apply(self, edit inspection: Inspection) {
  // It changes what it names, and nothing else.
  claim inspection.name == if @name is none { old inspection.name } else { @name }
  claim inspection.filings == (@filings else old inspection.filings)
  claim inspection.finished_at == old inspection.finished_at
  claim inspection.posting == old inspection.posting

  if @name is some(name) { inspection.sign(name) }
  if @filings is some(filings) { inspection.filings = filings }
}

pub fn Amendment.add(edit self, later: Amendment) {
  // The later name wins, even if it's blank, and an earlier one is kept if there's no later.
  claim @name == if later.name is none { old @name } else { later.name }
  claim @filings == if later.filings is none { old @filings } else { later.filings }

  if later.name is not none { @name = later.name }
  if later.filings is not none { @filings = later.filings }
}
