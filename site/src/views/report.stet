// What comes of a finished inspection.
import ../office
import ../rules/careers { Inspection }
import ../rules/verdicts
import ./breakdown { Breakdown }
import ./certificate { Certificate }
import ./evidence { Evidence }
import ./ledger { Ledger }

pub view Report(inspection: Inspection) {
  live outcome = verdicts.assess(inspection.filings)

  <div class="report">
    <Certificate inspection={inspection} outcome={@outcome}/>
    <div class="actions">
      <button class="primary" on.click={office.begin_inspection()}>"Inspect again"</button>
      <button on.click={office.leave()}>"Back to the lobby"</button>
    </div>
    if @outcome is :verdict(verdict) {
      <Evidence filings={inspection.filings} verdict={verdict}/>
      <Breakdown by_rule={verdict.by_rule}/>
    }
    <Ledger answers={inspection.filings}/>
  </div>
}
