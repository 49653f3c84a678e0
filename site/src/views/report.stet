// What comes of a finished inspection.
import widgets/toasts
import ../office
import ../rules/careers { Inspection }
import ../rules/findings
import ../rules/verdicts { Verdict }
import ./breakdown { Breakdown }
import ./certificate { Certificate }
import ./evidence { Evidence }
import ./ledger { Ledger }

pub view Report(id: Str, inspection: Inspection) {
  live outcome = verdicts.assess(inspection.filings)

  <div class="report">
    <Certificate id={id} inspection={inspection} outcome={@outcome}/>
    <div class="actions">
      <button class="primary" on.click={office.begin_inspection()}>"Inspect again"</button>
      if @outcome is :verdict(verdict) {
        <button on.click={await copy_result(verdict)}>"Copy result"</button>
        <button on.click={Window.print()}>"Print"</button>
      }
      <button on.click={office.leave()}>"Back to the lobby"</button>
    </div>
    if @outcome is :verdict(verdict) {
      <Evidence filings={inspection.filings} verdict={verdict}/>
      <Breakdown by_rule={verdict.by_rule}/>
    }
    <Ledger answers={inspection.filings}/>
  </div>
}

fn copy_result(verdict: Verdict) {
  if await Clipboard.write(findings.boast(verdict)) {
    toasts.show("Your result has been copied.", kind: :success)
  } else {
    toasts.show("This browser wouldn’t copy it.", kind: :error)
  }
}
