// What comes of a finished inspection.
import widgets/toasts
import ../office
import ../rules/findings
import ../rules/overtime { Entry }
import ../rules/verdicts { Verdict }
import ./breakdown { Breakdown }
import ./certificate { Certificate }
import ./evidence { Evidence }
import ./ledger { Ledger }

pub view Report(entry: Entry) {
  live outcome = entry.outcome()
  live rounds = entry.rounds()

  <div class="report">
    <Certificate entry={entry} outcome={@outcome}/>
    <div class="actions">
      <button class="primary" on.click={office.begin_inspection()}>"Inspect again"</button>
      if @outcome is :verdict(verdict) {
        <button on.click={await copy_result(verdict, @rounds.size)}>"Copy result"</button>
        <button on.click={Window.print()}>"Print"</button>
      }
      <button on.click={office.leave()}>"Back to the lobby"</button>
    </div>
    if @outcome is :verdict(verdict) {
      <Evidence rounds={@rounds} verdict={verdict}/>
      <Breakdown by_rule={verdict.by_rule}/>
    }
    <Ledger rounds={@rounds}/>
  </div>
}

fn copy_result(verdict: Verdict, worked: Int) {
  if await Clipboard.write(findings.boast(verdict, worked)) {
    toasts.show("Your result has been copied.", kind: :success)
  } else {
    toasts.show("This browser wouldn’t copy it.", kind: :error)
  }
}
