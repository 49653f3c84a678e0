// What comes of a finished inspection.
import widgets/toasts
import ../archive
import ../office
import ../rules/certificates { Certificate }
import ../rules/findings
import ../rules/overtime { Obstacle }
import ../rules/verdicts { Verdict }
import ./breakdown { Breakdown }
import ./certificate { CertificatePaper }
import ./evidence { Evidence }
import ./ledger { Ledger }
import ./timesheet { Timesheet }

pub view Report(certificate: Certificate, turned_away: Obstacle?) {
  live outcome = certificate.outcome()
  live rounds = certificate.rounds()
  live offers_overtime =
    @outcome is :verdict(_) and archive.obstacle_to_overtime(certificate.id) is none
  live urges_overtime =
    @offers_overtime and @outcome is :verdict(found) and findings.could_be_chance(found.reading)

  <div class="report">
    if turned_away is some(obstacle) {
      <p class="paper turned-away" role="status">
        "The certificate that you were working on {obstacle.words}, so this round is a new inspection."
      </p>
    }
    <CertificatePaper certificate={certificate} outcome={@outcome}/>
    <div class="actions">
      if @offers_overtime {
        <button class.primary={@urges_overtime} on.click={office.begin_overtime(certificate.id)}>
          "Work overtime"
        </button>
      }
      <button class.primary={not @urges_overtime} on.click={office.begin_inspection()}>
        "Inspect again"
      </button>
      if @outcome is :verdict(verdict) {
        <button on.click={await copy_result(verdict, @rounds.size)}>"Copy result"</button>
        <button on.click={Window.print()}>"Print"</button>
      }
      <button on.click={office.leave()}>"Back to the lobby"</button>
    </div>
    if @outcome is :verdict(verdict) {
      if @rounds.size > 1 { <Timesheet rounds={@rounds}/> }
      <Evidence rounds={@rounds} verdict={verdict}/>
      <Breakdown by_rule={verdict.by_rule}/>
    }
    <Ledger rounds={@rounds}/>
  </div>
}

fn copy_result(verdict: Verdict, worked: Int) {
  if await Clipboard.write(findings.boast(verdict, worked)) {
    toasts.show("Your result has been copied.", kind: :success)
  } else {
    toasts.show("This browser wouldn’t copy it.", kind: :error)
  }
}
