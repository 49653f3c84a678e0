// The two delays, rule by rule.
import fields
import extra/data_table { column }
import ../rules/findings { signed_ms }
import ../rules/verdicts { RuleDelays }

data Line { rule: Text, average: Text, reading: Text, switching: Text }
Line is fields.Fields

fn line_for(delays: RuleDelays) -> Line {
  Line {
    rule: delays.rule.label,
    average: "{delays.average_ms} ms",
    reading: signed_ms(delays.reading_ms),
    switching: signed_ms(delays.switching_ms),
  }
}

const columns: List<data_table.Column> = [
  column("rule", "Rule", sortable: false),
  column("average", "Average", sortable: false, numeric: true),
  column("reading", "Reading", sortable: false, numeric: true),
  column("switching", "Switching", sortable: false, numeric: true),
]

pub view Breakdown(by_rule: List<RuleDelays>) {
  live table = data_table.table(by_rule.map(line_for), line => line.rule, columns)

  <section class="paper breakdown">
    <h2>"Rule by rule"</h2>
    <p class="note">
      "Each line rests on a third of your answers, so it’s rougher than the certificate."
    </p>
    <data_table.Table table={@table} label="Delays by rule" cards={false}/>
  </section>
}
