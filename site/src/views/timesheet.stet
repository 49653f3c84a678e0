// What each round of a certificate found by itself.
import fields
import extra/data_table { column }
import ../rules/filings { Filing }
import ../rules/findings { with_margin }
import ../rules/verdicts
import ./trend { Trend }

data Line {
  round: Text,
  valid: Int,
  lapses: Int,
  reading: Text = "–",
  switching: Text = "–",
  ruling: Text = "Counts",
}

Line is fields.Fields

fn line_for(number: Int, round: [Filing]) -> Line {
  line = Line {
    round: "Round {number}",
    valid: verdicts.valid_among(round).size,
    lapses: verdicts.lapses_among(round).size,
  }

  match verdicts.assess(round) {
    :verdict(own) => Line {
      ..line,
      reading: with_margin(own.reading),
      switching: with_margin(own.switching),
    }
    :too_few(valid) => Line { ..line, ruling: "Void. {findings.why_too_few(valid)}" }
    :none_in(group) => Line { ..line, ruling: "Void. {findings.why_none_in(group)}" }
  }
}

const columns: List<data_table.Column> = [
  column("round", "Round", sortable: false),
  column("valid", "Valid", sortable: false, numeric: true),
  column("lapses", "Lapses", sortable: false, numeric: true),
  column("reading", "Reading", sortable: false, numeric: true),
  column("switching", "Switching", sortable: false, numeric: true),
  column("ruling", "Ruling", sortable: false),
]

pub view Timesheet(rounds: List<List<Filing>>) {
  live lines = List.filled_by(rounds.size, at => line_for(at + 1, rounds[at]))
  live table = data_table.table(@lines, line => line.round, columns)

  <section class="paper timesheet">
    <h2>"Round by round"</h2>
    <data_table.Table table={@table} label="Rounds">
      view cell(line, field) {
        <span class={if field == "ruling" { "ruling" } else { "figure" }}>
          {@table.cell_text(line, field)}
        </span>
      }
    </data_table.Table>
    <Trend rounds={rounds}/>
  </section>
}
