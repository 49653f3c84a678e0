// Every answer of every round, and why it was counted or set aside.
import fields
import extra/data_table { column }
import ../rules/filings { Filing, Standing, quickest_ms, slowest_ms }
import ../rules/verdicts { fewest_valid }
import ./wall { Wall }

data Line { number: Int, round: Text, rule: Text, word: Text, after: Text, ms: Int, standing: Text }
Line is fields.Fields

fn lines_for(rounds: [List<Filing>]) -> List<Line> {
  var lines = List<Line>()
  for at, round in rounds {
    label = if verdicts.counts(round) { "{at + 1}" } else { "{at + 1} (void)" }
    lapses = verdicts.lapses_among(round)
    for filing in round {
      lines.push(line_for(lines.size + 1, label, filing, lapses.has(filing)))
    }
  }

  lines
}

fn line_for(number: Int, round: Str, filing: Filing, is_lapse: Bool) -> Line {
  Line {
    number,
    round,
    rule: filing.trial.rule.label,
    word: filing.trial.wording().label,
    after: filing.transition.label,
    ms: filing.final_ms(),
    standing: if is_lapse { "Valid, but a lapse" } else { filing.standing().label },
  }
}

const columns: List<data_table.Column> = [
  column("number", "No.", numeric: true),
  column("round", "Round"),
  column("sign", "Sign", sortable: false, has_data: false),
  column("rule", "Rule"),
  column("word", "Word"),
  column("after", "Switch"),
  column("ms", "Time", numeric: true),
  column("standing", "Ruling"),
]

pub view Ledger(rounds: List<List<Filing>>) {
  live answers = rounds.flat_map(round => round)
  live has_refiled = @answers.any(filing => filing.is_refiled())
  live lines = lines_for(rounds)
  live table = data_table.table(@lines, line => "{line.number}", columns)

  <section class="paper ledger">
    <h2>"The ledger"</h2>
    <dl>
      for standing in Standing.all {
        if standing == :refiled and not @has_refiled { continue }
        <div>
          <dt>{standing.label}</dt>
          <dd>"{@answers.count(filing => filing.standing() == standing)}"</dd>
        </div>
      }
      <div>
        <dt>"Lapses"</dt><dd>"{rounds.sum(round => verdicts.lapses_among(round).size)}"</dd>
      </div>
    </dl>
    <p class="note">
      "An answer is valid if it’s right, isn’t the first after a break or a pause, and takes from "
      "{quickest_ms} to {slowest_ms.with_commas()} ms. A round needs {fewest_valid} of them, with "
      "at least one for every mix of rule, word and switch, or it’s void and none of its times count."
    </p>
    <p class="note">
      "A lapse took more than twice its round’s median for that rule and switch, unless its whole "
      "mix did. It’s counted among the valid answers, but its time is set aside."
    </p>
    if @has_refiled {
      <p class="note">
        "A refiled sign is filed correctly, but its first answer was wrong, so it isn’t valid. "
        "Its time runs to the press that put it right, and is in no average."
      </p>
    }
    <details>
      <summary>"See all {@answers.size} signs"</summary>
      <data_table.Table table={@table} label="Answers">
        view cell(line, field) {
          match field {
            "sign" => <div class="miniature">
              <Wall sign={@answers[line.number - 1].trial.sign}/>
            </div>
            "ms" => "{line.ms} ms"
            else => "{@table.cell_text(line, field)}"
          }
        }
      </data_table.Table>
      <data_table.Footer table={@table}/>
    </details>
  </section>
}
