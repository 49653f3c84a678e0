// The inspections that this browser remembers, newest first.
import fields
import locale
import extra/data_table { column }
import widgets/dialog
import ../archive
import ../office
import ../rules/careers { Inspection }
import ../rules/findings { signed_ms }
import ./certificate { Delays }

data Line {
  number: Int,
  date: Text,
  rank: Text = "No verdict",
  reading: Text = "–",
  switching: Text = "–",
}

Line is fields.Fields

fn line_for(number: Int, inspection: Inspection) -> Line {
  date = locale.date_time(inspection.finished_at)
  verdict = inspection.verdict() else return Line { number, date }
  Line {
    number,
    date,
    rank: findings.rank(verdict.reading.ms).title,
    reading: signed_ms(verdict.reading.ms),
    switching: signed_ms(verdict.switching.ms),
  }
}

const columns: List<data_table.Column> = [
  column("rank", "Rank", sortable: false),
  column("date", "Date", sortable: false),
  column("reading", "Reading", sortable: false, numeric: true),
  column("switching", "Switching", sortable: false, numeric: true),
]

pub view PersonnelFile(inspections: List<Inspection>) {
  live lines = List.filled_by(inspections.size, at => line_for(at + 1, inspections[at])).reversed()
  live table = data_table.table(@lines, line => "{line.number}", columns)

  <section class="paper personnel">
    <h2>"Your personnel file"</h2>
    if careers.sum_up(inspections) is some(career) {
      <p class="note">"This is the average of your {career.certificates} certificates."</p>
      <Delays reading={career.reading} switching={career.switching}/>
    } else {
      <p class="note">"With two certificates, the Ministry can average them for a surer figure."</p>
    }
    if not inspections.is_empty() {
      <data_table.Table table={@table} label="Past inspections">
        view cell(line, field) {
          if field == "rank" {
            <button class="link" on.click={office.open(inspections[line.number - 1])}>
              {line.rank}
            </button>
          } else {
            "{@table.cell_text(line, field)}"
          }
        }
      </data_table.Table>
    }
    if @table.page_count > 1 { <data_table.Footer table={@table}/> }
    if archive.unreadable_count > 0 {
      unread = archive.unreadable_count.with_noun("saved inspection", "saved inspections")
      <p class="note">"This leaves out {unread} that the Ministry can’t read."</p>
    }
    if archive.is_unavailable {
      <p class="note">
        "This browser won’t open its saved inspections, so some may be neither listed nor shredded."
      </p>
    }
    <p><button class="small" on.click={await ask_to_shred()}>"Shred my file"</button></p>
  </section>
}

fn ask_to_shred() {
  detail = "Your name and all your inspections will be erased from this browser."
  if await dialog.confirm(
    "Shred your file?",
    detail: detail,
    accept: "Shred it",
    is_destructive: true,
  ) {
    archive.shred()
  }
}
