// The inspections that this browser remembers, newest first.
import fields
import locale
import extra/data_table { column }
import widgets/dialog
import ../archive
import ../cabinet
import ../office
import ../rules/careers { Career }
import ../rules/certificates { Certificate }
import ../rules/findings { shown_name, signed_ms }
import ../shredder
import ./certificate { Delays }

data Line {
  id: Text,
  date: Text,
  name: Text = "–",
  rank: Text = "No verdict",
  counted: Text? = none,
  reading: Text = "–",
  switching: Text = "–",
}

Line is fields.Fields

fn line_for(certificate: Certificate) -> Line {
  (id, date) = (certificate.id, locale.date_time(certificate.first_round.finished_at))
  named = certificate.named_verdict() else return Line { id, date }
  verdict = named.verdict
  Line {
    id,
    date,
    name: shown_name(named.name),
    rank: findings.rank_title(verdict.reading),
    counted: findings.rounds_that_count(verdict, certificate.round_count()),
    reading: signed_ms(verdict.reading.ms),
    switching: signed_ms(verdict.switching.ms),
  }
}

const columns: List<data_table.Column> = [
  column("rank", "Rank", sortable: false),
  column("name", "Name", sortable: false),
  column("date", "Date", sortable: false),
  column("reading", "Reading", sortable: false, numeric: true),
  column("switching", "Switching", sortable: false, numeric: true),
]

pub view PersonnelFile(certificates: List<Certificate>) {
  live lines = certificates.map(certificate => line_for(certificate))
  live table = data_table.table(@lines, line => line.id, columns)
  live averages = careers.sum_up(archive.named_verdicts)

  fn reopen(id: Str) {
    office.open(
      certificates.first_where(certificate => certificate.id == id)
        else panic("each line has a certificate")
    )
  }

  <section class="paper personnel">
    <h2>"Your personnel file"</h2>
    for career in @averages key career.name { <Average career={career}/> }
    if @averages.is_empty() {
      <p class="note">
        "With two certificates in one name, the Ministry can average them for a surer figure."
      </p>
    }
    if not certificates.is_empty() {
      <data_table.Table table={@table} label="Past inspections">
        view cell(line, field) {
          if field == "rank" {
            <div>
              <button class="link" on.click={reopen(line.id)}>{line.rank}</button>
              if line.counted is some(words) { <p class="note counted">{words}</p> }
            </div>
          } else if field == "name" {
            <span class="name">{line.name}</span>
          } else {
            "{@table.cell_text(line, field)}"
          }
        }
      </data_table.Table>
    }
    if @table.page_count > 1 { <data_table.Footer table={@table}/> }
    if cabinet.unreadable_count > 0 {
      unread = cabinet.unreadable_count.with_noun("saved inspection", "saved inspections")
      <p class="note">"This leaves out {unread} that the Ministry can’t read."</p>
    }
    if cabinet.is_unavailable {
      <p class="note">
        "This browser won’t open its saved inspections, so some may be neither listed nor shredded."
      </p>
    }
    <p><button class="small" on.click={await ask_to_shred()}>"Shred my file"</button></p>
  </section>
}

view Average(career: Career) {
  <section class="career">
    <h3 class="name">{shown_name(career.name)}</h3>
    <p class="note">"This is the average of {career.certificates} certificates."</p>
    <Delays reading={career.reading} switching={career.switching}/>
  </section>
}

fn ask_to_shred() {
  detail = "Every name and every inspection will be erased from this browser."
  if await dialog.confirm(
    "Shred your file?",
    detail: detail,
    accept: "Shred it",
    is_destructive: true,
  ) {
    shredder.shred()
  }
}
