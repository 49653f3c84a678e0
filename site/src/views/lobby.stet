// The first screen, which explains the job.
import ../archive
import ../office
import ../rules/remarks
import ../rules/signs { Sign, Trial }
import ./personnel_file { PersonnelFile }
import ./placard { Placard }
import ./supervisor { Supervisor }
import ./wall { Wall }

const specimens: List<Trial> = [
  Trial { rule: :ink, sign: Sign { word: :blue, ink: :red, position: :right, arrow: :right } },
  Trial { rule: :position, sign: Sign { word: :left, ink: :blue, position: :right, arrow: :left } },
  Trial { rule: :arrow, sign: Sign { word: :left, ink: :red, position: :left, arrow: :right } },
]

pub view Lobby() {
  <div class="lobby">
    <header>
      <p class="eyebrow">"Ministry of Signs · Office of Inspection"</p>
      <h1 tabindex="-1" autofocus>"Do not read " <span>"this sign"</span></h1>
      <div class="greeting">
        <Supervisor mood={:watchful}/>
        <p>
          <b>"“You read it, didn’t you.” "</b>
          "Everyone does. File each sign left or right by the rule on display, whatever it says, "
          "and the Ministry will certify how many milliseconds your reading habit costs."
        </p>
      </div>
    </header>
    <div class="actions">
      <button class="primary" on.click={office.begin_training()}>"Start with training"</button>
      <button on.click={office.begin_inspection()}>"Begin inspection"</button>
    </div>
    <p class="small-print">
      "An inspection is 75 signs in three shifts. It takes two keys and about two minutes."
    </p>
    <ul class="specimens" aria-label="The three rules">
      for trial in specimens key trial.rule { <Specimen trial={trial}/> }
    </ul>
    if not archive.is_empty { <PersonnelFile certificates={archive.certificates}/> }
  </div>
}

view Specimen(trial: Trial) {
  <li>
    <Placard rule={trial.rule}/>
    <div class="sample"><Wall sign={trial.sign}/></div>
    <p>"It says {trial.sign.word.printed}. Never mind. " <b>{remarks.explain(trial)}</b></p>
  </li>
}
