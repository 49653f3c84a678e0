// The inspector's desk: the rule above, the sign on the wall, and the two trays below.
import icons { Icon }
import ../office
import ../rules/filings { Filing }
import ../rules/lessons { course }
import ../rules/remarks
import ../rules/session { Session }
import ../rules/signs { Side }
import ../sounds
import ./interval { Interval }
import ./placard { Placard }
import ./supervisor { Mood, Supervisor }
import ./trays { Trays }
import ./wall { Wall }

pub view Desk(sitting: Session) {
  trial = sitting.trial()
  is_sign_up = sitting.phase is :showing(_) | :stamping(_)

  <div class="desk">
    <Progress sitting={sitting}/>
    <div class="orders">
      <Supervisor mood={mood_after(sitting.stamped())}/>
      <div class="rule" aria-live="polite">
        <span class="eyebrow">"File by"</span>
        <div class="flap" key={trial.rule}><Placard rule={trial.rule}/></div>
      </div>
    </div>
    <p class="remark" role="status">{remark(sitting)}</p>
    <div class="room">
      <Wall
        sign={if is_sign_up { some(trial.sign) } else { none }}
        bound_for={tray_earned(sitting.stamped())}
      >
        if sitting.stamped() is some(filing) { <Stamp key={filing.is_refiled()} filing={filing}/> }
      </Wall>
      if not sitting.is_running() { <Interval sitting={sitting}/> }
    </div>
    <Trays sitting={sitting}/>
  </div>
}

fn mood_after(stamped: Filing?) -> Mood {
  filing = stamped else return :watchful
  if filing.is_right() { :pleased } else { :appalled }
}

// A misfiled sign stays on the wall, so that the inspector can see what went wrong.
fn tray_earned(stamped: Filing?) -> Side? {
  filing = try stamped
  if filing.is_right() { filing.final_tray() } else { none }
}

fn remark(sitting: Session) -> Text {
  if sitting.stamped() is some(filing) { return remarks.remark_on(filing, sitting.streak()) }
  if office.is_training { return advice(sitting) }
  if sitting.phase == :resting { remarks.before_shift(sitting.shift()) } else { "" }
}

fn advice(sitting: Session) -> Text {
  match sitting.phase {
    :resting => "A few signs to practice on. Take as long as you like."
    :finished => "You’ll do."
    else => course[sitting.position()].advice
  }
}

view Progress(sitting: Session) {
  <header>
    <h1 class="eyebrow">
      if office.is_training {
        "Training"
      } else {
        "Shift {sitting.shift()} of {sitting.shift_count()}"
      }
    </h1>
    <div class="punches" aria-hidden="true">
      for at in 0..sitting.trials.size {
        is_right = sitting.filings.get(at)?.is_right()
        <i class.filed={is_right == true} class.misfiled={is_right == false}></i>
      }
    </div>
    <span class="tally">"{sitting.filings.size} / {sitting.trials.size}"</span>
    <button
      class="small icon"
      aria-label={if sounds.is_on { "Mute" } else { "Unmute" }}
      on.click={sounds.toggle()}
    >
      <Icon name={if sounds.is_on { icons.volume_2 } else { icons.volume_x }}/>
    </button>
    <button class="small" disabled={not sitting.is_running()} on.click={office.pause()}>
      "Pause"
    </button>
  </header>
}

view Stamp(filing: Filing) {
  <span class="stamp" class.refused={not filing.is_right()}>
    if filing.is_refiled() { "Refiled" } else if filing.is_right() { "Filed" } else { "Misfiled" }
  </span>
}
