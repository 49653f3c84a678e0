// The card that covers the wall while no signs are coming.
import widgets/dialog
import ../archive
import ../office
import ../rules/deck { shift_size }
import ../rules/filings { Filing, count_right }
import ../rules/findings { shown_name }
import ../rules/session { Session }

pub view Interval(sitting: Session) {
  <section class="interval">
    if sitting.phase == :finished {
      <Graduation filings={sitting.filings}/>
    } else {
      <Break sitting={sitting}/>
    }
  </section>
}

view Break(sitting: Session) {
  if sitting.phase == :paused {
    <h2>"Paused"</h2>
    <p>"The first sign after a pause is a warm-up, and its time won’t count."</p>
  } else if sitting.filings.is_empty() {
    if office.purpose is some(:overtime(id)) {
      <h2>"Overtime"</h2>
      <Assignment id={id}/>
    } else {
      <h2>"Take your seat, Inspector"</h2>
    }
    <p class="instructions">
      "Press ← or F for the left tray, and → or J for the right, or tap them. "
      "The other tray refiles a mistake. Esc pauses."
    </p>
  } else {
    right = count_right(sitting.filings[sitting.filings.size - shift_size..])
    <h2>"Tea break"</h2>
    <p>"You filed {right} of that shift’s {shift_size} signs correctly."</p>
  }
  <div class="actions">
    <button class="primary" autofocus on.click={office.resume()}>"Ready"</button>
    <button
      on.keydown.space={event.stop_propagation()}
      on.click={await resign(sitting.filings.size)}
    >
      "Leave"
    </button>
  </div>
  <small class="wide-only">"Press Space when you’re ready."</small>
}

view Assignment(id: Str) {
  <p class="assignment">
    if archive.obstacle_to_overtime(id) is some(obstacle) {
      "That certificate {obstacle.words}, so this will be a new inspection."
    } else if archive.find(id) is some(certificate) and archive.name_on(id) is some(name) {
      "Round {certificate.round_count() + 1} of the certificate for {shown_name(name)}"
    }
  </p>
}

view Graduation(filings: List<Filing>) {
  <h2>"Training complete"</h2>
  <p>"You filed {count_right(filings)} of {filings.size} correctly. From here on, you’re timed."</p>
  <div class="actions">
    <button class="primary" autofocus on.click={office.begin_inspection()}>
      "Begin inspection"
    </button>
    <button on.click={office.begin_training()}>"Train again"</button>
  </div>
}

fn resign(answers: Int) {
  detail = "Your {answers.with_noun("answer", "answers")} will be shredded."
  if office.is_training
      or answers == 0
      or await dialog.confirm(
        "Leave your desk?",
        detail: detail,
        accept: "Shred and leave",
        decline: "Stay",
      ) {
    office.leave()
  }
}
