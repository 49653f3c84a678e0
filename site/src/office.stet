// Where the inspector is, and the clock that moves a session along.
import router
import ./archive
import ./rules/certificates { Certificate }
import ./rules/deck
import ./rules/lessons { course }
import ./rules/overtime { Obstacle }
import ./rules/saved_rounds { SavedRound }
import ./rules/session { Session }
import ./rules/signs { Side, Trial }
import ./sounds

// The rule shows for the same time before every sign, whether or not it has changed.
const briefing_time = 450ms
const stamping_time = 450ms
const scolding_time = 1800ms
const teaching_time = 3s

pub type Purpose = training | inspection | overtime(certificate_id: Text)

// A sitting and what it's for. `kept` is its round as it was saved, while the last stamp is still
// up.
pub data Duty { sitting: Session, purpose: Purpose, kept: archive.Kept? = none }

// `turned_away` is why the inspection on show isn't the overtime that it began as.
pub type Screen = lobby | desk(Duty) | report(certificate: Certificate, turned_away: Obstacle?)

pub var screen = Screen.lobby

pub live sitting: Session? = if @screen is :desk(duty) { duty.sitting } else { none }
pub live purpose: Purpose? = if @screen is :desk(duty) { duty.purpose } else { none }
pub live is_training = @purpose is some(:training)
live phase = @sitting?.phase
live stamped = @sitting?.stamped()
live is_under_way = @sitting is some(current) and 0 < current.filings.size < current.trials.size

pub fn begin_training() { sit(course.map(lesson => lesson.trial), :training) }

pub fn begin_inspection() { sit(fresh_deal(), :inspection) }

pub fn begin_overtime(id: Str) { sit(fresh_deal(), :overtime(id)) }

fn fresh_deal() -> List<Trial> { deck.deal(Random.below(1 << 32)) }

fn sit(take trials: List<Trial>, take chosen: Purpose) {
  @screen = :desk(Duty { sitting: Session(trials), purpose: chosen })
}

pub fn leave() { @screen = :lobby }

pub fn open(certificate: Certificate) { @screen = :report(certificate, none) }

pub fn resume() {
  if edit @screen is :desk(duty) { duty.sitting.resume() }
}

pub fn pause() {
  if edit @screen is :desk(duty) { duty.sitting.pause() }
}

// The time is the event's own, so a busy page adds nothing to it.
pub fn file(tray: Side, time_stamp: F64) {
  pressed_ms = whole_ms(time_stamp)
  if edit @screen is :desk(duty) {
    if duty.sitting.stamped() is none {
      duty.answer(tray, pressed_ms)
    } else {
      duty.refile(tray, pressed_ms)
    }
  }
}

fn Duty.answer(edit self, tray: Side, pressed_ms: Int) {
  filing = @sitting.file(tray, pressed_ms) else return
  sounds.stamp(filing.is_right())

  // A round is kept before its last stamp is over, since the page may be gone by then.
  if @purpose is :training or @sitting.filings.size < @sitting.trials.size { return }
  overtime_on: Text? = if @purpose is :overtime(id) { id } else { none }
  @kept =
    archive.keep(SavedRound { finished_at: Clock.now(), filings: @sitting.filings }, overtime_on)
}

fn Duty.refile(edit self, tray: Side, pressed_ms: Int) {
  filing = @sitting.refile(tray, pressed_ms) else return
  sounds.stamp(filing.is_right())

  // If this was the last sign, its round has been saved already.
  if edit @kept is some(kept) {
    archive.amend(kept.round_id, @sitting.filings)

    // The report opens from this copy, since another tab may have shredded the saved one.
    kept.certificate.amend_last_round(@sitting.filings)
  }
}

task keep_pace {
  restart on @phase, @stamped

  if @phase == :briefing {
    await sleep(briefing_time)

    // The sign is timed from the frame that draws it.
    frame_time = await Window.next_frame()
    show_sign(whole_ms(frame_time))
  } else if @stamped is some(filing) {
    await sleep(time_to_dwell(filing.is_right()))
    move_on()
  }
}

fn time_to_dwell(is_right: Bool) -> Duration {
  if is_right { stamping_time } else if @is_training { teaching_time } else { scolding_time }
}

fn show_sign(now_ms: Int) {
  if edit @screen is :desk(duty) { duty.sitting.show(now_ms) }
}

// What follows a stamp is more of the sitting, or else the report on a round that has been kept.
fn move_on() {
  if @screen is :desk(duty) and duty.kept is some(kept) {
    @screen = :report(kept.certificate, kept.obstacle)
  } else if edit @screen is :desk(duty) {
    duty.sitting.move_on()
  }
}

live filed_report: Certificate? = if @screen is :report(shown, _) {
  archive.find(shown.id)
} else {
  none
}

// A report takes in another tab's rounds, and stays as it last was if it's shredded.
task follow_report {
  restart on @filed_report

  if @filed_report is some(certificate) and edit @screen is :report(shown, _) {
    shown = certificate
  }
}

task pause_when_away {
  loop {
    await Window.wait_for(["blur", "visibilitychange"])
    pause()
  }
}

task guard_answers {
  run while @is_under_way and not @is_training

  await router.ask_before_leaving("Leave your desk? Your answers will be shredded.")
}

fn whole_ms(time_stamp: F64) -> Int {
  time_stamp.round().to_int() else panic("the browser's clock is a finite number")
}
