// Where the inspector is, and the clock that moves a session along.
import router
import ./archive
import ./rules/careers { Inspection }
import ./rules/deck
import ./rules/lessons { course }
import ./rules/overtime { Entry, Obstacle }
import ./rules/session { Session }
import ./rules/signs { Side }
import ./sounds

// The rule shows for the same time before every sign, whether or not it has changed.
const briefing_time = 450ms
const stamping_time = 450ms
const scolding_time = 1800ms
const teaching_time = 3s

pub type Screen = lobby | desk(Session) | report(Entry)

pub var screen = Screen.lobby
pub var is_training = false

// The id of the certificate that the round at the desk is for.
pub var overtime_on: Text? = none

// Why the inspection on show isn't the overtime that it began as.
pub var turned_away: Obstacle? = none

// A finished round as it was saved, while its last stamp is still up.
var kept: archive.Kept? = none

pub live sitting: Session? = if @screen is :desk(current) { current } else { none }
live phase = @sitting?.phase
live stamped = @sitting?.stamped()
live is_under_way = @sitting is some(current) and 0 < current.filings.size < current.trials.size

pub fn begin_inspection() {
  @screen = :desk(Session(deck.deal(Random.below(1 << 32))))
  @is_training = false
  @overtime_on = none
}

pub fn begin_overtime(id: Str) {
  begin_inspection()
  @overtime_on = id
}

pub fn begin_training() {
  @screen = :desk(Session(course.map(lesson => lesson.trial)))
  @is_training = true
  @overtime_on = none
}

pub fn leave() { @screen = :lobby }

pub fn open(entry: Entry, obstacle: Obstacle? = none) {
  @screen = :report(entry)
  @turned_away = obstacle
}

pub fn resume() {
  if edit @screen is :desk(current) { current.resume() }
}

pub fn pause() {
  if edit @screen is :desk(current) { current.pause() }
}

// The time is the event's own, so a busy page adds nothing to it.
pub fn file(tray: Side, time_stamp: F64) {
  pressed_ms = whole_ms(time_stamp)
  filed = if edit @screen is :desk(current) {
    if current.stamped() is none {
      current.file(tray, pressed_ms)
    } else {
      current.refile(tray, pressed_ms)
    }
  } else {
    none
  }

  if filed is some(filing) { sounds.stamp(filing.is_right()) }
}

task keep_pace {
  restart on @phase, @stamped

  if @phase == :briefing {
    await sleep(briefing_time)

    // The sign is timed from the frame that draws it.
    frame_time = await Window.next_frame()
    if edit @screen is :desk(current) { current.show(whole_ms(frame_time)) }
  } else if @stamped is some(filing) {
    // An inspection is kept before its last stamp is over, since the page may be gone by then.
    if completed_inspection() is some(inspection) { keep(inspection) }
    await sleep(time_to_dwell(filing.is_right()))
    if edit @screen is :desk(current) { current.move_on() }
    if @kept.take() is some(round) { open(round.entry, obstacle: round.obstacle) }
  }
}

fn completed_inspection() -> Inspection? {
  current = try @sitting
  if @is_training or current.filings.size < current.trials.size { return none }
  Inspection { finished_at: Clock.now(), filings: current.filings }
}

fn keep(inspection: Inspection) {
  // A round comes here again if its last sign is refiled, and mustn't be saved as a second one.
  if edit @kept is some(round) {
    archive.amend(round.round_id, inspection.filings)

    // The report opens from this copy, since another tab may have shredded the saved one.
    round.entry.amend_last_round(inspection.filings)
    return
  }

  @kept = archive.keep(inspection, @overtime_on)
}

fn time_to_dwell(is_right: Bool) -> Duration {
  if is_right { stamping_time } else if @is_training { teaching_time } else { scolding_time }
}

live filed_report: Entry? = if @screen is :report(shown) { archive.find(shown.id) } else { none }

// A report takes in another tab's rounds, and stays as it last was if it's shredded.
task follow_report {
  restart on @filed_report

  if @filed_report is some(entry) { @screen = :report(entry) }
}

task pause_when_away {
  loop {
    await Window.wait_for(["blur", "visibilitychange"])
    pause()
  }
}

task guard_answers {
  run while @is_under_way and not @is_training

  await router.ask_before_leaving("Leave your desk? Your answers will be shredded.")
}

fn whole_ms(time_stamp: F64) -> Int {
  time_stamp.round().to_int() else panic("the browser's clock is a finite number")
}
