// The session that is under way, and the clock that moves it along.
import ./rules/deck
import ./rules/lessons { course }
import ./rules/session { Session }
import ./rules/signs { Side }

// The rule shows for the same time before every sign, whether or not it has changed.
const briefing_time = 450ms
const stamping_time = 450ms
const scolding_time = 1800ms
const teaching_time = 3s

pub var sitting: Session? = none
pub var is_training = false

live phase = @sitting?.phase

pub fn begin_inspection() {
  @sitting = Session(deck.deal(Random.below(1 << 32)))
  @is_training = false
}

pub fn begin_training() {
  @sitting = Session(course.map(lesson => lesson.trial))
  @is_training = true
}

pub fn leave() { @sitting = none }

pub fn resume() {
  if edit @sitting is some(current) { current.resume() }
}

pub fn pause() {
  if edit @sitting is some(current) { current.pause() }
}

// The time is the event's own, so a busy page adds nothing to it.
pub fn file(tray: Side, time_stamp: F64) {
  if edit @sitting is some(current) { _ = current.file(tray, whole_ms(time_stamp)) }
}

task keep_pace {
  restart on @phase

  if @phase == :briefing {
    await sleep(briefing_time)

    // The sign is timed from the frame that draws it.
    frame_time = await Window.next_frame()
    if edit @sitting is some(current) { current.show(whole_ms(frame_time)) }
  } else if @sitting?.stamped() is some(filing) {
    await sleep(time_to_dwell(filing.is_right()))
    if edit @sitting is some(current) { current.move_on() }
  }
}

fn time_to_dwell(is_right: Bool) -> Duration {
  if is_right { stamping_time } else if @is_training { teaching_time } else { scolding_time }
}

task pause_when_away {
  loop {
    await Window.wait_for(["blur", "visibilitychange"])
    pause()
  }
}

fn whole_ms(time_stamp: F64) -> Int {
  time_stamp.round().to_int() else panic("the browser's clock is a finite number")
}
