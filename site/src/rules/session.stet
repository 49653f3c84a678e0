// A sitting at the desk, from its first sign to its last. The caller says what time it is.
import ./deck { shift_size }
import ./filings { Filing }
import ./rota
import ./signs { Rule, Side, Trial }

pub type Phase =
  | resting   // A shift is about to start.
  | briefing  // The rule is on display, and the sign is still to come.
  | showing(since_ms: Int)
  | stamping  // The answer is in, and the inspector is being told how it went.
  | paused
  | finished

pub type Session {
  pub readonly trials: List<Trial>,
  pub readonly filings: List<Filing> = [],
  pub readonly phase: Phase = :resting,
  previous_rule: Rule? = none,
}
  claim match @phase {
    :finished => @filings.size == @trials.size > 0
    :stamping => 0 < @filings.size <= @trials.size
    else => @filings.size < @trials.size
  }
  // No sign is skipped or filed twice, and each is judged by the rule that it was dealt with.
  claim every at, filing in @filings { filing.trial == @trials[at] }

pub fn Session.new(take trials: List<Trial>) -> Session {
  require not trials.is_empty()

  Session { trials }
}

// The rule and the sign that are on display, or that will be next.
pub fn Session.trial(self) -> Trial { @trials[@position()] }

pub fn Session.position(self) -> Int {
  claim 0 <= result < @trials.size

  if @phase is :stamping | :finished { @filings.size - 1 } else { @filings.size }
}

pub fn Session.shift(self) -> Int { @position() / shift_size + 1 }

pub fn Session.shift_count(self) -> Int { @trials.size.ceil_div(shift_size) }

pub fn Session.is_running(self) -> Bool { @phase is :briefing | :showing(_) | :stamping }

// The answer that the inspector is being told about.
pub fn Session.stamped(self) -> Filing? {
  if @phase is :stamping { @filings.last() } else { none }
}

// How many answers in a row have been right.
pub fn Session.streak(self) -> Int {
  last_wrong = @filings.find_last_where(filing => not filing.is_right()) else return @filings.size
  @filings.size - last_wrong - 1
}

pub fn Session.resume(edit self) {
  if @phase is not :resting | :paused { return }
  @previous_rule = none
  @phase = :briefing
}

pub fn Session.show(edit self, now_ms: Int) {
  if @phase is :briefing { @phase = :showing(now_ms) }
}

// An answer only counts while its sign is showing.
pub fn Session.file(edit self, tray: Side, now_ms: Int) -> Filing? {
  claim (result is none) == (old @phase is not :showing(_))
  claim match result {
    some(filing) =>
      @filings == old @filings + [filing] and filing.trial == old @trial() and filing.tray == tray
    none => identical(self, old self)
  }

  :showing(since_ms) = @phase else return none
  trial = @trial()
  transition = rota.transition(@previous_rule, trial.rule)
  filing = Filing { trial, transition, tray, ms: now_ms - since_ms }
  @filings.push(filing)
  @previous_rule = trial.rule
  @phase = :stamping
  filing
}

pub fn Session.move_on(edit self) {
  if @phase is :stamping { @phase = @after_stamping() }
}

// A pause after a shift's last answer does nothing, since a break is coming anyway.
pub fn Session.pause(edit self) {
  if @phase is :stamping and @after_stamping() is not :briefing { return }
  if @is_running() { @phase = :paused }
}

fn Session.after_stamping(self) -> Phase {
  if @filings.size == @trials.size { return :finished }
  if @filings.size % shift_size == 0 { :resting } else { :briefing }
}
