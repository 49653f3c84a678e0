// A sitting at the desk, from its first sign to its last. The caller says what time it is.
import ./deck { shift_size }
import ./filings { Filing }
import ./rota
import ./signs { Rule, Side, Trial }

pub type Phase =
  | resting   // A shift is about to start.
  | briefing  // The rule is on display, and the sign is still to come.
  | showing(since_ms: Int)
  | stamping(since_ms: Int)  // The answer is in, and the inspector is being told how it went.
  | paused
  | finished

pub type Session {
  pub readonly trials: List<Trial>,
  pub readonly filings: List<Filing> = [],
  pub readonly phase: Phase = :resting,
  previous_rule: Rule? = none,

  // The positions of the signs that a break or a pause has held up.
  held_up: ProofOnly<List<Int>> = proof_only([0]),
}
  claim match @phase {
    :finished => @filings.size == @trials.size > 0
    :stamping(_) => 0 < @filings.size <= @trials.size
    else => @filings.size < @trials.size
  }
  // No sign is skipped or filed twice, and each is judged by the rule that it was dealt with.
  claim every at, filing in @filings { filing.trial == @trials[at] }
  // No sign is answered before it's shown.
  claim every filing in @filings { filing.ms >= 0 }
  // Only a mistake is refiled, and not before it's made.
  claim every filing in @filings {
    if filing.refiled_ms is some(ms) { filing.tray != filing.trial.answer() and ms >= filing.ms }
  }
  // A sign that was held up is a warm-up. Any other is compared with the sign just before it.
  claim every at, filing in @filings {
    match filing.transition {
      :warm_up => @held_up.has(at)
      :same_rule => not @held_up.has(at) and at > 0 and @trials[at - 1].rule == @trials[at].rule
      :new_rule => not @held_up.has(at) and at > 0 and @trials[at - 1].rule != @trials[at].rule
    }
  }
  // So nobody gains a valid answer by thinking a sign over during a pause.
  claim every at, filing in @filings {
    if @held_up.has(at) { not filing.is_valid() }
  }
  // Each shift opens with a warm-up.
  claim every at, filing in @filings {
    if at % 25 == 0 { filing.transition == :warm_up }
  }
  // These two carry the claims above from each sign to the next.
  claim every at in @held_up { at <= @filings.size }
  claim @is_next_sign_prepared()
  // A sign is held up just when the session stops at it, and nothing undoes that.
  claim every method {
    every at: Int {
      @held_up.has(at)
        == (old @held_up.has(at) or (@phase is :resting | :paused and at == @filings.size))
    }
  }
  // A sign that has been seen stays up, on the same clock, until it's answered or held up.
  claim every method {
    if old @phase is :showing(_) and @filings.size == old @filings.size {
      @phase == old @phase or @held_up.has(@filings.size)
    }
  }
  // The deal never changes, and nor does an answer that has been given, except that a sign can be
  // refiled while its "Misfiled" stamp is up. Even then, the first press stays on record.
  claim every method { @trials == old @trials }
  claim every method {
    every at, filing in old @filings {
      is_open = old @phase is :stamping(_) and at == old @filings.size - 1 and not filing.is_right()
      @filings.get(at) is some(now)
        and (now == filing or (is_open and now == Filing { ..filing, refiled_ms: now.refiled_ms }))
    }
  }

// What has to be so of the next sign, for its answer to get the right transition.
spec fn Session.is_next_sign_prepared(self) -> Bool {
  next = @filings.size
  knows_last_rule = @previous_rule == @filings.last()?.trial.rule
  match @phase {
    :resting | :paused => @held_up.has(next)
    :briefing | :showing(_) if @held_up.has(next) => @previous_rule is none
    :briefing | :showing(_) => knows_last_rule and next % 25 != 0
    :stamping(_) => knows_last_rule and not @held_up.has(next)
    :finished => true
  }
}

pub fn Session.new(take trials: List<Trial>) -> Session {
  require not trials.is_empty()
  claim result.trials == trials and result.filings.is_empty() and result.phase == :resting
  claim result.held_up == [0]

  Session { trials }
}

// The rule and the sign that are on display, or that will be next.
pub fn Session.trial(self) -> Trial { @trials[@position()] }

pub fn Session.position(self) -> Int {
  claim 0 <= result < @trials.size

  if @phase is :stamping(_) | :finished { @filings.size - 1 } else { @filings.size }
}

pub fn Session.shift(self) -> Int { @position() / shift_size + 1 }

pub fn Session.shift_count(self) -> Int { @trials.size.ceil_div(shift_size) }

pub fn Session.is_running(self) -> Bool { @phase is :briefing | :showing(_) | :stamping(_) }

// The answer that the inspector is being told about.
pub fn Session.stamped(self) -> Filing? {
  if @phase is :stamping(_) { @filings.last() } else { none }
}

// How many answers in a row have been right.
pub fn Session.streak(self) -> Int {
  last_wrong = @filings.find_last_where(filing => not filing.is_right()) else return @filings.size
  @filings.size - last_wrong - 1
}

pub fn Session.resume(edit self) {
  claim @phase == if old @phase is :resting | :paused { Phase.briefing } else { old @phase }
  claim @filings == old @filings

  if @phase is not :resting | :paused { return }
  @previous_rule = none
  @phase = :briefing
}

pub fn Session.show(edit self, now_ms: Int) {
  claim @phase == if old @phase is :briefing { Phase.showing(now_ms) } else { old @phase }
  claim @filings == old @filings

  // A sign comes under the rule that was announced for it.
  claim @trial() == old @trial()

  if @phase is :briefing { @phase = :showing(now_ms) }
}

// An answer only counts if it was given while its sign was showing. On a busy page, a press from
// before the sign can arrive after it.
pub fn Session.file(edit self, tray: Side, pressed_ms: Int) -> Filing? {
  claim (result is not none) == (old @phase is :showing(shown_ms) and shown_ms <= pressed_ms)
  claim match result {
    some(filing) =>
      @filings == old @filings + [filing] and filing.trial == old @trial() and filing.tray == tray
    none => identical(self, old self)
  }

  // Its stamp is shown on the same sign, under the same rule.
  claim @trial() == old @trial()

  // It's timed from the moment that its sign was shown.
  claim if old @phase is :showing(shown_ms) and result is some(filing) {
    filing.ms == pressed_ms - shown_ms
      and filing.refiled_ms is none
      and @phase == :stamping(shown_ms)
  }

  :showing(since_ms) = @phase else return none
  if pressed_ms < since_ms { return none }
  trial = @trial()
  transition = rota.transition(@previous_rule, trial.rule)
  filing = Filing { trial, transition, tray, ms: pressed_ms - since_ms }
  @filings.push(filing)
  @previous_rule = trial.rule
  @phase = :stamping(since_ms)
  filing
}

// Puts a misfiled sign right, while its stamp is up.
pub fn Session.refile(edit self, tray: Side, pressed_ms: Int) -> Filing? {
  claim (result is not none)
    == (old @phase is :stamping(shown_ms)
      and old @filings.last() is some(first)
      and not first.is_right()
      and tray == first.trial.answer()
      and pressed_ms >= shown_ms + first.ms)
  claim if result is none { identical(self, old self) }

  // It too is timed from the moment that its sign was shown.
  claim if old @phase is :stamping(shown_ms) and result is some(filing) {
    @filings.last() == filing
      and filing.is_right()
      and filing.refiled_ms is some(ms)
      and ms == pressed_ms - shown_ms
  }

  // The press answers no other sign, and no sign is counted twice.
  claim @filings.size == old @filings.size and @phase == old @phase

  // Nobody gains or loses a valid answer by it.
  claim @filings.filter(filing => filing.is_valid())
    == old @filings.filter(filing => filing.is_valid())

  :stamping(since_ms) = @phase else return none
  edit filing = @filings[@filings.size - 1]
  if filing.is_right() or tray == filing.tray or pressed_ms - since_ms < filing.ms { return none }
  filing.refiled_ms = pressed_ms - since_ms
  filing
}

pub fn Session.move_on(edit self) {
  claim if old @phase is not :stamping(_) { identical(self, old self) }
  claim @filings == old @filings

  // The only breaks are those between shifts.
  claim if old @phase is :stamping(_) {
    match @phase {
      :finished => @filings.size == @trials.size
      :resting => @filings.size % 25 == 0
      :briefing => @filings.size % 25 != 0
      else => false
    }
  }

  if @phase is not :stamping(_) { return }
  @phase = @after_stamping()
  if @phase is :resting { @held_up = proof_only(@held_up + [@filings.size]) }
}

// A pause after a shift's last answer does nothing, since a break is coming anyway.
pub fn Session.pause(edit self) {
  spec is_shift_over = old @phase is :stamping(_)
    and (old @filings.size % 25 == 0 or old @filings.size == old @trials.size)
  claim @phase
    == if is_shift_over or old @phase is :resting | :finished { old @phase } else { Phase.paused }
  claim @filings == old @filings

  if @phase is :stamping(_) and @after_stamping() is not :briefing { return }
  if not @is_running() { return }
  @phase = :paused
  @held_up = proof_only(@held_up + [@filings.size])
}

fn Session.after_stamping(self) -> Phase {
  if @filings.size == @trials.size { return :finished }
  if @filings.size % shift_size == 0 { :resting } else { :briefing }
}
