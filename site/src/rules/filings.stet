// An answer that the inspector gave, and whether its time may be used.
import json { Json }
import ./rota { Transition }
import ./signs { Side, Trial }

// Nobody sees a sign and chooses a tray faster than this, so a quicker answer is a guess.
pub const quickest_ms = 150

// A slower answer than this measures a distraction, and not the sign.
pub const slowest_ms = 4000

// `tray` and `ms` are the first press's. If that was wrong and a second put it right, `refiled_ms`
// is the time from the sign's appearance to the second.
pub data Filing {
  trial: Trial,
  transition: Transition,
  tray: Side,
  ms: Int,
  refiled_ms: Int? = none,
}

pub Filing is Json

pub table Standing | label: Str {
  valid            | "Valid"
  wrong            | "Wrong tray"
  refiled          | "Refiled"
  warm_up          | "Warm-up"
  hasty            | "Too hasty"
  slow             | "Too slow"
}

pub fn Filing.is_refiled(self) -> Bool { @refiled_ms is not none }

pub fn Filing.final_tray(self) -> Side {
  if @is_refiled() { @trial.answer() } else { @tray }
}

pub fn Filing.final_ms(self) -> Int { @refiled_ms else @ms }

// Whether the sign ended up in its tray, at the first press or the second.
pub fn Filing.is_right(self) -> Bool {
  claim result == (@tray == @trial.answer() or @refiled_ms is not none)

  @trial.accepts(@final_tray())
}

pub fn count_right(filings: [Filing]) -> Int { filings.count(filing => filing.is_right()) }

pub fn Filing.standing(self) -> Standing {
  if not @is_right() { return :wrong }

  // Its time measures a mistake and a scolding, and not the sign.
  if @is_refiled() { return :refiled }
  if @transition == :warm_up { return :warm_up }
  if @ms < quickest_ms { return :hasty }
  if @ms > slowest_ms { return :slow }
  :valid
}

pub fn Filing.is_valid(self) -> Bool {
  spec is_right_at_once = @tray == @trial.answer() and @refiled_ms is none
  claim result == (is_right_at_once and @transition != :warm_up and 150 <= @ms <= 4000)

  @standing() == :valid
}
