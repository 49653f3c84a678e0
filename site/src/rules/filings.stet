// An answer that the inspector gave, and whether its time may be used.
import json { Json }
import ./rota { Transition }
import ./signs { Side, Trial }

// Nobody sees a sign and chooses a tray faster than this, so a quicker answer is a guess.
pub const quickest_ms = 150

// A slower answer than this measures a distraction, and not the sign.
pub const slowest_ms = 4000

pub data Filing { trial: Trial, transition: Transition, tray: Side, ms: Int }
pub Filing is Json

pub table Standing | label: Str {
  valid            | "Valid"
  wrong            | "Wrong tray"
  warm_up          | "Warm-up"
  hasty            | "Too hasty"
  slow             | "Too slow"
}

pub fn Filing.is_right(self) -> Bool { @trial.accepts(@tray) }

pub fn count_right(filings: [Filing]) -> Int { filings.count(filing => filing.is_right()) }

pub fn Filing.standing(self) -> Standing {
  if not @is_right() { return :wrong }
  if @transition == :warm_up { return :warm_up }
  if @ms < quickest_ms { return :hasty }
  if @ms > slowest_ms { return :slow }
  :valid
}

pub fn Filing.is_valid(self) -> Bool {
  claim result == (@tray == @trial.answer() and @transition != :warm_up and 150 <= @ms <= 4000)

  @standing() == :valid
}
