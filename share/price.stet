// What one day's units of one model pay, with all that it takes to explain the figure.
import time
import ./ladder { Ladder, Part, Yuan, pay_of }

// A late sheet or an amendment moves the units of later days along the ladder. Those days stay as
// they were accepted, and it carries the difference.
pub data Correction { date: time.Date, amount: Yuan }

pub fn total_of(corrections: [Correction]) -> Yuan {
  claim result.units == fen_in(corrections)

  corrections.sum(correction => correction.amount)
}

// The same sum for claims, where it can't overflow.
pub spec fn fen_in(corrections: [Correction]) -> Int {
  corrections.sum(correction => correction.amount.units)
}

pub data Price {
  ladder: Ladder,
  days_away: Int?,  // This is there if the day ended a long break, and so began a step back.
  parts: List<Part>,
  corrections: List<Correction>,
  replaced: List<Part> = [],  // An amendment takes off what the day's old count earned.
}

pub fn Price.units(self) -> Int { @parts.sum(part => part.units) }

pub fn Price.pay(self) -> Yuan {
  claim result.units == @fen()

  pay_of(@parts) - pay_of(@replaced) + total_of(@corrections)
}

pub spec fn Price.fen(self) -> Int {
  @parts.sum(part => part.rate.units * part.units)
    - @replaced.sum(part => part.rate.units * part.units)
    + fen_in(@corrections)
}

// How much of the pay is help with learning.
pub fn Price.extra(self) -> Yuan {
  @pay() - @ladder.standard_rate * (@units() - @replaced.sum(part => part.units))
}
