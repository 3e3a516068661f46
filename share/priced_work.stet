// A sheet or an amendment as the page shows it. "Work" is the word for one that may be either.
import time { Date }
import ./ladder { Yuan }
import ./price { Price }

// Who wrote or decided something, and when.
pub data Signature { by: Text, at: Moment }

pub type Kind = sheet(note: Text) | amendment(reason: Text, written: Signature)

pub type Stage = waiting | returned | accepted

// A returned line has no price. `was` is the count that an amendment replaces.
pub data PricedLine { key model_id: Text, model: Text, was: Int = 0, units: Int, price: Price? }

// While it's waiting, its prices are estimates. An amendment's days, units, pay and extra are the
// differences that it makes.
pub data PricedWork {
  key date: Date,
  kind: Kind,
  stage: Stage,
  lines: List<PricedLine>,
  days: Int = 1,
  units: Int,
  pay: Yuan,
  extra: Yuan,
  returned_for: Text?,
  decision: Signature?,  // who accepted or returned it
}

pub fn PricedWork.is_amendment(self) -> Bool { @kind is :amendment(_, _) }
