// Sets out a sheet or an amendment for the page, with its prices and everyone's names.
import time { Date }
import ../share/ladder { Yuan }
import ../share/price { Price }
import ./book { Book }
import ./ledger { PaidDay, paid_amendments }
import ./sheet { Amendment, Decided, Line, Recount, Sheet }
import ./state { Directory }

pub type Stage = waiting | returned | accepted

// A returned line has no price. `was` is the count that an amendment replaces.
pub data PricedLine { key model_id: Text, model: Text, was: Int = 0, units: Int, price: Price? }

// Who wrote or decided something, and when.
pub data Signature { by: Text, at: Moment }

// A sheet or an amendment as the page shows it. A waiting one's prices are estimates. An
// amendment's days, units, pay and extra are the differences that it makes, and its note is its
// reason.
pub data PricedSheet {
  key date: Date,
  stage: Stage,
  lines: List<PricedLine>,
  days: Int = 1,
  units: Int,
  pay: Yuan,
  extra: Yuan,
  note: Text,
  returned_for: Text?,
  decision: Signature?,
  amended: Signature? = none,  // who wrote the amendment, and when
}

// That day's sheet, without its amendments.
pub fn sheet_on(book: Book, directory: Directory, date: Date) -> PricedSheet? {
  claim match book.sheets.get(date) {
    some(sheet) => result is some(shown)
      and shown.date == date
      and shown.stage == stage_of(sheet)
      and shown.days == 1
      and shown.amended is none
      and shown.shows(sheet, book.sheet_prices(date))
    none => result is none
  }

  saved = try book.sheets.get(date)
  prices = book.sheet_prices(date)
  var lines = List<PricedLine>()
  for i, Line { model_id, units } in saved.lines {
    lines.push(PricedLine {
      model_id,
      model: directory.model(model_id).name,
      units,
      price: prices.get(i),
    })
  }

  PricedSheet {
    date,
    stage: stage_of(saved),
    lines,
    units: saved.lines.sum(line => line.units),
    pay: prices.sum(price => price.pay()),
    extra: prices.sum(price => price.extra()),
    note: saved.note,
    returned_for: saved.last_return?.reason,
    decision: decision_on(directory, saved),
  }
}

// The sheet or the amendment that's waiting on that day.
pub fn waiting_on(book: Book, directory: Directory, date: Date) -> PricedSheet? {
  claim if result is some(shown) {
    book.sheets.get(date) is some(it) and shown.shows_waiting(it, book.waiting_prices(date))
  }

  saved = try book.sheets.get(date)
  if saved.status is :waiting { return sheet_on(book, directory, date) }
  undecided_amendment(directory, date, try saved.waiting_amendment, book.waiting_prices(date))
}

pub fn undecided_amendment(
  directory: Directory,
  date: Date,
  amendment: Amendment,
  prices: [Price],
) -> PricedSheet {
  claim result.shows_amendment(amendment, prices) and result.stage is :waiting

  var lines = List<PricedLine>()
  for i, Recount { model_id, was, units } in amendment.lines {
    model = directory.model(model_id).name
    lines.push(PricedLine { model_id, model, was, units, price: prices.get(i) })
  }

  PricedSheet {
    date,
    stage: :waiting,
    lines,
    days: Int(amendment.lines.any(it => it.units > 0)) - Int(amendment.lines.any(it => it.was > 0)),
    units: amendment.lines.sum(line => line.units - line.was),
    pay: prices.sum(price => price.pay()),
    extra: prices.sum(price => price.extra()),
    note: amendment.reason,
    returned_for: none,
    decision: none,
    amended: Signature { by: directory.name_of(amendment.by), at: amendment.at },
  }
}

pub fn decided_amendment(directory: Directory, date: Date, decided: Decided) -> PricedSheet {
  claim result.is_settled()
    and paid_days([result]) == paid_amendments(date, [decided], decided.month(date))

  match decided.outcome {
    :accepted(it) => PricedSheet {
      ..undecided_amendment(directory, date, decided.amendment, it.prices),
      stage: :accepted,
      decision: Signature { by: directory.name_of(it.by), at: it.at },
    }
    :returned(it, _) => PricedSheet {
      ..undecided_amendment(directory, date, decided.amendment, []),
      stage: :returned,
      returned_for: it.reason,
      decision: Signature { by: directory.name_of(it.by), at: it.at },
    }
  }
}

pub fn stage_of(saved: Sheet) -> Stage {
  match saved.status {
    :waiting => :waiting
    :returned => :returned
    :accepted(_) => :accepted
  }
}

fn decision_on(directory: Directory, saved: Sheet) -> Signature? {
  match saved.status {
    :waiting => none
    :returned => saved.last_return.map(it => Signature { by: directory.name_of(it.by), at: it.at })
    :accepted(it) => Signature { by: directory.name_of(it.by), at: it.at }
  }
}

// ## What the claims mean by showing

// Whether this has what the worker wrote.
pub spec fn PricedSheet.has_entries_of(self, sheet: Sheet) -> Bool {
  @note == sheet.note
    and @units == sheet.lines.sum(line => line.units)
    and @lines.size == sheet.lines.size
    and every i, line in sheet.lines {
      @lines[i].model_id == line.model_id and @lines[i].units == line.units
    }
}

pub spec fn PricedSheet.shows(self, sheet: Sheet, prices: [Price]) -> Bool {
  @has_entries_of(sheet)
    and (every i, line in @lines { line.price == prices.get(i) })
    and @pay.units == prices.sum(price => price.fen())
}

// Whether this has what an amendment's author wrote.
pub spec fn PricedSheet.has_recounts_of(self, amendment: Amendment) -> Bool {
  @note == amendment.reason
    and @lines.size == amendment.lines.size
    and every i, line in amendment.lines {
      @lines[i].model_id == line.model_id
        and @lines[i].was == line.was
        and @lines[i].units == line.units
    }
}

pub spec fn PricedSheet.shows_amendment(self, amendment: Amendment, prices: [Price]) -> Bool {
  @has_recounts_of(amendment)
    and (every i, line in @lines { line.price == prices.get(i) })
    and @pay.units == prices.sum(price => price.fen())
}

pub spec fn PricedSheet.shows_waiting(self, saved: Sheet, prices: [Price]) -> Bool {
  if saved.status is :waiting { return @amended is none and @shows(saved, prices) }
  @amended is not none and saved.waiting_amendment is some(it) and @shows_amendment(it, prices)
}

// A returned sheet may be handed in again, but a returned amendment can't be.
pub spec fn PricedSheet.is_settled(self) -> Bool {
  @stage is :accepted or (@stage is :returned and @amended is not none)
}

pub spec fn paid_days(sheets: [PricedSheet]) -> [PaidDay] {
  sheets.filter(it => it.stage is :accepted).map(it => PaidDay {
    date: it.date,
    is_amendment: it.amended is not none,
    days: it.days,
    units: it.units,
    fen: it.pay.units,
  })
}
