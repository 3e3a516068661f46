// Sets out a sheet or an amendment for the page, with its prices and everyone's names.
import time { Date }
import ../share/price { Price }
import ../share/priced_work { PricedLine, PricedWork, Signature, Stage }
import ./book { Book }
import ./ledger { PaidDay, paid_amendments }
import ./sheet { Amendment, Decided, Line, Recount, Sheet }
import ./state { Directory }

// That day's sheet, without its amendments.
pub fn sheet_on(book: Book, directory: Directory, date: Date) -> PricedWork? {
  claim match book.sheets.get(date) {
    some(sheet) => result is some(shown)
      and shown.date == date
      and shown.stage == stage_of(sheet)
      and shown.days == 1
      and shows_sheet(shown, sheet, book.sheet_prices(date))
    none => result is none
  }

  saved = try book.sheets.get(date)
  prices = book.sheet_prices(date)
  var lines = List<PricedLine>()
  for i, Line { model_id, units } in saved.lines {
    lines.push(PricedLine {
      model_id,
      model: directory.model(model_id).name,
      units,
      price: prices.get(i),
    })
  }

  PricedWork {
    date,
    kind: :sheet(saved.note),
    stage: stage_of(saved),
    lines,
    units: saved.lines.sum(line => line.units),
    pay: prices.sum(price => price.pay()),
    extra: prices.sum(price => price.extra()),
    returned_for: saved.last_return?.reason,
    decision: decision_on(directory, saved),
  }
}

// The sheet or the amendment that's waiting on that day.
pub fn waiting_on(book: Book, directory: Directory, date: Date) -> PricedWork? {
  claim if result is some(shown) {
    book.sheets.get(date) is some(it) and shows_waiting(shown, it, book.waiting_prices(date))
  }

  saved = try book.sheets.get(date)
  if saved.status is :waiting { return sheet_on(book, directory, date) }
  undecided_amendment(directory, date, try saved.waiting_amendment, book.waiting_prices(date))
}

pub fn undecided_amendment(
  directory: Directory,
  date: Date,
  amendment: Amendment,
  prices: [Price],
) -> PricedWork {
  claim shows_amendment(result, amendment, prices) and result.stage is :waiting

  var lines = List<PricedLine>()
  for i, Recount { model_id, was, units } in amendment.lines {
    model = directory.model(model_id).name
    lines.push(PricedLine { model_id, model, was, units, price: prices.get(i) })
  }

  PricedWork {
    date,
    kind: :amendment(amendment.reason, directory.signature(amendment.by, amendment.at)),
    stage: :waiting,
    lines,
    days: Int(amendment.lines.any(it => it.units > 0)) - Int(amendment.lines.any(it => it.was > 0)),
    units: amendment.lines.sum(line => line.units - line.was),
    pay: prices.sum(price => price.pay()),
    extra: prices.sum(price => price.extra()),
    returned_for: none,
    decision: none,
  }
}

pub fn decided_amendment(directory: Directory, date: Date, decided: Decided) -> PricedWork {
  claim is_settled(result)
    and paid_days([result]) == paid_amendments(date, [decided], decided.month(date))

  match decided.outcome {
    :accepted(it) => PricedWork {
      ..undecided_amendment(directory, date, decided.amendment, it.prices),
      stage: :accepted,
      decision: directory.signature(it.by, it.at),
    }
    :returned(it, _) => PricedWork {
      ..undecided_amendment(directory, date, decided.amendment, []),
      stage: :returned,
      returned_for: it.reason,
      decision: directory.signature(it.by, it.at),
    }
  }
}

pub fn stage_of(saved: Sheet) -> Stage {
  match saved.status {
    :waiting => :waiting
    :returned => :returned
    :accepted(_) => :accepted
  }
}

fn decision_on(directory: Directory, saved: Sheet) -> Signature? {
  match saved.status {
    :waiting => none
    :returned => saved.last_return.map(it => directory.signature(it.by, it.at))
    :accepted(it) => directory.signature(it.by, it.at)
  }
}

// ## What the claims mean by showing

// Whether this is a sheet, and has what its worker wrote.
pub spec fn has_entries_of(shown: PricedWork, sheet: Sheet) -> Bool {
  shown.kind is :sheet(note)
    and note == sheet.note
    and shown.units == sheet.lines.sum(line => line.units)
    and shown.lines.size == sheet.lines.size
    and every i, line in sheet.lines {
      shown.lines[i].model_id == line.model_id and shown.lines[i].units == line.units
    }
}

// Whether this is an amendment, and has what its author wrote.
pub spec fn has_recounts_of(shown: PricedWork, amendment: Amendment) -> Bool {
  shown.kind is :amendment(reason, _)
    and reason == amendment.reason
    and shown.lines.size == amendment.lines.size
    and every i, line in amendment.lines {
      shown.lines[i].model_id == line.model_id
        and shown.lines[i].was == line.was
        and shown.lines[i].units == line.units
    }
}

spec fn has_prices(shown: PricedWork, prices: [Price]) -> Bool {
  (every i, line in shown.lines { line.price == prices.get(i) })
    and shown.pay.units == prices.sum(price => price.fen())
}

pub spec fn shows_sheet(shown: PricedWork, sheet: Sheet, prices: [Price]) -> Bool {
  has_entries_of(shown, sheet) and has_prices(shown, prices)
}

pub spec fn shows_amendment(shown: PricedWork, amendment: Amendment, prices: [Price]) -> Bool {
  has_recounts_of(shown, amendment) and has_prices(shown, prices)
}

pub spec fn shows_waiting(shown: PricedWork, saved: Sheet, prices: [Price]) -> Bool {
  if saved.status is :waiting { return shows_sheet(shown, saved, prices) }
  saved.waiting_amendment is some(it) and shows_amendment(shown, it, prices)
}

// A returned sheet may be handed in again, but a returned amendment can't be.
pub spec fn is_settled(shown: PricedWork) -> Bool {
  shown.stage is :accepted or (shown.stage is :returned and shown.is_amendment())
}

pub spec fn paid_days(work: [PricedWork]) -> [PaidDay] {
  work.filter(it => it.stage is :accepted).map(it => PaidDay {
    date: it.date,
    is_amendment: it.is_amendment(),
    days: it.days,
    units: it.units,
    fen: it.pay.units,
  })
}
