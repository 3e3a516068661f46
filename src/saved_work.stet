// How claims read the saved sheets. None of this is built, and code has to go through access.stet.
part of state

pub spec fn sheet_in(row: Private<Sheet>) -> Sheet {
  row.read(private_rows.read_as(row.owner)) else never
}

pub spec fn State.sheet_on(self, worker_id: Str, date: Date) -> Sheet? {
  sheet_in(try @sheets.row((worker_id, date)))
}

pub spec fn State.rows_under(self, worker_id: Str) -> [SheetRow] {
  claim every (key, row) in result {
    key.0 == worker_id and identical(@sheets.row(key), some(row))
  }

  claim every date: Date {
    if @sheets.row((worker_id, date)) is some(row) { result.has(((worker_id, date), row)) }
  }

  claim every j in 0..result.size {
    every i in 0..j { result[i].0.1 < result[j].0.1 }
  }

  @sheets.entries().filter(row => row.0.0 == worker_id)
}

pub spec fn State.ledger_of(self, worker_id: Str) -> Ledger {
  opaque

  claim result.is_in_order() and identical(result.directory, @directory())
  claim every (date, saved) in result.sheets { identical(@sheet_on(worker_id, date), some(saved)) }
  claim every date: Date {
    if @sheet_on(worker_id, date) is some(saved) { result.sheets.has((date, saved)) }
  }

  sheets = @rows_under(worker_id).map((((_, date), row)) => (date, sheet_in(row)))
  Ledger { sheets, directory: @directory() }
}

// The worker's accepted days that this month pays.
pub spec fn State.paid_in(self, worker_id: Str, month: YearMonth) -> [PaidDay] {
  opaque
  @ledger_of(worker_id).paid_in(month)
}

pub spec fn State.paid_for(self, worker_id: Str, date: Date, month: YearMonth) -> [PaidDay] {
  saved = @sheet_on(worker_id, date) else return []
  ledger.paid_on(date, saved, month)
}

// What one row adds to the factory's accepted sheets, accepted amendments and accepted pay.
pub spec fn sheets_accepted(row: Private<Sheet>) -> Int {
  Int(sheet_in(row).status is :accepted(_))
}

pub spec fn amendments_accepted(row: Private<Sheet>) -> Int {
  if sheet_in(row).status is not :accepted(_) { return 0 }
  sheet_in(row).amendments.count(decided => decided.outcome is :accepted(_))
}

pub spec fn fen_accepted(row: Private<Sheet>) -> Int {
  :accepted(first) = sheet_in(row).status else return 0
  amended = sheet_in(row).amendments.sum(decided => match decided.outcome {
    :accepted(it) => it.prices.sum(price => price.fen())
    :returned(_, _) => 0
  })

  first.prices.sum(price => price.fen()) + amended
}
