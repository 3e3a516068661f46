// One worker's sheets, each with its price. Nothing here is saved: it's worked out from the sheets.
import time { Date, YearMonth }
import ../share/ladder { Yuan }
import ../share/price { Price }
import ./history { History, Work }
import ./sheet { Line, Sheet }
import ./state { Directory }

pub type Stage = waiting | returned | accepted

// A returned sheet's lines have no price.
pub data PricedLine { key model_id: Text, model: Text, units: Int, price: Price? }

pub data Decision { by: Text, at: Moment }

// A sheet as the page shows it. A waiting one's prices are estimates.
pub data PricedSheet {
  key date: Date,
  stage: Stage,
  lines: List<PricedLine>,
  units: Int,
  pay: Yuan,
  extra: Yuan,
  note: Text,
  returned_for: Text?,
  decision: Decision?,
}

pub type Book {
  sheets: Map<Date, Sheet>,
  estimates: Map<Date, List<Price>> = Map(),
  histories: Map<Text, History> = Map(),  // by model
}

// Each waiting sheet is priced as it will be if they're accepted oldest first at today's rates.
pub fn Book.new(directory: Directory, take sheets: Map<Date, Sheet>) -> Book {
  var histories = Map<Text, History>(), estimates = Map<Date, List<Price>>()
  for date, saved in sheets {
    :accepted(acceptance) = saved.status else continue
    for i, line in saved.lines {
      work = Work { date, units: line.units, ladder: acceptance.prices[i].ladder }
      histories.get_or_insert(line.model_id, History()).remember(work)
    }
  }

  for date in waiting_in(sheets) {
    for line in sheets[date].lines {
      work = Work { date, units: line.units, ladder: directory.model(line.model_id).ladder }
      price = histories.get_or_insert(line.model_id, History()).add(work)
      estimates.get_or_insert(date, []).push(price)
    }
  }

  Book { sheets, estimates, histories }
}

fn waiting_in(sheets: Map<Date, Sheet>) -> List<Date> {
  sheets.filter((_, saved) => saved.status is :waiting).keys().sorted()
}

// Oldest first.
pub fn Book.waiting_dates(self) -> List<Date> { waiting_in(@sheets) }

// The accepted and waiting days on one model.
pub fn Book.history(self, model_id: Str) -> History { @histories.get(model_id) else History() }

// One for each line of that day's sheet, unless it has been returned.
pub fn Book.prices(self, date: Date) -> List<Price> {
  if @sheets.get(date)?.status is some(:accepted(acceptance)) { return acceptance.prices }
  @estimates.get(date) else []
}

pub fn Book.priced(self, directory: Directory, date: Date) -> PricedSheet? {
  saved = try @sheets.get(date)
  prices = @prices(date)
  var lines = List<PricedLine>()
  for i, Line { model_id, units } in saved.lines {
    lines.push(PricedLine {
      model_id,
      model: directory.model(model_id).name,
      units,
      price: prices.get(i),
    })
  }

  PricedSheet {
    date,
    stage: stage_of(saved),
    lines,
    units: saved.lines.sum(line => line.units),
    pay: prices.sum(price => price.pay()),
    extra: prices.sum(price => price.extra()),
    note: saved.note,
    returned_for: saved.last_return?.reason,
    decision: decision_on(directory, saved),
  }
}

pub fn Book.month(self, directory: Directory, month: YearMonth) -> List<PricedSheet> {
  month.first_day().through(month.last_day()).filter_map(date => @priced(directory, date))
}

pub fn stage_of(saved: Sheet) -> Stage {
  match saved.status {
    :waiting => :waiting
    :returned => :returned
    :accepted(_) => :accepted
  }
}

fn decision_on(directory: Directory, saved: Sheet) -> Decision? {
  match saved.status {
    :waiting => none
    :returned => saved.last_return.map(it => Decision { by: directory.name_of(it.by), at: it.at })
    :accepted(it) => Decision { by: directory.name_of(it.by), at: it.at }
  }
}
