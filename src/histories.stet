// One worker's History on each model, gathered a sheet at a time.
import time { Date }
import ../share/price { Price }
import ./history { History, Work }
import ./ledger { accepted_work, is_line_price, with_any, work_on }
import ./sheet { Sheet }
import ./state { Directory }

pub type Histories { by_model: Map<Text, History> }

pub fn Histories.new() -> Histories { Histories { by_model: Map() } }

pub fn Histories.on(self, model_id: Str) -> History {
  claim result.days == @days_on(model_id)

  @by_model.get(model_id) else History()
}

// Takes in an accepted sheet, at the ladders that it was accepted at.
pub fn Histories.remember(edit self, date: Date, saved: Sheet, directory: Directory) {
  proved require saved.status is :accepted(_)
  claim @has_gained(old self, saved.lines.size, date, saved, directory)

  :accepted(acceptance) = saved.status else never
  proof sheet.models_differ(saved.lines)
  for i, line in saved.lines {
    invariant @has_gained(old self, i, date, saved, directory)

    work = Work { date, units: line.units, ladder: acceptance.prices[i].ladder }
    prove accepted_work(date, saved, line.model_id) == work
    @by_model.get_or_insert(line.model_id, History()).remember(work)
  }
}

// Takes in a waiting sheet, and returns the price of each line.
pub fn Histories.add(edit self, date: Date, saved: Sheet, directory: Directory) -> List<Price> {
  proved require saved.status is :waiting
  claim @has_gained(old self, saved.lines.size, date, saved, directory)
  claim result.size == saved.lines.size and (old self).are_prices(result, date, saved, directory)

  var prices = List<Price>()
  proof sheet.models_differ(saved.lines)
  for i, line in saved.lines {
    invariant @has_gained(old self, i, date, saved, directory)
    invariant prices.size == i and (old self).are_prices(prices, date, saved, directory)

    edit days = @by_model.get_or_insert(line.model_id, History())
    ladder = days.ladder_for(date, directory.model(line.model_id).ladder)
    work = Work { date, units: line.units, ladder }
    prove work_on(date, saved, line.model_id, days.days, directory) == work
    prices.push(days.add(work))
  }

  prices
}

pub spec fn Histories.days_on(self, model_id: Str) -> [Work] {
  if @by_model.get(model_id) is some(history) { history.days } else { [] }
}

// Whether these are `was`, with the work from the sheet's first `count` lines and nothing else.
pub spec fn Histories.has_gained(
  self,
  was: Histories,
  count: Int,
  date: Date,
  saved: Sheet,
  directory: Directory,
) -> Bool {
  0 <= count <= saved.lines.size and every model_id: Text {
    @days_on(model_id)
      == if saved.lines[..count].any(line => line.model_id == model_id) {
        with_any(
          was.days_on(model_id),
          work_on(date, saved, model_id, was.days_on(model_id), directory),
        )
      } else {
        was.days_on(model_id)
      }
  }
}

// Whether each of these is the price of the sheet's line in the same position.
pub spec fn Histories.are_prices(
  self,
  prices: [Price],
  date: Date,
  saved: Sheet,
  directory: Directory,
) -> Bool {
  every i, price in prices {
    saved.lines.get(i) is some(line)
      and is_line_price(price, date, line, @days_on(line.model_id), directory)
  }
}
