// One worker's History on each model, gathered a sheet at a time.
import time { Date }
import ../share/price { Price }
import ./history { History, Work, with_recount, work_of }
import ./ledger { accepted_work, asked_for, is_line_price, with_any, work_on }
import ./sheet { Sheet }
import ./state { Directory }

pub type Histories { by_model: Map<Text, History> }

pub fn Histories.new() -> Histories { Histories { by_model: Map() } }

pub fn Histories.on(self, model_id: Str) -> History {
  claim result.days == @days_on(model_id)

  @by_model.get(model_id) else History()
}

// Takes in a day's accepted work as it now stands, at the ladders that it was accepted at.
pub fn Histories.remember(edit self, date: Date, saved: Sheet) {
  claim every id: Text {
    @days_on(id) == with_any((old self).days_on(id), accepted_work(date, saved, id))
  }

  model_ids = saved.model_ids()
  for at, model_id in model_ids {
    invariant every id: Text {
      @days_on(id) == with_any(
        (old self).days_on(id),
        if model_ids[..at].has(id) { accepted_work(date, saved, id) } else { none },
      )
    }

    counted = saved.counted(model_id) else continue
    work = work_of(date, counted.units, counted.ladder) else continue
    @by_model.get_or_insert(model_id, History()).remember(work)
  }
}

// Takes in a waiting sheet or amendment, and returns the price of each line.
pub fn Histories.add(edit self, date: Date, saved: Sheet, directory: Directory) -> List<Price> {
  claim @has_gained(old self, asked_for(saved).size, date, saved, directory)
  claim result.size == asked_for(saved).size
    and (old self).are_prices(result, date, saved, directory)

  var prices = List<Price>()
  for i, line in saved.waiting_lines() {
    invariant @has_gained(old self, i, date, saved, directory)
    invariant prices.size == i and (old self).are_prices(prices, date, saved, directory)

    edit days = @by_model.get_or_insert(line.model_id, History())
    ladder = saved.counted(line.model_id)?.ladder
      else days.ladder_for(date, directory.model(line.model_id).ladder)
    prove work_on(date, saved, line.model_id, days.days, directory)
      == work_of(date, line.units, ladder)
    prices.push(days.recount(date, line.units, ladder))
  }

  prices
}

pub spec fn Histories.days_on(self, model_id: Str) -> [Work] {
  if @by_model.get(model_id) is some(history) { history.days } else { [] }
}

// Whether these are `was`, with the work from the first `count` waiting lines and nothing else.
pub spec fn Histories.has_gained(
  self,
  was: Histories,
  count: Int,
  date: Date,
  saved: Sheet,
  directory: Directory,
) -> Bool {
  0 <= count <= asked_for(saved).size and every model_id: Text {
    @days_on(model_id)
      == if asked_for(saved)[..count].any(line => line.model_id == model_id) {
        with_recount(
          was.days_on(model_id),
          date,
          work_on(date, saved, model_id, was.days_on(model_id), directory),
        )
      } else {
        was.days_on(model_id)
      }
  }
}

// Whether each of these is the price of the waiting line in the same position.
pub spec fn Histories.are_prices(
  self,
  prices: [Price],
  date: Date,
  saved: Sheet,
  directory: Directory,
) -> Bool {
  every i, price in prices {
    asked_for(saved).get(i) is some(line)
      and is_line_price(price, date, saved, line, @days_on(line.model_id), directory)
  }
}
