// What a new order would cost in pay, for each assembler who might build it.
import calls
import time { Date }
import server/backend { Now, Request, Staff, User }
import ../share/calendar { today }
import ../share/ladder { Units, Yuan }
import ../share/price { Price }
import ./access
import ./account
import ./history { History, Work, is_price_of }
import ./models
import ./people
import ./state { database, State }

pub data Quote {
  key worker_id: Text,
  worker: Text,
  cost: Yuan,
  price: Price,
  units_built: Int,
  days_needed: Int?,  // This goes by their average day on the model, if they've ever built it.
}

// With no `start`, the work begins today. No rate goes up with practice, so sharing an order out
// never costs less than giving it all to the first worker here.
export query quotes(
  staff: Staff,
  request: Request,
  now: Now,
  model_id: Text,
  units: Units,
  start: Date?,
) -> List<Quote> {
  date = start else today(now)
  if date < today(now) { fail calls.invalid("That start date has already passed.") }

  worker_ids = people.assembler_ids(staff)
  database.read(request, db => {
    order = Work { date, units, ladder: models.find(db, model_id).ladder }
    quotes_for(db, User.of_staff(staff), worker_ids, model_id, order)
  })
}

fn quotes_for(
  db: State,
  user: User,
  worker_ids: [Text],
  model_id: Str,
  order: Work,
) -> List<Quote> {
  claim if succeeds { is_permutation(result.map(it => it.worker_id), worker_ids) }
  claim if succeeds {
    every it in result { it.is_for(order, model_id, db) }
  }

  claim if succeeds {
    every i in 1..result.size { result[i - 1].cost <= result[i].cost }
  }

  var all_quotes = List<Quote>()
  for worker_id in worker_ids {
    history = access.book_of(db, user, worker_id).history(model_id)
    all_quotes.push(quote(worker_id, account.name_of(db, worker_id), history, order))
  }

  cheapest_first(all_quotes)
}

// The order is priced by the same rule as a sheet, among that worker's accepted and waiting days.
spec fn Quote.is_for(self, order: Work, model_id: Str, db: State) -> Bool {
  is_price_of(@price, order, db.ledger_of(@worker_id).days_on(model_id))
    and @cost.units == @price.fen()
}

fn quote(worker_id: Str, worker: Str, take history: History, order: Work) -> Quote {
  claim result.worker_id == worker_id and result.cost.units == result.price.fen()
  claim is_price_of(result.price, order, (old history).days)

  (units_built, days_worked) = (history.units_built(), history.days_worked())
  price = history.add(order)
  days_needed = if units_built > 0 {
    some((order.units * days_worked).ceil_div(units_built))
  } else {
    none
  }

  Quote { worker_id, worker, cost: price.pay(), price, units_built, days_needed }
}

// Of two who cost the same, the one who has built more comes first.
fn cheapest_first(unsorted: [Quote]) -> List<Quote> {
  claim is_permutation(result, unsorted)
  claim every i in 1..result.size { result[i - 1].cost <= result[i].cost }

  unsorted.sorted_by(it => (it.cost.units, -it.units_built))
}
