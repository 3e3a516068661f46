// These tests break each rule in `State.rules` on purpose. The mutations never do, so nothing else
// would notice if a rule were weakened or removed.
import ../share/ladder { Part, Units, ladder_of, usual_ladder }
import ../share/price { Price }
import ./sheet { Acceptance, Line }

// Returns whether the rules let `user_id` make this edit. Sue is the only supervisor.
fn is_allowed(user_id: Str, make_edit: fn(edit State)) -> Bool {
  role: Role = if user_id == "sue" { :supervisor } else { :assembler }
  before = sample_state()
  var after = copy before, tx = saved_state.fake_tx(user_id, march(5).start_of_day(), role.rank())
  make_edit(edit after)
  saved_state.run_rules(before, after, edit tx)
  tx.broken_rule is none
}

// Ann has an accepted sheet for 1 March, and waiting ones for the 2nd and 4th. Today is the 5th.
fn sample_state() -> State {
  var sample = State {}
  set_ladder(edit sample, "k1", usual_ladder())
  put_sheet(edit sample, 1, accepted(sheet_of(5), top_price(5)))
  put_sheet(edit sample, 2, sheet_of(3))
  put_sheet(edit sample, 4, sheet_of(1))
  sample
}

fn flat_ladder() -> Ladder { ladder_of([(1, 11)], 10) }

fn set_ladder(edit current: State, id: Str, ladder: Ladder) {
  current.models.put(id, Model { name: id, ladder })
  change = RateChange { ladder, by: "sue", at: Moment.epoch() }
  current.rate_changes.insert((id, "{current.rate_changes.size()}"), change)
}

pub fn march(day: Int) -> Date { Date { year: 2027, month: 3, day } }

fn sheet_of(units: Units) -> Sheet { Sheet { lines: [Line { model_id: "k1", units }] } }

// For units that are all on the first step.
fn top_price(units: Units) -> Price {
  Price {
    ladder: usual_ladder(),
    days_away: none,
    parts: [Part { step: 0, units, rate: 30 }],
    corrections: [],
  }
}

fn accepted(sheet: Sheet, price: Price) -> Sheet {
  Sheet {
    ..sheet,
    status: :accepted(Acceptance { prices: [price], by: "sue", at: Moment.epoch() }),
  }
}

fn put_sheet(edit current: State, day: Int, sheet: Sheet) {
  current.sheets.put(("ann", march(day)), Private("ann", sheet))
}

test "only a supervisor can set someone else's name" {
  expect is_allowed(each("ann", "sue"), current => current.names.put("ann", "Ann"))
  expect not is_allowed("bo", current => current.names.put("ann", "Ann"))
}

test "only a supervisor changes a model" {
  id = each("k1", "k2")
  expect is_allowed("sue", current => set_ladder(edit current, id, flat_ladder()))
  expect not is_allowed("ann", current => set_ladder(edit current, id, flat_ladder()))
}

test "a model is never deleted" {
  expect not is_allowed("sue", current => {
    set_ladder(edit current, "k1", flat_ladder())
    current.models.remove("k1")
  })
}

test "every change of rates stays on record" {
  unrecorded = Model { name: "k1", ladder: flat_ladder() }
  expect not is_allowed("sue", current => current.models.put("k1", unrecorded))
  expect not is_allowed("sue", current => current.rate_changes.remove(("k1", "0")))
}

test "a sheet is in its worker's name, for a day that has come" {
  expect is_allowed("ann", current => put_sheet(edit current, 5, sheet_of(1)))
  expect not is_allowed("ann", current => put_sheet(edit current, 6, sheet_of(1)))
  expect not is_allowed(
    "ann",
    current => current.sheets.put(("ann", march(5)), Private("bo", sheet_of(1))),
  )
}

test "an accepted sheet never changes" {
  user_id = each("ann", "sue")
  expect not is_allowed(user_id, current => current.sheets.remove(("ann", march(1))))
  expect not is_allowed(user_id, current => put_sheet(edit current, 1, sheet_of(5)))
  expect not is_allowed(
    user_id,
    current => put_sheet(edit current, 1, accepted(sheet_of(5), top_price(4))),
  )
}

test "only a supervisor decides on a sheet, and never its own worker" {
  decided = each(accepted(sheet_of(3), top_price(3)), Sheet { ..sheet_of(3), status: :returned })
  expect is_allowed("sue", current => put_sheet(edit current, 2, decided))
  expect not is_allowed(each("ann", "bo"), current => put_sheet(edit current, 2, decided))
}

test "only its worker writes a sheet" {
  user_id = each("ann", "bo", "sue")
  expect is_allowed(user_id, current => put_sheet(edit current, each(2, 3), sheet_of(9)))
    == (user_id == "ann")
  expect is_allowed(user_id, current => current.sheets.remove(("ann", march(2))))
    == (user_id == "ann")
  expect not is_allowed(
    user_id,
    current => put_sheet(edit current, 2, accepted(sheet_of(2), top_price(2))),
  )
}

test "a sheet's models exist" {
  unknown = Sheet { lines: [Line { model_id: "k9", units: 1 }] }
  expect not is_allowed("ann", current => put_sheet(edit current, 3, unknown))
}

test "sheets are accepted oldest first, at what their ladders pay" {
  expect not is_allowed(
    "sue",
    current => put_sheet(edit current, 2, accepted(sheet_of(3), top_price(4))),
  )
  expect not is_allowed(
    "sue",
    current => put_sheet(edit current, 4, accepted(sheet_of(1), top_price(1))),
  )
}
