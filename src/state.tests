// These tests break each rule in `State.rules` on purpose. The mutations never do, so nothing else
// would notice if a rule were weakened or removed.
import ../share/ladder { ladder_of, usual_ladder }

// Returns whether the rules let `user_id` make this edit. Sue is the only supervisor.
fn is_allowed(user_id: Str, make_edit: fn(edit State)) -> Bool {
  role: Role = if user_id == "sue" { :supervisor } else { :assembler }
  before = sample_state()
  var after = copy before, tx = saved_state.fake_tx(user_id, Moment.epoch(), role.rank())
  make_edit(edit after)
  saved_state.run_rules(before, after, edit tx)
  tx.broken_rule is none
}

fn sample_state() -> State {
  var sample = State {}
  set_ladder(edit sample, "k1", usual_ladder())
  sample
}

fn flat_ladder() -> Ladder { ladder_of([(1, 11)], 10) }

fn set_ladder(edit current: State, id: Str, ladder: Ladder) {
  current.models.put(id, Model { name: id, ladder })
  change = RateChange { ladder, by: "sue", at: Moment.epoch() }
  current.rate_changes.insert((id, "{current.rate_changes.size()}"), change)
}

test "only a supervisor can set someone else's name" {
  expect is_allowed(each("ann", "sue"), current => current.names.put("ann", "Ann"))
  expect not is_allowed("bo", current => current.names.put("ann", "Ann"))
}

test "only a supervisor changes a model" {
  id = each("k1", "k2")
  expect is_allowed("sue", current => set_ladder(edit current, id, flat_ladder()))
  expect not is_allowed("ann", current => set_ladder(edit current, id, flat_ladder()))
}

test "a model is never deleted" {
  expect not is_allowed("sue", current => {
    set_ladder(edit current, "k1", flat_ladder())
    current.models.remove("k1")
  })
}

test "every change of rates stays on record" {
  unrecorded = Model { name: "k1", ladder: flat_ladder() }
  expect not is_allowed("sue", current => current.models.put("k1", unrecorded))
  expect not is_allowed("sue", current => current.rate_changes.remove(("k1", "0")))
}
