// These tests break each rule in `State.rules` on purpose. The mutations never do, so nothing else
// would notice if a rule were weakened or removed.
import ../share/ladder { usual_ladder }

// Returns whether the rules let `user_id` make this edit. Sue is the only supervisor.
fn is_allowed(user_id: Str, make_edit: fn(edit State)) -> Bool {
  role: Role = if user_id == "sue" { :supervisor } else { :assembler }
  before = sample_state()
  var after = copy before, tx = saved_state.fake_tx(user_id, Moment.epoch(), role.rank())
  make_edit(edit after)
  saved_state.run_rules(before, after, edit tx)
  tx.broken_rule is none
}

fn sample_state() -> State {
  var sample = State {}
  sample.models.insert("k1", Model { name: "K1", ladder: usual_ladder() })
  sample
}

test "only a supervisor can set someone else's name" {
  expect is_allowed(each("ann", "sue"), current => current.names.put("ann", "Ann"))
  expect not is_allowed("bo", current => current.names.put("ann", "Ann"))
}

test "only a supervisor changes a model" {
  (id, model) = (each("k1", "k2"), Model { name: "K2", ladder: usual_ladder() })
  expect is_allowed("sue", current => current.models.put(id, model))
  expect not is_allowed("ann", current => current.models.put(id, model))
}
