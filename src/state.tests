// These tests break each rule in rules/ on purpose. The mutations never do, so nothing else would
// notice if a rule were weakened or removed.
import ../share/ladder { Part, Units, ladder_of, usual_ladder }
import ../share/price { Price }
import ./helpers/dates { in_2027, march }
import ./sheet { Acceptance, Line, Outcome, Recount }

// Returns the first rule that `user_id` would break by this edit. Tests name the rule that they
// expect, since another could otherwise hide its loss. Sue is a supervisor, and Ada an admin.
fn broken_by(user_id: Str, make_edit: fn(edit State)) -> Text? {
  broken_in(sample_state(), user_id, make_edit)
}

fn broken_in(before: State, user_id: Str, make_edit: fn(edit State)) -> Text? {
  var after = copy before, tx = saved_state.fake_tx(user_id, now(), role_of(user_id).rank())
  make_edit(edit after)
  saved_state.run_rules(before, after, edit tx)
  tx.broken_rule.map(it => Text(it.text()))
}

table role_of(user_id: Str) -> Role {
  "ada" => :admin
  "sue" => :supervisor
  else  => :assembler
}

fn now() -> Moment { march(5).start_of_day() }

// Ann has an accepted sheet for 1 March, and waiting ones for the 2nd and 4th. The 4th's was
// returned once. Today is the 5th.
fn sample_state() -> State {
  var sample = State {}
  sample.names.put("ann", "Ann")
  sample.names.put("invited", "Ivy")
  set_ladder(edit sample, "k1", usual_ladder())
  put_sheet(edit sample, 1, accepted(sheet_of(5), top_price(5)))
  put_sheet(edit sample, 2, sheet_of(3))
  put_sheet(edit sample, 4, handed_in_again())
  sample
}

fn flat_ladder() -> Ladder { ladder_of([(1, 11)], 10) }

fn set_ladder(edit current: State, id: Str, ladder: Ladder, name: Str? = none) {
  current.models.put(id, Model { name: name else id, ladder })
  record(edit current, id, RateChange { ladder, by: "sue", at: now() })
}

fn record(edit current: State, id: Str, change: RateChange) {
  current.rate_changes.insert((id, "{current.rate_changes.size()}"), change)
}

fn sheet_of(units: Units) -> Sheet { Sheet { lines: [Line { model_id: "k1", units }] } }

// For units that are all on the first step.
fn top_price(units: Units) -> Price {
  Price {
    ladder: usual_ladder(),
    days_away: none,
    parts: [Part { step: 0, units, rate: 30 }],
    corrections: [],
  }
}

fn accepted(sheet: Sheet, price: Price, by: Str = "sue", at: Moment = now()) -> Sheet {
  Sheet { ..sheet, status: :accepted(Acceptance { prices: [price], by, at }) }
}

fn returned(sheet: Sheet, by: Str = "sue", at: Moment = now()) -> Sheet {
  Sheet { ..sheet, status: :returned, last_return: Return { reason: "Count again.", by, at } }
}

fn handed_in_again() -> Sheet {
  Sheet { ..returned(sheet_of(1), at: now() - 1h), status: :waiting }
}

fn put_sheet(edit current: State, day: Int, sheet: Sheet) {
  current.sheets.put(("ann", march(day)), Private("ann", sheet))
}

test "only an admin sets a name, even someone's own or a newcomer's" {
  id = each("ann", "sue", "cy")
  expect broken_by("ada", current => current.names.put(id, "Annie")) is none
  expect broken_by(each("ann", "bo", "sue"), current => current.names.put(id, "Annie"))
    == "only an admin sets a name"
}

test "only a supervisor removes a name" {
  expect broken_by("sue", current => current.names.remove("invited")) is none
  expect broken_by("ann", current => current.names.remove("invited"))
    == "only a supervisor removes a name"
}

test "nobody is given a name that someone else has" {
  expect broken_by("ada", current => current.names.put("ann", "ANN")) is none
  expect broken_by("ada", current => current.names.put("bo", each("Ann", " ANN")))
    == "nobody is given a name that someone else has"
}

// Each letter as it may be typed, with a Chinese keyboard's full-width forms.
table Letter | forms: List<Text> {
  k          | ["k", "K", "ｋ", "Ｋ"]
  one        | ["1", "１"]
  e_acute    | ["é", "É", "e\u{301}"]
  li         | ["李", "\u{f9e1}"]
}

table Gap        | text: Str {
  nothing        | ""
  space          | " "
  spaces         | "  "
  line_break     | "\n"
  no_break       | "\u{a0}"
  full_width     | "\u{3000}"
  zero_width     | "\u{200b}"
  direction_mark | "\u{200e}"
}

data Typed { letter: Letter, form: u8, gap: Gap }
type Spelling = List<Typed> where 1 <= it.size <= 6

fn as_typed(spelling: [Typed]) -> Text {
  spelling.map(it => "{it.letter.forms[Int(it.form) % it.letter.forms.size]}{it.gap.text}").join("")
}

test "two names clash if they have the same letters, however they're typed, and not otherwise" (
  spelling: Spelling,
  other: Spelling,
) {
  letters = spelling.map(it => it.letter)
  plain = letters.map(it => it.forms[0]).join("")
  for (name, is_same) in [
    (as_typed(spelling), true),
    (as_typed(other), other.map(it => it.letter) == letters),
  ] {
    of_people = broken_by("ada", current => {
      current.names.put("bo", plain)
      current.names.put("cy", name)
    })

    expect (of_people == "nobody is given a name that someone else has") == is_same

    of_models = broken_by("sue", current => {
      set_ladder(edit current, "a", usual_ladder(), name: "model {plain}")
      set_ladder(edit current, "b", usual_ladder(), name: "model {name}")
    })

    expect (of_models == "no model is given a name that another has") == is_same
  }
}

test "a model that an earlier release gave a twin can still be retired" {
  var before = sample_state()
  set_ladder(edit before, "twin", usual_ladder(), name: "Ｋ １")
  var after = copy before, tx = saved_state.fake_tx("sue", now(), Role.supervisor.rank())
  expect after.models.update("twin", model => { model.is_retired = true })
  saved_state.run_rules(before, after, edit tx)
  expect tx.broken_rule is none
}

test "everyone who has a sheet has a name" {
  rule = "everyone who has a sheet has a name"
  expect broken_by("sue", current => current.names.remove("ann")) == rule
  nameless = Private("bo", sheet_of(1))
  expect broken_by("bo", current => current.sheets.put(("bo", march(5)), nameless)) == rule
}

test "only a supervisor changes a model" {
  id = each("k1", "k2")
  expect broken_by("sue", current => set_ladder(edit current, id, flat_ladder())) is none
  expect broken_by("ann", current => set_ladder(edit current, id, flat_ladder()))
    == "only a supervisor changes a model"
}

test "a model is never deleted" {
  broken = broken_by("sue", current => {
    set_ladder(edit current, "k1", flat_ladder())
    current.models.remove("k1")
  })

  expect broken == "a model is never deleted"
}

test "every change of rates stays on record" {
  rule = "every change of rates stays on record"
  unrecorded = Model { name: "k1", ladder: flat_ladder() }
  expect broken_by("sue", current => current.models.put("k1", unrecorded)) == rule
  expect broken_by("sue", current => current.rate_changes.remove(("k1", "0"))) == rule

  recorded_twice = broken_by("sue", current => {
    for _ in 0..2 { set_ladder(edit current, "k1", flat_ladder()) }
  })

  expect recorded_twice == rule
}

test "a record of rates has the new ladder, who set it and when" {
  rule = "a record of rates has the new ladder, who set it and when"
  truthful = RateChange { ladder: flat_ladder(), by: "sue", at: now() }
  untrue = each(
    RateChange { ..truthful, ladder: usual_ladder() },
    RateChange { ..truthful, by: "bo" },
    RateChange { ..truthful, at: now() - 1s },
  )

  broken = broken_by("sue", current => {
    current.models.put("k1", Model { name: "k1", ladder: flat_ladder() })
    record(edit current, "k1", untrue)
  })

  expect broken == rule

  // Nor is there a record of a change that wasn't made.
  expect broken_by("sue", current => record(edit current, each("k1", "k9"), truthful)) == rule
  expect broken_by("sue", current => set_ladder(edit current, "k1", usual_ladder())) == rule
}

test "a sheet is in its worker's name, for a day that has come" {
  rule = "a sheet is in its worker's name, for a day that has come"
  expect broken_by("ann", current => put_sheet(edit current, 5, sheet_of(1))) is none
  expect broken_by("ann", current => put_sheet(edit current, 6, sheet_of(1))) == rule
  misfiled = Private("bo", sheet_of(1))
  expect broken_by("ann", current => current.sheets.put(("ann", march(5)), misfiled)) == rule
}

test "an accepted sheet never changes" {
  (rule, user_id) = ("an accepted sheet never changes", each("ann", "sue"))
  expect broken_by(user_id, current => current.sheets.remove(("ann", march(1)))) == rule
  changed = each(sheet_of(5), accepted(sheet_of(5), top_price(4)))
  expect broken_by(user_id, current => put_sheet(edit current, 1, changed)) == rule
}

const authors_rule = "only its worker writes a sheet, and only a supervisor decides on it"

test "only a supervisor decides on a sheet, and never its own worker" {
  user_id = each("ann", "bo", "sue")
  decided =
    each(accepted(sheet_of(3), top_price(3), by: user_id), returned(sheet_of(3), by: user_id))
  broken = broken_by(user_id, current => put_sheet(edit current, 2, decided))
  match user_id {
    "ann" => expect broken == "nobody accepts or returns their own sheet"
    "bo" => expect broken == authors_rule
    else => expect broken is none
  }
}

test "only its worker writes a sheet" {
  user_id = each("ann", "bo", "sue")
  expected: Text? = if user_id == "ann" { none } else { authors_rule }
  expect broken_by(user_id, current => put_sheet(edit current, each(2, 3), sheet_of(9))) == expected
  expect broken_by(user_id, current => current.sheets.remove(("ann", march(2)))) == expected

  rewritten = each(
    accepted(sheet_of(2), top_price(2)),
    accepted(Sheet { ..sheet_of(3), note: "I agree." }, top_price(3)),
  )

  expect broken_by(user_id, current => put_sheet(edit current, 2, rewritten))
    == (expected else "nobody accepts or returns their own sheet")
}

const signing_rule = "a decision says who made it, and when"

test "a decision can't be in someone else's name, or for another time" {
  decided = each(
    accepted(sheet_of(3), top_price(3), by: "admin"),
    accepted(sheet_of(3), top_price(3), at: now() - 1s),
    returned(sheet_of(3), by: "admin"),
    returned(sheet_of(3), at: now() - 1s),
    Sheet { ..sheet_of(3), status: :returned },
  )

  expect broken_by("sue", current => put_sheet(edit current, 2, decided)) == signing_rule
}

const returns_rule = "a day's last return stays on record until its next"

test "nobody can make up a return, or rub one out" {
  expect broken_by("ann", current => put_sheet(edit current, each(2, 3), handed_in_again()))
    == returns_rule
  expect broken_by("ann", current => put_sheet(edit current, 4, sheet_of(1))) == returns_rule
  made_up = accepted(returned(sheet_of(3), by: "admin"), top_price(3))
  expect broken_by("sue", current => put_sheet(edit current, 2, made_up)) == returns_rule
  put_right = Sheet { ..handed_in_again(), lines: sheet_of(2).lines }
  expect broken_by("ann", current => put_sheet(edit current, 4, put_right)) is none
}

fn withdraw(edit current: State, day: Int, kept: Sheet, owner: Str = "ann") {
  current.sheets.remove(("ann", march(day)))
  current.withdrawn.put(("ann", march(day)), Private(owner, kept))
}

test "a withdrawal keeps the sheet's return, and doesn't add one" {
  expect broken_by("ann", current => withdraw(edit current, 4, handed_in_again())) is none
  expect broken_by("ann", current => current.sheets.remove(("ann", march(4)))) == returns_rule
  expect broken_by("ann", current => withdraw(edit current, 4, sheet_of(1))) == returns_rule
  expect broken_by("ann", current => withdraw(edit current, each(2, 3), handed_in_again()))
    == returns_rule
}

test "a withdrawn sheet stays in its worker's name" {
  rule = "a withdrawn sheet stays in its worker's name"
  expect broken_by("ann", current => withdraw(edit current, 2, sheet_of(3), owner: "bo")) == rule
  expect broken_by(each("bo", "sue"), current => withdraw(edit current, 3, sheet_of(3))) == rule
}

test "a sheet's models exist" {
  unknown = Sheet { lines: [Line { model_id: "k9", units: 1 }] }
  expect broken_by("ann", current => put_sheet(edit current, 3, unknown))
    == "a sheet's models exist"
}

test "sheets are accepted oldest first, at what their ladders pay" {
  rule = "sheets are accepted oldest first, at what their ladders pay"
  mispriced = accepted(sheet_of(3), top_price(4))
  expect broken_by("sue", current => put_sheet(edit current, 2, mispriced)) == rule
  out_of_turn = accepted(handed_in_again(), top_price(1))
  expect broken_by("sue", current => put_sheet(edit current, 4, out_of_turn)) == rule
}

fn close(edit current: State, month: Int, by: Str = "sue", at: Moment = now()) {
  current.closings.put(in_2027(month), Closing { by, at })
}

fn closed_through(month: Int) -> State {
  var sample = sample_state()
  close(edit sample, month, by: "ada")
  sample
}

test "a supervisor closes a month, in their own name" {
  rule = "a supervisor closes a month, in their own name"
  expect broken_by("sue", current => close(edit current, 2)) is none
  expect broken_by("ann", current => close(edit current, 2, by: "ann")) == rule
  expect broken_by("sue", current => close(edit current, 2, by: "ada")) == rule
  expect broken_by("sue", current => close(edit current, 2, at: now() - 1s)) == rule
}

test "a month is closed only once it has ended" {
  expect broken_by("sue", current => close(edit current, each(3, 4)))
    == "a month is closed only once it has ended"
}

test "a closed month stays as it was closed" {
  (rule, before) = ("a closed month stays as it was closed", closed_through(2))
  expect broken_in(before, "sue", current => close(edit current, each(1, 2))) == rule
  expect broken_in(before, "sue", current => current.closings.remove(in_2027(2))) == rule
}

test "months that pay anything are closed in order" {
  var before = sample_state()
  before.sheets.put(
    ("ann", in_2027(1).last_day()),
    Private("ann", accepted(sheet_of(1), top_price(1))),
  )
  expect broken_in(before, "sue", current => close(edit current, 2))
    == "months that pay anything are closed in order"
  expect broken_in(before, "sue", current => close(edit current, 1)) is none
  close(edit before, 1)
  expect broken_in(before, "sue", current => close(edit current, 2)) is none
}

test "a sheet is paid in its own month, or else the first open one" {
  (last_closed, right_month) = each((1, 3), (2, 3), (3, 4), (5, 6))
  month = each(2..=7)
  acceptance = Acceptance {
    prices: [top_price(3)],
    by: "sue",
    at: now(),
    paid_late_in: if month == 3 { none } else { in_2027(month) },
  }

  broken = broken_in(closed_through(last_closed), "sue", current => {
    put_sheet(edit current, 2, Sheet { ..sheet_of(3), status: :accepted(acceptance) })
  })

  if month == right_month {
    expect broken is none
  } else {
    expect broken == "a sheet is paid in its own month, or else the first open one"
  }
}

fn fits_three_and_four(priced_units: [Units]) -> Bool {
  has_a_price_for_each_line(Sheet {
    lines: [Line { model_id: "k1", units: 3 }, Line { model_id: "k2", units: 4 }],
    status: :accepted(Acceptance { prices: priced_units.map(top_price), by: "sue", at: now() }),
  })
}

// The rule above would refuse these first, so this calls the invariant's own test.
test "an accepted sheet has a price for each line, for that line's units" {
  expect fits_three_and_four([3, 4])
  expect not fits_three_and_four([4, 3]) and not fits_three_and_four([3, 5])
  expect not fits_three_and_four([3]) and not fits_three_and_four([3, 4, 4])
}

// ## Amendments

// It takes Ann's five units on 1 March down to two.
fn amendment_by(author: Str) -> Amendment {
  Amendment {
    lines: [Recount { model_id: "k1", was: 5, units: 2 }],
    reason: "A slip.",
    by: author,
    at: now(),
  }
}

fn amend(edit current: State, waiting: Amendment?, decided: List<Decided> = []) {
  put_sheet(edit current, 1, Sheet {
    ..accepted(sheet_of(5), top_price(5)),
    amendments: decided,
    waiting_amendment: waiting,
  })
}

fn amended_by(author: Str) -> State {
  var sample = sample_state()
  amend(edit sample, amendment_by(author))
  sample
}

fn acceptance_by(by: Str) -> Acceptance {
  Acceptance { prices: [Price { ..top_price(2), replaced: top_price(5).parts }], by, at: now() }
}

fn return_by(by: Str, month: Int = 3) -> Outcome {
  :returned(Return { reason: "No.", by, at: now() }, in_2027(month))
}

fn decide(edit current: State, outcome: Outcome, author: Str = "ann") {
  amend(edit current, none, [Decided { amendment: amendment_by(author), outcome }])
}

test "only an accepted day is amended" {
  amended = Sheet { ..sheet_of(3), waiting_amendment: amendment_by("ann") }
  expect broken_by("ann", current => put_sheet(edit current, each(2, 3), amended))
    == "only an accepted day is amended"
}

const amenders_rule = "an amendment is its author's, who is its worker or a supervisor"

test "a worker or a supervisor writes an amendment, in their own name" {
  for author in ["ann", "sue"] {
    expect broken_by(author, current => amend(edit current, amendment_by(author))) is none
  }

  expect broken_by("bo", current => amend(edit current, amendment_by("bo"))) == amenders_rule
  untrue = each(amendment_by("ann"), Amendment { ..amendment_by("sue"), at: now() - 1s })
  expect broken_by("sue", current => amend(edit current, untrue)) == amenders_rule
}

test "only its author changes or withdraws an amendment" {
  (author, user_id) = (each("ann", "sue"), each("ann", "sue", "ada"))
  changed: Amendment? = each(none, some(Amendment { ..amendment_by(user_id), reason: "Mine." }))
  expected: Text? = if user_id == author { none } else { amenders_rule }
  expect broken_in(amended_by(author), user_id, current => amend(edit current, changed)) == expected
}

test "only the amendment that's waiting is decided" {
  for before in [sample_state(), amended_by("sue")] {
    expect broken_in(before, "sue", current => decide(edit current, return_by("sue")))
      == amenders_rule
  }
}

test "every amendment takes two people" {
  (rule, before) = ("every amendment takes two people", amended_by("sue"))
  (user_id, signed) = (each("ann", "bo", "sue", "ada"), each("ann", "bo", "sue", "ada"))
  outcome = each(Outcome.accepted(acceptance_by(signed)), return_by(signed))
  expected: Text? = if user_id == "ada" and signed == "ada" { none } else { rule }
  expect broken_in(before, user_id, current => decide(edit current, outcome, author: "sue"))
    == expected

  // Nor does it help Ann to be promoted.
  var after = copy before, tx = saved_state.fake_tx("ann", now(), Role.supervisor.rank())
  decide(edit after, outcome, author: "sue")
  saved_state.run_rules(before, after, edit tx)
  expect tx.broken_rule.map(it => Text(it.text())) == rule
}

test "a decided amendment never changes" {
  var before = sample_state()
  decide(edit before, each(Outcome.accepted(acceptance_by("sue")), return_by("sue")))
  rule = "a decided amendment never changes"
  expect broken_in(before, "ada", current => amend(edit current, none)) == rule
  expect broken_in(before, "ada", current => decide(edit current, return_by("ada"))) == rule
}

test "an amendment goes to its own month, or else the first open one" {
  var before = amended_by("ann")
  close(edit before, 3)
  month = each(3, 4, 5)
  acceptance = Acceptance { ..acceptance_by("sue"), paid_late_in: in_2027(month) }
  outcome = each(Outcome.accepted(acceptance), return_by("sue", month))
  expected: Text? = if month == 4 {
    none
  } else {
    "an amendment goes to its own month, or else the first open one"
  }

  expect broken_in(before, "sue", current => decide(edit current, outcome)) == expected
}

test "a month that pays only an amendment is closed in order too" {
  var before = sample_state()
  decide(edit before, :accepted(Acceptance { ..acceptance_by("sue"), paid_late_in: in_2027(1) }))
  expect broken_in(before, "sue", current => close(edit current, 2))
    == "months that pay anything are closed in order"
}

test "an amendment changes the counts that stand, on models that exist" {
  var before = sample_state()
  set_ladder(edit before, "k2", usual_ladder())
  counts: List<List<(Text, Int, Int)>> = [
    [("k1", 5, 5)],
    [("k1", 4, 2)],
    [("k2", 0, 1)],
    [("k1", 5, 5), ("k9", 0, 1)],
  ]
  for wrong in counts {
    lines = wrong.map(((model_id, was, units)) => Recount { model_id, was, units })
    expect broken_in(before, "ann", current => amend(edit current, Amendment {
      ..amendment_by("ann"),
      lines,
    })) == "an amendment changes the counts that stand, on models that exist"
  }
}

test "amendments are accepted in turn, at what their ladders pay" {
  rule = "amendments are accepted in turn, at what their ladders pay"
  var before = amended_by("ann")
  mispriced = Acceptance { ..acceptance_by("sue"), prices: [top_price(2)] }
  expect broken_in(before, "sue", current => decide(edit current, :accepted(mispriced))) == rule
  expect broken_in(
    before,
    "sue",
    current => put_sheet(edit current, 2, accepted(sheet_of(3), top_price(3))),
  ) == "sheets are accepted oldest first, at what their ladders pay"

  before.sheets.put(("ann", in_2027(2).last_day()), Private("ann", sheet_of(1)))
  expect broken_in(before, "sue", current => decide(edit current, :accepted(acceptance_by("sue"))))
    == rule
}
