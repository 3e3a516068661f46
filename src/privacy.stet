// Proves that what an assembler is sent doesn't depend on anyone else's sheets. Each function makes
// the same call on two States, and claims that the two replies or refusals are identical. Nothing
// calls these. Add one for each new export that takes a `User` and the State.
import calls { Edit, Seen }
import time { Date, YearMonth }
import server/backend { Now, Tx, User }
import ./account
import ./amendments { Rewrite }
import ./counts { Count }
import ./earnings
import ./places
import ./roles { Role }
import ./sheets { Entry }
import ./state { State }

// The States may differ in any way at all, apart from these. This doesn't call access.stet, or a
// mistake there would change the rule along with the code.
spec fn look_alike(a: State, b: State, user: User) -> Bool {
  user.role < Role.supervisor.rank()
    and identical(a.names, b.names)
    and identical(a.models, b.models)
    and identical(a.closings, b.closings)
    and every date: Date {
      identical(a.sheets.row((user.id, date)), b.sheets.row((user.id, date)))
        and identical(a.withdrawn.row((user.id, date)), b.withdrawn.row((user.id, date)))
    }
}

pub fn me_is_private(a: State, b: State, user: User) -> ProofOnly<Bool> fails nothing {
  proved require look_alike(a, b, user)
  claim result

  first = outcome(() => account.me(user, a))
  second = outcome(() => account.me(user, b))
  proof_only(identical(first, second))
}

pub fn earnings_are_private(
  a: State,
  b: State,
  user: User,
  now: Now,
  worker_id: Text?,
  month: YearMonth?,
) -> ProofOnly<Bool> fails nothing {
  proved require look_alike(a, b, user)
  claim result

  proof own_rows_agree(a, b, user)
  first = outcome(() => earnings.statement(user, a, now, worker_id, month))
  second = outcome(() => earnings.statement(user, b, now, worker_id, month))
  proof_only(identical(first, second))
}

pub fn places_are_private(
  a: State,
  b: State,
  user: User,
  now: Now,
  worker_id: Text?,
) -> ProofOnly<Bool> fails nothing {
  proved require look_alike(a, b, user)
  claim result

  proof own_rows_agree(a, b, user)
  first = outcome(() => places.list(user, a, now, worker_id))
  second = outcome(() => places.list(user, b, now, worker_id))
  proof_only(identical(first, second))
}

pub fn day_is_private(a: State, b: State, user: User, now: Now, date: Date?) -> ProofOnly<Bool>
    fails nothing {
  proved require look_alike(a, b, user)
  claim result

  proof own_rows_agree(a, b, user)
  first = outcome(() => sheets.day(user, a, now, date))
  second = outcome(() => sheets.day(user, b, now, date))
  proof_only(identical(first, second))
}

pub fn estimate_is_private(
  a: State,
  b: State,
  user: User,
  date: Date,
  counts: List<Count>,
) -> ProofOnly<Bool> fails nothing {
  proved require look_alike(a, b, user)
  claim result

  proof own_rows_agree(a, b, user)
  first = outcome(() => sheets.estimate(user, a, date, counts))
  second = outcome(() => sheets.estimate(user, b, date, counts))
  proof_only(identical(first, second))
}

pub fn accepted_day_is_private(
  a: State,
  b: State,
  user: User,
  now: Now,
  worker_id: Text,
  date: Date,
) -> ProofOnly<Bool> fails nothing {
  proved require look_alike(a, b, user)
  claim result

  proof own_rows_agree(a, b, user)
  first = outcome(() => amendments.day(user, a, now, worker_id, date))
  second = outcome(() => amendments.day(user, b, now, worker_id, date))
  proof_only(identical(first, second))
}

pub fn amendment_estimate_is_private(
  a: State,
  b: State,
  user: User,
  now: Now,
  worker_id: Text,
  date: Date,
  counts: List<Count>,
) -> ProofOnly<Bool> fails nothing {
  proved require look_alike(a, b, user)
  claim result

  proof own_rows_agree(a, b, user)
  first = outcome(() => amendments.estimate(user, a, now, worker_id, date, counts))
  second = outcome(() => amendments.estimate(user, b, now, worker_id, date, counts))
  proof_only(identical(first, second))
}

// After a write, the two States also have to go on looking alike.
pub fn handing_in_is_private(
  edit a: State,
  edit b: State,
  user: User,
  edit tx: Tx,
  date: Date,
  change: Edit<Entry>,
) -> ProofOnly<Bool> fails nothing {
  proved require look_alike(a, b, user)
  claim result

  first = outcome(() => sheets.hand_in(user, edit a, edit tx, date, change))
  second = outcome(() => sheets.hand_in(user, edit b, edit tx, date, change))
  proof_only(identical(first, second) and look_alike(a, b, user))
}

pub fn withdrawing_is_private(
  edit a: State,
  edit b: State,
  user: User,
  edit tx: Tx,
  date: Date,
  seen: Seen<Entry>,
) -> ProofOnly<Bool> fails nothing {
  proved require look_alike(a, b, user)
  claim result

  first = outcome(() => sheets.withdraw(user, edit a, edit tx, date, seen))
  second = outcome(() => sheets.withdraw(user, edit b, edit tx, date, seen))
  proof_only(identical(first, second) and look_alike(a, b, user))
}

pub fn amending_is_private(
  edit a: State,
  edit b: State,
  user: User,
  edit tx: Tx,
  worker_id: Text,
  date: Date,
  change: Edit<Rewrite>,
) -> ProofOnly<Bool> fails nothing {
  proved require look_alike(a, b, user)
  claim result

  first = outcome(() => amendments.write(user, edit a, edit tx, worker_id, date, change))
  second = outcome(() => amendments.write(user, edit b, edit tx, worker_id, date, change))
  proof_only(identical(first, second) and look_alike(a, b, user))
}

pub fn withdrawing_an_amendment_is_private(
  edit a: State,
  edit b: State,
  user: User,
  edit tx: Tx,
  worker_id: Text,
  date: Date,
  seen: Seen<Rewrite>,
) -> ProofOnly<Bool> fails nothing {
  proved require look_alike(a, b, user)
  claim result

  first = outcome(() => amendments.withdraw(user, edit a, edit tx, worker_id, date, seen))
  second = outcome(() => amendments.withdraw(user, edit b, edit tx, worker_id, date, seen))
  proof_only(identical(first, second) and look_alike(a, b, user))
}

type Outcome<T, E> = replied(T) | refused(E)

fn outcome<T, E>(call: fn() -> T fails E) -> Outcome<T, E> {
  :replied(call() catch refusal { return :refused(refusal) })
}

proof fn own_rows_agree(a: State, b: State, user: User) {
  require look_alike(a, b, user)
  claim identical(a.rows_under(user.id), b.rows_under(user.id))

  same_members_sorted(a.rows_under(user.id), b.rows_under(user.id), (x, y) => x.0.1 < y.0.1)
}
