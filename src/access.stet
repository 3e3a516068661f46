// Who may see and do what. Queries and mutations get their sheets from these functions, and don't
// test the user themselves. An export that takes `Staff` is only for supervisors.
import calls
import time { Date }
import server/backend { Staff, Tx, User }
import server/members { Member }
import server/private_rows { Private }
import ./book { Book }
import ./ledger { Ledger }
import ./roles
import ./roles { Role }
import ./sheet { Return, Sheet }
import ./state { SheetRow, State, sheet_in }

pub fn is_supervisor(user: User) -> Bool { user.role >= Role.supervisor.rank() }

// This is the only way for a query or a mutation to look inside a sheet (see main.stet).
pub fn open(user: User, stored: Private<Sheet>) -> Sheet {
  claim succeeds == (stored.owner == user.id or user.role >= Role.supervisor.rank())
  claim if succeeds { identical(result, sheet_in(stored)) }

  check_may_see(user, stored.owner)
  stored.read(private_rows.read_as(stored.owner)) else never
}

// This doesn't depend on what's saved, so a refusal gives nothing away.
fn check_may_see(user: User, worker_id: Str) {
  if worker_id != user.id and not is_supervisor(user) {
    fail calls.forbidden("You can only see your own ladders and earnings.")
  }
}

pub fn own_sheet(db: State, user: User, date: Date) -> Sheet? {
  open(user, try db.sheets.get((user.id, date)))
}

// This outlasts a withdrawal of the sheet.
pub fn own_last_return(db: State, user: User, date: Date) -> Return? {
  open(user, db.sheets.get((user.id, date)) else try db.withdrawn.get((user.id, date))).last_return
}

// In work-date order.
pub fn sheets_of(db: State, user: User, worker_id: Str) -> Map<Date, Sheet> {
  claim if succeeds {
    every date: Date { identical(result.get(date), db.sheet_on(worker_id, date)) }
  }

  check_may_see(user, worker_id)
  open_all(user, db.rows_of(worker_id))
}

fn open_all(user: User, rows: [SheetRow]) -> Map<Date, Sheet> {
  proved require every j in 0..rows.size {
    every i in 0..j { rows[i].0.1 < rows[j].0.1 }
  }

  claim if succeeds {
    every ((_, date), row) in rows { identical(result.get(date), some(sheet_in(row))) }
  }

  claim if succeeds {
    every date, _ in result {
      any row in rows { row.0.1 == date }
    }
  }

  var sheets = Map<Date, Sheet>()
  for ((_, date), stored) in rows { sheets[date] = open(user, stored) }
  sheets
}

pub fn book_of(db: State, user: User, worker_id: Str) -> Book {
  claim if succeeds { result.is_book_of(db, worker_id) }

  sheets = sheets_of(db, user, worker_id)
  proof Ledger.of(sheets, db.directory()).is_same_as(db.ledger_of(worker_id))
  Book(db.directory(), sheets)
}

// An assembler who has been promoted may still put right a sheet from before.
pub fn check_may_hand_in(db: State, user: User, date: Date) {
  if is_supervisor(user) and not db.sheets.has((user.id, date)) {
    fail calls.forbidden("Supervisors don't hand in sheets.")
  }
}

// Whoever may see an accepted day may amend it.
pub fn accepted_sheet(db: State, user: User, worker_id: Str, date: Date) -> Sheet {
  check_may_see(user, worker_id)
  if db.sheets.get((worker_id, date)) is some(stored) {
    saved = open(user, stored)
    if saved.status is :accepted(_) { return saved }
  }

  fail calls.not_found("Only a day that has been accepted can be amended.")
}

// Whether they wrote the amendment that's waiting. Only they may change it, and they can't decide
// it.
pub fn is_amending(user_id: Str, saved: Sheet) -> Bool { saved.waiting_amendment?.by == user_id }

// An assembler who has been promoted may still have sheets waiting.
pub fn may_decide(supervisor_id: Str, worker_id: Str) -> Bool { worker_id != supervisor_id }

pub fn sheet_to_decide(db: State, staff: Staff, tx: Tx, worker_id: Str, date: Date) -> Sheet {
  if not may_decide(tx.user_id, worker_id) {
    fail calls.forbidden("Another supervisor has to decide on your own sheets.")
  }

  stored =
    db.sheets.get((worker_id, date)) else fail calls.not_found("That sheet has been withdrawn.")
  saved = open(User.of_staff(staff), stored)
  if is_amending(tx.user_id, saved) {
    fail calls.forbidden("Another supervisor has to decide on an amendment that you wrote.")
  }

  saved
}

// Whether a supervisor may disable this account, or an admin change its role. server/members
// enforces that, and this tells the page.
pub fn may_manage(staff: Staff, member: Member) -> Bool {
  member.id != staff.id and (member.role < staff.role or staff.role >= Role.admin.rank())
}

// Whoever invites or renames people could make up a worker, or send one's pay to another.
pub fn check_may_name_people(tx: Tx) { roles.check_at_least(tx.role, :admin) }
