// What the server saves. Rows are held in memory, and each change is synced to a log on disk before
// the reply is sent.
part rules
part rules/amendments
part rules/closings
part rules/models
part rules/names
part rules/pay
part rules/returns
part rules/sheets
part saved_work

import time { Date, YearMonth }
import unicode
import server/members
import server/private_rows { Private }
import server/saved_state
import server/store
import ../share/calendar
import ../share/ladder { Ladder }
import ../share/priced_work { Signature }
import ./book { Book }
import ./ledger { Ledger, PaidDay }
import ./roles { Role }
import ./sheet { Acceptance, Amendment, Decided, Return, Sheet }

// A form shows the message that follows each `where`.
pub type UserName = Text
  where not it.is_blank() and it.char_count() <= 100, "Enter a name of up to 100 characters."

pub type ModelName = Text
  where not it.is_blank() and it.char_count() <= 60, "Enter a name of up to 60 characters."

pub data Model { name: ModelName, ladder: Ladder, is_retired: Bool = false }

// Who gave a model this ladder, and when.
pub data RateChange { ladder: Ladder, by: Text, at: Moment }

// Who closed a month, and when.
pub data Closing { by: Text, at: Moment }

// This puts the models in order. It can't use `key_of`, or the store wouldn't open on two models
// that an earlier release let share that key.
pub data ModelIndexes { name: store.Index<Text> }

pub ModelIndexes is store.Indexes<Text, Model> {
  fn add_keys(edit self, _id: Text, model: Model) { @name.add_unique(unicode.name_key(model.name)) }
}

// Each is by work date. `waiting` also has the days that have an amendment waiting.
pub data SheetIndexes { waiting: store.Index<Date>, returned: store.Index<Date> }

pub SheetIndexes is store.Indexes<(Text, Date), Private<Sheet>> {
  fn add_keys(edit self, key: (Text, Date), row: Private<Sheet>) {
    if row.read_for_index(@waiting).has_waiting() { @waiting.add(key.1) }
    if row.read_for_index(@returned).status is :returned { @returned.add(key.1) }
  }
}

pub type State {
  // By user id. Show these to others, and not email addresses.
  pub names: store.Table<Text, UserName> = store.Table(),
  pub models: store.Table<Text, Model, store.InMemory, ModelIndexes> = store.Table(),  // by id
  pub rate_changes: store.Table<(Text, Text), RateChange> = store.Table(),  // by model and id

  // By worker and work date, so nobody has two sheets for one day, and each worker's are in order.
  pub sheets: store.Table<(Text, Date), Private<Sheet>, store.InMemory, SheetIndexes> =
    store.Table(),

  // The last sheet that was withdrawn for each day. It's kept only so that its return isn't lost.
  pub withdrawn: store.Table<(Text, Date), Private<Sheet>> = store.Table(),

  // A row closes its month, and every earlier one that was still open.
  pub closings: store.Table<YearMonth, Closing> = store.Table(),
}

pub State is store.Tables

// Names with the same key differ only in case, in width, or in spaces and invisible characters.
fn key_of(name: Str) -> Text {
  var visible = ""
  for word in unicode.words(unicode.nfkc(name)) {
    for char in word.chars {
      if not unicode.is_default_ignorable(char) { visible.push_char(char) }
    }
  }

  unicode.name_key(visible)
}

// The ids of those who have this name, however it's typed.
pub fn State.called(self, name: Str) -> List<Text> {
  wanted = key_of(name)
  @names.all().to_list().filter(((_, other)) => key_of(other) == wanted).map(it => it.0)
}

// The same for models.
pub fn State.models_called(self, name: Str) -> List<Text> {
  wanted = key_of(name)
  @models.all().to_list().filter(((_, other)) => key_of(other.name) == wanted).map(it => it.0)
}

// The row for a sheet. Its claim lets the rules' proofs see what was saved.
pub fn filed(worker_id: Str, take sheet: Sheet) -> Private<Sheet> {
  claim result.owner == worker_id and identical(sheet_in(result), old sheet)

  Private(worker_id, sheet)
}

pub type SheetRow = ((Text, Date), Private<Sheet>)

// One worker's rows, in work-date order.
pub fn State.rows_of(self, worker_id: Str) -> List<SheetRow> {
  claim identical(result, @rows_under(worker_id))

  rows = @sheets.all().under(worker_id).to_list()
  proof same_members_sorted(rows, @rows_under(worker_id), (a, b) => a.0.1 < b.0.1)
  rows
}

// This is none while the month is open.
pub fn State.closing_of(self, month: YearMonth) -> Closing? {
  @closings.all().from(month).limit(1).values().first()
}

// This is none until a month has been closed.
pub fn State.first_open_month(self) -> YearMonth? {
  last_closed = try @closings.all().keys().last()
  last_closed.plus_months(1) else panic("a month is closed only once the next has begun")
}

// The people and the models, without anyone's sheets. Replies are put together from this, so that
// privacy.stet has no need to look inside that code.
pub data Directory {
  names: read store.Table<Text, UserName>,
  models: read store.Table<Text, Model, store.InMemory, ModelIndexes>,
}

pub fn State.directory(self) -> Directory { Directory { names: @names, models: @models } }

pub fn Directory.name_of(self, user_id: Str) -> Text { @names.get(user_id) else "" }

pub fn Directory.signature(self, user_id: Str, at: Moment) -> Signature {
  Signature { by: @name_of(user_id), at }
}

pub fn Directory.model_names(self) -> Map<Text, Text> {
  Map.of(@models.all().to_list(), ((id, model)) => (id, Text(model.name)))
}

// For an id that's on a sheet.
pub fn Directory.model(self, id: Str) -> Model {
  @models.get(id) else panic("a model is never deleted")
}

pub const database = saved_state.Database<State>.new()

// Users sign in with an email address that they've shown is theirs. Their session is in a cookie.
pub const store_options: saved_state.Options = saved_state.Options {
  members: members.Options {
    token_transport: :cookie,
    names: :confirmed_emails,
    top_role: Role.admin.rank(),  // so that an admin who leaves can be removed by another
  },
}
