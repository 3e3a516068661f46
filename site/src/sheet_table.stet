// A month's sheets and amendments. A row opens that day's workings.
import fields
import messages
import time { Date, YearMonth }
import extra/data_table
import widgets/dialog
import ../../share/ladder { Yuan }
import ../../share/priced_work { PricedWork, Stage }
import ../../src/amendments
import ../../src/earnings { Statement }
import ./accepted_day { DayRecord }
import ./amendment_details { NoteOrReason }
import ./format { Amount, factory_time, weekday_and_day, yuan_or_dash }
import ./receipt { AmendmentBadge, Receipt, StageBadge }

table Say   | text: Literal? {
  sheets    | `Sheets`
  date      | `Work date`
  late      | `Late`
  built     | `Built`
  stage     | `Status`
  extra     | `Extra for learning`
  pay       | `Pay`
  no_sheets | `There are no sheets for this month.`
  amend     | `Open this day to amend it`
  close     | `Close`
}

Say is translated

data Row {
  id: Int,
  date: Date,
  is_amendment: Bool,
  built: Text,
  stage: Stage,
  extra: Yuan,
  pay: Yuan,
}

Row is fields.Fields

fn Row.new(id: Int, work: PricedWork) -> Row {
  PricedWork { date, stage, extra, pay, .. } = work
  is_amendment = work.is_amendment()
  built = work.lines.map(line => {
    was = if is_amendment and line.was != line.units { "{line.was} → " } else { "" }
    "{was}{line.units} × {line.model}"
  })

  Row { id, date, is_amendment, built: built.join(", "), stage, extra, pay }
}

// A payslip is the supervisor's view of someone's earnings.
pub view SheetTable(statement: Statement, is_payslip: Bool) {
  var opened: Date? = none
  live columns = [
    data_table.column("date", say(:date), cell_class: "wrap"),
    data_table.column("built", say(:built), sortable: false, cell_class: "wrap"),
    data_table.column("stage", say(:stage), cell_class: "card-top"),
    data_table.column("extra", say(:extra)),
    data_table.column("pay", say(:pay)),
  ]

  // These are reversed so that a day's rows are newest first, as the days are.
  live rows = List.filled_by(statement.work.size, i => Row(i, statement.work[i])).reversed()
  live table =
    data_table.table(@rows, row => "{row.id}", @columns, default_sort: "-date", is_paged: false)

  <data_table.Table class="in-pane" table={@table} label={say(:sheets)} empty={say(:no_sheets)}>
    view cell(row, field) {
      match field {
        "date" => {
          <button class="link row-link" on.click={@opened = row.date}>
            {weekday_and_day(row.date)}
          </button>
          if row.is_amendment { " " <AmendmentBadge/> }
          if row.date.year_month() != statement.month {
            " " <span class="badge warning">{say(:late)}</span>
          }
        }
        "built" => "{row.built}"
        "stage" => <StageBadge stage={row.stage}/>
        "extra" => <Amount text={yuan_or_dash(row.extra)}/>
        else => <Amount text={yuan_or_dash(row.pay)}/>
      }
    }
  </data_table.Table>
  if statement.work.first_where(it => it.date == @opened) is some(work) {
    <dialog.Dialog aria-label={weekday_and_day(work.date)} on.close={@opened = none}>
      <div class="stack">
        <h2 tabindex="-1" autofocus>{weekday_and_day(work.date)}</h2>
        if work.stage is :accepted or work.is_amendment() {
          <WholeDay worker_id={statement.worker_id} date={work.date} is_payslip={is_payslip}/>
        } else {
          <UnpaidSheet sheet={work}/>
        }
        <button on.click={@opened = none}>{say(:close)}</button>
      </div>
    </dialog.Dialog>
  }
}

// The sheet and its amendments may be in different months.
view WholeDay(worker_id: Text, date: Date, is_payslip: Bool) {
  live found = Server.amendments.day(worker_id, date)

  if @found.failure is some(refusal) { <p class="alert danger">{refusal.message}</p> }
  if @found is some(day) {
    <DayRecord day={day}/>
    if day.closed_because is some(reason) {
      <p class="muted">{messages.translate(reason)}</p>
    } else if is_payslip {
      <a class="button" href="/payroll/{worker_id}/{date}">{say(:amend)}</a>
    } else {
      <a class="button" href="/sheet?date={date}">{say(:amend)}</a>
    }
  }
}

view UnpaidSheet(sheet: PricedWork) {
  <div class="row">
    <StageBadge stage={sheet.stage}/>
    if sheet.decision is some(decision) {
      <small class="muted">"{decision.by}, {factory_time(decision.at)}"</small>
    }
  </div>
  if sheet.stage is :returned { <p class="alert danger">{sheet.returned_for else ""}</p> }
  <NoteOrReason work={sheet}/>
  <Receipt work={sheet}/>
}
