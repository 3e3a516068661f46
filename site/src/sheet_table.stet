// A month's sheets. A row opens that day's workings.
import fields
import messages
import time { Date, YearMonth }
import extra/data_table
import widgets/dialog
import ../../share/ladder { Yuan }
import ../../src/book { PricedSheet, Stage }
import ./format { factory_time, weekday_and_day, yuan_or_dash }
import ./receipt { Receipt, StageBadge }

table Say   | text: Literal? {
  sheets    | `Sheets`
  date      | `Work date`
  late      | `Late`
  built     | `Built`
  stage     | `Status`
  extra     | `Extra for learning`
  pay       | `Pay`
  no_sheets | `There are no sheets for this month.`
  close     | `Close`
}

Say is translated

data Row { date: Date, built: Text, stage: Stage, extra: Yuan, pay: Yuan }

Row is fields.Fields

fn Row.new(sheet: PricedSheet) -> Row {
  built = sheet.lines.map(line => "{line.units} × {line.model}").join(", ")
  Row { date: sheet.date, built, stage: sheet.stage, extra: sheet.extra, pay: sheet.pay }
}

pub view SheetTable(month: YearMonth, sheets: List<PricedSheet>) {
  var opened: Date? = none
  live columns = [
    data_table.column("date", say(:date)),
    data_table.column("built", say(:built), sortable: false, cell_class: "wrap"),
    data_table.column("stage", say(:stage), cell_class: "card-top"),
    data_table.column("extra", say(:extra)),
    data_table.column("pay", say(:pay)),
  ]
  live rows = sheets.map(sheet => Row(sheet))
  live table =
    data_table.table(@rows, row => "{row.date}", @columns, default_sort: "-date", is_paged: false)

  <data_table.Table table={@table} label={say(:sheets)} empty={say(:no_sheets)}>
    view cell(row, field) {
      match field {
        "date" => {
          <button class="link row-link" on.click={@opened = row.date}>
            {weekday_and_day(row.date)}
          </button>
          if row.date.year_month() != month { " " <span class="badge warning">{say(:late)}</span> }
        }
        "built" => "{row.built}"
        "stage" => <StageBadge stage={row.stage}/>
        "extra" => "{yuan_or_dash(row.extra)}"
        else => "{yuan_or_dash(row.pay)}"
      }
    }
  </data_table.Table>
  if sheets.first_where(it => it.date == @opened) is some(sheet) {
    <SheetDialog sheet={sheet} on.close={@opened = none}/>
  }
}

view SheetDialog(sheet: PricedSheet, on.close) {
  <dialog.Dialog aria-label={weekday_and_day(sheet.date)} on.close={on.close()}>
    <div class="stack">
      <h2>{weekday_and_day(sheet.date)}</h2>
      <div class="row">
        <StageBadge stage={sheet.stage}/>
        if sheet.decision is some(decision) {
          <small class="muted">"{decision.by}, {factory_time(decision.at)}"</small>
        }
      </div>
      if sheet.stage is :returned { <p class="alert danger">{sheet.returned_for else ""}</p> }
      if not sheet.note.is_blank() { <blockquote>{sheet.note}</blockquote> }
      <Receipt sheet={sheet}/>
      <button on.click={on.close()}>{say(:close)}</button>
    </div>
  </dialog.Dialog>
}
