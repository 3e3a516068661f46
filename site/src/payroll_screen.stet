// Everyone's pay for a month, and one worker's in detail.
import browser
import csv
import icons { Icon }
import locale
import messages
import time { Date, YearMonth }
import extra/data_table
import ../../src/amendments
import ../../src/earnings
import ../../src/payroll { Payroll, Payslip }
import ../../src/places
import ./accepted_day { AmendableDay }
import ./closing { Closing }
import ./earnings_screen { Figures, MonthOfWork, shortfall_note }
import ./format { Amount, yuan, yuan_or_dash }
import ./ladders_screen { PlaceCards }
import ./layout { Shell }
import ./month_picker { MonthPicker }

table Say         | text: Literal? {
  title           | `Payroll`
  download        | `Download CSV`
  worker          | `Assembler`
  email           | `Email`
  days            | `Days`
  units           | `Units`
  waiting         | `Waiting (estimate)`
  extra           | `Extra for learning`
  pay             | `Accepted pay`
  brought_forward | `Brought forward`
  to_pay          | `To pay`
  no_assemblers   | `There are no assemblers yet. An admin can invite them on the People screen.`
  payslip         | `That month's payslip`
  ladders         | `Ladders today`
}

Say is translated

view PayrollScreen(edit month: YearMonth? = none) at "/payroll" in Shell {
  live pay = await Server.payroll.for_month(@month)
  live columns = [
    data_table.column("worker", say(:worker), cell_class: "wrap"),
    data_table.column("totals.days", say(:days), searchable: false),
    data_table.column("totals.units", say(:units), searchable: false),
    data_table.column("totals.waiting", say(:waiting), searchable: false),
    data_table.column("totals.extra", say(:extra), searchable: false),
    data_table.column("totals.pay", say(:pay), searchable: false),
    data_table.column("balance.brought_forward", say(:brought_forward), searchable: false),
    data_table.column("balance.to_pay", say(:to_pay), cell_class: "card-top", searchable: false),
  ]
  live table =
    data_table.table(@pay.payslips, slip => slip.worker_id, @columns, default_sort: "worker")

  <title>{say(:title)}</title>
  <header>
    <h1>{say(:title)}</h1>
    <MonthPicker month={@pay.month} today={@pay.today} on.change={@month = value}/>
  </header>
  <Closing key={@pay.month} pay={@pay}/>
  <Figures totals={@pay.totals} balance={@pay.balance}/>
  <div class="row toolbar">
    <data_table.Search table={@table}/>
    <button class="end" on.click={download(@pay)}>
      <Icon name={icons.download}/>{say(:download)}
    </button>
  </div>
  <data_table.Table class="in-pane" table={@table} label={say(:title)} empty={say(:no_assemblers)}>
    view cell(slip, field) {
      match field {
        "worker" => <a class="row-link" href="/payroll/{slip.worker_id}?month={@pay.month}">
          {slip.worker}
        </a>
        "totals.days" => "{slip.totals.days}"
        "totals.units" => "{locale.number(slip.totals.units)}"
        "totals.waiting" => <Amount text={yuan_or_dash(slip.totals.waiting)}/>
        "totals.extra" => <Amount text={yuan_or_dash(slip.totals.extra)}/>
        "totals.pay" => <Amount text={yuan(slip.totals.pay)}/>
        "balance.brought_forward" => <Amount text={yuan_or_dash(slip.balance.brought_forward)}/>
        else => {
          <b>{yuan(slip.balance.to_pay)}</b>
          if shortfall_note(slip.totals, slip.balance) is some(note) {
            " " <small class="danger shortfall">{note}</small>
          }
        }
      }
    }
  </data_table.Table>
  if @table.page_count > 1 { <data_table.Footer table={@table}/> }
}

// The file has only accepted work, since it's what people are paid from.
fn download(pay: Payroll) {
  var file = csv.Writer.for_people(',', [:words, :words])
  file.write_row([
    say(:worker), say(:email), say(:days), say(:units), say(:extra), say(:pay),
    say(:brought_forward), say(:to_pay),
  ])
  for Payslip { worker, email, totals, balance, .. } in pay.payslips {
    file.write_row([
      worker,
      email,
      "{totals.days}",
      "{totals.units}",
      "{totals.extra}",
      "{totals.pay}",
      "{balance.brought_forward}",
      "{balance.to_pay}",
    ])
  }

  // Excel needs the byte-order mark to read Chinese names.
  Files.download(File(["\u{feff}{file.take_text()}"], "payroll-{pay.month}.csv"))
}

view WorkerScreen(id: Text, edit month: YearMonth? = none) at "/payroll/{id}" in Shell {
  live statement = await Server.earnings.statement(id, @month)
  live their_places = await Server.places.list(id)

  <title>{@statement.worker}</title>
  <header>
    <h1>{@statement.worker}</h1>
    <MonthPicker month={@statement.month} today={@statement.today} on.change={@month = value}/>
  </header>
  <MonthOfWork statement={@statement} is_payslip={true}/>
  <section>
    <h2>{say(:ladders)}</h2>
    <PlaceCards all_places={@their_places}/>
  </section>
}

view WorkerDayScreen(id: Text, date: Date) at "/payroll/{id}/{date}" in Shell {
  live day = await Server.amendments.day(id, date)

  <title>"{@day.worker}, {locale.date(date)}"</title>
  <header>
    <hgroup><h1>{@day.worker}</h1><p>{locale.date(date, :full)}</p></hgroup>
    <a class="button" href="/payroll/{id}?month={date.year_month()}">{say(:payslip)}</a>
  </header>
  <AmendableDay day={@day}/>
}
