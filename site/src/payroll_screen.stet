// Everyone's pay for a month.
import icons { Icon }
import locale
import messages
import time { YearMonth }
import extra/data_table
import ../../src/payroll
import ./closing { Closing }
import ./earnings_screen { Figures, shortfall_note }
import ./format { Amount, yuan, yuan_or_dash }
import ./layout { Shell }
import ./month_picker { MonthPicker }
import ./payroll_file { download_payroll }

table Say         | text: Literal? {
  title           | `Payroll`
  download        | `Download CSV`
  worker          | `Assembler`
  days            | `Days`
  units           | `Units`
  waiting         | `Waiting (estimate)`
  extra           | `Extra for learning`
  pay             | `Accepted pay`
  brought_forward | `Brought forward`
  to_pay          | `To pay`
  no_assemblers   | `There are no assemblers yet. An admin can invite them on the People screen.`
}

Say is translated

view PayrollScreen(edit month: YearMonth? = none) at "/payroll" in Shell {
  live pay = await Server.payroll.for_month(@month)
  live columns = [
    data_table.column("worker", say(:worker), cell_class: "wrap"),
    data_table.column("totals.days", say(:days), searchable: false),
    data_table.column("totals.units", say(:units), searchable: false),
    data_table.column("totals.waiting", say(:waiting), searchable: false),
    data_table.column("totals.extra", say(:extra), searchable: false),
    data_table.column("totals.pay", say(:pay), searchable: false),
    data_table.column("balance.brought_forward", say(:brought_forward), searchable: false),
    data_table.column("balance.to_pay", say(:to_pay), cell_class: "card-top", searchable: false),
  ]
  live table =
    data_table.table(@pay.payslips, slip => slip.worker_id, @columns, default_sort: "worker")

  <title>{say(:title)}</title>
  <header>
    <h1>{say(:title)}</h1>
    <MonthPicker month={@pay.month} today={@pay.today} on.change={@month = value}/>
  </header>
  <Closing key={@pay.month} pay={@pay}/>
  <Figures totals={@pay.totals} balance={@pay.balance}/>
  <div class="row toolbar">
    <data_table.Search table={@table}/>
    <button class="end" on.click={download_payroll(@pay)}>
      <Icon name={icons.download}/>{say(:download)}
    </button>
  </div>
  <data_table.Table class="in-pane" table={@table} label={say(:title)} empty={say(:no_assemblers)}>
    view cell(slip, field) {
      match field {
        "worker" => <a class="row-link" href="/payroll/{slip.worker_id}?month={@pay.month}">
          {slip.worker}
        </a>
        "totals.days" => "{slip.totals.days}"
        "totals.units" => "{locale.number(slip.totals.units)}"
        "totals.waiting" => <Amount text={yuan_or_dash(slip.totals.waiting)}/>
        "totals.extra" => <Amount text={yuan_or_dash(slip.totals.extra)}/>
        "totals.pay" => <Amount text={yuan(slip.totals.pay)}/>
        "balance.brought_forward" => <Amount text={yuan_or_dash(slip.balance.brought_forward)}/>
        else => {
          <b>{yuan(slip.balance.to_pay)}</b>
          if shortfall_note(slip.totals, slip.balance) is some(note) {
            " " <small class="danger shortfall">{note}</small>
          }
        }
      }
    }
  </data_table.Table>
  if @table.page_count > 1 { <data_table.Footer table={@table}/> }
}
