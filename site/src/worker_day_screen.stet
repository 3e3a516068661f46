// One of a worker's accepted days, where a supervisor can amend it.
import locale
import messages
import time { Date }
import ../../src/amendments
import ./accepted_day { AmendableDay }
import ./layout { Shell }

table Say | text: Literal? {
  payslip | `That month's payslip`
}

Say is translated

view WorkerDayScreen(id: Text, date: Date) at "/payroll/{id}/{date}" in Shell {
  live day = await Server.amendments.day(id, date)

  <title>"{@day.worker}, {locale.date(date)}"</title>
  <header>
    <hgroup><h1>{@day.worker}</h1><p>{locale.date(date, :full)}</p></hgroup>
    <a class="button" href="/payroll/{id}?month={date.year_month()}">{say(:payslip)}</a>
  </header>
  <AmendableDay day={@day}/>
}
