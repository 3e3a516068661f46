// One worker's earnings for a month and their ladders, as a supervisor sees them.
import messages
import time { YearMonth }
import ../../src/earnings
import ../../src/places
import ./earnings_screen { MonthOfWork }
import ./ladders_screen { PlaceCards }
import ./layout { Shell }
import ./month_picker { MonthPicker }

table Say | text: Literal? {
  ladders | `Ladders today`
}

Say is translated

view PayslipScreen(id: Text, edit month: YearMonth? = none) at "/payroll/{id}" in Shell {
  live statement = await Server.earnings.statement(id, @month)
  live their_places = await Server.places.list(id)

  <title>{@statement.worker}</title>
  <header>
    <h1>{@statement.worker}</h1>
    <MonthPicker month={@statement.month} today={@statement.today} on.change={@month = value}/>
  </header>
  <MonthOfWork statement={@statement} is_payslip={true}/>
  <section>
    <h2>{say(:ladders)}</h2>
    <PlaceCards all_places={@their_places}/>
  </section>
}
