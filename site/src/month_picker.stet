// Steps from one month to the next, up to the present one.
import icons { Icon }
import messages
import time { Date, YearMonth }
import ./format { month_name }

table Say  | text: Literal? {
  previous | `Previous month`
  next     | `Next month`
}

Say is translated

pub view MonthPicker(month: YearMonth, today: Date, on.change: YearMonth) {
  fn move(months: Int) { on.change(month.plus_months(months) else return) }

  <div class="row month-picker">
    <button class="icon" aria-label={say(:previous)} on.click={move(-1)}>
      <Icon name={icons.chevron_left}/>
    </button>
    <b>{month_name(month)}</b>
    <button
      class="icon"
      aria-label={say(:next)}
      disabled={month.last_day() >= today}
      on.click={move(1)}
    >
      <Icon name={icons.chevron_right}/>
    </button>
  </div>
}
