// A column for each day of a month, which shows the extra for learning taper off.
import messages
import time { YearMonth }
import ../../share/priced_work { PricedWork }
import ./format { short_day, yuan }
import ./pay_bar { Legend, PayBar }

table Say                | text: Literal? {
  chart                  | `Pay for each day. The table below has the same figures.`
  best_day(amount: Text) | `Best day {amount}. Days that are waiting are paler.`
}

Say is translated

pub view MonthChart(month: YearMonth, work: List<PricedWork>) {
  // Whatever is late from a closed month has no column, so it doesn't set their height.
  live dates = month.first_day().through(month.last_day())
  live most = @dates.map(date => work.filter(it => it.date == date).sum(it => it.pay)).max() else 0

  if @most > 0 {
    <figure class="stack">
      <div class="month-chart" role="img" aria-label={say(:chart)}>
        for date in @dates key date {
          rows = work.filter(it => it.date == date)  // its sheet, and any amendments
          pay = rows.sum(it => it.pay)
          <div
            class="day"
            class.waiting={rows.any(it => it.stage is :waiting)}
            data-tip={if not rows.is_empty() { "{short_day(date)}: {yuan(pay)}" }}
          >
            <PayBar pay={pay} extra={rows.sum(it => it.extra)} most={@most} is_upright={true}/>
            <small>"{date.day}"</small>
          </div>
        }
      </div>
      <figcaption class="row">
        <Legend/><small class="muted end">{say(:best_day(yuan(@most)))}</small>
      </figcaption>
    </figure>
  }
}
