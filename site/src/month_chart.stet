// A column for each day of a month, which shows the extra for learning taper off.
import messages
import time { YearMonth }
import ../../src/book { PricedSheet }
import ./format { short_day, yuan }
import ./pay_bar { Legend, PayBar }

table Say                | text: Literal? {
  chart                  | `Pay for each day. The table below has the same figures.`
  best_day(amount: Text) | `Best day {amount}. Days that are waiting are paler.`
}

Say is translated

pub view MonthChart(month: YearMonth, sheets: List<PricedSheet>) {
  // A late sheet from a closed month has no column, so it doesn't set their height.
  live most =
    sheets.filter(sheet => sheet.date.year_month() == month).map(sheet => sheet.pay).max() else 0

  if @most > 0 {
    <figure class="stack">
      <div class="month-chart" role="img" aria-label={say(:chart)}>
        for date in month.first_day().through(month.last_day()) key date {
          sheet: read PricedSheet? = sheets.first_where(it => it.date == date)
          <div
            class="day"
            class.waiting={sheet?.stage == :waiting}
            data-tip={sheet.map(it => "{short_day(date)}: {yuan(it.pay)}")}
          >
            <PayBar
              pay={sheet?.pay else 0}
              extra={sheet?.extra else 0}
              most={@most}
              is_upright={true}
            />
            <small>"{date.day}"</small>
          </div>
        }
      </div>
      <figcaption class="row">
        <Legend/><small class="muted end">{say(:best_day(yuan(@most)))}</small>
      </figcaption>
    </figure>
  }
}
