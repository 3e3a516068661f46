// How the screens write amounts and days.
import locale
import time
import ../../share/ladder { Yuan }
import ../../share/priced_work { PricedWork }

// The locale's own format would put "CN" before every amount in English.
pub fn yuan(amount: Yuan) -> Text {
  "{if amount < 0 { "−" } else { "" }}¥{locale.number(amount.abs(), decimals: 2)}"
}

// An amendment's pay is a difference, so it always has its sign.
pub fn pay_text(work: PricedWork) -> Text {
  if work.is_amendment() and work.pay > 0 { "+{yuan(work.pay)}" } else { yuan(work.pay) }
}

pub fn yuan_or_dash(amount: Yuan) -> Text {
  if amount == 0 { "–" } else { yuan(amount) }
}

// A browser may break a line between an amount's sign and its ¥, so draw one that can have a sign
// with this. A toast or a `dialog.confirm` takes only text, so put the amount near its start.
pub view Amount(text: Str) { <span class="amount">{text}</span> }

// A sentence that has `amount` in it.
pub view WithAmount(sentence: Str, amount: Str) {
  (before, after) = sentence.cut_text(amount)

  {before} <Amount text={amount}/> {after else ""}
}

pub fn short_day(date: time.Date) -> Text { locale.date(date, :month_and_day) }

pub fn month_name(month: time.YearMonth) -> Text { locale.date(month.first_day(), :month_and_year) }

pub fn factory_time(at: Moment) -> Text { locale.date_time(at, zone: "Asia/Shanghai") }

pub fn weekday_and_day(date: time.Date) -> Text {
  "{locale.date(date, :short_weekday)} · {locale.date(date)}"
}

// For the size of a bar in a drawing.
pub fn percent(part: Yuan, whole: Yuan) -> F64 {
  100.0 * F64(part.units) / F64(max(whole.units, 1))
}
