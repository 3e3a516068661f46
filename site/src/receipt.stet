// The price of a sheet or an amendment, set out so that anyone can check it by hand.
import icons { Icon }
import locale
import messages
import ../../share/ladder { Ladder, Part, pay_of }
import ../../share/price { Price }
import ../../share/priced_work { PricedLine, PricedWork, Stage }
import ./format { pay_text, short_day, yuan }

table Say                | text: Literal? {
  units(count: Int)      | `{count, plural, one {# unit} other {# units}}`
  step(number: Int)      | `Step {number}`
  standard               | `Standard`
  after_break(days: Int) | `Back one step after {days} days away`
  correction(day: Text)  | `Correction to {day}`
  late                   | `Later days were accepted first, and this day moves their units along the ladder.`
  replaced(count: Int)   | `{count, plural, one {Less what # unit earned} other {Less what # units earned}}`
  difference             | `Difference`
  estimated_difference   | `Estimated difference`
  amendment              | `Amendment`
  total                  | `Total`
  estimate               | `Estimated total`
  extra(amount: Text)    | `{amount} of it is extra for learning`
  waiting                | `Waiting`
  returned               | `Returned`
  accepted               | `Accepted`
}

Say is translated

pub view Receipt(work: PricedWork) {
  <div class="receipt">
    for line in work.lines {
      <ReceiptLine line={line} is_amendment={work.is_amendment()}/>
    }
    if work.stage is not :returned {
      <p class="sum total">
        <span>{total_label(work)}</span>
        <b>{pay_text(work)}</b>
      </p>
      if work.extra > 0 {
        <small class="extra-pay">{say(:extra(yuan(work.extra)))}</small>
      }
    }
  </div>
}

fn total_label(work: PricedWork) -> Text {
  match work.kind {
    :sheet(_) => if work.stage is :accepted { say(:total) } else { say(:estimate) }
    :amendment(_, _) => if work.stage is :accepted {
      say(:difference)
    } else {
      say(:estimated_difference)
    }
  }
}

view ReceiptLine(line: PricedLine, is_amendment: Bool) {
  live is_changed = line.was != line.units

  <div class="line">
    <p class="sum model">
      <b>{line.model}</b>
      <span class="muted">
        if is_amendment and @is_changed { "{locale.number(line.was)} → " }
        {units(line.units)}
      </span>
    </p>
    if line.price is some(price) and @is_changed { <Workings price={price}/> }
  </div>
}

pub view Workings(price: Price) {
  if price.days_away is some(days) {
    <p class="break extra-pay"><Icon name={icons.undo_2}/>{say(:after_break(days))}</p>
  }
  for part in price.parts key part.step {
    <p class="sum part" class.learning={part.step < price.ladder.steps.size}>
      <span class="step">{step_name(price.ladder, part.step)}</span>
      <span class="muted">"{part.units} × {yuan(part.rate)}"</span>
      <span>{yuan(part.pay())}</span>
    </p>
  }
  if not price.replaced.is_empty() {
    <p class="sum replaced">
      <span class="muted">{say(:replaced(price.replaced.sum(part => part.units)))}</span>
      <span>{yuan(-pay_of(price.replaced))}</span>
    </p>
  }
  if not price.corrections.is_empty() { <small class="muted">{say(:late)}</small> }
  for correction in price.corrections key correction.date {
    <p class="sum correction">
      <span class="muted">{say(:correction(short_day(correction.date)))}</span>
      <span>{yuan(correction.amount)}</span>
    </p>
  }
}

pub view StageBadge(stage: Stage) {
  <span class="badge {tone(stage)}">{stage_name(stage)}</span>
}

pub view AmendmentBadge() { <span class="badge hue-4">{say(:amendment)}</span> }

pub table tone(stage: Stage) -> Literal {
  :waiting  => "primary"
  :returned => "danger"
  :accepted => "success"
}

pub fn stage_name(stage: Stage) -> Text {
  match stage {
    :waiting => say(:waiting)
    :returned => say(:returned)
    :accepted => say(:accepted)
  }
}

pub fn step_name(ladder: Ladder, step: Size) -> Text {
  if step < ladder.steps.size { say(:step(step + 1)) } else { say(:standard) }
}

pub fn units(count: Int) -> Text { say(:units(count)) }
