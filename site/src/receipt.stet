// A sheet's price, set out so that anyone can check it by hand.
import icons { Icon }
import messages
import ../../share/ladder { Ladder, Part }
import ../../share/price { Price }
import ../../src/book { PricedLine, PricedSheet, Stage }
import ./format { short_day, yuan }

table Say                | text: Literal? {
  units(count: Int)      | `{count, plural, one {# unit} other {# units}}`
  step(number: Int)      | `Step {number}`
  standard               | `Standard`
  after_break(days: Int) | `Back one step after {days} days away`
  correction(day: Text)  | `Correction to {day}`
  late                   | `Later days were accepted first, and this day moves their units along the ladder.`
  total                  | `Total`
  estimate               | `Estimated total`
  extra(amount: Text)    | `{amount} of it is extra for learning`
  waiting                | `Waiting`
  returned               | `Returned`
  accepted               | `Accepted`
}

Say is translated

pub view Receipt(sheet: PricedSheet) {
  <div class="receipt">
    for line in sheet.lines { <ReceiptLine line={line}/> }
    if sheet.stage is not :returned {
      <p class="sum total">
        <span>
          {if sheet.stage is :accepted { say(:total) } else { say(:estimate) }}
        </span>
        <b>{yuan(sheet.pay)}</b>
      </p>
      if sheet.extra > 0 {
        <small class="extra-pay">{say(:extra(yuan(sheet.extra)))}</small>
      }
    }
  </div>
}

view ReceiptLine(line: PricedLine) {
  <div class="line">
    <p class="sum model"><b>{line.model}</b><span class="muted">{units(line.units)}</span></p>
    if line.price is some(price) { <Workings price={price}/> }
  </div>
}

pub view Workings(price: Price) {
  if price.days_away is some(days) {
    <p class="break extra-pay"><Icon name={icons.undo_2}/>{say(:after_break(days))}</p>
  }
  for part in price.parts key part.step {
    <p class="sum part" class.learning={part.step < price.ladder.steps.size}>
      <span class="step">{step_name(price.ladder, part.step)}</span>
      <span class="muted">"{part.units} × {yuan(part.rate)}"</span>
      <span>{yuan(part.pay())}</span>
    </p>
  }
  if not price.corrections.is_empty() { <small class="muted">{say(:late)}</small> }
  for correction in price.corrections key correction.date {
    <p class="sum correction">
      <span class="muted">{say(:correction(short_day(correction.date)))}</span>
      <span>{yuan(correction.amount)}</span>
    </p>
  }
}

pub view StageBadge(stage: Stage) {
  <span class="badge {tone(stage)}">{stage_name(stage)}</span>
}

pub table tone(stage: Stage) -> Literal {
  :waiting  => "primary"
  :returned => "danger"
  :accepted => "success"
}

pub fn stage_name(stage: Stage) -> Text {
  match stage {
    :waiting => say(:waiting)
    :returned => say(:returned)
    :accepted => say(:accepted)
  }
}

pub fn step_name(ladder: Ladder, step: Size) -> Text {
  if step < ladder.steps.size { say(:step(step + 1)) } else { say(:standard) }
}

pub fn units(count: Int) -> Text { say(:units(count)) }
