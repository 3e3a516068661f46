// What the counts on a sheet's or an amendment's form would pay, as they're typed.
import calls { CallError }
import messages
import ../../share/priced_work { PricedWork }
import ../../src/counts { Count }
import ./format { pay_text }
import ./receipt { Receipt }

table Say   | text: Literal? {
  bad_count | `Enter a whole number from 0 to 9,999.`
}

Say is translated

pub type Estimate = problem(Text) | priced(PricedWork) | nothing_to_price

// `counts` is none if any of them can't be read. While there's a problem, the last reply is for
// other counts, so it mustn't be shown.
//
// Call this in markup. The server panics as it draws a live value that reads the `failure` of a
// query whose arguments can change.
pub fn estimate_of(
  counts: List<Count>?,
  failure: CallError?,
  last_reply: PricedWork??,
) -> Estimate {
  if counts is none { return :problem(say(:bad_count)) }
  if failure is some(refusal) { return :problem(refusal.message) }
  if last_reply is some(some(work)) { :priced(work) } else { :nothing_to_price }
}

// This goes beside the form.
pub view EstimateCard(estimate: Estimate, label: Str, prompt: Str, is_stale: Bool) {
  <aside class="card stack pay" aria-label={label} aria-busy={is_stale}>
    <h2>{label}</h2>
    match estimate {
      :problem(message) => <p class="danger">{message}</p>
      :priced(work) => <Receipt work={work}/>
      :nothing_to_price => <p class="muted">{prompt}</p>
    }
  </aside>
}

// On a phone the card is out of sight, below the form, so this goes in the form.
pub view EstimateLine(estimate: Estimate, label: Str) {
  match estimate {
    :problem(message) => <p class="danger narrow-only">{message}</p>
    :priced(work) => <p class="row narrow-only">{label} <b class="end">{pay_text(work)}</b></p>
    :nothing_to_price => {}
  }
}
