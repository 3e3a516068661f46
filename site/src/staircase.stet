// A ladder drawn as a staircase. Each bar is as tall as its rate, and what it pays over the
// standard rate has a color of its own.
import messages
import ../../share/ladder { Ladder, Practice }
import ./format { percent, yuan }

table Say                        | text: Literal? {
  ladder                         | `Ladder of rates`
  between(first: Int, last: Int) | `{first, number}–{last, number}`
  onward(first: Int)             | `{first, number}+`
}

Say is translated

// With a worker's `practice`, the units that they have behind them are faded.
pub view Staircase(ladder: Ladder, practice: Practice? = none) {
  live current = practice.map(units => ladder.step_at(units))

  <ol class="staircase" aria-label={say(:ladder)}>
    for step in 0..=ladder.steps.size {
      rate = ladder.rate_of(step)
      <li
        aria-current={if @current == step { "step" }}
        style.max-width="{100.0 / F64(ladder.steps.size + 1)}%"
      >
        <div class="well">
          <div class="bar" style.height="{percent(rate, ladder.rate_of(0))}%">
            <b class="rate">{yuan(rate)}</b>
            <div class="extra" style.height="{percent(rate - ladder.standard_rate, rate)}%"></div>
            if practice is some(units) {
              <div class="done" style.width="{percent_done(ladder, step, units)}%"></div>
            }
          </div>
        </div>
        <small class="range">{unit_range(ladder, step)}</small>
      </li>
    }
  </ol>
}

// The standard rate has no end, so it's never done.
fn percent_done(ladder: Ladder, step: Size, practice: Practice) -> F64 {
  length = ladder.steps.get(step)?.units else return 0.0
  100.0 * F64((practice - ladder.start_of(step)).clamp(0, length)) / F64(length)
}

fn unit_range(ladder: Ladder, step: Size) -> Text {
  first = ladder.start_of(step) + 1
  if step == ladder.steps.size { return say(:onward(first)) }
  say(:between(first, ladder.start_of(step + 1)))
}
