// A ladder drawn as a staircase. Each bar is as tall as its rate, and what it pays over the
// standard rate has a color of its own.
import messages
import ../../share/ladder { Ladder }
import ./format { percent, yuan }

table Say                        | text: Literal? {
  ladder                         | `Ladder of rates`
  between(first: Int, last: Int) | `{first, number}–{last, number}`
  onward(first: Int)             | `{first, number}+`
}

Say is translated

pub view Staircase(ladder: Ladder) {
  <ol class="staircase" aria-label={say(:ladder)}>
    for step in 0..=ladder.steps.size {
      rate = ladder.rate_of(step)
      <li>
        <div class="well">
          <div class="bar" style.height="{percent(rate, ladder.rate_of(0))}%">
            <b class="rate">{yuan(rate)}</b>
            <div class="extra" style.height="{percent(rate - ladder.standard_rate, rate)}%"></div>
          </div>
        </div>
        <small class="range">{unit_range(ladder, step)}</small>
      </li>
    }
  </ol>
}

fn unit_range(ladder: Ladder, step: Size) -> Text {
  first = ladder.start_of(step) + 1
  if step == ladder.steps.size { return say(:onward(first)) }
  say(:between(first, ladder.start_of(step + 1)))
}
