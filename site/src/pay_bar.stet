// An amount of pay drawn as a bar, in the ladders' two colors.
import messages
import ../../share/ladder { Yuan }
import ./format { percent }

table Say  | text: Literal? {
  standard | `Pay at the standard rate`
  extra    | `Extra for learning`
}

Say is translated

// `most` is the pay that fills the whole length. Corrections can make pay or its extra negative,
// and then that isn't drawn.
pub view PayBar(pay: Yuan, extra: Yuan, most: Yuan, is_upright: Bool = false) {
  live drawn_extra = max(extra, 0)

  <span class="pay-bar" class.upright={is_upright} aria-hidden="true">
    <span class="standard" style.flex-basis="{percent(max(pay - @drawn_extra, 0), most)}%"></span>
    <span class="extra" style.flex-basis="{percent(@drawn_extra, most)}%"></span>
  </span>
}

pub view Legend() {
  <p class="legend muted">
    <span><i class="standard"></i>{say(:standard)}</span>
    <span><i class="extra"></i>{say(:extra)}</span>
  </p>
}
