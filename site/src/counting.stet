// Puts a count of work into words, as in "3 sheets and 2 amendments".
import messages
import ../../share/tally { WorkCount }

table Say                              | text: Literal? {
  sheets(count: Int)                   | `{count, plural, one {# sheet} other {# sheets}}`
  amendments(count: Int)               | `{count, plural, one {# amendment} other {# amendments}}`
  both(sheets: Text, amendments: Text) | `{sheets} and {amendments}`
}

Say is translated

pub fn how_many(count: WorkCount) -> Text {
  WorkCount { sheets, amendments } = count
  if amendments == 0 { return say(:sheets(sheets)) }
  if sheets == 0 { return say(:amendments(amendments)) }
  say(:both(say(:sheets(sheets)), say(:amendments(amendments))))
}
