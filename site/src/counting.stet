// Counts sheets and amendments apart, as in "3 sheets and 2 amendments".
import messages
import ../../share/priced_work { PricedWork }

table Say                              | text: Literal? {
  sheets(count: Int)                   | `{count, plural, one {# sheet} other {# sheets}}`
  amendments(count: Int)               | `{count, plural, one {# amendment} other {# amendments}}`
  both(sheets: Text, amendments: Text) | `{sheets} and {amendments}`
}

Say is translated

pub fn how_many(sheets: Int, amendments: Int) -> Text {
  if amendments == 0 { return say(:sheets(sheets)) }
  if sheets == 0 { return say(:amendments(amendments)) }
  say(:both(say(:sheets(sheets)), say(:amendments(amendments))))
}

pub fn how_many_in(work: [PricedWork]) -> Text {
  how_many(work.count(it => not it.is_amendment()), work.count(it => it.is_amendment()))
}
