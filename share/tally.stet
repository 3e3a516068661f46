// Counts sheets and amendments apart, for both the server and the page.
import ./ladder { Yuan }
import ./priced_work { PricedWork }

pub data WorkCount { sheets: Int = 0, amendments: Int = 0 }

pub fn WorkCount.add(edit self, is_amendment: Bool) {
  if is_amendment { @amendments += 1 } else { @sheets += 1 }
}

pub fn WorkCount.total(self) -> Int { @sheets + @amendments }

// How much work there is, and what it pays in all.
pub data Tally { count: WorkCount = WorkCount {}, pay: Yuan = 0 }

pub fn Tally.new(all_work: [PricedWork]) -> Tally {
  var tally = Tally {}
  for work in all_work { tally.add(work) }
  tally
}

pub fn Tally.add(edit self, work: PricedWork) {
  @count.add(work.is_amendment())
  @pay += work.pay
}
