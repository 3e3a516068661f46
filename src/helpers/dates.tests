// Days and months of 2027. A scene starts on 1 March of that year, at 5 PM in Shenzhen.
import time { Date, YearMonth }

pub fn january(day: Int) -> Date { Date { year: 2027, month: 1, day } }
pub fn february(day: Int) -> Date { Date { year: 2027, month: 2, day } }
pub fn march(day: Int) -> Date { Date { year: 2027, month: 3, day } }

pub fn in_2027(month: Int) -> YearMonth { YearMonth { year: 2027, month } }
