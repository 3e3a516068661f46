// The factory's days.
import time { Date }

// How late a sheet may be. A date before that is more likely a slip in the year.
pub const max_days_late = 365

// Shenzhen is eight hours ahead of UTC all year round.
pub fn today(now: Moment) -> Date { time.date(now + 8h) }

expect today(time.parse("2027-03-01T15:59:59Z") else never).day == 1
expect today(time.parse("2027-03-01T16:00:00Z") else never).day == 2
