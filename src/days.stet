// Days, which are those of the laboratory's own calendar.
import time { Date }
import server/http

// An earlier year is a typing mistake.
pub type Day = Date where it.year >= 1900, "must be in 1900 or later"

// The server doesn't know the laboratory's time zone, and the earliest is 14 hours ahead of UTC.
pub fn has_begun(day: Date, now: Moment) -> Bool { day.start_of_day() <= now + 14h }

// This includes both ends.
pub data Period { from: Day, to: Day }
  where 0 <= time.days_between(from, to) < 36_525,
    "`to` must be from 0 days to 100 years after `from`"

pub Period is http.Query

pub fn Period.days(self) -> Int {
  claim result == @to.day_number() - @from.day_number() + 1
  claim 1 <= result <= 36_525

  time.days_between(@from, @to) + 1
}
