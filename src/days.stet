// Days, which are those of the laboratory's own calendar.
import json { Json }
import time { Date }
import server/http

// An earlier year is a typing mistake.
pub type Day = Date where it.year >= 1900, "must be in 1900 or later"

// The server doesn't know the laboratory's time zone, and the earliest is 14 hours ahead of UTC.
pub fn has_begun(day: Date, now: Moment) -> Bool { day.start_of_day() <= now + 14h }

// The latest is 12 hours behind, so a day has ended everywhere at 12:00 UTC on the next.
pub fn has_ended(day: Date, now: Moment) -> Bool { day.start_of_day() + 24h <= now - 12h }

const max_period_days = 36_525

// This includes both ends.
pub data Period { from: Day, to: Day }
  where 0 <= time.days_between(from, to) < max_period_days,
    "must be a period of at most 100 years, with from no later than to"

pub Period is http.Query

pub fn Period.days(self) -> Int {
  claim result == @to.day_number() - @from.day_number() + 1
  claim 1 <= result <= 36_525

  time.days_between(@from, @to) + 1
}

pub fn Period.has(self, day: Date) -> Bool {
  @from.day_number() <= day.day_number() <= @to.day_number()
}

// Whether these days are in order, though they may be equal, and span no more than a period may.
pub fn fit_a_period(first: Date, middle: Date, last: Date) -> Bool {
  first.day_number() <= middle.day_number() <= last.day_number()
    and time.days_between(first, last) < max_period_days
}

// A run of days, including both ends. Unlike a Period, it isn't something that a caller asks for.
pub data Span { from: Date, to: Date }
pub Span is Json

// This is for a day in a Period, or shortly before one, or shortly after a day that has begun.
pub fn shifted(day: Date, count: Int) -> Date {
  claim result.day_number() == day.day_number() + count

  day.plus_days(count) else panic("those days are in the calendar")
}

// Whether one of these has the day with that number.
pub spec fn covers(runs: [Span], day: Int) -> Bool {
  any run in runs { run.from.day_number() <= day <= run.to.day_number() }
}

// Returns the runs of days that are marked, where `marks` begins on the day `first`.
pub fn spans(first: Date, marks: [Bool]) -> List<Span> {
  spec start = first.day_number()
  claim every number: Int {
    covers(result, number) == (0 <= number - start < marks.size and marks[number - start])
  }

  var runs = List<Span>()
  for offset, is_marked in marks {
    invariant every number: Int {
      covers(runs, number) == (0 <= number - start < offset and marks[number - start])
    }

    invariant if offset > 0 and marks[offset - 1] {
      runs.last() is some(run)
        and run.from.day_number() <= run.to.day_number()
        and run.to.day_number() == start + offset - 1
    }

    if not is_marked { continue }
    day = shifted(first, offset)
    if offset > 0 and marks[offset - 1] {
      runs[runs.size - 1].to = day
    } else {
      runs.push(Span { from: day, to: day })
    }
  }

  runs
}
