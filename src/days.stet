// Days, which are those of the laboratory's own calendar.
import time { Date }

// The server doesn't know the laboratory's time zone, and the earliest is 14 hours ahead of UTC.
pub fn has_begun(day: Date, now: Moment) -> Bool { day.start_of_day() <= now + 14h }
