// When a day begins and ends, and which days an edition can be started for.
import time

// How far the first time zone is ahead of UTC.
const first_zone = 14h

// When the day begins somewhere on Earth.
pub fn beginning(day: time.Date) -> Moment { day.start_of_day() - first_zone }

// The server doesn't know where the newsroom is, so a day only counts as over once it has ended in
// the last time zone, which is 12 hours behind UTC.
pub fn has_ended(day: time.Date, now: Moment) -> Bool { day < time.date(now - 12h) }

// This catches a slip in the month or the year, since a published page can't be taken down.
pub fn is_over_a_week_away(day: time.Date, now: Moment) -> Bool {
  day > time.date(now + first_zone + 24h * 7)
}
