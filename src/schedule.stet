// Which days an edition can be started for.
import time

// The server doesn't know where the newsroom is, so a day only counts as over once it has ended in
// the last time zone, which is 12 hours behind UTC.
pub fn has_ended(day: time.Date, now: Moment) -> Bool { day < time.date(now - 12h) }

// The home page shows the latest date, so a slip in the month or the year would stay there. The
// first time zone is 14 hours ahead of UTC.
pub fn is_over_a_week_away(day: time.Date, now: Moment) -> Bool {
  day > time.date(now + 14h + 24h * 7)
}
