// The circle practices in Taipei, so that's where its days begin and end.
import time { Date }

// Taiwan has no summer time.
const ahead_of_utc = 8h

pub fn today(now: Moment) -> Date { time.date(now + ahead_of_utc) }

pub fn yesterday(now: Moment) -> Date { today(now - 24h) }

// Whether a practice on this day can still be noted.
pub fn is_recent(day: Date, now: Moment) -> Bool { day == today(now) or day == yesterday(now) }

test "a day begins at midnight in Taipei" {
  midnight = time.parse("2027-02-28T16:00:00Z") else never
  expect "{today(midnight - 1ms)}" == "2027-02-28" and "{today(midnight)}" == "2027-03-01"
  expect "{yesterday(midnight)}" == "2027-02-28"
}
