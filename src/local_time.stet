// Dates and times are as the district's clocks show them, with no zone. So a complaint about the
// last night of a quarter is counted in that quarter, wherever the server runs.
import error
import time { Date }

// No clock is further ahead of UTC than this.
const max_offset = 14h

// The latest day that has begun anywhere.
pub fn latest_day() -> Date { time.date(Clock.now() + max_offset) }

// Refuses a day that hasn't begun anywhere, or one in the year 0, which Postgres doesn't have.
pub fn check_has_begun(field: Literal, day: Date) {
  if day.year == 0 or day > latest_day() {
    fail error.bad_request("{field} has to be today or earlier.", code: "bad_date")
  }
}
