// Counting whole years from a date, for ages and for years of membership.
part proofs/calendar

import time { Date, epoch_day }

// How many anniversaries of `start` have come by `day`. That of February 29 may be March 1.
pub spec fn whole_years(start: Date, day: Date) -> Int {
  is_before_anniversary =
    day.month < start.month or day.month == start.month and day.day < start.day
  day.year - start.year - Int(is_before_anniversary)
}

// The days from a date to its anniversary. In a common year, that of February 29 is March 1.
pub fn days_in_years(start: Date, years: u16) -> Int {
  claim never panics
  claim result >= 0

  // A day is at least this far from `start` exactly when the anniversary has come.
  claim every day: Date {
    (time.days_between(start, day) >= result) == (whole_years(start, day) >= years)
  }

  // The anniversary may be too late for a Date, so use the calendar's repeating every 400 years.
  year = Int(start.year) + years
  anniversary = Date.of(year % 400, start.month, start.day)
    else Date { year: year % 400, month: 3, day: 1 }
  proof counts_to_anniversary(start, years, anniversary)
  time.days_between(start, anniversary) + year / 400 * days_in_400_years
}

const days_in_400_years = 146_097
