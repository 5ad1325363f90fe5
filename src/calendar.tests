import ./samples { date }

expect days_in_years(date("2020-02-29"), 1) == 366
expect days_in_years(date("2020-02-29"), 4) == 1461
expect days_in_years(date("2096-02-29"), 4) == 1461
expect days_in_years(date("9999-12-31"), 1) == 366

test "an anniversary falls on the same day of the year" (start: Date, years: u8) {
  if Date.of(Int(start.year) + years, start.month, start.day) is some(anniversary) {
    expect start.plus_days(days_in_years(start, years)) == anniversary
  }
}
