// Why an anniversary can be counted in the calendar's first 400 years.
part of calendar

proof fn calendar_repeats(early: Date, late: Date) {
  require early.year == late.year % 400, early.month == late.month, early.day == late.day

  claim epoch_day(late) == epoch_day(early) + late.year / 400 * days_in_400_years
}

// `early` is the anniversary, moved into the calendar's first 400 years.
proof fn counts_to_anniversary(start: Date, years: u16, early: Date) {
  spec year = start.year + years

  require early.year == year % 400
  require if start.day <= time.month_length(year % 400, start.month) {
    early.month == start.month and early.day == start.day
  } else {
    early.month == 3 and early.day == 1
  }

  claim every day: Date {
    (epoch_day(day) >= epoch_day(early) + year / 400 * days_in_400_years)
      == (whole_years(start, day) >= years)
  }

  if year <= 9999 {
    anniversary = Date { year, month: early.month, day: early.day }
    calendar_repeats(early, anniversary)
  }
}
