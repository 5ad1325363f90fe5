import ./samples { date, doctor, five_years, job, policy, span }

// The doctor turns 55 on 2020-06-15.
fn member_since(joined: Str) -> History {
  doctor([policy("M1", joined, "2026-12-31", earliest: "2015-01-01")])
}

fn retiring(history: History, last_day: Str) -> History {
  History { ..history, retired_after: date(last_day) }
}

fn stage_on(today: Str, history: History, terms: FreeTailTerms = five_years) -> Stage {
  progress(history, terms, date(today)).stage
}

fn earning(earliest: Str?) -> Stage {
  :earning(Outlook { earliest_retirement: earliest.map(date) })
}

test "the earliest retirement waits for both the years and the age" {
  expect stage_on("2022-01-01", member_since("2020-01-01")) == earning("2024-12-31")
  expect stage_on("2024-12-31", member_since("2020-01-01")) == :ready
  expect stage_on("2020-06-14", member_since("2015-01-01")) == earning("2020-06-15")
  expect stage_on("2020-06-15", member_since("2015-01-01")) == :ready
  expect stage_on("2020-06-15", doctor()) == earning(none)
}

test "retiring a day early misses it for good" {
  early = retiring(member_since("2020-01-01"), "2024-12-30")
  expect earned(early, five_years).is_empty()
  later = progress(early, five_years, date("2026-01-01"))
  expect (later.as_of, later.stage) == (date("2024-12-30"), :missed) and later.unmet == [:years]
}

test "the member has to retire with one of the mutual's policies in force" {
  late = retiring(member_since("2015-01-01"), "2027-01-01")
  lenient = FreeTailTerms { ..five_years, max_lapse_days: 30 }
  expect progress(late, lenient, date("2027-06-01")).unmet == [:policy_in_force]
}

test "a planned retirement grants nothing until its day" {
  planned = retiring(member_since("2015-01-01"), "2025-06-30")
  expect stage_on("2025-06-29", planned) == :ready
  expect stage_on("2025-06-30", planned) == :granted
  expect earned(planned, five_years) == [span("2025-06-30", "9999-12-31")]
}

test "a return to practice forfeits it, unless the terms say otherwise" {
  var history = retiring(member_since("2015-01-01"), "2025-06-30")
  history.jobs.push(job("locum", "2027-03-01"))
  expect earned(history, five_years) == [span("2025-06-30", "2027-02-28")]
  expect stage_on("2027-02-28", history) == :granted
  expect stage_on("2027-03-01", history) == :forfeited(Return { returned_on: date("2027-03-01") })
  expect stage_on("2027-03-01", history, FreeTailTerms { ..five_years, survives_return: true })
    == :granted
}

test "the birthday that's forecast is the first day of that age" (born: Date, age: u8) {
  history = History { ..doctor(), born }
  if born.plus_days(days_in_years(born, age)) is some(birthday) {
    expect history.age_on(birthday) == age
    if birthday.plus_days(-1) is some(eve) { expect history.age_on(eve) == Int(age) - 1 }
  }
}
