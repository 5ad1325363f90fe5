// What the command says of the free tail: what a retirement did for it, and when it will be earned.
import json
import server/scenarios
import ./cases { Case, m1, member, refusal, usual_terms }
import ../history { History, Leave }
import ../samples { date, five_years, incident, job, leave, notice, policy }
import ../terms { FreeTailTerms, Terms }

test "the report says what retirement did for the free tail" with scenarios {
  working = History {
    ..member,
    policies: [
      policy("M1", "2020-01-01", "2022-06-30", earliest: "2020-01-01"),
      policy("M2", "2023-01-01", "2027-12-31", earliest: "2021-01-01"),
    ],
    leave: [leave("2024-03-01", "2024-08-31")],
  }

  retired = History { ..working, retired_after: date("2026-12-31") }
  three_years = Terms { free_tail: FreeTailTerms { ..five_years, years: 3 } }
  expect Case { history: retired, today: "2027-01-08" }.text()
    .contains("Free tail: not earned by retirement, 2026-12-31\n")
  expect Case { history: working, terms: three_years, today: "2027-01-08" }.text()
    .contains("Free tail: retiring today would earn it\n")
  expect Case { history: retired, terms: three_years, today: "2028-01-01" }.text().ends_with("""
    Free tail: granted on retirement, 2026-12-31
      1,277 days counted since 2023-01-01, of 1,096 needed

    """)
}

const retired_twice = History {
  ..member,
  born: date("1950-01-01"),
  jobs: [job("clinic", "2010-01-01"), job("locum", "2018-01-01")],
  policies: [
    policy("M1", "2010-01-01", "2015-12-31", earliest: "2010-01-01"),
    policy("M2", "2018-01-01", "2022-12-31", earliest: "2018-01-01"),
  ],
  incidents: [incident("fall", "clinic", "2014-01-01", [notice("M1", "2017-01-01")])],
  retired_after: date("2015-12-31"),
  retired_again_after: [date("2022-12-31")],
}

test "a report made under the first free tail stays after a second retirement" with scenarios {
  expect Case { history: retired_twice, today: "2027-01-08" }.text() == """
    Dr. Rao, if a claim arrived on 2027-01-08

    Job clinic: 2,191 days practiced, 2,191 uncovered
      2010-01-01 to 2015-12-31  UNCOVERED  M1 took reports only through 2017-12-31

    Job locum: 1,826 days practiced, 0 uncovered
      2018-01-01 to 2022-12-31  covered  M2, free tail with no deadline

    Incident fall, in job clinic
      2014-01-01  covered  M1, held by an advance report with no deadline

    Free tail: granted on retirement, 2022-12-31
      1,826 days counted since 2018-01-01, of 1,826 needed

    """
}

test "a free tail that survives a return also survives a second retirement" with scenarios {
  terms = Terms { free_tail: FreeTailTerms { years: 6, min_age: 55, survives_return: true } }
  printed = Case { history: retired_twice, terms, today: "2027-01-08" }.text()
  expect printed.contains("2010-01-01 to 2015-12-31  covered  M1, free tail with no deadline\n")
  expect printed.contains("Job locum: 1,826 days practiced, 1,826 uncovered\n")
  expect printed.contains("Free tail: not earned by retirement, 2022-12-31\n")
}

// Checks both the text and the JSON.
fn expect_forecast(case: Case, day: Str?) {
  var words = "", field = ""
  if day is some(first) {
    words = "; with no more leave or lapses, retiring on {first} would earn it"
    field = `,"earliest_retirement":` + json.quote(first)
  }

  expect case.text().contains("\nFree tail: not yet earned{words}\n")
  expect case.json().at("free_tail").at("stage").json() == `{"status":"earning"` + field + "}"
}

// She has the years on 2027-05-31, if she takes no leave.
const joined_in_2022 = History {
  ..member,
  jobs: [job("clinic", "2022-06-01")],
  policies: [policy("M1", "2022-06-01", "2027-12-31", earliest: "2022-06-01")],
}

const booked_leave = leave("2027-01-01", "2027-03-31")

test "the forecast counts leave that's booked, whatever retirement is planned" with scenarios {
  history = each(
    History { ..joined_in_2022, leave: [booked_leave], retired_after: date("2027-05-31") },
    History { ..joined_in_2022, leave: [booked_leave] },
    History {
      ..joined_in_2022,
      leave: [Leave { ..booked_leave, job: "clinic" }],
      retired_after: date("2026-12-31"),
    },
  )

  expect_forecast(Case { history }, "2027-08-29")
  expect Case { history }.text().ends_with("""
    Free tail: not yet earned; with no more leave or lapses, retiring on 2027-08-29 would earn it
      1,652 days counted since 2022-06-01, of 1,826 needed
      Missing: the years of membership

    """)
}

test "the forecast counts the days of a locum during leave from another job" with scenarios {
  history = History {
    ..joined_in_2022,
    jobs: joined_in_2022.jobs + [job("locum", "2027-02-01", "2027-02-28")],
    leave: [Leave { ..booked_leave, job: "clinic" }],
  }

  expect_forecast(Case { history }, "2027-08-01")
}

test "leave doesn't put the forecast off if the terms count it" with scenarios {
  history = History { ..joined_in_2022, leave: [booked_leave], retired_after: date("2027-05-31") }
  terms = Terms { ..usual_terms, free_tail: FreeTailTerms { ..five_years, leave_counts: true } }
  expect_forecast(Case { history, terms }, "2027-05-31")
}

test "leave with no end leaves no forecast, unless it begins after that day" with scenarios {
  (from, forecast) = each(("2027-01-01", none), ("2027-06-01", some("2027-05-31")))
  expect_forecast(Case { history: History { ..joined_in_2022, leave: [leave(from)] } }, forecast)
}

test "a lapse on record restarts the forecast, unless the terms allow it" with scenarios {
  younger = History { ..member, born: date("1972-06-01") }
  expect_forecast(Case { history: younger }, "2027-06-01")

  a_month_late = policy("M2", "2027-02-01", "2028-01-31", earliest: "2027-02-01")
  history = History { ..younger, policies: [a_month_late, m1] }
  expect_forecast(Case { history }, "2032-01-31")

  terms = Terms { ..usual_terms, free_tail: FreeTailTerms { ..five_years, max_lapse_days: 31 } }
  expect_forecast(Case { history, terms }, "2027-06-01")
}

test "the forecast doesn't wait for a first job, though that retirement is refused" with scenarios {
  history = History { ..member, born: date("1972-06-01"), jobs: [job("clinic", "2028-01-01")] }
  expect_forecast(Case { history }, "2027-06-01")
  expect Case { history: History { ..history, retired_after: date("2027-06-01") } }.run()
    == refusal("the retirement after 2027-06-01 comes before every job")
}
