// What leave does to the days that the command lists, and to those that it counts as membership.
import server/scenarios
import ./cases { Case, clinic, m1, member }
import ../history { History, Leave, Policy }
import ../samples { date, job, leave, policy }

// The member went on leave from the clinic, never came back, and stayed insured for the year before
// her next job.
fn between_jobs(away: Leave) -> Case {
  history = History {
    ..member,
    jobs: [job("clinic", "2021-06-01", "2023-06-30"), job("ward", "2024-07-01")],
    policies: [policy("M1", "2021-06-01", "2026-12-31", earliest: "2021-06-01")],
    leave: [away],
    retired_after: date("2026-12-31"),
  }

  Case { history, today: "2027-03-01" }
}

test "leave from a job that has ended doesn't cost the free tail" with scenarios {
  case = between_jobs(Leave { ..leave("2023-06-01"), job: "clinic" })
  expect case.text() == """
    Dr. Rao, if a claim arrived on 2027-03-01

    Job clinic: 730 days practiced, 0 uncovered
      2021-06-01 to 2023-05-31  covered  M1, free tail with no deadline

    Job ward: 914 days practiced, 0 uncovered
      2024-07-01 to 2026-12-31  covered  M1, free tail with no deadline

    Free tail: granted on retirement, 2026-12-31
      2,010 days counted since 2021-06-01, of 1,826 needed

    """
  expect case.json().at("free_tail").json()
    == `{"as_of":"2026-12-31","stage":{"status":"granted"},`
      + `"membership":{"since":"2021-06-01","days_counted":2010,"days_needed":1826},"unmet":[]}`
}

test "leave from all jobs pauses membership even between jobs" with scenarios {
  expect between_jobs(leave("2023-06-01", "2024-06-30")).text().ends_with("""
    Free tail: not earned by retirement, 2026-12-31
      1,644 days counted since 2021-06-01, of 1,826 needed
      Missing: the years of membership

    """)
}

// The locum falls within the leave, and nothing insures it.
test "leave that names a job is taken at its word" with scenarios {
  (named, locum, counted) = each(
    ("clinic", "91 days practiced, 91 uncovered", "2,524"),
    ("locum", "0 days practiced, 0 uncovered", "2,617"),
  )

  history = History {
    ..member,
    jobs: [clinic, job("locum", "2024-04-01", "2024-06-30")],
    policies: [Policy { ..m1, through: date("2027-12-31"), only_jobs: ["clinic"] }],
    leave: [Leave { ..leave("2024-03-01", "2024-08-31"), job: named }],
  }

  printed = Case { history, today: "2027-03-01" }.text()
  expect printed.contains("\nJob locum: {locum}\n")
  expect printed.contains("  {counted} days counted since 2020-01-01")
}
