import ./history { Leave, Policy }
import ./samples { date, doctor, five_years, job, policy }

const allows_a_lapse = FreeTailTerms { ..five_years, max_lapse_days: 30 }

fn insured(from: Str, through: Str) -> Policy {
  policy(from, from, through, earliest: "2015-01-01")
}

fn count(history: History, day: Str, terms: FreeTailTerms = allows_a_lapse) -> (Text, Int)? {
  membership_on(history, terms, date(day)).map(found => ("{found.since}", found.days_counted))
}

test "five years are complete on the eve of the fifth anniversary" {
  expect membership_on(
    doctor([insured("2020-01-01", "2030-12-31")]),
    allows_a_lapse,
    date("2024-12-31"),
  ) == Membership { since: date("2020-01-01"), days_counted: 1827, days_needed: 1827 }
}

test "overlapping policies count once, and another insurer's don't count" {
  employers = Policy { ..insured("2019-01-01", "2019-12-31"), issuer: :other }
  history =
    doctor([insured("2020-01-10", "2020-12-31"), insured("2020-01-01", "2020-01-20"), employers])
  expect count(history, "2020-01-31") == ("2020-01-01", 31)
  expect count(history, "2019-12-31") is none
}

test "a short lapse pauses the count, and a longer one restarts it" {
  january = insured("2021-01-01", "2021-01-31")
  expect count(doctor([january]), "2021-03-02") == ("2021-01-01", 31)
  expect count(doctor([january]), "2021-03-03") is none
  expect count(doctor([january, insured("2021-03-03", "2021-12-31")]), "2021-03-04")
    == ("2021-01-01", 33)
  expect count(doctor([january, insured("2021-03-04", "2021-12-31")]), "2021-03-04")
    == ("2021-03-04", 1)
}

test "leave pauses the count, unless the terms count it or another job goes on" {
  leave = Leave { from: date("2021-01-11"), through: date("2021-06-30"), job: "clinic" }
  history = History { ..doctor([insured("2021-01-01", "2021-12-31")]), leave: [leave] }
  expect count(history, "2021-07-01") == ("2021-01-01", 11)
  expect count(history, "2021-07-01", FreeTailTerms { ..allows_a_lapse, leave_counts: true })
    == ("2021-01-01", 182)
  moonlighting = History {
    ..history,
    jobs: history.jobs + [job("nights", "2021-02-01", "2021-02-05")],
  }

  expect count(moonlighting, "2021-07-01") == ("2021-01-01", 16)
}

test "leave from a job pauses the count only from its first day through its last" {
  history = History {
    ..doctor([insured("2021-01-01", "2021-12-31")]),
    leave: [Leave { from: date("2021-01-01"), job: "clinic" }],
  }

  ended = History { ..history, jobs: [job("clinic", "2021-01-11", "2021-01-20")] }
  retired = History {
    ..history,
    jobs: [job("clinic", "2021-01-11")],
    retired_after: date("2021-01-20"),
  }

  (day, counted) = each(("2021-01-10", 10), ("2021-01-20", 10), ("2021-01-21", 11))
  expect count(ended, day) == ("2021-01-01", counted)
  expect count(retired, day) == ("2021-01-01", counted)
}
