// The basis and the real deadline that a covered row shows. M1's grace ends on 2027-01-30.
import server/scenarios
import ./cases { Case, clinic, closing_clinic, m1, member, renewal, usual_terms }
import ../history { History, Policy }
import ../samples { date, incident, job, notice, policy, with_tail }
import ../terms { Terms }

// The rows of the first job.
fn rows(case: Case) -> List<Text> {
  section = case.text().split_text("\n\n").get(1) else panic("a job is listed")
  section.lines()[1..].map(row => Text(row.trim()))
}

// The JSON of the answer in the first of those rows.
fn answer_json(case: Case) -> Text {
  case.json().at("jobs").item(0).at("periods").item(0).at("answer").json()
}

// The clinic's one row, while M1 is in force.
fn in_force_row(worked_through: Str, ending: Str) -> List<Text> {
  ["2020-01-01 to {worked_through}  covered  M1, in force through 2026-12-31{ending}"]
}

const in_force_json =
  `{"status":"covered","policy":"M1","basis":"in_force","reporting":{"through":"2026-12-31"},`

test "grace gives a policy in force a later deadline" with scenarios {
  expect rows(Case {}) == in_force_row("2026-12-08", "; report by 2027-01-30")
  expect answer_json(Case {}) == in_force_json + `"deadline":{"through":"2027-01-30"}}`
}

test "with no grace, or another issuer's policy, the row adds nothing" with scenarios {
  case = each(
    Case { terms: Terms { ..usual_terms, grace_days: 0 } },
    Case { history: History { ..member, policies: [Policy { ..m1, issuer: :other }] } },
  )

  expect rows(case) == in_force_row("2026-12-08", "")
  expect answer_json(case) == in_force_json + `"deadline":{"through":"2026-12-31"}}`
}

test "a past or planned retirement lifts the deadline, if it earns the free tail" with scenarios {
  (retired, worked) = each(("2026-06-30", "2026-06-30"), ("2026-12-31", "2026-12-08"))
  history = History { ..member, retired_after: date(retired) }
  expect rows(Case { history }) == in_force_row(worked, "; report at any time")
  expect answer_json(Case { history }) == in_force_json + `"deadline":"unlimited"}`

  too_young = History { ..history, born: date("1980-01-01") }
  expect rows(Case { history: too_young }) == in_force_row(worked, "; report by 2027-01-30")
}

test "a forfeit leaves the longer of the free tail and grace" with scenarios {
  (locum, deadline) = each(
    (job("locum", "2027-04-01", "2027-04-07"), "2027-03-31"),
    (job("locum", "2027-01-10", "2027-01-17"), "2027-01-30"),
  )

  history = History { ..member, jobs: [clinic, locum], retired_after: date("2026-06-30") }
  expect rows(Case { history }) == in_force_row("2026-06-30", "; report by {deadline}")
}

test "the deadline is the longer of a purchased tail and grace" with scenarios {
  (through, deadline) = each(("2029-12-31", "2029-12-31"), ("2027-01-15", "2027-01-30"))
  tailed = with_tail(m1, :through(date(through)), bought: "2026-12-01")
  history = History { ..member, policies: [tailed] }
  expect rows(Case { history }) == in_force_row("2026-12-08", "; report by {deadline}")
}

test "a tail that was bought before its policy began is still honored" with scenarios {
  history = History { ..member, policies: [with_tail(m1, :unlimited, bought: "2017-01-01")] }
  expect rows(Case { history }) == in_force_row("2026-12-08", "; report at any time")
}

test "a tail counts toward the deadline before it's bought" with scenarios {
  (today, row) = each(
    ("2026-12-08", "2026-12-08  covered  M1, in force through 2026-12-31; report at any time"),
    ("2027-01-10", "2026-12-31  covered  M1, grace period through 2027-01-30; report at any time"),
    ("2027-01-15", "2026-12-31  covered  M1, purchased tail with no deadline"),
  )

  tailed = with_tail(m1, :unlimited, bought: "2027-01-15")
  history = History { ..member, jobs: [closing_clinic], policies: [tailed] }
  expect rows(Case { history, today }) == ["2020-01-01 to {row}"]
}

test "a tail that's planned for after a break in cover doesn't count yet" with scenarios {
  (today, row) = each(
    ("2026-12-08", "2026-12-08  covered  M1, in force through 2026-12-31; report by 2027-01-30"),
    ("2027-01-30", "2026-12-31  covered  M1, grace period through 2027-01-30"),
    ("2027-01-31", "2026-12-31  UNCOVERED  M1 took reports only through 2027-01-30"),
    ("2027-02-15", "2026-12-31  covered  M1, purchased tail with no deadline"),
  )

  tailed = with_tail(m1, :unlimited, bought: "2027-02-15")
  history = History { ..member, jobs: [closing_clinic], policies: [tailed] }
  expect rows(Case { history, today }) == ["2020-01-01 to {row}"]
}

test "neither a renewal nor another policy's tail counts toward the deadline" with scenarios {
  n1 = Policy { ..policy("N1", "2020-01-01", "2026-06-30", earliest: "2020-01-01"), issuer: :other }
  second = each(renewal(earliest: "2020-01-01"), with_tail(n1, :unlimited))
  history = History { ..member, policies: [second, m1] }
  expect rows(Case { history }) == in_force_row("2026-12-08", "; report by 2027-01-30")
}

test "an incident shows its real deadline, and has none once a report holds it" with scenarios {
  (fall, reason, deadline) = each(
    (
      incident("fall", "clinic", "2025-03-10"),
      "in force through 2026-12-31; report by 2027-01-30",
      `{"through":"2027-01-30"}`,
    ),
    (
      incident("fall", "clinic", "2025-03-10", [notice("M1", "2026-12-08")]),
      "held by an advance report with no deadline",
      `"unlimited"`,
    ),
  )

  history = History { ..member, policies: [m1, renewal(earliest: "2027-01-01")], incidents: [fall] }
  expect Case { history }.text().contains("\n  2025-03-10  covered  M1, {reason}\n")
  expect Case { history }.json().at("incidents").item(0).at("answer").at("deadline").json()
    == deadline
}

test "each row has its own policy's deadline, and an uncovered one has none" with scenarios {
  history = History { ..member, policies: [m1, renewal(earliest: "2027-01-01")] }
  expect rows(Case { history, today: "2027-01-30" }) == [
    "2020-01-01 to 2026-12-31  covered  M1, grace period through 2027-01-30",
    "2027-01-01 to 2027-01-30  covered  M2, in force through 2027-12-31; report by 2028-01-30",
  ]

  too_late = Case { history, today: "2027-01-31" }
  expect rows(too_late)[0]
    == "2020-01-01 to 2026-12-31  UNCOVERED  M1 took reports only through 2027-01-30"
  expect answer_json(too_late)
    == `{"status":"too_late","policy":"M1","last_report_day":"2027-01-30"}`
}

test "a purchased tail is shown before the free tail, once it's bought" with scenarios {
  (today, basis) = each(("2027-01-14", "free tail"), ("2027-01-15", "purchased tail"))
  history = History {
    ..member,
    policies: [with_tail(m1, :unlimited, bought: "2027-01-15")],
    retired_after: date("2026-12-31"),
  }

  expect rows(Case { history, today })
    == ["2020-01-01 to 2026-12-31  covered  M1, {basis} with no deadline"]
}

// The free tail ends on the eve of this day.
fn returning_on(day: Str) -> History {
  History { ..member, jobs: [clinic, job("locum", day)], retired_after: date("2026-06-30") }
}

test "the free tail is shown before grace that ends on the same day" with scenarios {
  a1 = Policy { ..policy("A1", "2020-01-01", "2026-09-30", earliest: "2020-01-01"), issuer: :other }
  rival = with_tail(a1, :through(date("2027-01-30")))
  history = each(returning_on("2027-01-31"), History {
    ..returning_on("2027-01-31"),
    policies: [rival, m1],
  })

  case = Case { history, today: "2027-01-10" }
  expect rows(case) == ["2020-01-01 to 2026-06-30  covered  M1, free tail through 2027-01-30"]
  expect answer_json(case).contains(`"policy":"M1","basis":"free_tail"`)
}

test "grace is shown if it outlasts the free tail by a day" with scenarios {
  expect rows(Case { history: returning_on("2027-01-30"), today: "2027-01-10" })
    == ["2020-01-01 to 2026-06-30  covered  M1, grace period through 2027-01-30"]
}
