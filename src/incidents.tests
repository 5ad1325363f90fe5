import ./history { Policy }
import ./samples { date, doctor, held_by, policy }

fn insured() -> History {
  doctor([
    policy("old", "2016-01-01", "2020-12-31", earliest: "2016-01-01"),
    policy("new", "2021-01-01", "2025-12-31", earliest: "2018-01-01"),
    Policy { ..policy("ward", "2015-01-01", "2025-12-31", earliest: "2015-01-01"), only_jobs: [] },
  ])
}

fn outcome(occurred: Str, notices: [(Str, Str)], today: Str, accepted_by: [Str] = []) -> Outcome {
  incident = Incident {
    id: "fall",
    job: "clinic",
    occurred: date(occurred),
    notices: notices.map(((id, received)) => Notice {
      policy: id,
      received: date(received),
      accepted: accepted_by.has(id),
    }),
  }

  outcome_of(incident, insured(), Benefits { grace_days: 30 }, date(today))
}

test "a reported incident stays with its policy, under a new one and after all have ended" {
  today = each("2021-01-30", "2024-01-01", "2060-01-01")
  expect outcome("2019-05-01", [("old", "2021-01-30")], today).answer == held_by("old")
}

test "the first proper report holds it" {
  notices = [("new", "2022-01-01"), ("old", "2020-01-01"), ("ward", "2019-06-01")]
  expect outcome("2019-05-01", notices, "2024-01-01").answer == held_by("old")
}

test "a report counts only once it has been received" {
  early = outcome("2019-05-01", [("old", "2020-06-01"), ("old", "2023-01-01")], "2020-05-31")
  expect early.answer is :covered(Cover { basis: :in_force, .. }) and early.refused.is_empty()
}

test "after a late report, it's answered like any other work" {
  late = outcome("2019-05-01", [("old", "2021-01-31")], "2024-01-01")
  expect late.answer is :covered(Cover { policy: "new", basis: :in_force, .. })
  expect late.refused.map(refusal => refusal.reason) == [:report_outside_dates]
}

test "a report can't bring in work before the earliest covered date, or in another job" {
  found = outcome("2015-12-31", [("old", "2016-02-01"), ("ward", "2016-02-01")], "2016-06-01")
  expect found.answer == :uninsured
  expect found.refused.map(refusal => refusal.reason) == [:work_outside_dates, :job_not_insured]
}

test "of two proper reports on one day, the one to the lower id holds it" {
  notices = [("old", "2021-01-15"), ("new", "2021-01-15")]
  expect outcome("2019-05-01", notices, "2024-01-01").answer == held_by("new")
  expect outcome("2019-05-01", notices.reversed(), "2024-01-01").answer == held_by("new")
}

test "an accepted report is never too late, but counts only once it has been received" {
  notices = [("old", "2059-12-31")]
  expect outcome("2019-05-01", notices, "2059-12-31", ["old"]).answer == held_by("old")
  expect outcome("2019-05-01", notices, "2059-12-30", ["old"]).answer is :too_late(_)
}

test "an accepted report is refused if its policy hadn't begun, or doesn't reach the work" {
  (occurred, id, received, reason) = each(
    ("2019-05-01", "new", "2020-12-31", Reason.report_outside_dates),
    ("2017-12-31", "new", "2021-01-01", Reason.work_outside_dates),
    ("2021-01-01", "old", "2021-01-01", Reason.work_outside_dates),
    ("2019-05-01", "ward", "2021-01-01", Reason.job_not_insured),
  )

  found = outcome(occurred, [(id, received)], "2060-01-01", [id])
  expect found.answer is :too_late(_) and found.refused.map(refusal => refusal.reason) == [reason]
}

test "the first proper report holds it, marked or not" {
  marked = each("old", "new")
  notices = [("new", "2021-01-02"), ("old", "2021-01-01")]
  expect outcome("2019-05-01", notices, "2024-01-01", [marked]).answer == held_by("old")
}
