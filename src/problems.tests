import ./history { Incident, Job, Leave, Notice, Policy }
import ./samples { date, doctor, job, policy }

fn annual() -> Policy {
  policy("M1", "2020-01-01", "2020-12-31", earliest: "2015-01-01")
}

test "jobs and policies need ids of their own" {
  expect check(doctor([annual(), annual()])) fails :repeated_id("M1")
  jobs: List<Job> = [job("clinic", "2015-01-01"), job("clinic", "2020-01-01")]
  expect check(History { ..doctor(), jobs }) fails :repeated_id("clinic")
}

test "a misspelled job is refused" {
  expect check(doctor([Policy { ..annual(), only_jobs: ["clinic", "clinc"] }])) fails :unknown_job(
    "clinc"
  )
  leave = Leave { from: date("2020-01-01"), job: "clinc" }
  expect check(History { ..doctor(), leave: [leave] }) fails :unknown_job("clinc")
}

test "a job may end with retirement or begin after it, but not run through it" {
  retired = History { ..doctor(), retired_after: date("2024-06-30") }
  check(History { ..retired, jobs: [job("a", "2015-01-01", "2024-06-30"), job("b", "2024-07-01")] })
  expect check(History {
    ..retired,
    jobs: [job("a", "2024-06-30", "2024-07-01")],
  }) fails :job_outlasts_retirement("a")
}

test "an incident belongs to a practiced day, and is reported to a known policy" {
  fall = Incident { id: "fall", job: "clinic", occurred: date("2015-01-01") }
  check(History { ..doctor(), incidents: [fall] })
  expect check(History { ..doctor(), incidents: [fall, fall] }) fails :repeated_id("fall")
  expect check(History {
    ..doctor(),
    incidents: [Incident { ..fall, job: "x" }],
  }) fails :unknown_job("x")

  expect check(History {
    ..doctor(),
    incidents: [Incident { ..fall, occurred: date("2014-12-31") }],
  }) fails :incident_outside_practice("fall")

  notice = Notice { policy: "M2", received: date("2020-01-01") }
  expect check(History {
    ..doctor([annual()]),
    incidents: [Incident { ..fall, notices: [notice] }],
  }) fails :unknown_policy("M2")
}

test "leave with no end can't swallow a later job" {
  leave = Leave { from: date("2020-01-01") }
  var history = History { ..doctor(), leave: [leave] }
  check(history)
  history.jobs.push(job("locum", "2022-01-01"))
  expect check(history) fails :job_begins_in_leave("locum")
  check(History { ..history, leave: [Leave { ..leave, job: "clinic" }] })
}

test "nor can it swallow a job that begins on its first day" {
  history = History { ..doctor(), jobs: [job("clinic", "2015-01-01"), job("locum", "2020-01-01")] }

  check(History { ..history, leave: [Leave { from: date("2020-01-02") }] })
  expect check(History {
    ..history,
    leave: [Leave { from: date("2020-01-01") }],
  }) fails :job_begins_in_leave("locum")
}

test "leave with an end can't either, from its first day through its last" {
  leave = Leave { from: date("2024-03-01"), through: date("2024-08-31") }
  var history = History { ..doctor(), leave: [leave] }
  history.jobs.push(job("locum", each("2024-02-29", "2024-09-01")))
  check(history)

  history.jobs[1] = job("locum", each("2024-03-01", "2024-04-01", "2024-08-31"))
  expect check(history) fails :job_begins_in_leave("locum")
  check(History { ..history, leave: [Leave { ..leave, job: "locum" }] })
}
