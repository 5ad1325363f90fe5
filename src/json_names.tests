// Other systems read the assessment's JSON, so every name that it can hold is written out here.
import json
import time { Date }
import ./ahead { Ahead, ReportDue, Shortfall }
import ./answers { Answer, Cover, Lapse }
import ../cover { Assessment, JobPeriods }
import ./free_tail { Condition, Outlook, Progress, Return, Stage }
import ./history { Notice }
import ./incidents { Outcome, Reason, Refusal }
import ./membership { Membership }
import ./periods { Period }
import ./remedies { TailOffer }
import ./risks { Loss, Risk }
import ./samples { date, span }
import ./windows { Basis }

table basis_name(basis: Basis) -> Str {
  :in_force       => `"in_force"`
  :purchased_tail => `"purchased_tail"`
  :free_tail      => `"free_tail"`
  :grace_period   => `"grace_period"`
  :advance_report => `"advance_report"`
}

table reason_name(reason: Reason) -> Str {
  :job_not_insured      => `"job_not_insured"`
  :work_outside_dates   => `"work_outside_dates"`
  :report_outside_dates => `"report_outside_dates"`
}

table condition_name(condition: Condition) -> Str {
  :policy_in_force => `"policy_in_force"`
  :years           => `"years"`
  :age             => `"age"`
}

const day = Date { year: 2027, month: 3, day: 1 }

fn blank() -> Assessment {
  Assessment { member: "Dr. Rao", today: day, jobs: [], incidents: [], free_tail: none }
}

// One field of the assessment's JSON.
fn part(assessment: Assessment, name: Str) -> Text {
  json.parse(json.encode(assessment)).at(name).json()
}

test "an assessment, which has no free_tail unless the terms offer one" {
  expect json.encode(blank())
    == `{"member":"Dr. Rao","today":"2027-03-01","jobs":[],"incidents":[]}`
}

test "a job's periods, with each status, basis and deadline" {
  basis = each(Basis.all)
  cover = Cover { policy: "M1", basis, reporting: :unlimited, deadline: :unlimited }
  covered = `{"status":"covered","policy":"M1","basis":` + basis_name(basis)
  (answer, written) = each(
    (Answer.covered(cover), covered + `,"reporting":"unlimited","deadline":"unlimited"}`),
    (
      Answer.covered(Cover {
        ..cover,
        reporting: :through(day),
        deadline: :through(date("2027-03-31")),
      }),
      covered + `,"reporting":{"through":"2027-03-01"},"deadline":{"through":"2027-03-31"}}`,
    ),
    (
      Answer.too_late(Lapse { policy: "M1", last_report_day: day }),
      `{"status":"too_late","policy":"M1","last_report_day":"2027-03-01"}`,
    ),
    (Answer.uninsured, `{"status":"uninsured"}`),
  )

  period = Period { days: span("2020-01-01", "2020-12-31"), answer }
  expect part(
    Assessment { ..blank(), jobs: [JobPeriods { job: "clinic", periods: [period] }] },
    "jobs",
  )
    == `[{"job":"clinic","periods":[{"days":{"from":"2020-01-01","through":"2020-12-31"},"answer":`
      + written
      + `}]}]`
}

test "an incident, with each reason for refusing a report, marked or not" {
  reason = each(Reason.all)
  notice = Notice { policy: "M1", received: day, accepted: each(false, true) }
  outcome = Outcome {
    incident: "fall",
    job: "clinic",
    occurred: date("2020-06-01"),
    answer: :uninsured,
    refused: [Refusal { notice, reason }],
  }

  expect part(Assessment { ..blank(), incidents: [outcome] }, "incidents")
    == `[{"incident":"fall","job":"clinic","occurred":"2020-06-01","answer":{"status":"uninsured"},`
      + `"refused":[{"notice":{"policy":"M1","received":"2027-03-01","accepted":`
      + "{notice.accepted}"
      + `},"reason":`
      + reason_name(reason)
      + `}]}]`
}

test "the free tail at each stage" {
  (stage, written) = each(
    (
      Stage.earning(Outlook { earliest_retirement: day }),
      `{"status":"earning","earliest_retirement":"2027-03-01"}`,
    ),
    (Stage.earning(Outlook { earliest_retirement: none }), `{"status":"earning"}`),
    (Stage.ready, `{"status":"ready"}`),
    (Stage.granted, `{"status":"granted"}`),
    (Stage.missed, `{"status":"missed"}`),
    (
      Stage.forfeited(Return { returned_on: day }),
      `{"status":"forfeited","returned_on":"2027-03-01"}`,
    ),
  )

  progress = Progress { as_of: day, stage, membership: none, unmet: [] }
  expect part(Assessment { ..blank(), free_tail: progress }, "free_tail")
    == `{"as_of":"2027-03-01","stage":` + written + `,"unmet":[]}`
}

test "the free tail's membership, and each unmet condition" {
  condition = each(Condition.all)
  membership = Membership { since: date("2027-01-01"), days_counted: 60, days_needed: 1826 }
  progress = Progress { as_of: day, stage: :missed, membership, unmet: [condition] }
  expect part(Assessment { ..blank(), free_tail: progress }, "free_tail")
    == `{"as_of":"2027-03-01","stage":{"status":"missed"},`
      + `"membership":{"since":"2027-01-01","days_counted":60,"days_needed":1826},"unmet":[`
      + condition_name(condition)
      + `]}`
}

const nothing_ahead = Ahead { until: day, risks: [], reports: [], retirements: [] }

test "a risk, with each loss, and with or without its restoring and its remedies" {
  (lost, loss) =
    each((Loss.now, `"now"`), (Loss.as_done, `"as_done"`), (Loss.on(day), `{"on":"2027-03-01"}`))
  bare = Risk { job: "clinic", days: span("2020-01-01", "2020-12-31"), lost }
  (risk, rest) = each(
    (bare, ""),
    (
      Risk { ..bare, restored: day, tail: TailOffer { policy: "M1", buy_by: day }, backdate: "M2" },
      `,"restored":"2027-03-01","tail":{"policy":"M1","buy_by":"2027-03-01"},"backdate":"M2"`,
    ),
  )

  expect part(Assessment { ..blank(), ahead: Ahead { ..nothing_ahead, risks: [risk] } }, "ahead")
    == `{"until":"2027-03-01","risks":[{"job":"clinic",`
      + `"days":{"from":"2020-01-01","through":"2020-12-31"},"lost":`
      + loss
      + rest
      + `}],"reports":[],"retirements":[]}`
}

test "a report that's due, and a retirement that falls short" {
  condition = each(Condition.all)
  ahead = Ahead {
    ..nothing_ahead,
    reports: [ReportDue { incident: "fall", policy: "M1", report_by: day }],
    retirements: [Shortfall { on: day, unmet: [condition] }],
  }

  expect part(Assessment { ..blank(), ahead }, "ahead")
    == `{"until":"2027-03-01","risks":[],`
      + `"reports":[{"incident":"fall","policy":"M1","report_by":"2027-03-01"}],`
      + `"retirements":[{"on":"2027-03-01","unmet":[`
      + condition_name(condition)
      + `]}]}`
}
