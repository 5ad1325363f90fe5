import ./src/answers { Cover }
import ./src/history { Policy }
import ./src/terms { FreeTailTerms }
import ./src/samples { date, doctor, job, policy }

test "a day in two jobs can be covered in one and uncovered in the other" {
  employers = Policy {
    ..policy("H1", "2024-01-01", "2024-12-31", earliest: "2024-01-01"),
    issuer: :other,
    only_jobs: ["hospital"],
  }

  history = History {
    ..doctor([employers]),
    jobs: [job("hospital", "2024-01-01"), job("nights", "2024-03-01", "2024-03-31")],
  }

  jobs = assess(history, Terms {}, date("2024-12-31")).jobs
  expect jobs.map(listed => (listed.practiced_days(), listed.uncovered_days()))
    == [(366, 0), (31, 31)]
}

test "a history that contradicts itself isn't assessed" {
  annual = policy("M1", "2020-01-01", "2020-12-31", earliest: "2015-01-01")
  expect assess(doctor([annual, annual]), Terms {}, date("2024-12-31")) fails :repeated_id("M1")
}

test "the free tail keeps the last policy's work covered, and mends no earlier gap" {
  history = History {
    ..doctor([
      policy("old", "2015-01-01", "2019-12-31", earliest: "2015-01-01"),
      policy("last", "2020-01-01", "2022-12-31", earliest: "2018-01-01"),
    ]),
    jobs: [job("clinic", "2015-01-01"), job("locum", "2022-10-01", "2022-10-31")],
    retired_after: date("2022-06-30"),
  }

  terms = Terms { free_tail: FreeTailTerms { years: 5, min_age: 55, survives_return: true } }
  jobs = assess(history, terms, date("2040-01-01")).jobs
  expect jobs[0].periods.map(period => "{period.days.through}") == ["2017-12-31", "2022-06-30"]
  expect jobs[0].periods[0].answer is :too_late(_)
  expect jobs[0].periods[1].answer == :covered(Cover {
    policy: "last",
    basis: :free_tail,
    reporting: :unlimited,
    deadline: :unlimited,
  })

  // The policy insured this later work while it was in force, but the free tail doesn't.
  expect jobs[1].uncovered_days() == 31
}
