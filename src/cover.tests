import ./history { Policy }
import ./samples { date, doctor, job, policy }

test "a day in two jobs can be covered in one and uncovered in the other" {
  employers = Policy {
    ..policy("H1", "2024-01-01", "2024-12-31", earliest: "2024-01-01"),
    issuer: :other,
    only_jobs: ["hospital"],
  }

  history = History {
    ..doctor([employers]),
    jobs: [job("hospital", "2024-01-01"), job("nights", "2024-03-01", "2024-03-31")],
  }

  jobs = assess(history, Terms {}, date("2024-12-31")).jobs
  expect jobs.map(listed => (listed.practiced_days(), listed.uncovered_days()))
    == [(366, 0), (31, 31)]
}

test "a history that contradicts itself isn't assessed" {
  annual = policy("M1", "2020-01-01", "2020-12-31", earliest: "2015-01-01")
  expect assess(doctor([annual, annual]), Terms {}, date("2024-12-31")) fails :repeated_id("M1")
}
