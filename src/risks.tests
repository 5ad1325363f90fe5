import ./history { Leave, Policy, Tail }
import ./samples { date, doctor, policy, span }

const grace = Benefits { grace_days: 30 }

fn risks_through(until: Str, history: History) -> List<Risk> {
  terms = Terms { grace_days: 30, tail_offer_days: 60 }
  risks_of(history, terms, grace, history.jobs[0], span("2026-12-08", until))
}

// Each row's days, loss and day restored, when today is 2026-12-08.
fn rows(history: History, until: Str) -> List<(Span, Loss, Date?)> {
  risks_through(until, history).map(risk => (risk.days, risk.lost, risk.restored))
}

fn expiring() -> Policy {
  policy("M1", "2015-01-01", "2026-12-31", earliest: "2015-01-01")
}

test "work is lost on the day after grace ends, and later work as it's done" {
  history = doctor([expiring()])
  expect rows(history, "2026-12-31") == []
  expect rows(history, "2027-01-30") == [(span("2027-01-01", "2027-01-30"), :as_done, none)]
  expect rows(history, each("2027-01-31", "9999-12-31"))[0]
    == (span("2015-01-01", "2026-12-31"), :on(date("2027-01-31")), none)
}

test "today's own work is uncovered now, and tomorrow's as it's done" {
  expect rows(doctor(), "2026-12-08") == [(span("2015-01-01", "2026-12-08"), :now, none)]
  expect rows(doctor(), "9999-12-31") == [
    (span("2015-01-01", "2026-12-08"), :now, none),
    (span("2026-12-09", "9999-12-31"), :as_done, none),
  ]
}

test "work is restored after its last gap, and only if it's covered on the last day" {
  history = History {
    ..doctor([
      expiring(),
      policy("M3", "2027-09-01", "2027-10-31", earliest: "2015-01-01"),
      policy("M2", "2027-03-01", "2027-03-31", earliest: "2015-01-01"),
    ]),
    retired_after: date("2026-12-31"),
  }

  (until, restored) = each(
    ("2027-02-28", none),
    ("2027-03-01", some("2027-03-01")),
    ("2027-08-31", none),
    ("2027-11-30", some("2027-09-01")),
    ("2027-12-01", none),
  )

  expect rows(history, until)
    == [(span("2015-01-01", "2026-12-31"), :on(date("2027-01-31")), restored.map(date))]
}

test "a tail that's bought a day after the loss leaves that one day uncovered" {
  tail = Tail { bought: date("2027-02-01"), reporting: :unlimited }
  history = doctor([Policy { ..expiring(), tails: [tail] }])
  expect rows(history, "2027-06-30")[0]
    == (span("2015-01-01", "2026-12-31"), :on(date("2027-01-31")), date("2027-02-01"))
}

test "leave splits a row, and a policy that changes nothing doesn't" {
  history = History {
    ..doctor([expiring(), policy("old", "2016-01-01", "2016-12-31", earliest: "2016-01-01")]),
    leave: [Leave { from: date("2022-01-01"), through: date("2022-01-01") }],
    retired_after: date("2026-12-31"),
  }

  expect rows(history, "2027-06-30").map(row => row.0)
    == [span("2015-01-01", "2021-12-31"), span("2022-01-02", "2026-12-31")]
}

test "rows are split where a remedy changes, and name no policy for another job" {
  history = doctor([
    expiring(),
    policy("L1", "2026-01-01", "2026-12-31", earliest: "2010-01-01"),
    Policy {
      ..policy("K1", "2026-01-01", "2027-12-31", earliest: "2010-01-01"),
      only_jobs: some([]),
    },
    policy("M2", "2027-01-10", "2027-12-31", earliest: "2027-01-20"),
  ])

  tail = TailOffer { policy: "L1", buy_by: date("2027-01-30") }
  expect risks_through("2027-06-30", history).map(risk => (risk.days, risk.tail, risk.backdate))
    == [
      (span("2015-01-01", "2026-12-31"), some(tail), some("M2")),
      (span("2027-01-01", "2027-01-09"), none, none),
      (span("2027-01-10", "2027-01-19"), none, some("M2")),
    ]
}
