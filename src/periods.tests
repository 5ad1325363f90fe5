import ./answers { Cover, Lapse }
import ./history { Deadline, Leave }
import ./samples { date, doctor, policy, span }

fn periods_on(today: Str, history: History) -> List<Period> {
  periods_of(history, Benefits {}, history.jobs[0], date(today))
}

fn in_force(id: Str, through: Str) -> Answer {
  reporting = Deadline.through(date(through))
  :covered(Cover { policy: id, basis: :in_force, reporting, deadline: reporting })
}

test "a new policy with a later earliest covered date exposes the years before it" {
  history = doctor([
    policy("old", "2016-01-01", "2020-12-31", earliest: "2016-01-01"),
    policy("new", "2021-01-01", "2025-12-31", earliest: "2019-01-01"),
  ])

  lapse = Lapse { policy: "old", last_report_day: date("2020-12-31") }
  expect periods_on("2025-06-01", history) == [
    Period { days: span("2015-01-01", "2015-12-31"), answer: :uninsured },
    Period { days: span("2016-01-01", "2018-12-31"), answer: :too_late(lapse) },
    Period { days: span("2019-01-01", "2025-06-01"), answer: in_force("new", "2025-12-31") },
  ]
}

test "leave is left out, even where it overlaps other leave" {
  history = History {
    ..doctor(),
    leave: [
      Leave { from: date("2016-03-01"), through: date("2016-09-30") },
      Leave { from: date("2016-01-01"), through: date("2016-04-30") },
    ],
  }

  expect periods_on("2017-01-01", history).map(period => period.days)
    == [span("2015-01-01", "2015-12-31"), span("2016-10-01", "2017-01-01")]
}

test "a job is listed from its first day" {
  expect periods_on("2014-12-31", doctor()) == []
  expect periods_on("2015-01-01", doctor())
    == [Period { days: span("2015-01-01", "2015-01-01"), answer: :uninsured }]
}
