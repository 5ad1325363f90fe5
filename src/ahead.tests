import ../cover { UntilBeforeToday, look_ahead }
import ./history { Policy }
import ./samples { date, doctor, grace_and_free_tail, incident, job, notice, policy }

fn ahead(history: History, today: Str, until: Str, terms: Terms = grace_and_free_tail) -> Ahead {
  look_ahead(history, terms, date(today), date(until)).ahead else panic("it looked ahead")
}

test "the last day may be today, and no earlier" {
  today = date("2026-12-08")
  expect ahead(doctor(), "2026-12-08", "2026-12-08").risks.map(risk => risk.lost) == [:now]
  expect look_ahead(
    doctor(),
    grace_and_free_tail,
    today,
    date("2026-12-07"),
  ) fails UntilBeforeToday { until: date("2026-12-07"), today }
}

test "incidents are due in the history's order, if their real deadline comes by the last day" {
  history = History {
    ..doctor([
      policy("M1", "2016-01-01", "2026-12-31", earliest: "2016-01-01"),
      policy("M2", "2027-01-01", "2027-12-31", earliest: "2026-01-01"),
      Policy {
        ..policy("W1", "2027-01-01", "2027-12-31", earliest: "2016-01-01"),
        only_jobs: ["ward"],
      },
    ]),
    jobs: [job("ward", "2016-01-01"), job("clinic", "2015-01-01")],
    incidents: [
      incident("later", "clinic", "2025-12-31", [notice("M2", "2026-01-01")]),
      incident("renewed", "clinic", "2026-01-01"),
      incident("other job", "ward", "2025-12-31"),
      incident("uninsured", "clinic", "2015-12-31"),
      incident("earlier", "clinic", "2016-01-01"),
    ],
  }

  expect ahead(history, "2027-01-15", "2027-06-30").reports
    == ["later", "earlier"].map(id => ReportDue {
      incident: id,
      policy: "M1",
      report_by: date("2027-01-30"),
    })
}

test "an incident that's dated after today isn't due" {
  history = History {
    ..doctor([policy("M1", "2015-01-01", "2026-12-31", earliest: "2015-01-01")]),
    incidents: [
      incident("tomorrow", "clinic", "2026-12-09"),
      incident("today", "clinic", "2026-12-08"),
    ],
  }

  expect ahead(history, "2026-12-08", "2027-06-30").reports.map(due => due.incident) == ["today"]
}

// Both retirements fall short, and the second is entered twice.
fn retiring_twice() -> History {
  History {
    ..doctor([policy("M1", "2015-01-01", "2019-12-31", earliest: "2015-01-01")]),
    jobs: [job("clinic", "2015-01-01"), job("locum", "2021-01-01")],
    retired_after: date("2021-12-31"),
    retired_again_after: [date("2021-12-31"), date("2019-12-31")],
  }
}

test "each retirement after today and through the last day is warned of once, by date" {
  first = Shortfall { on: date("2019-12-31"), unmet: [:age] }
  second = Shortfall { on: date("2021-12-31"), unmet: [:policy_in_force, :years] }
  expect ahead(retiring_twice(), "2019-12-30", "2021-12-31").retirements == [first, second]
  expect ahead(retiring_twice(), "2019-12-31", "2021-12-31").retirements == [second]
  expect ahead(retiring_twice(), "2019-12-30", "2021-12-30").retirements == [first]
}

test "no retirement is warned of if the terms offer no free tail" {
  expect ahead(retiring_twice(), "2019-12-30", "2021-12-31", Terms {}).retirements == []
}
