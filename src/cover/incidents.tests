// What the command says of an incident that was reported in advance.
import server/scenarios
import ./cases { Case, member }
import ../history { History, Notice }
import ../samples { incident, job, notice, policy }

// The report came 45 days after its policy ended, when grace was 60 days. Now grace is 30.
fn reported_on_day_45(accepted: Bool, earliest_covered: Str = "2020-01-01") -> Case {
  report = Notice { ..notice("M1", "2021-02-14"), accepted }
  history = History {
    ..member,
    jobs: [job("clinic", "2020-01-01", "2020-12-31")],
    policies: [policy("M1", "2020-01-01", "2020-12-31", earliest_covered)],
    incidents: [incident("fall", "clinic", "2020-06-01", [report])],
  }

  Case { history, today: "2027-03-01" }
}

fn refused_reports(case: Case) -> Text { case.json().at("incidents").item(0).at("refused").json() }

test "an accepted report stays when grace is cut, and covers no other work" with scenarios {
  expect reported_on_day_45(accepted: true).text() == """
    Dr. Rao, if a claim arrived on 2027-03-01

    Job clinic: 366 days practiced, 366 uncovered
      2020-01-01 to 2020-12-31  UNCOVERED  M1 took reports only through 2021-01-30

    Incident fall, in job clinic
      2020-06-01  covered  M1, held by an advance report with no deadline

    Free tail: not yet earned
      Missing: a policy of the mutual's in force, the years of membership

    """
}

test "a report that isn't marked as accepted is judged under the terms supplied" with scenarios {
  case = reported_on_day_45(accepted: false)
  expect case.text().contains("  2020-06-01  UNCOVERED  M1 took reports only through 2021-01-30\n")
  expect refused_reports(case)
    == `[{"notice":{"policy":"M1","received":"2021-02-14","accepted":false},`
      + `"reason":"report_outside_dates"}]`
}

test "an accepted report can't bring in work before the earliest covered date" with scenarios {
  case = reported_on_day_45(accepted: true, earliest_covered: "2020-07-01")
  expect case.text().contains("  2020-06-01  UNCOVERED  no policy reaches this work\n")
  expect refused_reports(case)
    == `[{"notice":{"policy":"M1","received":"2021-02-14","accepted":true},`
      + `"reason":"work_outside_dates"}]`
}
