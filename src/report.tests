// Reads the words that a doctor would see, for the cases that the example's report leaves out.
import ../cover { assess }
import ./history { History, Incident, Notice, Policy }
import ./samples { date, doctor, grace_and_free_tail, job, policy }

fn report_on(today: Str, history: History) -> Text {
  text_of(assess(history, grace_and_free_tail, date(today)))
}

fn retired_member() -> History {
  History {
    ..doctor([policy("M1", "2015-01-01", "2020-12-31", earliest: "2015-01-01")]),
    retired_after: date("2020-12-31"),
  }
}

test "a grace period, and all three missing conditions" {
  history = doctor([policy("M1", "2015-01-01", "2015-12-31", earliest: "2015-01-01")])
  expect report_on("2016-01-30", history) == """
    Dr. Rao, if a claim arrived on 2016-01-30

    Job clinic: 395 days practiced, 30 uncovered
      2015-01-01 to 2015-12-31  covered    M1, grace period through 2016-01-30
      2016-01-01 to 2016-01-30  UNCOVERED  no policy reaches this work

    Free tail: not yet earned
      Missing: a policy of the mutual's in force, the years of membership, the minimum age

    """
}

test "cover under the free tail" {
  expect report_on("2024-01-01", retired_member()) == """
    Dr. Rao, if a claim arrived on 2024-01-01

    Job clinic: 2,192 days practiced, 0 uncovered
      2015-01-01 to 2020-12-31  covered  M1, free tail with no deadline

    Free tail: granted on retirement, 2020-12-31
      2,192 days counted since 2015-01-01, of 1,826 needed

    """
}

test "a return to practice gives the free tail a deadline, and then forfeits it" {
  var history = retired_member()
  history.jobs.push(job("locum", "2024-01-02"))
  expect report_on("2024-01-01", history).contains("  covered  M1, free tail through 2024-01-01\n")
  expect report_on("2024-01-02", history) == """
    Dr. Rao, if a claim arrived on 2024-01-02

    Job clinic: 2,192 days practiced, 2,192 uncovered
      2015-01-01 to 2020-12-31  UNCOVERED  M1 took reports only through 2024-01-01

    Job locum: 1 day practiced, 1 uncovered
      2024-01-02 to 2024-01-02  UNCOVERED  no policy reaches this work

    Free tail: forfeited by returning to practice on 2024-01-02
      2,192 days counted since 2015-01-01, of 1,826 needed

    """
}

test "each reason for refusing a report" {
  history = History {
    ..doctor([
      Policy {
        ..policy("ward", "2015-01-01", "2020-12-31", earliest: "2015-01-01"),
        only_jobs: [],
      },
      policy("new", "2017-01-01", "2020-12-31", earliest: "2017-01-01"),
      policy("old", "2015-01-01", "2016-12-31", earliest: "2015-01-01"),
    ]),
    incidents: [
      Incident {
        id: "fall",
        job: "clinic",
        occurred: date("2016-05-01"),
        notices: ["ward", "new", "old"].map(id => Notice {
          policy: id,
          received: date("2018-01-01"),
        }),
      },
    ],
  }

  expect report_on("2018-01-01", history).contains("""
    Incident fall, in job clinic
      2016-05-01  UNCOVERED  old took reports only through 2017-01-30
      The report to ward on 2018-01-01 doesn't count: that policy doesn't insure the job
      The report to new on 2018-01-01 doesn't count: the work is outside that policy's dates
      The report to old on 2018-01-01 doesn't count: that policy wasn't taking reports of it then

    """)
}

// A report in which the job, the policy and the incident all have this id.
fn report_naming(id: Str) -> Text {
  late = Notice { policy: id, received: date("2018-01-01") }
  report_on("2018-01-01", History {
    ..doctor([policy(id, "2015-01-01", "2016-12-31", earliest: "2015-01-01")]),
    jobs: [job(id, "2015-01-01")],
    incidents: [Incident { id, job: id, occurred: date("2016-05-01"), notices: [late] }],
  })
}

test "no id can forge a line or control the terminal" {
  expect report_naming(each("a\nb", "a\rb", "a\u{1B}b")) == report_naming("a\u{FFFD}b")
}
