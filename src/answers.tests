import ./history { Policy, Tail }
import ./samples { date, doctor, policy }

// The answer on 2025-06-01, for work at the clinic.
fn answer_for(policies: List<Policy>, worked: Str) -> Answer {
  today = date("2025-06-01")
  answer(ranked_windows(doctor(policies), Benefits {}, "clinic", today), date(worked), today)
}

fn with_tail(insured: Policy, reporting: Deadline) -> Policy {
  Policy { ..insured, tails: [Tail { bought: insured.through, reporting }] }
}

fn earlier() -> Policy {
  policy("old", "2015-01-01", "2019-12-31", earliest: "2015-01-01")
}

fn current() -> Policy {
  policy("new", "2025-01-01", "2025-12-31", earliest: "2018-01-01")
}

test "a policy in force answers ahead of a tail, back to its earliest covered date" {
  policies: List<Policy> = [with_tail(earlier(), :unlimited), current()]
  expect answer_for(policies, "2018-01-01")
    == :covered(Cover { policy: "new", basis: :in_force, reporting: :through(date("2025-12-31")) })
  expect answer_for(policies, "2017-12-31")
    == :covered(Cover { policy: "old", basis: :purchased_tail, reporting: :unlimited })
}

test "among tails, the one that leaves the longest to report answers" {
  later = policy("later", "2020-01-01", "2022-12-31", earliest: "2015-01-01")
  policies: List<Policy> = [
    with_tail(later, :through(date("2027-12-31"))),
    with_tail(earlier(), :unlimited),
  ]
  expect answer_for(policies, "2019-12-31") is :covered(Cover { policy: "old", .. })
  expect answer_for(policies, "2020-01-01") is :covered(Cover { policy: "later", .. })
}

test "a tie doesn't depend on the order of the policies" {
  twin = Policy { ..current(), id: "another" }
  expect answer_for([current(), twin], "2020-01-01") is :covered(Cover { policy: "another", .. })
  expect answer_for([twin, current()], "2020-01-01") is :covered(Cover { policy: "another", .. })
}

test "uncovered work says when its time to report ran out" {
  expect answer_for([with_tail(earlier(), :through(date("2025-05-31"))), current()], "2016-01-01")
    == :too_late(Lapse { policy: "old", last_report_day: date("2025-05-31") })
}

test "a policy doesn't answer before it begins, or for another job" {
  next_year = policy("next", "2025-06-02", "2026-06-01", earliest: "2015-01-01")
  hospitals = Policy { ..current(), only_jobs: ["hospital"] }
  expect answer_for([next_year, hospitals], "2020-01-01") == :uninsured
}
