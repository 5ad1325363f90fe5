import ./history { Policy, Tail }
import ./samples { date, doctor, policy, span, with_tail }

// The answer on 2025-06-01, for work at the clinic.
fn answer_for(policies: List<Policy>, worked: Str) -> Answer {
  today = date("2025-06-01")
  answer(ranked_windows(doctor(policies), Benefits {}, "clinic", today), date(worked), today)
}

fn earlier() -> Policy {
  policy("old", "2015-01-01", "2019-12-31", earliest: "2015-01-01")
}

fn current() -> Policy {
  policy("new", "2025-01-01", "2025-12-31", earliest: "2018-01-01")
}

test "a policy in force answers ahead of a tail, back to its earliest covered date" {
  policies: List<Policy> = [with_tail(earlier(), :unlimited), current()]
  year_end = Deadline.through(date("2025-12-31"))
  expect answer_for(policies, "2018-01-01")
    == :covered(Cover { policy: "new", basis: :in_force, reporting: year_end, deadline: year_end })
  expect answer_for(policies, "2017-12-31") == :covered(Cover {
    policy: "old",
    basis: :purchased_tail,
    reporting: :unlimited,
    deadline: :unlimited,
  })
}

test "among tails, the one that leaves the longest to report answers" {
  later = policy("later", "2020-01-01", "2022-12-31", earliest: "2015-01-01")
  policies: List<Policy> = [
    with_tail(later, :through(date("2027-12-31"))),
    with_tail(earlier(), :unlimited),
  ]
  expect answer_for(policies, "2019-12-31") is :covered(Cover { policy: "old", .. })
  expect answer_for(policies, "2020-01-01") is :covered(Cover { policy: "later", .. })
}

test "a tie doesn't depend on the order of the policies" {
  twin = Policy { ..current(), id: "another" }
  expect answer_for([current(), twin], "2020-01-01") is :covered(Cover { policy: "another", .. })
  expect answer_for([twin, current()], "2020-01-01") is :covered(Cover { policy: "another", .. })
}

test "uncovered work says when its time to report ran out" {
  expect answer_for([with_tail(earlier(), :through(date("2025-05-31"))), current()], "2016-01-01")
    == :too_late(Lapse { policy: "old", last_report_day: date("2025-05-31") })
}

test "a policy doesn't answer before it begins, or for another job" {
  next_year = policy("next", "2025-06-02", "2026-06-01", earliest: "2015-01-01")
  hospitals = Policy { ..current(), only_jobs: ["hospital"] }
  expect answer_for([next_year, hospitals], "2020-01-01") == :uninsured
}

fn tail(bought: Str, through: Str) -> Tail {
  Tail { bought: date(bought), reporting: :through(date(through)) }
}

// The real deadline on 2025-06-01, for that day's work. The policy ends on 2025-12-31.
fn deadline_with(tails: List<Tail>, benefits: Benefits = Benefits { grace_days: 30 }) -> Deadline {
  today = date("2025-06-01")
  ranked = ranked_windows(doctor([Policy { ..current(), tails }]), benefits, "clinic", today)
  :covered(cover) = answer(ranked, today, today) else panic("the policy is in force")
  cover.deadline
}

test "a planned tail extends the deadline only if it leaves no day on which a claim is refused" {
  (bought, deadline) = each(
    ("2026-01-30", Deadline.unlimited),
    ("2026-01-31", Deadline.unlimited),
    ("2026-02-01", Deadline.through(date("2026-01-30"))),
  )

  expect deadline_with([Tail { bought: date(bought), reporting: :unlimited }]) == deadline
}

test "the deadline follows one tail to the next, in any order, up to the first break" {
  tails: List<Tail> = [
    tail("2027-01-01", "2027-12-31"),
    tail("2029-01-02", "2029-12-31"),
    tail("2026-01-15", "2026-12-31"),
    tail("2027-06-01", "2028-12-31"),
    tail("2028-03-01", "2028-03-31"),
  ]
  expect deadline_with(tails) == :through(date("2028-12-31"))
  expect deadline_with(tails.reversed()) == :through(date("2028-12-31"))
}

test "a free tail extends the deadline only for work up to its retirement" {
  (retired, deadline) =
    each(("2025-06-01", Deadline.unlimited), ("2025-05-31", Deadline.through(date("2025-12-31"))))
  expect deadline_with([], Benefits { free_tails: [span(retired, "9999-12-31")] }) == deadline
}

test "grace that outlasts the calendar leaves no deadline" {
  expect deadline_with([], Benefits { grace_days: Int.max_value() }) == :unlimited
}
