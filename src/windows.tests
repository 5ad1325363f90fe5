import ./samples { date, policy }

fn year_2020() -> Policy {
  policy("M1", "2020-01-01", "2020-12-31", earliest: "2018-07-01")
}

fn bases(insured: Policy, worked: Str, reported: Str, grace_days: Int = 0) -> List<Basis> {
  windows_of(insured, Benefits { grace_days })
    .filter(window => window.admits(date(worked), date(reported)))
    .map(window => window.basis)
}

test "both the work and the report have to fall within the policy's dates" {
  worked = each("2018-07-01", "2019-12-31")
  expect bases(year_2020(), worked, each("2020-01-01", "2020-12-31")) == [:in_force]
  expect bases(year_2020(), worked, each("2019-12-31", "2021-01-01")) == []
  expect bases(year_2020(), "2018-06-30", "2020-06-01") == []
}

test "a tail adds time to report from the day that it's bought, and no days of work" {
  tail = Tail { bought: date("2021-02-01"), reporting: :through(date("2023-12-31")) }
  tailed = Policy { ..year_2020(), tails: [tail] }
  expect bases(tailed, "2020-12-31", each("2021-02-01", "2023-12-31")) == [:purchased_tail]
  expect bases(tailed, "2020-12-31", each("2021-01-31", "2024-01-01")) == []
  expect bases(tailed, each("2018-06-30", "2021-01-01"), "2022-01-01") == []
}

test "only the mutual's policies have its grace period" {
  expect bases(year_2020(), "2020-05-01", "2021-01-30", grace_days: 30) == [:grace_period]
  expect bases(year_2020(), "2020-05-01", "2021-01-31", grace_days: 30) == []
  expect bases(year_2020(), "2021-01-01", "2021-01-02", grace_days: 30) == []
  employers = Policy { ..year_2020(), issuer: :other }
  expect bases(employers, "2020-05-01", "2021-01-01", grace_days: 30) == []
}

test "a grace period may run past the end of the calendar" {
  expect bases(year_2020(), "2020-05-01", "9999-12-31", Int.max_value()) == [:grace_period]
}
