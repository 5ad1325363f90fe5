import ./samples { date, policy }

const sixty_day_offer = Terms { tail_offer_days: 60 }

fn ending(id: Str, through: Str, earliest: Str = "2020-01-01") -> Policy {
  policy(id, "2024-01-01", through, earliest)
}

// The tail for work of 2025-03-10, as its policy and date.
fn tail(policies: [Policy], lost_on: Str, today: Str, terms: Terms = sixty_day_offer) -> Text? {
  tail_to_buy(policies, terms, date("2025-03-10"), date(lost_on), date(today))
    .map(offer => "{offer.policy} {offer.buy_by}")
}

test "a tail is bought by the eve of the loss, or by the close if that's sooner or it's lost now" {
  policies = [ending("M1", "2026-12-31")]
  expect tail(policies, "2027-01-31", today: "2027-01-30") == "M1 2027-01-30"
  expect tail(policies, "2027-04-01", today: "2027-01-30") == "M1 2027-03-01"
  expect tail(policies, "2027-01-31", today: "2027-01-31") == "M1 2027-03-01"
  expect tail(policies, "2027-03-01", today: "2027-03-01") == "M1 2027-03-01"
  expect tail(policies, "2027-03-02", today: "2027-03-02") is none
}

test "no tail is named on a policy that misses the work, or begins after the loss" {
  missed = each(
    ending("M1", "2026-12-31", earliest: "2025-03-11"),
    ending("M1", "2025-03-09"),
    policy("M1", "2025-06-02", "2026-12-31", earliest: "2020-01-01"),
  )

  expect tail([missed], "2025-06-01", today: "2025-03-10") is none
}

test "the offer that closes last wins, then the longest reach, then the lowest id" {
  ours = ending("M1", "2026-12-31")
  (rival, named) = each(
    (
      Policy { ..ending("N1", "2027-03-02", earliest: "2025-01-01"), issuer: :other },
      "N1 2027-03-02",
    ),
    (
      Policy { ..ending("A1", "2027-02-28", earliest: "2015-01-01"), issuer: :other },
      "M1 2027-03-01",
    ),
    (
      Policy { ..ending("N1", "2027-03-01", earliest: "2019-12-31"), issuer: :other },
      "N1 2027-03-01",
    ),
    (ending("L1", "2026-12-31", earliest: "2020-01-02"), "M1 2027-03-01"),
    (ending("L1", "2026-12-31"), "L1 2027-03-01"),
  )

  expect tail(each([ours, rival], [rival, ours]), "2027-06-01", today: "2026-12-08") == named
}

test "offers that outlast the calendar are ranked by their true close" {
  terms = Terms { tail_offer_days: each(3_000_000, Int.max_value()) }
  policies = [ending("M1", "2026-12-30"), ending("M2", "2026-12-31")]
  expect tail(policies, "2028-01-01", today: "2028-01-01", terms: terms) == "M2 9999-12-31"
}

test "the policy to ask is in force at the loss, and ends last, and then has the lowest id" {
  policies = [
    ending("C", "2027-12-31"),
    ending("A", "2027-12-30"),
    ending("B", "2027-12-31"),
    policy("D", "2027-02-01", "2028-12-31", earliest: "2027-02-01"),
  ]

  expect policy_to_ask(policies, date("2027-01-31")) == "B"
  expect policy_to_ask(policies, date(each("2027-02-01", "2028-12-31"))) == "D"
  expect policy_to_ask(policies, date("2029-01-01")) is none
}
