// What would save work that's about to lose its cover. `policies` is always those that insure its
// job, and `lost_on` is the day of the loss.
import time { Date }
import ./history { Policy }
import ./spans { end_of_time }
import ./terms { Terms }

// A tail with no deadline that's still on offer.
pub data TailOffer { policy: Text, buy_by: Date }

pub fn tail_to_buy(
  policies: [Policy],
  terms: Terms,
  worked: Date,
  lost_on: Date,
  today: Date,
) -> TailOffer? {
  best = try policies
    .filter(
      policy => policy.earliest_covered <= worked <= policy.through
        and policy.from <= lost_on
        and today <= last_day_to_buy(policy, terms)
    )
    .min_by(policy => (-offer_close(policy, terms), policy.earliest_covered, policy.id[..]))
  close = last_day_to_buy(best, terms)
  if lost_on <= today { return TailOffer { policy: best.id, buy_by: close } }
  eve = lost_on.plus_days(-1) else panic("today is earlier")
  TailOffer { policy: best.id, buy_by: min(close, eve) }
}

// The id of the policy to ask for an earlier covered date.
pub fn policy_to_ask(policies: [Policy], lost_on: Date) -> Text? {
  policies
    .filter(policy => policy.term().has(lost_on))
    .min_by(policy => (-policy.through.day_number(), policy.id[..]))
    .map(policy => policy.id)
}

// We don't know another issuer's offer, so we count on none after its policy ends.
fn offer_days(policy: Policy, terms: Terms) -> Int {
  if policy.issuer is :mutual { terms.tail_offer_days } else { 0 }
}

fn last_day_to_buy(policy: Policy, terms: Terms) -> Date {
  policy.through.plus_days(offer_days(policy, terms)) else end_of_time
}

// This is a day's number, so that offers that outlast the calendar are still ranked.
fn offer_close(policy: Policy, terms: Terms) -> i128 {
  i128(policy.through.day_number()) + offer_days(policy, terms)
}
