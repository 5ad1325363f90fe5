// What would save work that's about to lose its cover. `policies` is always those that insure its
// job, and `lost_on` is the day of the loss.
import time { Date }
import ./history { Policy }
import ./spans { Span, end_of_time }
import ./terms { Terms }

// A tail with no deadline that's still on offer.
pub data TailOffer { policy: Text, buy_by: Date }

// The `epoch_day` of the last day on which a tail is sold.
spec fn closes_on(policy: Policy, terms: Terms) -> Int {
  time.epoch_day(policy.through) + match policy.issuer {
    :mutual => terms.tail_offer_days
    :other => 0
  }
}

spec fn sells_tail(policy: Policy, terms: Terms, worked: Date, lost_on: Date, today: Date) -> Bool {
  policy.earliest_covered <= worked <= policy.through
    and policy.from <= lost_on
    and time.epoch_day(today) <= closes_on(policy, terms)
}

// The offer that closes last comes first, then the longest reach, and then the lowest id.
spec fn is_no_worse(a: Policy, b: Policy, terms: Terms) -> Bool {
  if closes_on(a, terms) != closes_on(b, terms) { return closes_on(a, terms) > closes_on(b, terms) }
  a.earliest_covered < b.earliest_covered
    or a.earliest_covered == b.earliest_covered and a.id <= b.id
}

// Whether this is the tail to name, with its date. It's none only if no policy sells one.
pub spec fn is_best_tail(
  found: TailOffer?,
  policies: [Policy],
  terms: Terms,
  worked: Date,
  lost_on: Date,
  today: Date,
) -> Bool {
  offer =
    found else return not policies.any(policy => sells_tail(policy, terms, worked, lost_on, today))
  latest = if lost_on <= today { time.epoch_day(end_of_time) } else { time.epoch_day(lost_on) - 1 }
  any best in policies {
    best.id == offer.policy
      and sells_tail(best, terms, worked, lost_on, today)
      and time.epoch_day(offer.buy_by) == min(closes_on(best, terms), latest)
      and every rival in policies {
        if sells_tail(rival, terms, worked, lost_on, today) { is_no_worse(best, rival, terms) }
      }
  }
}

// Whether there's a tail to name, and its offer, which is the last to close, does so in `horizon`.
pub spec fn is_last_chance(
  policies: [Policy],
  terms: Terms,
  worked: Date,
  lost_on: Date,
  horizon: Span,
) -> Bool {
  policies.any(policy => sells_tail(policy, terms, worked, lost_on, horizon.from))
    and every policy in policies {
      if sells_tail(policy, terms, worked, lost_on, horizon.from) {
        closes_on(policy, terms) <= time.epoch_day(horizon.through)
      }
    }
}

// Whether this is the policy to ask. It's none only if no policy is in force at the loss.
pub spec fn is_best_to_ask(found: Text?, policies: [Policy], lost_on: Date) -> Bool {
  id = found else return not policies.any(policy => policy.from <= lost_on <= policy.through)
  any best in policies {
    best.id == id and best.from <= lost_on <= best.through and every rival in policies {
      if rival.from <= lost_on <= rival.through {
        rival.through < best.through or rival.through == best.through and best.id <= rival.id
      }
    }
  }
}

pub fn tail_to_buy(
  policies: [Policy],
  terms: Terms,
  worked: Date,
  lost_on: Date,
  today: Date,
) -> TailOffer? {
  claim is_best_tail(result, policies, terms, worked, lost_on, today)

  best = try policies
    .filter(policy => is_on_offer(policy, terms, worked, lost_on, today))
    .min_by(policy => (-offer_close(policy, terms), policy.earliest_covered, policy.id[..]))

  // It's to be bought by the eve of the loss, unless the work is uncovered already.
  latest = if lost_on <= today {
    end_of_time
  } else {
    lost_on.plus_days(-1) else panic("today is earlier")
  }

  buy_by = min(offer_close(best, terms), i128(latest.day_number()))
  TailOffer { policy: best.id, buy_by: Date.from_day_number(Int(buy_by)) }
}

// Whether the offer of the tail to buy closes within the horizon, which begins today.
pub fn offer_closes_in(
  policies: [Policy],
  terms: Terms,
  worked: Date,
  lost_on: Date,
  horizon: Span,
) -> Bool {
  claim result == is_last_chance(policies, terms, worked, lost_on, horizon)

  // The tail to buy is the one whose offer closes last, so there's no need to find it.
  today = horizon.from
  until = horizon.through.day_number()
  not policies.any(
    policy => until < offer_close(policy, terms)
      and is_on_offer(policy, terms, worked, lost_on, today)
  ) and policies.any(policy => is_on_offer(policy, terms, worked, lost_on, today))
}

fn is_on_offer(policy: Policy, terms: Terms, worked: Date, lost_on: Date, today: Date) -> Bool {
  claim result == sells_tail(policy, terms, worked, lost_on, today)

  policy.earliest_covered <= worked <= policy.through
    and policy.from <= lost_on
    and today.day_number() <= offer_close(policy, terms)
}

// The id of the policy to ask for an earlier covered date.
pub fn policy_to_ask(policies: [Policy], lost_on: Date) -> Text? {
  claim is_best_to_ask(result, policies, lost_on)

  policies
    .filter(policy => policy.term().has(lost_on))
    .min_by(policy => (-policy.through.day_number(), policy.id[..]))
    .map(policy => policy.id)
}

// The day number of the last day on which the policy's tail is sold. It isn't a Date, since an
// offer may outlast the calendar, and still has to be ranked by its true close.
fn offer_close(policy: Policy, terms: Terms) -> i128 {
  claim result == closes_on(policy, terms)

  // We don't know another issuer's offer, so we count on none after its policy ends.
  offer_days = if policy.issuer is :mutual { terms.tail_offer_days } else { 0 }
  i128(policy.through.day_number()) + offer_days
}
