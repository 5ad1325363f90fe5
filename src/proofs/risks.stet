// Why the row that's worked out for a piece's first day is right for all of its days.
part of risks

spec fn are_by_opening(windows: [Window]) -> Bool {
  every i in 0..windows.size {
    every j in 0..i { windows[j].reporting.from <= windows[i].reporting.from }
  }
}

// Whether a window of any policy takes the report.
spec fn any_admits(windows: [Window], worked: Date, day: Date) -> Bool {
  windows.any(window => window.admits(worked, day))
}

// Whether the windows admit just what the policies take, and show how far each of those reaches.
spec fn are_windows_of(windows: [Window], policies: [Policy], benefits: Benefits) -> Bool {
  (every worked: Date {
    every day: Date {
      any_admits(windows, worked, day)
        == policies.any(policy => is_in_time(policy, benefits, worked, day))
    }
  })
    and every policy in policies {
      windows.any(
        window => window.work.from == policy.earliest_covered
          and window.work.through == policy.through
      )
    }
}

// Whether this is the first day, from today or from the work's own, that no window takes.
spec fn first_closed(lost_on: Date, windows: [Window], worked: Date, today: Date) -> Bool {
  max(today, worked) <= lost_on and not any_admits(windows, worked, lost_on) and every day: Date {
    if max(today, worked) <= day < lost_on { any_admits(windows, worked, day) }
  }
}

// Whether this is the row for the first of `days`, going by the windows.
spec fn is_found_right(
  found: Risk?,
  days: Span,
  job: Str,
  policies: [Policy],
  windows: [Window],
  terms: Terms,
  horizon: Span,
) -> Bool {
  worked = days.from
  today = horizon.from
  risk = found
    else return (every lost_on: Date {
      if first_closed(lost_on, windows, worked, today) {
        horizon.through < lost_on and not is_last_chance(policies, terms, worked, lost_on, horizon)
      }
    })
      and every day: Date {
        if is_watched(day, worked, horizon) { any_admits(windows, worked, day) }
      }

  lost_on = risk.lost.day(worked, today)
  risk.job == job
    and risk.days == days
    and first_closed(lost_on, windows, worked, today)
    and (lost_on <= horizon.through or is_last_chance(policies, terms, worked, lost_on, horizon))
    and (risk.lost is :now) == (lost_on == today)
    and (risk.lost is :as_done) == (today < lost_on and lost_on == worked)
    and (match risk.restored {
      none => horizon.through < lost_on or not any_admits(windows, worked, horizon.through)
      some(first) => lost_on < first <= horizon.through
        and (every eve: Date {
          if time.days_between(eve, first) == 1 { not any_admits(windows, worked, eve) }
        })
        and every day: Date {
          if first <= day <= horizon.through { any_admits(windows, worked, day) }
        }
    })
    and is_best_tail(risk.tail, policies, terms, worked, lost_on, today)
    and is_best_to_ask(risk.backdate, policies, lost_on)
}

proof fn holds_throughout(
  found: Risk?,
  piece: Span,
  history: History,
  terms: Terms,
  benefits: Benefits,
  job: Str,
  windows: [Window],
  horizon: Span,
) {
  spec policies = history.policies.filter(policy => policy.insures(job))

  require are_windows_of(windows, policies, benefits)
  require is_found_right(found, piece, job, policies, windows, terms, horizon)
  require every window in windows { piece.is_uncut_by(window.work) }
  require every policy in policies { piece.is_uncut_by(policy.term()) }
  require piece.through <= horizon.from or horizon.from < piece.from
  require piece.through <= horizon.through

  claim if found is some(risk) { risk.job == job and risk.days == piece }
  claim every worked: Date {
    if piece.has(worked) {
      is_at_risk(history, terms, benefits, job, worked, horizon) == (found is not none)
        and (if found is some(risk) {
          risk.is_right_for(worked, history, terms, benefits, horizon)
        })
    }
  } by {
    holds_on(worked, found, piece, history, terms, benefits, job, windows, horizon)
  }
}

proof fn holds_on(
  worked: Date,
  found: Risk?,
  piece: Span,
  history: History,
  terms: Terms,
  benefits: Benefits,
  job: Str,
  windows: [Window],
  horizon: Span,
) {
  spec policies = history.policies.filter(policy => policy.insures(job))

  require are_windows_of(windows, policies, benefits)
  require is_found_right(found, piece, job, policies, windows, terms, horizon)
  require every window in windows { piece.is_uncut_by(window.work) }
  require every policy in policies { piece.is_uncut_by(policy.term()) }
  require piece.through <= horizon.from or horizon.from < piece.from
  require piece.through <= horizon.through, piece.has(worked)

  claim is_at_risk(history, terms, benefits, job, worked, horizon) == (found is not none)
  claim if found is some(risk) { risk.is_right_for(worked, history, terms, benefits, horizon) }

  prove every day: Date {
    any_admits(windows, worked, day) == any_admits(windows, piece.from, day)
  }

  prove every day: Date {
    is_refused(history, benefits, job, worked, day) == not any_admits(windows, worked, day)
  }

  prove every policy in policies {
    (policy.earliest_covered <= worked <= policy.through)
      == (policy.earliest_covered <= piece.from <= policy.through)
  }

  // Only a policy in force takes a report of the piece's work within the piece.
  prove every day: Date {
    if piece.has(day) {
      any_admits(windows, piece.from, day) == any_admits(windows, piece.from, piece.from)
    }
  }

  if found is some(risk) {
    first = risk.lost.day(piece.from, horizon.from)
    lost_on = risk.lost.day(worked, horizon.from)
    prove risk.lost.is_right(history, benefits, job, worked, horizon)
    prove is_restored(risk.restored, lost_on, history, benefits, job, worked, horizon)
    prove every policy in policies {
      (policy.from <= lost_on) == (policy.from <= first) or policy.through < piece.from
    }

    prove if risk.lost is :as_done {
      not policies.any(
        policy => policy.earliest_covered <= worked <= policy.through and policy.from <= worked
      )
    }

    prove is_best_tail(risk.tail, policies, terms, worked, lost_on, horizon.from)
    prove if horizon.through < lost_on { is_last_chance(policies, terms, worked, lost_on, horizon) }
  } else {
    prove every lost_on: Date {
      if is_lost_on(lost_on, history, benefits, job, worked, horizon.from) {
        not is_last_chance(policies, terms, worked, lost_on, horizon)
      }
    } by {
      prove first_closed(lost_on, windows, piece.from, horizon.from)
    }
  }
}

// The named tail can be bought today, and takes over before the loss unless that's today.
pub proof fn tail_is_in_time(
  risk: Risk,
  offer: TailOffer,
  worked: Date,
  history: History,
  terms: Terms,
  benefits: Benefits,
  horizon: Span,
) {
  spec today = horizon.from
  spec lost_on = risk.lost.day(worked, today)

  require risk.tail == offer, risk.is_right_for(worked, history, terms, benefits, horizon)

  claim today <= offer.buy_by and (lost_on == today or offer.buy_by < lost_on)
  claim risk.lost.is_right(history, benefits, risk.job, worked, horizon)
  claim any policy in history.policies {
    policy.id == offer.policy
      and policy.insures(risk.job)
      and policy.from <= lost_on
      and policy.earliest_covered <= worked <= policy.through
  }
}

// Work whose tail has to be bought before `short` ends is at risk in that horizon too.
pub proof fn is_at_risk_sooner(
  risk: Risk,
  offer: TailOffer,
  worked: Date,
  history: History,
  terms: Terms,
  benefits: Benefits,
  long: Span,
  short: Span,
) {
  require risk.tail == offer, risk.is_right_for(worked, history, terms, benefits, long)
  require long.from == short.from, offer.buy_by < short.through

  claim is_at_risk(history, terms, benefits, risk.job, worked, short)

  policies = history.policies.filter(policy => policy.insures(risk.job))
  lost_on = risk.lost.day(worked, long.from)
  prove is_lost_on(lost_on, history, benefits, risk.job, worked, short.from)
  prove is_best_tail(offer, policies, terms, worked, lost_on, short.from)
  if short.through < lost_on {
    prove is_last_chance(policies, terms, worked, lost_on, short)
  }
}

// Neither the loss nor the tail depends on where the horizon ends.
pub proof fn rows_agree(
  a: Risk,
  b: Risk,
  worked: Date,
  history: History,
  terms: Terms,
  benefits: Benefits,
  long: Span,
  short: Span,
) {
  require a.job == b.job, long.from == short.from
  require a.is_right_for(worked, history, terms, benefits, long)
  require b.is_right_for(worked, history, terms, benefits, short)

  claim a.lost == b.lost and a.tail == b.tail

  policies = history.policies.filter(policy => policy.insures(a.job))
  lost_on = a.lost.day(worked, long.from)
  prove a.lost.is_right(history, benefits, a.job, worked, long)
  prove b.lost.is_right(history, benefits, a.job, worked, short)
  prove b.lost.day(worked, long.from) == lost_on
  prove is_best_tail(a.tail, policies, terms, worked, lost_on, long.from)
  prove is_best_tail(b.tail, policies, terms, worked, lost_on, long.from)
}
