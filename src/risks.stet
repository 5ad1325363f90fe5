// The work in one job that's uncovered on some day between today and a later one, or that needs a
// tail whose offer closes by then, if only what's on record happens. `horizon` is always those
// days.
part proofs/risks

import time { Date }
import ./answers { is_refused }
import ./history { History, Job, Policy }
import ./remedies {
  TailOffer, is_best_tail, is_best_to_ask, is_last_chance, offer_closes_in, policy_to_ask,
  tail_to_buy,
}
import ./rows { Row }
import ./spans { Dated, Span, are_in_order, end_of_time }
import ./terms { Terms }
import ./windows { Benefits, Window, is_in_time, windows_of }

pub data Risk {
  job: Text,
  days: Span,
  lost: Loss,
  restored: Date? = none,  // From this day on it's covered again, to the end of the horizon.
  tail: TailOffer? = none,
  backdate: Text? = none,  // The policy to ask to cover work from the first of these days.
}

Risk is Dated, Row {
  fn span(self) -> Span { @days }
  fn reads_like(self, other: Risk) -> Bool { Risk { ..self, days: other.days } == other }
  fn extend_through(edit self, last_day: Date) { @days.through = last_day }
}

// The first day, from today or from the work's own, on which a claim would be uncovered.
pub type Loss =
  | now
  | as_done   // The day of the work, which is still to come.
  | on(Date)  // A day after both today and the work.

// The day of the loss, for one day's work.
pub spec fn Loss.day(self, worked: Date, today: Date) -> Date {
  match self {
    :now => today
    :as_done => worked
    :on(day) => day
  }
}

// Work is watched from today, or from its own day if that's later.
pub spec fn is_watched(day: Date, worked: Date, horizon: Span) -> Bool {
  horizon.has(day) and worked <= day
}

// Whether the work is uncovered on a watched day, or it will be later, and the last chance to buy
// its tail comes within the horizon.
pub spec fn is_at_risk(
  history: History,
  terms: Terms,
  benefits: Benefits,
  job: Str,
  worked: Date,
  horizon: Span,
) -> Bool {
  policies = history.policies.filter(policy => policy.insures(job))
  (any day: Date {
    is_watched(day, worked, horizon) and is_refused(history, benefits, job, worked, day)
  })
    or any lost_on: Date {
      is_lost_on(lost_on, history, benefits, job, worked, horizon.from)
        and is_last_chance(policies, terms, worked, lost_on, horizon)
    }
}

// Whether this is the first day on which the work is uncovered, from today or from its own day.
pub spec fn is_lost_on(
  lost_on: Date,
  history: History,
  benefits: Benefits,
  job: Str,
  worked: Date,
  today: Date,
) -> Bool {
  max(today, worked) <= lost_on
    and is_refused(history, benefits, job, worked, lost_on)
    and every day: Date {
      if max(today, worked) <= day < lost_on { not is_refused(history, benefits, job, worked, day) }
    }
}

// Whether this is the day on which the work is lost, and reads as it should.
pub spec fn Loss.is_right(
  self,
  history: History,
  benefits: Benefits,
  job: Str,
  worked: Date,
  horizon: Span,
) -> Bool {
  today = horizon.from
  lost_on = @day(worked, today)
  is_lost_on(lost_on, history, benefits, job, worked, today)
    and (self is :now) == (lost_on == today)
    and (self is :as_done) == (today < lost_on and lost_on == worked)
}

// Whether this is the day after the last uncovered one. It's none if the horizon ends uncovered, or
// ends before the loss.
spec fn is_restored(
  restored: Date?,
  lost_on: Date,
  history: History,
  benefits: Benefits,
  job: Str,
  worked: Date,
  horizon: Span,
) -> Bool {
  first = restored else return horizon.through < lost_on
    or is_refused(history, benefits, job, worked, horizon.through)
  lost_on < first <= horizon.through
    and (every eve: Date {
      if time.days_between(eve, first) == 1 { is_refused(history, benefits, job, worked, eve) }
    })
    and every day: Date {
      if first <= day <= horizon.through { not is_refused(history, benefits, job, worked, day) }
    }
}

// Whether all that the row says is true of this day's work.
pub spec fn Risk.is_right_for(
  self,
  worked: Date,
  history: History,
  terms: Terms,
  benefits: Benefits,
  horizon: Span,
) -> Bool {
  opaque

  policies = history.policies.filter(policy => policy.insures(@job))
  lost_on = @lost.day(worked, horizon.from)
  @lost.is_right(history, benefits, @job, worked, horizon)
    and is_restored(@restored, lost_on, history, benefits, @job, worked, horizon)
    and is_best_tail(@tail, policies, terms, worked, lost_on, horizon.from)
    and is_best_to_ask(@backdate, policies, lost_on)
}

pub spec fn are_right(
  risks: [Risk],
  history: History,
  terms: Terms,
  benefits: Benefits,
  horizon: Span,
) -> Bool {
  every risk in risks {
    every worked: Date {
      if risk.days.has(worked) { risk.is_right_for(worked, history, terms, benefits, horizon) }
    }
  }
}

pub fn risks_of(
  history: History,
  terms: Terms,
  benefits: Benefits,
  job: Job,
  horizon: Span,
) -> List<Risk> {
  claim are_in_order(result) and every risk in result { risk.job == job.id }
  claim are_right(result, history, terms, benefits, horizon)
  claim every day: Date {
    result.any(risk => risk.days.has(day))
      == (history.practices(job, day)
        and is_at_risk(history, terms, benefits, job.id, day, horizon))
  }

  employment = history.employment(job)
  work = Span.between(employment.from, min(employment.through, horizon.through)) else return []
  today = horizon.from
  policies = history.policies.filter(policy => policy.insures(job.id))
  windows = windows_by_opening(policies, benefits)

  // Planned work is watched from its own day, so it also matters which policies are in force then.
  edges = windows.map(window => window.work)
    + history.leave.map(leave => leave.span())
    + policies.map(policy => policy.term())
    + [Span { from: today, through: today }]
  var risks = List<Risk>()
  pieces = work.cut_by(edges)
  for at, piece in pieces {
    invariant are_in_order(risks) and every risk in risks { risk.job == job.id }
    invariant if at < pieces.size {
      every risk in risks { risk.days.through < pieces[at].from }
    }

    invariant are_right(risks, history, terms, benefits, horizon)
    invariant every day: Date {
      risks.any(risk => risk.days.has(day))
        == (history.practices(job, day)
          and is_at_risk(history, terms, benefits, job.id, day, horizon)
          and pieces[..at].any(done => done.has(day)))
    }

    prove every window in windows { piece.is_uncut_by(window.work) }
    prove every leave in history.leave { piece.is_uncut_by(leave.span()) }
    prove every policy in policies { piece.is_uncut_by(policy.term()) }
    prove every day: Date {
      if piece.has(day) {
        history.practices(job, day) == history.practices(job, piece.from)
      }
    }

    if not history.practices(job, piece.from) { continue }
    found = risk_in(piece, job.id, policies, windows, terms, horizon)
    proof holds_throughout(found, piece, history, terms, benefits, job.id, windows, horizon)
    if found is some(risk) { rows.append(edit risks, risk) }
  }

  risks
}

fn windows_by_opening(policies: [Policy], benefits: Benefits) -> List<Window> {
  claim are_by_opening(result)
  claim are_windows_of(result, policies, benefits)

  var windows = List<Window>()
  for at, policy in policies {
    invariant are_windows_of(windows, policies[..at], benefits)

    windows.append(windows_of(policy, benefits))
  }

  spec unsorted = windows
  prove are_windows_of(unsorted, policies, benefits)
  windows.sort_by(window => window.reporting.from)
  prove every worked: Date {
    every day: Date {
      any_admits(windows, worked, day) == any_admits(unsorted, worked, day)
    }
  }

  windows
}

// The row for days that are all like their first, or none if they aren't at risk.
fn risk_in(
  days: Span,
  job: Str,
  policies: [Policy],
  windows: [Window],
  terms: Terms,
  horizon: Span,
) -> Risk? {
  proved require are_by_opening(windows), days.from <= horizon.through
  claim is_found_right(result, days, job, policies, windows, terms, horizon)

  worked = days.from
  today = horizon.from
  onward = Span { from: max(today, worked), through: end_of_time }
  gaps = onward.without(days_admitted(windows, worked))
  lost_on = (try gaps.first()).from
  prove every gap in gaps { lost_on <= gap.from }
  prove onward.has(lost_on) and not any_admits(windows, worked, lost_on)
  prove every day: Date {
    if onward.has(day) and not any_admits(windows, worked, day) { lost_on <= day }
  }

  if horizon.through < lost_on and not offer_closes_in(policies, terms, worked, lost_on, horizon) {
    return none
  }

  restored = restored_by(horizon.through, gaps)
  Risk {
    job,
    days,
    lost: if lost_on == today { :now } else if lost_on == worked { :as_done } else { :on(lost_on) },
    restored,
    tail: tail_to_buy(policies, terms, worked, lost_on, today),
    backdate: policy_to_ask(policies, lost_on),
  }
}

// The day after the last uncovered one through `until`. It's none if that's `until`, or there's
// none.
fn restored_by(until: Date, gaps: [Span]) -> Date? {
  proved require are_in_order(gaps)
  claim if result is some(first) {
    first <= until
      and gaps.any(gap => time.days_between(gap.through, first) == 1)
      and every gap in gaps { gap.through < first or until < gap.from }
  } else {
    gaps.any(gap => gap.has(until)) or every gap in gaps { until < gap.from }
  }

  last = try gaps.last_where(gap => gap.from <= until)
  if last.through < until { last.through.plus_days(1) } else { none }
}

// The days on which each window takes a report of this work.
fn days_admitted(windows: [Window], worked: Date) -> List<Span> {
  proved require are_by_opening(windows)
  claim every i in 0..result.size {
    every j in 0..i { result[j].from <= result[i].from }
  }

  claim every day: Date {
    result.any(days => days.has(day)) == any_admits(windows, worked, day)
  }

  windows.filter_map(window => if window.work.has(worked) { window.reporting } else { none })
}
