// The tail that long membership earns on retirement, and a member's progress toward it.
part proofs/free_tail

import json { Json }
import time { Date }
import ./calendar { days_in_years, whole_years }
import ./growth { adds_tail, agree_through, is_member_if_renewed, keeps_to_and_renews }
import ./history { History, Policy, Tail }
import ./membership {
  Membership, days_agree, first_day_with_years, matches_tally, membership_on, tallies_agree,
  tallies_follow_days, tally_ignores_tail, tally_on,
}
import ./spans { Span, end_of_time }
import ./terms { FreeTailTerms }

pub data Progress {
  as_of: Date,  // Today, or the last day of practice before the latest retirement so far.
  stage: Stage,
  membership: Membership?,
  unmet: List<Condition>,
}

pub type Stage =
  | earning(Outlook)
  | ready  // Retiring today would earn it.
  | granted
  | missed  // The member retired with a condition unmet.
  | forfeited(Return)

pub Stage is Json { tag = :member("status") }

// The first day after today on which retiring would earn it, with the leave, jobs and lapses on
// record, if the last policy is renewed. It's none if there's no such day, or no policy in force.
pub data Outlook { earliest_retirement: Date? }

pub data Return { returned_on: Date }

pub type Condition = policy_in_force | years | age

// The days on which each free tail takes reports. Every retirement is judged by itself.
pub fn earned(history: History, terms: FreeTailTerms) -> List<Span> {
  claim every day: Date {
    result.any(days => days.from == day)
      == (history.retires_on(day) and qualifies(history, terms, day))
  }

  claim every days in result { ends_right(days, history, terms) }

  history.retirements().filter_map(retired => tail_earned_by(history, terms, retired))
}

// Unless the terms allow it, nobody keeps a free tail after starting a new job. Nothing else ever
// ends one.
spec fn ends_right(days: Span, history: History, terms: FreeTailTerms) -> Bool {
  if terms.survives_return { return days.through == end_of_time }
  history.jobs.all(job => job.from <= days.from or days.through < job.from)
    and (days.through == end_of_time
      or history.jobs.any(job => time.days_between(days.through, job.from) == 1))
}

// The days on which the free tail takes reports, if this retirement earns it. They begin with the
// last day of practice.
fn tail_earned_by(history: History, terms: FreeTailTerms, retired: Date) -> Span? {
  claim (result is not none) == qualifies(history, terms, retired)
  claim if result is some(days) { days.from == retired and ends_right(days, history, terms) }

  if not unmet_on(history, terms, retired).is_empty() { return none }
  returned = forfeited_on(history, terms, retired)
    else return Span { from: retired, through: end_of_time }
  Span { from: retired, through: returned.plus_days(-1) else panic("retirement came earlier") }
}

// Whether the condition would be met if `day` were the last day of practice.
pub spec fn Condition.is_met(self, history: History, terms: FreeTailTerms, day: Date) -> Bool {
  match self {
    :policy_in_force => history.policies.any(
      policy => policy.issuer is :mutual and policy.from <= day <= policy.through
    )
    :years => tally_on(history, terms, time.epoch_day(day)) is some(tally)
      and tally.counted >= days_in_years(tally.since, terms.years)
    :age => whole_years(history.born, day) >= terms.min_age
  }
}

pub spec fn qualifies(history: History, terms: FreeTailTerms, retired: Date) -> Bool {
  Condition.policy_in_force.is_met(history, terms, retired)
    and Condition.years.is_met(history, terms, retired)
    and Condition.age.is_met(history, terms, retired)
}

// Whether, for a member who keeps to the record and renews, retiring on that date earns the free
// tail, and retiring on any other day between today and it doesn't. With no date, no day does.
spec fn Outlook.is_right(self, history: History, terms: FreeTailTerms, today: Date) -> Bool {
  opaque

  if not history.is_member(today) { return @earliest_retirement is none }
  (if @earliest_retirement is some(first) { today < first }) and every future: History {
    every retired: Date {
      if today < retired <= (@earliest_retirement else end_of_time)
          and keeps_to_and_renews(retired, history, future) {
        qualifies(future, terms, retired) == (@earliest_retirement == retired)
      }
    }
  }
}

pub spec fn Progress.is_right(self, history: History, terms: FreeTailTerms, today: Date) -> Bool {
  has_retired = any retired: Date { history.retires_on(retired) and retired <= today }
  is_earned = qualifies(history, terms, @as_of)
  new_jobs = history.jobs.filter(job => not terms.survives_return and @as_of < job.from <= today)

  (if has_retired { history.retires_on(@as_of) and @as_of <= today } else { @as_of == today })
    and (every later: Date { not (history.retires_on(later) and @as_of < later <= today) })
    and matches_tally(@membership, tally_on(history, terms, time.epoch_day(@as_of)), terms)
    and (every condition: Condition {
      @unmet.count_of(condition) == Int(not condition.is_met(history, terms, @as_of))
    })
    and match @stage {
      :earning(outlook) =>
        not has_retired and not is_earned and outlook.is_right(history, terms, today)
      :ready => not has_retired and is_earned
      :missed => has_retired and not is_earned
      :granted => has_retired and is_earned and new_jobs.is_empty()
      :forfeited(forfeit) => has_retired
        and is_earned
        and new_jobs.any(job => job.from == forfeit.returned_on)
        and new_jobs.all(job => job.from >= forfeit.returned_on)
    }
}

pub fn progress(history: History, terms: FreeTailTerms, today: Date) -> Progress {
  claim result.is_right(history, terms, today)

  // The member is told that it's granted on just the days when that retirement's tail takes
  // reports.
  claim (result.stage is :granted)
    == earned(history, terms).any(days => days.from == result.as_of and days.has(today))

  retired = history.latest_retirement(today)
  as_of = retired else today
  membership = membership_on(history, terms, as_of)
  unmet = unmet_on(history, terms, as_of)
  stage: Stage = if retired is none {
    if unmet.is_empty() {
      :ready
    } else {
      :earning(Outlook { earliest_retirement: earliest_retirement(history, terms, today) })
    }
  } else if not unmet.is_empty() {
    :missed
  } else if forfeited_on(history, terms, as_of) is some(returned_on) and returned_on <= today {
    :forfeited(Return { returned_on })
  } else {
    :granted
  }

  Progress { as_of, stage, membership, unmet }
}

// What would stand in the way if `day` were the last day of practice.
pub fn unmet_on(history: History, terms: FreeTailTerms, day: Date) -> List<Condition> {
  claim every condition: Condition {
    result.count_of(condition) == Int(not condition.is_met(history, terms, day))
  }

  claim result.is_empty() == qualifies(history, terms, day)

  var unmet = List<Condition>()
  if not history.is_member(day) { unmet.push(:policy_in_force) }
  has_years = membership_on(history, terms, day) is some(membership)
    and membership.days_counted >= membership.days_needed
  if not has_years { unmet.push(:years) }
  if history.age_on(day) < terms.min_age { unmet.push(:age) }
  unmet
}

fn earliest_retirement(history: History, terms: FreeTailTerms, today: Date) -> Date? {
  claim Outlook { earliest_retirement: result }.is_right(history, terms, today)

  if not history.is_member(today) { return none }
  supposed = carried_on(history)
  first = first_day_to_qualify(supposed, terms, today)
  proof forecast_is_right(Outlook { earliest_retirement: first }, history, supposed, terms, today)
  first
}

// The first day after today on which retiring would earn it, with nothing supposed.
fn first_day_to_qualify(history: History, terms: FreeTailTerms, today: Date) -> Date? {
  claim if result is some(first) { today < first and qualifies(history, terms, first) }
  claim every day: Date {
    if today < day and qualifies(history, terms, day) { result is some(first) and first <= day }
  }

  tomorrow = try today.plus_days(1)
  old_enough_on = try history.born.plus_days(days_in_years(history.born, terms.min_age))
  first_day_with_years(history, terms, max(tomorrow, old_enough_on))
}

// The record as it would be if the member never retired, and renewed the last policy for good.
// The renewal repeats that policy's id, so `assess` would refuse this history. That's safe, since
// it's only used to count membership, which reads a policy's issuer and dates and never its id.
fn carried_on(history: History) -> History {
  claim if history.policies.any(policy => policy.issuer is :mutual) {
    is_carried_on(history, result)
  }

  var supposed = History { ..history, retired_after: none, retired_again_after: [] }
  if history.policies.filter(policy => policy.issuer is :mutual).max_by(policy => policy.through)
      is some(last) {
    supposed.policies.push(Policy { ..last, through: end_of_time })
  }

  supposed
}

fn forfeited_on(history: History, terms: FreeTailTerms, retired: Date) -> Date? {
  claim match result {
    some(day) => not terms.survives_return
      and retired < day
      and history.jobs.any(job => job.from == day)
      and history.jobs.all(job => job.from <= retired or day <= job.from)
    none => terms.survives_return or history.jobs.all(job => job.from <= retired)
  }

  if terms.survives_return { return none }
  history.jobs.map(job => job.from).filter(began => began > retired).min()
}
