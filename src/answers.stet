// Which policy would answer a claim that arrived today, for one day's work.
part proofs/answers

import json { Json }
import time { Date }
import ./history { Deadline, History, Policy }
import ./windows {
  Basis, Benefits, Window, is_in_time, is_in_time_by, leave_nothing_out, windows_of,
}

pub type Answer =
  | covered(Cover)
  | too_late(Lapse)  // A policy insured the work, but its time to report has run out.
  | uninsured        // No policy that has begun reaches this work.

pub Answer is Json { tag = :member("status") }

pub data Cover {
  policy: Text,
  basis: Basis,
  reporting: Deadline,  // The last day of this basis.
  deadline: Deadline,   // The real one, which also counts the policy's grace and tails that follow.
}

// Of the policies that insured the work, this one took reports the longest.
pub data Lapse { policy: Text, last_report_day: Date }

pub spec fn takes_claim(
  policy: Policy,
  benefits: Benefits,
  job: Str,
  worked: Date,
  today: Date,
) -> Bool {
  policy.insures(job) and is_in_time(policy, benefits, worked, today)
}

// Whether this is the answer for that day's work, with all that it shows.
pub spec fn Answer.is_right(
  self,
  history: History,
  benefits: Benefits,
  job: Str,
  worked: Date,
  today: Date,
) -> Bool {
  match self {
    :covered(cover) => cover.is_offered(history, benefits, job, worked, today)
      and cover.is_the_best(history, benefits, job, worked, today)
      and cover.has_first_basis(history, benefits, job, worked, today)
      and cover.has_real_deadline(history, benefits, job, worked, today)
    :too_late(lapse) => lapse.last_report_day < today
      and history.policies.any(
        policy => policy.id == lapse.policy
          and takes_claim(policy, benefits, job, worked, lapse.last_report_day)
      )
      and every day: Date {
        if lapse.last_report_day < day <= today { is_refused(history, benefits, job, worked, day) }
      }
    :uninsured => every day: Date {
      if day <= today { is_refused(history, benefits, job, worked, day) }
    }
  }
}

// Whether no policy would take the claim on `day`.
pub spec fn is_refused(
  history: History,
  benefits: Benefits,
  job: Str,
  worked: Date,
  day: Date,
) -> Bool {
  not history.policies.any(policy => takes_claim(policy, benefits, job, worked, day))
}

// Whether the policy takes the claim today, on this basis and with this deadline.
spec fn Cover.is_offered(
  self,
  history: History,
  benefits: Benefits,
  job: Str,
  worked: Date,
  today: Date,
) -> Bool {
  history.policies.any(
    policy => policy.id == @policy
      and takes_claim(policy, benefits, job, worked, today)
      and is_in_time_by(@basis, @reporting.last_day(), policy, benefits, worked, today)
  )
}

// A policy in force comes first, and then the longest time to report.
spec fn Cover.is_the_best(
  self,
  history: History,
  benefits: Benefits,
  job: Str,
  worked: Date,
  today: Date,
) -> Bool {
  every policy in history.policies {
    every basis: Basis {
      every last_day: Date {
        if policy.insures(job) and is_in_time_by(basis, last_day, policy, benefits, worked, today) {
          (basis is :in_force, last_day) <= (@basis is :in_force, @reporting.last_day())
        }
      }
    }
  }
}

// Of this policy's bases that end on the same day, a purchased tail is shown before the free tail,
// and either before grace.
spec fn Cover.has_first_basis(
  self,
  history: History,
  benefits: Benefits,
  job: Str,
  worked: Date,
  today: Date,
) -> Bool {
  every policy in history.policies {
    every basis: Basis {
      if policy.id == @policy
          and policy.insures(job)
          and is_in_time_by(basis, @reporting.last_day(), policy, benefits, worked, today) {
        (basis, @basis) is not (:purchased_tail, :free_tail | :grace_period)
          and (basis, @basis) is not (:free_tail, :grace_period)
      }
    }
  }
}

// Whether this policy takes the claim on every day from today through the deadline, and not on the
// next. So the deadline is as late as it can safely be, and no other policy plays a part.
spec fn Cover.has_real_deadline(
  self,
  history: History,
  benefits: Benefits,
  job: Str,
  worked: Date,
  today: Date,
) -> Bool {
  last_day = @deadline.last_day()
  @reporting.last_day() <= last_day and every day: Date {
    if today <= day and time.days_between(last_day, day) <= 1 {
      (day <= last_day) == history.policies.any(
        policy => policy.id == @policy and takes_claim(policy, benefits, job, worked, day)
      )
    }
  }
}

// Whether a doctor can safely wait for either date that's shown: the policy takes the claim on each
// day until the real deadline, which is never the earlier of the two.
pub spec fn Answer.keeps_its_deadline(
  self,
  history: History,
  benefits: Benefits,
  job: Str,
  worked: Date,
  today: Date,
) -> Bool {
  if self is :covered(cover) and cover.basis is not :advance_report {
    today <= cover.reporting.last_day() <= cover.deadline.last_day() and every later: Date {
      if today <= later <= cover.deadline.last_day() {
        history.policies.any(
          policy => policy.id == cover.policy and takes_claim(policy, benefits, job, worked, later)
        )
      }
    }
  } else {
    true
  }
}

// Lists the windows of the policies that insure a job, with those that answer first at the front.
pub fn ranked_windows(history: History, benefits: Benefits, job: Str, today: Date) -> List<Window> {
  claim is_ranked(result, today)
  claim every worked: Date {
    answer(result, worked, today).is_right(history, benefits, job, worked, today)
  } by {
    answer_is_right(result, history, benefits, job, worked, today)
  }

  var windows = List<Window>()
  for at, policy in history.policies {
    // The list has no window that the job's policies lack, and lacks none that they have.
    invariant every window in windows { is_real(window, history, benefits, job) }
    invariant every done in history.policies[..at] {
      if done.insures(job) { leave_nothing_out(windows, done, benefits) }
    }

    if policy.insures(job) { windows.append(windows_of(policy, benefits)) }
  }

  windows.sort_by(
    window => (
      not (window.basis is :in_force and window.reporting.has(today)),
      -window.reporting.through.day_number(),
      -window.work.through.day_number(),
      window.policy[..],
    )
  )

  prove every policy in history.policies {
    if policy.insures(job) { leave_nothing_out(windows, policy, benefits) }
  }

  windows
}

pub fn answer(ranked: [Window], worked: Date, today: Date) -> Answer {
  if ranked.first_where(window => window.admits(worked, today)) is some(open) {
    return :covered(Cover {
      policy: open.policy,
      basis: basis_to_show(ranked, open, worked, today),
      reporting: Deadline.on(open.reporting.through),
      deadline: Deadline.on(last_day_to_report(ranked, open, worked)),
    })
  }

  closed = ranked.first_where(
    window => window.work.has(worked) and window.reporting.through < today
  ) else return :uninsured
  :too_late(Lapse { policy: closed.policy, last_report_day: closed.reporting.through })
}

// The ranking chooses the policy, and may put any of its tied bases first. This is the first of
// them in the order of Basis.
fn basis_to_show(ranked: [Window], open: Window, worked: Date, today: Date) -> Basis {
  claim result == open.basis
    or ranked.any(window => window.ties_with(open, worked, today) and window.basis == result)
  claim Int(result) <= Int(open.basis)
  claim every window in ranked {
    if window.ties_with(open, worked, today) { Int(result) <= Int(window.basis) }
  }

  if open.basis is :in_force { return :in_force }
  var first = open.basis
  for window in ranked {
    if Int(window.basis) < Int(first) and window.ties_with(open, worked, today) {
      first = window.basis
    }
  }

  first
}

// Follows `open` through its policy's later windows, until a day that none of them takes. A tail
// beyond that day doesn't count, since a claim could arrive in between and be refused.
fn last_day_to_report(ranked: [Window], open: Window, worked: Date) -> Date {
  claim open.reporting.through <= result
  claim every day: Date {
    if open.reporting.through < day <= result { policy_admits(ranked, open.policy, worked, day) }
  }

  claim if longer_ones_descend(ranked, open, worked) {
    every next: Date {
      if time.days_between(result, next) == 1 {
        not policy_admits(ranked, open.policy, worked, next)
      }
    }
  }

  var last_day = open.reporting.through

  // From the back, those that outlast `open` come in the order that they end, so one pass will do.
  for at, window in reverse ranked {
    invariant open.reporting.through <= last_day
    invariant every day: Date {
      if open.reporting.through < day <= last_day {
        policy_admits(ranked, open.policy, worked, day)
      }
    }

    invariant if longer_ones_descend(ranked, open, worked) {
      every i in at..ranked.size {
        if ranked[i].policy == open.policy
            and ranked[i].work.has(worked)
            and last_day < ranked[i].reporting.through {
          time.days_between(last_day, ranked[i].reporting.from) > 1
        }
      }
    }

    if last_day < window.reporting.through
        and window.work.has(worked)
        and window.policy == open.policy
        and time.days_between(last_day, window.reporting.from) <= 1 {
      last_day = window.reporting.through
    }
  }

  last_day
}
