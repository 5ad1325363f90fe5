// Which policy would answer a claim that arrived today, for one day's work.
import json { Json }
import time { Date }
import ./history { Deadline, History, Policy }
import ./spans { end_of_time }
import ./windows { Basis, Benefits, Window, is_in_time, windows_of }

pub type Answer =
  | covered(Cover)
  | too_late(Lapse)  // A policy insured the work, but its time to report has run out.
  | uninsured        // No policy that has begun reaches this work.

pub Answer is Json { tag = :member("status") }

pub data Cover { policy: Text, basis: Basis, reporting: Deadline }

// Of the policies that insured the work, this one took reports the longest.
pub data Lapse { policy: Text, last_report_day: Date }

pub spec fn takes_claim(
  policy: Policy,
  benefits: Benefits,
  job: Str,
  worked: Date,
  today: Date,
) -> Bool {
  policy.insures(job) and is_in_time(policy, benefits, worked, today)
}

// Whether the answer names a policy that takes this claim, or else no policy takes it.
pub spec fn Answer.is_right(
  self,
  history: History,
  benefits: Benefits,
  job: Str,
  worked: Date,
  today: Date,
) -> Bool {
  if self is :covered(cover) {
    history.policies.any(
      policy => policy.id == cover.policy and takes_claim(policy, benefits, job, worked, today)
    )
  } else {
    not history.policies.any(policy => takes_claim(policy, benefits, job, worked, today))
  }
}

// Lists the windows of the policies that insure a job, with those that answer first at the front.
pub fn ranked_windows(history: History, benefits: Benefits, job: Str, today: Date) -> List<Window> {
  claim every worked: Date {
    answer(result, worked, today).is_right(history, benefits, job, worked, today)
  }

  var windows = List<Window>()
  for at, policy in history.policies {
    invariant every worked: Date {
      every window in windows {
        if window.admits(worked, today) {
          history.policies.any(
            done => done.id == window.policy and takes_claim(done, benefits, job, worked, today)
          )
        }
      }
    }

    invariant every worked: Date {
      every done in history.policies[..at] {
        if takes_claim(done, benefits, job, worked, today) {
          windows.any(window => window.admits(worked, today))
        }
      }
    }

    if policy.insures(job) { windows.append(windows_of(policy, benefits)) }
  }

  windows.sort_by(
    window => (
      not (window.basis is :in_force and window.reporting.has(today)),
      -window.reporting.through.day_number(),
      -window.work.through.day_number(),
      window.policy[..],
    )
  )

  windows
}

pub fn answer(ranked: [Window], worked: Date, today: Date) -> Answer {
  if ranked.first_where(window => window.admits(worked, today)) is some(open) {
    last_day = open.reporting.through
    reporting: Deadline = if last_day == end_of_time { :unlimited } else { :through(last_day) }
    return :covered(Cover { policy: open.policy, basis: open.basis, reporting })
  }

  closed = ranked.first_where(
    window => window.work.has(worked) and window.reporting.through < today
  ) else return :uninsured
  :too_late(Lapse { policy: closed.policy, last_report_day: closed.reporting.through })
}
