// The ways in which one policy can answer a claim. None of them depends on today's date.
import time { Date }
import ./history { Policy, Tail }
import ./spans { Span, end_of_time }
import ./terms { Days }

// Why a policy takes a claim. An advance report is about one incident, so no window has that basis.
// If two of one policy's bases end on the same day, the one that's listed first here is shown.
pub type Basis = in_force | purchased_tail | free_tail | grace_period | advance_report

// What the mutual's terms add to its own policies, for one member.
pub data Benefits {
  grace_days: Days = 0,
  free_tails: List<Span> = [],  // The days on which each takes reports, from its retirement.
}

// A policy answers if the work was done within `work`, and the report arrives within `reporting`.
pub data Window { policy: Text, basis: Basis, work: Span, reporting: Span }

pub fn Window.admits(self, worked: Date, reported: Date) -> Bool {
  @work.has(worked) and @reporting.has(reported)
}

// Whether this window of the same policy admits the report too, and ends on the same day.
pub fn Window.ties_with(self, other: Window, worked: Date, reported: Date) -> Bool {
  @reporting.through == other.reporting.through
    and @admits(worked, reported)
    and @policy == other.policy
}

spec fn extends_to(tail: Tail, day: Date) -> Bool {
  tail.bought <= day and (if tail.reporting is :through(last_day) { day <= last_day })
}

// The rule of cover, in the policy's own terms. The code is proved against this.
pub spec fn is_in_time(policy: Policy, benefits: Benefits, worked: Date, reported: Date) -> Bool {
  policy.earliest_covered <= worked <= policy.through
    and policy.from <= reported
    and (reported <= policy.through
      or policy.tails.any(tail => extends_to(tail, reported))
      or policy.issuer is :mutual
        and time.days_between(policy.through, reported) <= benefits.grace_days
      or policy.issuer is :mutual
        and benefits.free_tails.any(
          days => policy.term().has(days.from) and worked <= days.from and days.has(reported)
        ))
}

// Whether the policy takes this report on this basis, and that basis ends on exactly `last_day`.
pub spec fn is_in_time_by(
  basis: Basis,
  last_day: Date,
  policy: Policy,
  benefits: Benefits,
  worked: Date,
  reported: Date,
) -> Bool {
  policy.earliest_covered <= worked <= policy.through
    and policy.from <= reported <= last_day
    and match basis {
      :in_force => last_day == policy.through
      :purchased_tail =>
        policy.tails.any(tail => tail.bought <= reported and last_day == tail.reporting.last_day())
      :free_tail => policy.issuer is :mutual
        and benefits.free_tails.any(
          days => policy.term().has(days.from)
            and worked <= days.from <= reported
            and last_day == days.through
        )
      :grace_period => policy.issuer is :mutual
        and benefits.grace_days > 0
        and policy.through <= reported
        and time.days_between(policy.through, last_day)
          == min(benefits.grace_days, time.days_between(policy.through, end_of_time))
      :advance_report => false
    }
}

// Whether the policy takes every report that this window admits, on its basis and to its last day.
pub spec fn Window.belongs_to(self, policy: Policy, benefits: Benefits) -> Bool {
  @policy == policy.id and every worked: Date {
    every reported: Date {
      if @admits(worked, reported) {
        is_in_time(policy, benefits, worked, reported)
          and is_in_time_by(@basis, @reporting.through, policy, benefits, worked, reported)
      }
    }
  }
}

// Whether there's a window for every way in which the policy takes a report.
pub spec fn leave_nothing_out(windows: [Window], policy: Policy, benefits: Benefits) -> Bool {
  every worked: Date {
    every reported: Date {
      (if is_in_time(policy, benefits, worked, reported) {
        windows.any(window => window.policy == policy.id and window.admits(worked, reported))
      })
        and every basis: Basis {
          every last_day: Date {
            if is_in_time_by(basis, last_day, policy, benefits, worked, reported) {
              windows.any(
                window => window.policy == policy.id
                  and window.admits(worked, reported)
                  and window.basis == basis
                  and window.reporting.through == last_day
              )
            }
          }
        }
    }
  }
}

pub fn windows_of(policy: Policy, benefits: Benefits) -> List<Window> {
  claim every window in result { window.policy == policy.id }
  claim every worked: Date {
    every reported: Date {
      result.any(window => window.admits(worked, reported))
        == is_in_time(policy, benefits, worked, reported)
    }
  }

  claim every window in result { window.belongs_to(policy, benefits) }
  claim leave_nothing_out(result, policy, benefits)
  claim result.any(
    window => window.work.from == policy.earliest_covered and window.work.through == policy.through
  )

  work = Span { from: policy.earliest_covered, through: policy.through }
  in_force = Window { policy: policy.id, basis: :in_force, work, reporting: policy.term() }
  var windows: List<Window> = [in_force]
  for at, tail in policy.tails {
    invariant every window in windows { window.policy == policy.id and window.work == work }

    // So far, they take reports on just the days of the term and of the tails that are done.
    invariant every day: Date {
      windows.any(window => window.reporting.has(day))
        == (policy.from <= day
          and (day <= policy.through or policy.tails[..at].any(done => extends_to(done, day))))
    }

    invariant windows.has(in_force)

    // The other windows are those of the tails, with none added and none left out.
    invariant every window in windows {
      window == in_force or policy.tails.any(done => window.is_for(done, policy))
    }

    invariant every done in policy.tails[..at] {
      if policy.from <= done.reporting.last_day() {
        windows.any(window => window.is_for(done, policy))
      }
    }

    reporting = Span.between(max(tail.bought, policy.from), tail.reporting.last_day()) else continue
    windows.push(Window { ..in_force, basis: :purchased_tail, reporting })
  }

  if policy.issuer is :other { return windows }

  windows.append(benefits.free_tails.filter_map(days => free_tail_window(policy, days)))
  if benefits.grace_days > 0 {
    last_day = policy.through.plus_days(benefits.grace_days) else end_of_time
    prove every day: Date {
      (day == last_day)
        == (time.days_between(policy.through, day)
          == min(benefits.grace_days, time.days_between(policy.through, end_of_time)))
    }

    reporting = Span { from: policy.through, through: last_day }
    windows.push(Window { ..in_force, basis: :grace_period, reporting })
  }

  prove every worked: Date {
    every reported: Date {
      every basis: Basis {
        every last_day: Date {
          if is_in_time_by(basis, last_day, policy, benefits, worked, reported) {
            windows.any(
              window => window.admits(worked, reported)
                and window.basis == basis
                and window.reporting.through == last_day
            )
          }
        }
      }
    }
  }

  windows
}

// A free tail belongs to the policies in force at its retirement, for the work up to that day.
fn free_tail_window(policy: Policy, reporting: Span) -> Window? {
  if not policy.term().has(reporting.from) { return none }
  work = try Span.between(policy.earliest_covered, reporting.from)
  Window { policy: policy.id, basis: :free_tail, work, reporting }
}

// Whether this is the window that the tail adds to the policy.
spec fn Window.is_for(self, tail: Tail, policy: Policy) -> Bool {
  @basis is :purchased_tail
    and @reporting.from == max(tail.bought, policy.from)
    and @reporting.through == tail.reporting.last_day()
}
