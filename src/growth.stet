// What it means for a member's record to grow. Nothing here runs: it gives claims a way to compare
// two histories.
import time { Date }
import ./history { History, Incident, Job, Leave, Policy, Tail }

// Whether two histories say the same about every day through `day`. After that they may differ in
// any way, as by a renewal, a cancellation, a tail, leave, a retirement or a new job. Incidents
// aren't compared, since one may come to light years later.
pub spec fn agree_through(day: Date, a: History, b: History) -> Bool {
  a.born == b.born and keeps_the_past(day, a, b) and keeps_the_past(day, b, a)
}

// Whether all that `a` says of the days through `day` is in `b` too.
spec fn keeps_the_past(day: Date, a: History, b: History) -> Bool {
  (every job in a.jobs {
    day < job.from
      or b.jobs.any(
        twin => twin.id == job.id
          and twin.from == job.from
          and min(b.employment(twin).through, day) == min(a.employment(job).through, day)
      )
  })
    and (every policy in a.policies {
      day < policy.from or b.policies.any(twin => is_same_policy(day, policy, twin, a.jobs))
    })
    and (every leave in a.leave {
      day < leave.from or b.leave.any(twin => is_same_leave(day, leave, twin))
    })
    and (every retired: Date {
      if a.retires_on(retired) and retired < day { b.retires_on(retired) }
    })
}

spec fn is_same_policy(day: Date, a: Policy, b: Policy, jobs: [Job]) -> Bool {
  a.id == b.id
    and a.issuer == b.issuer
    and a.from == b.from
    and a.earliest_covered == b.earliest_covered
    and min(a.through, day) == min(b.through, day)
    and jobs.all(job => day < job.from or a.insures(job.id) == b.insures(job.id))
    and a.tails.all(tail => day < tail.bought or b.tails.any(twin => is_same_tail(day, tail, twin)))
    and b.tails.all(tail => day < tail.bought or a.tails.any(twin => is_same_tail(day, tail, twin)))
}

spec fn is_same_tail(day: Date, a: Tail, b: Tail) -> Bool {
  a.bought == b.bought and min(a.reporting.last_day(), day) == min(b.reporting.last_day(), day)
}

spec fn is_same_leave(day: Date, a: Leave, b: Leave) -> Bool {
  a.from == b.from
    and a.job == b.job
    and min(a.through else day, day) == min(b.through else day, day)
}

pub spec fn is_same_incident(day: Date, a: Incident, b: Incident) -> Bool {
  a.id == b.id
    and a.job == b.job
    and a.occurred == b.occurred
    and a.notices.all(notice => day < notice.received or b.notices.has(notice))
    and b.notices.all(notice => day < notice.received or a.notices.has(notice))
}

// Whether `future` has the jobs, leave and lapses of `history` through `day`, but no retirement
// before that day, and no lapse once the mutual's last policy on record has ended.
pub spec fn keeps_to_and_renews(day: Date, history: History, future: History) -> Bool {
  agree_through(
    day,
    History { ..history, policies: [], retired_after: none, retired_again_after: [] },
    History { ..future, policies: [] },
  )
    and every earlier: Date {
      if earlier <= day {
        future.is_member(earlier) == is_member_if_renewed(history, earlier)
      }
    }
}

pub spec fn is_member_if_renewed(history: History, day: Date) -> Bool {
  history.is_member(day)
    or every policy in history.policies { policy.issuer is :other or policy.through < day }
}

// Whether `after` is `before` with one more tail, on the policy with this id.
pub spec fn adds_tail(before: History, after: History, id: Str, tail: Tail) -> Bool {
  after == History { ..before, policies: after.policies }
    and after.policies.size == before.policies.size
    and every at, policy in before.policies {
      after.policies[at] == Policy { ..policy, tails: after.policies[at].tails }
        and after.policies[at].tails
          == if policy.id == id { policy.tails + [tail] } else { policy.tails }
    }
}

// The usual additions to a record do agree with it, so a claim about growth can't come to nothing.
pub proof fn additions_agree(
  day: Date,
  history: History,
  grown: History,
  renewal: Policy,
  tail: Tail,
  new_job: Job,
  retired: Date,
) {
  require day < renewal.from, day < tail.bought, day < new_job.from, day <= retired

  claim agree_through(day, history, history)
  claim agree_through(day, history, History { ..history, incidents: grown.incidents })
  claim if grown == History { ..history, policies: grown.policies }
      and grown.policies == history.policies + [renewal] {
    agree_through(day, history, grown)
  }

  claim if grown == History { ..history, policies: grown.policies }
      and grown.policies.size == history.policies.size
      and every at, policy in history.policies {
        grown.policies[at] == policy
          or grown.policies[at].tails == policy.tails + [tail]
            and grown.policies[at] == Policy { ..policy, tails: grown.policies[at].tails }
      } {
    agree_through(day, history, grown)
  }

  claim if history.retired_after is none {
    agree_through(day, history, History { ..history, retired_after: retired })
  }

  claim if grown == History { ..history, retired_again_after: grown.retired_again_after }
      and grown.retired_again_after == history.retired_again_after + [retired] {
    agree_through(day, history, grown)
  } by {
    prove every job in history.jobs {
      min(grown.employment(job).through, day) == min(history.employment(job).through, day)
    }
  }

  claim if grown == History { ..history, jobs: grown.jobs }
      and grown.jobs == history.jobs + [new_job] {
    agree_through(day, history, grown)
  }
}

// Renewing the last policy and retiring on `day`, in place of any retirement that was planned, does
// keep to the record, so the claims about the forecast can't come to nothing.
pub proof fn renewing_keeps_to_it(day: Date, history: History, future: History, renewal: Policy) {
  require future
    == History { ..history, policies: future.policies, retired_after: day, retired_again_after: [] }

  require future.policies == history.policies + [renewal]
  require renewal.issuer is :mutual, day <= renewal.through
  require every policy in history.policies {
    policy.issuer is :other or policy.through < renewal.from
  }

  require any last in history.policies {
    last.issuer is :mutual and time.days_between(last.through, renewal.from) == 1
  }

  claim keeps_to_and_renews(day, history, future)
}
