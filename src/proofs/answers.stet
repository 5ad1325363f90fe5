// Why the first window that fits gives the right answer.
part of answers

// Whether the window belongs to a policy that insures the job.
spec fn is_real(window: Window, history: History, benefits: Benefits, job: Str) -> Bool {
  any policy in history.policies { policy.insures(job) and window.belongs_to(policy, benefits) }
}

pub spec fn is_ranked(windows: [Window], today: Date) -> Bool {
  every i in 0..windows.size {
    every j in 0..i {
      (is_in_force(windows[i], today), windows[i].reporting.through)
        <= (is_in_force(windows[j], today), windows[j].reporting.through)
    }
  }
}

spec fn is_in_force(window: Window, today: Date) -> Bool {
  window.basis is :in_force and window.reporting.has(today)
}

// Whether one of this policy's windows takes the report.
spec fn policy_admits(windows: [Window], policy: Str, worked: Date, reported: Date) -> Bool {
  windows.any(window => window.policy == policy and window.admits(worked, reported))
}

// Whether each window for this work that outlasts `open` ends no later than those before it.
spec fn longer_ones_descend(windows: [Window], open: Window, worked: Date) -> Bool {
  every i in 0..windows.size {
    every j in 0..i {
      if windows[j].work.has(worked) and open.reporting.through < windows[j].reporting.through {
        windows[i].reporting.through <= windows[j].reporting.through
      }
    }
  }
}

proof fn answer_is_right(
  ranked: [Window],
  history: History,
  benefits: Benefits,
  job: Str,
  worked: Date,
  today: Date,
) {
  require is_ranked(ranked, today)
  require every window in ranked { is_real(window, history, benefits, job) }
  require every policy in history.policies {
    if policy.insures(job) { leave_nothing_out(ranked, policy, benefits) }
  }

  claim answer(ranked, worked, today).is_right(history, benefits, job, worked, today)

  if ranked.find_where(window => window.admits(worked, today)) is some(at) {
    open = ranked[at]
    prove every window in ranked {
      if window.admits(worked, today) {
        (is_in_force(window, today), window.reporting.through)
          <= (is_in_force(open, today), open.reporting.through)
      }
    }

    prove answer(ranked, worked, today) is :covered(cover)
      and cover.policy == open.policy
      and cover.basis == basis_to_show(ranked, open, worked, today)
      and cover.reporting.last_day() == open.reporting.through
    prove answer(ranked, worked, today) is :covered(cover)
      and cover.is_the_best(history, benefits, job, worked, today)
    prove answer(ranked, worked, today) is :covered(cover)
      and cover.is_offered(history, benefits, job, worked, today)
    prove answer(ranked, worked, today) is :covered(cover)
      and cover.has_first_basis(history, benefits, job, worked, today)
    prove longer_ones_descend(ranked, open, worked)
    prove every day: Date {
      policy_admits(ranked, open.policy, worked, day) == history.policies.any(
        policy => policy.id == open.policy and takes_claim(policy, benefits, job, worked, day)
      )
    }

    prove answer(ranked, worked, today) is :covered(cover)
      and cover.has_real_deadline(history, benefits, job, worked, today)
  } else if ranked.find_where(
    window => window.work.has(worked) and window.reporting.through < today
  ) is some(at) {
    closed = ranked[at]
    prove every window in ranked {
      if window.work.has(worked) and window.reporting.from <= today {
        window.reporting.through <= closed.reporting.through
      }
    }

    prove every day: Date {
      if closed.reporting.through < day <= today { is_refused(history, benefits, job, worked, day) }
    }
  }
}

// Two days' work that the same windows reach has the same answer, with the same deadline.
pub proof fn answers_agree(ranked: [Window], a: Date, b: Date, today: Date) {
  require is_ranked(ranked, today)
  require every window in ranked { window.work.has(a) == window.work.has(b) }

  claim answer(ranked, a, today) == answer(ranked, b, today)

  prove ranked.find_where(window => window.admits(a, today))
    == ranked.find_where(window => window.admits(b, today))

  if ranked.find_where(window => window.admits(a, today)) is some(at) {
    open = ranked[at]
    prove longer_ones_descend(ranked, open, a) and longer_ones_descend(ranked, open, b)
    prove every day: Date {
      policy_admits(ranked, open.policy, a, day) == policy_admits(ranked, open.policy, b, day)
    }

    prove every window in ranked {
      window.ties_with(open, a, today) == window.ties_with(open, b, today)
    }

    prove basis_to_show(ranked, open, a, today) == basis_to_show(ranked, open, b, today)
    for_a = last_day_to_report(ranked, open, a)
    for_b = last_day_to_report(ranked, open, b)
    if for_a != for_b {
      next = min(for_a, for_b).plus_days(1) else never
      prove open.reporting.through < next <= max(for_a, for_b)
      prove policy_admits(ranked, open.policy, a, next)
        != policy_admits(ranked, open.policy, b, next)
    }

    prove for_a == for_b
  }
}

pub proof fn right_answer_keeps_its_deadline(
  found: Answer,
  history: History,
  benefits: Benefits,
  job: Str,
  worked: Date,
  today: Date,
) {
  about found.keeps_its_deadline(history, benefits, job, worked, today)

  claim if found.is_right(history, benefits, job, worked, today) {
    found.keeps_its_deadline(history, benefits, job, worked, today)
  }
}
