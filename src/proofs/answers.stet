// Why the first window that fits gives the right answer.
part of answers

// Whether the window belongs to a policy that insures the job.
spec fn is_real(window: Window, history: History, benefits: Benefits, job: Str) -> Bool {
  any policy in history.policies { policy.insures(job) and window.belongs_to(policy, benefits) }
}

spec fn is_ranked(windows: [Window], today: Date) -> Bool {
  every i in 0..windows.size {
    every j in 0..i {
      (is_in_force(windows[i], today), windows[i].reporting.through)
        <= (is_in_force(windows[j], today), windows[j].reporting.through)
    }
  }
}

spec fn is_in_force(window: Window, today: Date) -> Bool {
  window.basis is :in_force and window.reporting.has(today)
}

proof fn answer_is_right(
  ranked: [Window],
  history: History,
  benefits: Benefits,
  job: Str,
  worked: Date,
  today: Date,
) {
  require is_ranked(ranked, today)
  require every window in ranked { is_real(window, history, benefits, job) }
  require every policy in history.policies {
    if policy.insures(job) { leave_nothing_out(ranked, policy, benefits) }
  }

  claim answer(ranked, worked, today).is_right(history, benefits, job, worked, today)

  if ranked.find_where(window => window.admits(worked, today)) is some(at) {
    open = ranked[at]
    prove every window in ranked {
      if window.admits(worked, today) {
        (is_in_force(window, today), window.reporting.through)
          <= (is_in_force(open, today), open.reporting.through)
      }
    }

    prove answer(ranked, worked, today) is :covered(cover)
      and cover.policy == open.policy
      and cover.basis == open.basis
      and cover.reporting.last_day() == open.reporting.through
    prove answer(ranked, worked, today) is :covered(cover)
      and cover.is_the_best(history, benefits, job, worked, today)
  } else if ranked.find_where(
    window => window.work.has(worked) and window.reporting.through < today
  ) is some(at) {
    closed = ranked[at]
    prove every window in ranked {
      if window.work.has(worked) and window.reporting.from <= today {
        window.reporting.through <= closed.reporting.through
      }
    }

    prove every day: Date {
      if closed.reporting.through < day <= today { is_refused(history, benefits, job, worked, day) }
    }
  }
}

pub proof fn right_answer_keeps_its_deadline(
  found: Answer,
  history: History,
  benefits: Benefits,
  job: Str,
  worked: Date,
  today: Date,
) {
  about found.keeps_its_deadline(history, benefits, job, worked, today)

  claim if found.is_right(history, benefits, job, worked, today) {
    found.keeps_its_deadline(history, benefits, job, worked, today)
  }
}
