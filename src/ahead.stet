// What a member stands to lose between today and a later day, and what they can do about it.
import time { Date }
import ./free_tail { Condition, qualifies, unmet_on }
import ./history { History }
import ./incidents { Outcome }
import ./problems { has_distinct_job_ids }
import ./risks { Risk, are_right, is_at_risk, risks_of }
import ./spans { Span }
import ./terms { FreeTailTerms, Terms }
import ./windows { Benefits }

pub data Ahead {
  until: Date,
  risks: List<Risk>,             // In the order of the history's jobs, and then by date.
  reports: List<ReportDue>,      // In the order of the history's incidents.
  retirements: List<Shortfall>,  // By date.
}

// An incident that no report holds, and whose real deadline is on or before the last day watched.
pub data ReportDue { incident: Text, policy: Text, report_by: Date }

// A planned retirement that won't earn the free tail.
pub data Shortfall { on: Date, unmet: List<Condition> }

// Whether each day's work that's at risk is in exactly one row of its job, and no other day is in
// any.
pub spec fn list_each_risk_once(
  risks: [Risk],
  history: History,
  terms: Terms,
  benefits: Benefits,
  horizon: Span,
) -> Bool {
  (every risk in risks { history.jobs.any(job => job.id == risk.job) })
    and (every job in history.jobs {
      every day: Date {
        is_listed(risks, job.id, day)
          == (history.practices(job, day)
            and is_at_risk(history, terms, benefits, job.id, day, horizon))
      }
    })
    and go_by_date(risks)
}

pub spec fn is_listed(risks: [Risk], job: Str, day: Date) -> Bool {
  risks.any(risk => risk.job == job and risk.days.has(day))
}

spec fn go_by_date(risks: [Risk]) -> Bool {
  every i in 0..risks.size {
    every j in 0..i {
      if risks[j].job == risks[i].job { risks[j].days.through < risks[i].days.from }
    }
  }
}

// Whether the incident has to be reported by `until`, as `due` says.
pub spec fn ReportDue.is_for(self, outcome: Outcome, until: Date) -> Bool {
  is_due(outcome, until)
    and @incident == outcome.incident
    and outcome.answer is :covered(cover)
    and @policy == cover.policy
    and @report_by == cover.deadline.last_day()
}

spec fn is_due(outcome: Outcome, until: Date) -> Bool {
  outcome.answer is :covered(cover)
    and cover.basis is not :advance_report
    and cover.deadline is :through(last_day)
    and last_day <= until
}

// Whether each incident that's due is to be reported as today's answer says, and no other is.
pub spec fn Ahead.has_right_reports(self, outcomes: [Outcome]) -> Bool {
  (every due in @reports { outcomes.any(outcome => due.is_for(outcome, @until)) })
    and every outcome in outcomes {
      if is_due(outcome, @until) { @reports.any(due => due.is_for(outcome, @until)) }
    }
}

// Whether each planned retirement that won't earn the free tail is there once, with what it lacks.
pub spec fn are_the_shortfalls(
  found: [Shortfall],
  history: History,
  terms: FreeTailTerms,
  horizon: Span,
) -> Bool {
  (every day: Date {
    found.any(shortfall => shortfall.on == day)
      == (history.retires_on(day)
        and horizon.from < day <= horizon.through
        and not qualifies(history, terms, day))
  })
    and (every i in 0..found.size {
      every j in 0..i { found[j].on < found[i].on }
    })
    and every shortfall in found {
      every condition: Condition {
        shortfall.unmet.count_of(condition)
          == Int(not condition.is_met(history, terms, shortfall.on))
      }
    }
}

// Whether all three lists are right, given today's `outcomes`.
pub spec fn Ahead.is_right(
  self,
  history: History,
  terms: Terms,
  benefits: Benefits,
  outcomes: [Outcome],
  horizon: Span,
) -> Bool {
  @until == horizon.through
    and list_each_risk_once(@risks, history, terms, benefits, horizon)
    and are_right(@risks, history, terms, benefits, horizon)
    and @has_right_reports(outcomes)
    and match terms.free_tail {
      some(offer) => are_the_shortfalls(@retirements, history, offer, horizon)
      none => @retirements.is_empty()
    }
}

// `horizon` begins today, and `outcomes` are today's answers for the incidents.
pub fn ahead_of(
  history: History,
  terms: Terms,
  benefits: Benefits,
  outcomes: [Outcome],
  horizon: Span,
) -> Ahead {
  proved require has_distinct_job_ids(history)
  claim result.is_right(history, terms, benefits, outcomes, horizon)

  Ahead {
    until: horizon.through,
    risks: all_risks(history, terms, benefits, horizon),
    reports: outcomes.filter_map(outcome => report_due(outcome, horizon.through)),
    retirements: if terms.free_tail is some(offer) {
      shortfalls(history, offer, horizon)
    } else {
      []
    },
  }
}

fn all_risks(history: History, terms: Terms, benefits: Benefits, horizon: Span) -> List<Risk> {
  proved require has_distinct_job_ids(history)
  claim list_each_risk_once(result, history, terms, benefits, horizon)
  claim are_right(result, history, terms, benefits, horizon)

  var risks = List<Risk>()
  for at, job in history.jobs {
    invariant every risk in risks { history.jobs[..at].any(done => done.id == risk.job) }
    invariant every done in history.jobs[..at] {
      every day: Date {
        is_listed(risks, done.id, day)
          == (history.practices(done, day)
            and is_at_risk(history, terms, benefits, done.id, day, horizon))
      }
    }

    prove every risk in risks { risk.job != job.id }  // So the new rows overlap no earlier one.
    risks.append(risks_of(history, terms, benefits, job, horizon))
  }

  risks
}

fn report_due(outcome: Outcome, until: Date) -> ReportDue? {
  claim if result is some(due) { due.is_for(outcome, until) } else { not is_due(outcome, until) }

  :covered(cover) = outcome.answer else return none
  :through(report_by) = cover.deadline else return none
  if cover.basis is :advance_report or until < report_by { return none }
  ReportDue { incident: outcome.incident, policy: cover.policy, report_by }
}

fn shortfalls(history: History, terms: FreeTailTerms, horizon: Span) -> List<Shortfall> {
  claim are_the_shortfalls(result, history, terms, horizon)

  var planned = history.retirements().filter(day => horizon.from < day <= horizon.through).sorted()
  planned.dedup()  // A history may give the same retirement twice.
  prove every day: Date {
    planned.has(day) == (history.retires_on(day) and horizon.from < day <= horizon.through)
  }

  judged = planned.map(day => Shortfall { on: day, unmet: unmet_on(history, terms, day) })
  prove every shortfall in judged {
    planned.has(shortfall.on)
      and shortfall.unmet.is_empty() == qualifies(history, terms, shortfall.on)
  }

  prove every day in planned { judged.any(shortfall => shortfall.on == day) }
  prove every i in 0..planned.size {
    every j in 0..i { planned[j] < planned[i] }
  }

  prove every i in 0..judged.size {
    every j in 0..i { judged[j].on < judged[i].on }
  }

  found = judged.filter(shortfall => not shortfall.unmet.is_empty())
  prove every i in 0..found.size {
    every j in 0..i { found[j].on < found[i].on }
  }

  prove every day: Date {
    found.any(shortfall => shortfall.on == day)
      == (planned.has(day) and not qualifies(history, terms, day))
  }

  found
}
