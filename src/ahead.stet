// What a member stands to lose between today and a later day, and what they can do about it.
import time { Date }
import ./free_tail { Condition, unmet_on }
import ./history { History }
import ./incidents { Outcome }
import ./risks { Risk, risks_of }
import ./spans { Span }
import ./terms { FreeTailTerms, Terms }
import ./windows { Benefits }

pub data Ahead {
  until: Date,
  risks: List<Risk>,             // In the order of the history's jobs, and then by date.
  reports: List<ReportDue>,      // In the order of the history's incidents.
  retirements: List<Shortfall>,  // By date.
}

// An incident whose work is at risk, and that a report would still keep covered.
pub data ReportDue { incident: Text, policy: Text, report_by: Date }

// A planned retirement that won't earn the free tail.
pub data Shortfall { on: Date, unmet: List<Condition> }

// `horizon` begins today, and `outcomes` are today's answers for the incidents.
pub fn ahead_of(
  history: History,
  terms: Terms,
  benefits: Benefits,
  outcomes: [Outcome],
  horizon: Span,
) -> Ahead {
  risks = history.jobs.flat_map(job => risks_of(history, terms, benefits, job, horizon))
  reports = outcomes.filter_map(outcome => report_due(outcome, risks))
  Ahead {
    until: horizon.through,
    risks,
    reports,
    retirements: if terms.free_tail is some(offer) {
      shortfalls(history, offer, horizon)
    } else {
      []
    },
  }
}

fn report_due(outcome: Outcome, risks: [Risk]) -> ReportDue? {
  :covered(cover) = outcome.answer else return none
  if cover.basis is :advance_report { return none }
  if not risks.any(risk => risk.job == outcome.job and risk.days.has(outcome.occurred)) {
    return none
  }

  ReportDue {
    incident: outcome.incident,
    policy: cover.policy,
    report_by: cover.reporting.last_day(),
  }
}

fn shortfalls(history: History, terms: FreeTailTerms, horizon: Span) -> List<Shortfall> {
  var planned = history.retirements().filter(day => horizon.from < day <= horizon.through).sorted()
  planned.dedup()  // A history may give the same retirement twice.
  planned
    .map(day => Shortfall { on: day, unmet: unmet_on(history, terms, day) })
    .filter(shortfall => not shortfall.unmet.is_empty())
}
