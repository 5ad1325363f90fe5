// The library's entry point. It uses no ports, so the caller says what day it is.
pub module

part src/proofs/cover

import json { Json }
import time { Date }
import ./src/ahead { ahead_of, is_listed, list_each_risk_once }
import ./src/answers { is_refused, takes_claim }
import ./src/free_tail
import ./src/growth { adds_tail, agree_through, is_same_incident, keeps_to_and_renews }
import ./src/history
import ./src/incidents { answers_right, is_proper, outcome_of }
import ./src/membership
import ./src/periods { are_answered_right, list_each_day_once, periods_of }
import ./src/problems { job_ids_are_distinct }
import ./src/remedies
import ./src/risks { are_right, is_at_risk_sooner, rows_agree, tail_is_in_time }
import ./src/spans
import ./src/terms
import ./src/windows

// What a caller supplies.
pub type Terms = terms.Terms
pub type FreeTailTerms = terms.FreeTailTerms
pub type Days = terms.Days
pub type History = history.History
pub type Id = history.Id
pub type Job = history.Job
pub type Leave = history.Leave
pub type Policy = history.Policy
pub type Issuer = history.Issuer
pub type Tail = history.Tail
pub type Deadline = history.Deadline
pub type Incident = history.Incident
pub type Notice = history.Notice

// What comes back.
pub type Problem = problems.Problem
pub type Period = periods.Period
pub type Span = spans.Span
pub type Answer = answers.Answer
pub type Cover = answers.Cover
pub type Lapse = answers.Lapse
pub type Basis = windows.Basis
pub type Outcome = incidents.Outcome
pub type Refusal = incidents.Refusal
pub type Reason = incidents.Reason
pub type Progress = free_tail.Progress
pub type Stage = free_tail.Stage
pub type Outlook = free_tail.Outlook
pub type Return = free_tail.Return
pub type Condition = free_tail.Condition
pub type Membership = membership.Membership
pub type Ahead = ahead.Ahead
pub type Risk = risks.Risk
pub type Loss = risks.Loss
pub type TailOffer = remedies.TailOffer
pub type ReportDue = ahead.ReportDue
pub type Shortfall = ahead.Shortfall

// Only the claims mention this.
pub type Benefits = windows.Benefits

pub data Assessment {
  member: Text,
  today: Date,
  jobs: List<JobPeriods>,    // In the order of the history's jobs.
  incidents: List<Outcome>,  // Those that have occurred by today, in the history's order.
  free_tail: Progress?,      // This is none if the terms don't offer one.
  ahead: Ahead? = none,      // Only `look_ahead` gives this.
}

pub Assessment is Json

pub data JobPeriods { job: Text, periods: List<Period> }

pub fn JobPeriods.practiced_days(self) -> Int { @periods.sum(period => period.days.day_count()) }

pub fn JobPeriods.uncovered_days(self) -> Int {
  @periods.sum(period => if period.answer is :covered(_) { 0 } else { period.days.day_count() })
}

// Works out who would answer for each part of the member's practice if a claim arrived today.
// Fails with a Problem if the history contradicts itself.
pub fn assess(history: History, terms: Terms, today: Date) -> Assessment fails Problem {
  claim never panics
  claim terminates

  // A history is refused exactly when it has a problem, and the one that's named is really there.
  claim if fails problem { problem.is_in(history) }
  claim if succeeds {
    every problem: Problem { not problem.is_in(history) }
  }

  claim if succeeds {
    result.jobs.size == history.jobs.size and every at, job in history.jobs {
      result.jobs[at].job == job.id
        and list_each_day_once(result.jobs[at].periods, history, job, today)
        and are_answered_right(
          result.jobs[at].periods,
          history,
          benefits_of(history, terms),
          job,
          today,
        )
    }
  }

  // Each incident that has occurred has one outcome, and there are no others.
  spec known = history.incidents.filter(incident => incident.occurred <= today)

  claim if succeeds {
    result.incidents.size == known.size and every at, incident in known {
      result.incidents[at].is_right(incident, history, benefits_of(history, terms), today)
    }
  }

  claim if succeeds {
    every i in 0..result.incidents.size {
      every j in 0..i { result.incidents[i].incident != result.incidents[j].incident }
    }
  }

  claim if succeeds { result.ahead is none }

  claim if succeeds {
    result.member == history.member and result.today == today and match terms.free_tail {
      some(offer) => result.free_tail is some(progress) and progress.is_right(history, offer, today)
      none => result.free_tail is none
    }
  }

  // A policy never answers for work before its earliest covered date, or after it has ended.
  claim if succeeds {
    every listed in result.jobs {
      every period in listed.periods {
        if period.answer is :covered(cover) {
          every policy in history.policies {
            if policy.id == cover.policy {
              policy.earliest_covered <= period.days.from and period.days.through <= policy.through
            }
          }
        }
      }
    }
  }

  // The same goes for an incident, however its reports are marked, and the job has to be insured.
  claim if succeeds {
    every outcome in result.incidents {
      if outcome.answer is :covered(cover) {
        every policy in history.policies {
          if policy.id == cover.policy {
            policy.earliest_covered <= outcome.occurred <= policy.through
              and policy.insures(outcome.job)
          }
        }
      }
    }
  }

  // Nobody who reports by the deadline that they were shown is too late.
  claim if succeeds {
    every listed in result.jobs {
      every period in listed.periods {
        every day: Date {
          if period.days.has(day) {
            period.answer.keeps_its_deadline(
              history,
              benefits_of(history, terms),
              listed.job,
              day,
              today,
            )
          }
        }
      }
    }
  }

  claim if succeeds {
    every outcome in result.incidents {
      outcome.answer.keeps_its_deadline(
        history,
        benefits_of(history, terms),
        outcome.job,
        outcome.occurred,
        today,
      )
    }
  }

  problems.check(history)
  benefits = benefits_of(history, terms)
  jobs = history.jobs.map(job => JobPeriods {
    job: job.id,
    periods: periods_of(history, benefits, job, today),
  })

  incidents = history.incidents
    .filter(incident => incident.occurred <= today)
    .map(incident => outcome_of(incident, history, benefits, today))
  progress = terms.free_tail.map(offer => free_tail.progress(history, offer, today))
  Assessment { member: history.member, today, jobs, incidents, free_tail: progress }
}

pub data UntilBeforeToday { until: Date, today: Date }

// Assesses today, and also warns of the cover that would be lost by `until` if what's on record
// happens and nothing else does, not even a renewal.
pub fn look_ahead(history: History, terms: Terms, today: Date, until: Date) -> Assessment
    fails Problem | UntilBeforeToday {
  claim never panics
  claim terminates

  // It refuses only a day that's past, or a history that `assess` refuses.
  claim fails == (until < today or any problem: Problem { problem.is_in(history) })
  claim if fails Problem(problem) { problem.is_in(history) }
  claim if fails UntilBeforeToday(_) { until < today }

  // Looking ahead changes none of today's answers.
  claim if succeeds {
    Assessment { ..result, ahead: none } == assess(history, terms, today)
  }

  claim if succeeds {
    result.ahead is some(found)
      and found.is_right(history, terms, benefits_of(history, terms), result.incidents, Span {
        from: today,
        through: until,
      })
  }

  horizon = Span.between(today, until) else fail UntilBeforeToday { until, today }
  var assessment = assess(history, terms, today)
  proof job_ids_are_distinct(history)
  assessment.ahead =
    ahead_of(history, terms, benefits_of(history, terms), assessment.incidents, horizon)
  assessment
}

// If I keep to my record and renew, I'm granted the free tail for retiring on the forecast day, and
// on no earlier one. If I'm a member and no day is forecast, there's none.
pub proof fn the_forecast_comes_true(
  history: History,
  future: History,
  terms: Terms,
  today: Date,
  retired: Date,
) {
  require history.is_member(today), today < retired
  require keeps_to_and_renews(retired, history, future), future.retires_on(retired)

  claim if assess(history, terms, today) returns before
      and before.free_tail is some(so_far)
      and so_far.stage is :earning(outlook)
      and retired <= (outlook.earliest_retirement else retired)
      and assess(future, terms, retired) returns after {
    after.free_tail is some(judged)
      and (judged.stage is :granted) == (outlook.earliest_retirement == retired)
  }
}

// If I buy the tail that's named, by the date that's shown, no later assessment calls that work
// uncovered. Nor is that date ever past.
pub proof fn the_named_tail_saves_the_work(
  history: History,
  with_tail: History,
  terms: Terms,
  today: Date,
  until: Date,
  risk: Risk,
  offer: TailOffer,
  bought: Date,
  later: Date,
) {
  require risk.tail == offer, bought <= offer.buy_by, today <= later, bought <= later
  require adds_tail(history, with_tail, offer.policy, Tail { bought, reporting: :unlimited })

  claim if look_ahead(history, terms, today, until) returns before
      and before.ahead is some(found)
      and found.risks.has(risk)
      and assess(with_tail, terms, later) returns after {
    today <= offer.buy_by and every listed in after.jobs {
      every period in listed.periods {
        every worked: Date {
          if listed.job == risk.job and risk.days.has(worked) and period.days.has(worked) {
            period.answer is :covered(_)
          }
        }
      }
    }
  } by {
    saves_the_row(history, with_tail, terms, today, until, risk, offer, bought, later)
  }
}

// If one look would have me buy a tail by some date, any look that goes past that date lists the
// same work, with the same loss and the same tail.
pub proof fn no_offer_closes_in_silence(
  history: History,
  terms: Terms,
  today: Date,
  far: Date,
  until: Date,
  risk: Risk,
  offer: TailOffer,
  worked: Date,
) {
  require risk.tail == offer, risk.days.has(worked), offer.buy_by < until

  claim if look_ahead(history, terms, today, far) returns longer
      and longer.ahead is some(all)
      and all.risks.has(risk)
      and look_ahead(history, terms, today, until) returns shorter {
    shorter.ahead is some(found) and any row in found.risks {
      row.job == risk.job and row.days.has(worked) and row.lost == risk.lost and row.tail == offer
    }
  } by {
    is_listed_sooner(history, terms, today, far, until, risk, offer, worked)
  }
}

// If I report an incident as I'm told, on any day from today until the date shown, it's proper.
pub proof fn a_report_that_is_due_is_proper(
  history: History,
  terms: Terms,
  today: Date,
  until: Date,
  due: ReportDue,
  notice: Notice,
) {
  require notice.policy == due.policy, today <= notice.received <= due.report_by

  claim if look_ahead(history, terms, today, until) returns before
      and before.ahead is some(found)
      and found.reports.has(due) {
    any incident in history.incidents {
      incident.id == due.incident
        and is_proper(notice, incident, history, benefits_of(history, terms))
    }
  } by {
    is_proper_when_due(history, terms, today, until, due, notice)
  }
}

// If I'm not told to report an incident, the policy that answers for it today still takes the
// report on the day after the last one watched, and on every day until then.
pub proof fn no_deadline_passes_in_silence(
  history: History,
  terms: Terms,
  today: Date,
  until: Date,
  outcome: Outcome,
  day: Date,
) {
  require today <= day, time.days_between(until, day) <= 1

  claim if look_ahead(history, terms, today, until) returns before
      and before.incidents.has(outcome)
      and outcome.answer is :covered(cover)
      and cover.basis is not :advance_report
      and before.ahead is some(found)
      and not found.reports.any(due => due.incident == outcome.incident) {
    any policy in history.policies {
      policy.id == cover.policy
        and takes_claim(policy, benefits_of(history, terms), outcome.job, outcome.occurred, day)
    }
  } by {
    is_taken_unless_due(history, terms, today, until, outcome, day)
  }
}

// No job vanishes. Once it has begun, its first day is listed, unless leave names that very job.
pub proof fn no_job_vanishes(history: History, terms: Terms, today: Date, at: Size) {
  require at < history.jobs.size

  spec job = history.jobs[at]
  claim if assess(history, terms, today) returns found and job.from <= today {
    found.jobs[at].periods.any(period => period.days.has(job.from))
      or history.leave.any(leave => leave.job == job.id and leave.span().has(job.from))
  } by {
    begins_practiced_or_on_leave(history, job)
  }
}

// Once an incident is properly reported, every later assessment gives it to the same policy, with
// no deadline, whatever the record goes on to say about other incidents or later days.
pub proof fn stays_as_the_record_grows(
  history: History,
  grown: History,
  terms: Terms,
  incident: Incident,
  notice: Notice,
  today: Date,
  later: Date,
) {
  require history.incidents.has(incident), incident.notices.has(notice)
  require is_proper(notice, incident, history, benefits_of(history, terms))
  require agree_through(notice.received, history, grown), notice.received <= today <= later
  require grown.incidents.any(twin => is_same_incident(notice.received, incident, twin))

  claim if assess(history, terms, today) returns before
      and assess(grown, terms, later) returns after {
    any held in before.incidents {
      held.incident == incident.id
        and held.answer is :covered(cover)
        and cover.basis is :advance_report
        and after.incidents.any(kept => kept.incident == incident.id and kept.answer == held.answer)
    }
  } by {
    stays_held(history, grown, terms, incident, notice, today, later)
  }
}

// Once a report is accepted and proper, no change of terms leaves its incident uncovered.
pub proof fn stays_covered_under_any_terms(
  history: History,
  terms: Terms,
  new_terms: Terms,
  incident: Incident,
  notice: Notice,
  today: Date,
) {
  require history.incidents.has(incident), incident.notices.has(notice)
  require notice.accepted, is_proper(notice, incident, history, benefits_of(history, terms))
  require notice.received <= today

  claim if assess(history, new_terms, today) returns after {
    any kept in after.incidents {
      kept.incident == incident.id
        and kept.answer is :covered(cover)
        and cover.basis is :advance_report
        and cover.reporting is :unlimited
        and cover.deadline is :unlimited
    }
  } by {
    has_outcome(incident, history, new_terms, today)
  }
}

fn benefits_of(history: History, terms: Terms) -> Benefits {
  claim result.grace_days == terms.grace_days
  claim if terms.free_tail is some(offer) {
    result.free_tails == free_tail.earned(history, offer)
  } else {
    result.free_tails.is_empty()
  }

  Benefits {
    grace_days: terms.grace_days,
    free_tails: if terms.free_tail is some(offer) { free_tail.earned(history, offer) } else { [] },
  }
}
