// The library's entry point: `assess`, `look_ahead`, and the types that they take and return. It
// uses no ports, so the caller says what day it is. Each function's claims are about one call of
// it, and src/promises.stet has the promises that go further.
pub module

part src/promises, src/proofs/cover

import json { Json }
import time { Date }
import ./src/ahead { ahead_of, is_listed, list_each_risk_once }
import ./src/answers { is_refused, takes_claim }
import ./src/free_tail
import ./src/growth { adds_tail, agree_through, is_same_incident, keeps_to_and_renews }
import ./src/history
import ./src/incidents { answers_right, is_proper, outcome_of }
import ./src/membership
import ./src/periods { are_answered_right, list_each_day_once, periods_of }
import ./src/problems { job_ids_are_distinct }
import ./src/remedies
import ./src/risks { are_right, is_at_risk_sooner, rows_agree, tail_is_in_time }
import ./src/spans
import ./src/terms
import ./src/windows

pub data Assessment {
  member: Text,
  today: Date,
  jobs: List<JobPeriods>,    // In the order of the history's jobs.
  incidents: List<Outcome>,  // Those that have occurred by today, in the history's order.
  free_tail: Progress?,      // This is none if the terms don't offer one.
  ahead: Ahead? = none,      // Only `look_ahead` gives this.
}

pub Assessment is Json

pub data JobPeriods { job: Text, periods: List<Period> }

pub fn JobPeriods.practiced_days(self) -> Int { @periods.sum(period => period.days.day_count()) }

pub fn JobPeriods.uncovered_days(self) -> Int {
  @periods.sum(period => if period.answer is :covered(_) { 0 } else { period.days.day_count() })
}

// Works out who would answer for each part of the member's practice if a claim arrived today.
// Fails with a Problem if the history contradicts itself.
pub fn assess(history: History, terms: Terms, today: Date) -> Assessment fails Problem {
  claim never panics
  claim terminates

  // A history is refused exactly when it has a problem, and the one that's named is really there.
  claim if fails problem { problem.is_in(history) }
  claim if succeeds {
    every problem: Problem { not problem.is_in(history) }
  }

  claim if succeeds {
    result.jobs.size == history.jobs.size and every at, job in history.jobs {
      result.jobs[at].job == job.id
        and list_each_day_once(result.jobs[at].periods, history, job, today)
        and are_answered_right(
          result.jobs[at].periods,
          history,
          benefits_of(history, terms),
          job,
          today,
        )
    }
  }

  // Each incident that has occurred has one outcome, and there are no others.
  spec known = history.incidents.filter(incident => incident.occurred <= today)

  claim if succeeds {
    result.incidents.size == known.size and every at, incident in known {
      result.incidents[at].is_right(incident, history, benefits_of(history, terms), today)
    }
  }

  claim if succeeds {
    every i in 0..result.incidents.size {
      every j in 0..i { result.incidents[i].incident != result.incidents[j].incident }
    }
  }

  claim if succeeds { result.ahead is none }

  claim if succeeds {
    result.member == history.member and result.today == today and match terms.free_tail {
      some(offer) => result.free_tail is some(progress) and progress.is_right(history, offer, today)
      none => result.free_tail is none
    }
  }

  // A policy never answers for work before its earliest covered date, or after it has ended.
  claim if succeeds {
    every listed in result.jobs {
      every period in listed.periods {
        if period.answer is :covered(cover) {
          every policy in history.policies {
            if policy.id == cover.policy {
              policy.earliest_covered <= period.days.from and period.days.through <= policy.through
            }
          }
        }
      }
    }
  }

  // The same goes for an incident, however its reports are marked, and the job has to be insured.
  claim if succeeds {
    every outcome in result.incidents {
      if outcome.answer is :covered(cover) {
        every policy in history.policies {
          if policy.id == cover.policy {
            policy.earliest_covered <= outcome.occurred <= policy.through
              and policy.insures(outcome.job)
          }
        }
      }
    }
  }

  // Nobody who reports by the deadline that they were shown is too late.
  claim if succeeds {
    every listed in result.jobs {
      every period in listed.periods {
        every day: Date {
          if period.days.has(day) {
            period.answer.keeps_its_deadline(
              history,
              benefits_of(history, terms),
              listed.job,
              day,
              today,
            )
          }
        }
      }
    }
  }

  claim if succeeds {
    every outcome in result.incidents {
      outcome.answer.keeps_its_deadline(
        history,
        benefits_of(history, terms),
        outcome.job,
        outcome.occurred,
        today,
      )
    }
  }

  problems.check(history)
  benefits = benefits_of(history, terms)
  jobs = history.jobs.map(job => JobPeriods {
    job: job.id,
    periods: periods_of(history, benefits, job, today),
  })

  incidents = history.incidents
    .filter(incident => incident.occurred <= today)
    .map(incident => outcome_of(incident, history, benefits, today))
  proof known_ids_are_distinct(history, today)  // So no incident is listed twice.
  progress = terms.free_tail.map(offer => free_tail.progress(history, offer, today))
  Assessment { member: history.member, today, jobs, incidents, free_tail: progress }
}

pub data UntilBeforeToday { until: Date, today: Date }

// Assesses today, and also fills in `ahead`, supposing that what's on record happens and nothing
// else does, not even a renewal. That warns of:
// - work that's uncovered on any day from today through `until`;
// - work that's lost later, if the offer of the tail that would save it closes by `until`;
// - incidents whose real deadline for a report comes by `until`;
// - retirements planned through `until` that won't earn the free tail.
// Fails as `assess` does, or with UntilBeforeToday.
pub fn look_ahead(history: History, terms: Terms, today: Date, until: Date) -> Assessment
    fails Problem | UntilBeforeToday {
  claim never panics
  claim terminates

  // It refuses only a day that's past, or a history that `assess` refuses.
  claim fails == (until < today or any problem: Problem { problem.is_in(history) })
  claim if fails Problem(problem) { problem.is_in(history) }
  claim if fails UntilBeforeToday(_) { until < today }

  // Looking ahead changes none of today's answers.
  claim if succeeds {
    Assessment { ..result, ahead: none } == assess(history, terms, today)
  }

  claim if succeeds {
    result.ahead is some(found)
      and found.is_right(history, terms, benefits_of(history, terms), result.incidents, Span {
        from: today,
        through: until,
      })
  }

  horizon = Span.between(today, until) else fail UntilBeforeToday { until, today }
  var assessment = assess(history, terms, today)
  proof job_ids_are_distinct(history)
  assessment.ahead =
    ahead_of(history, terms, benefits_of(history, terms), assessment.incidents, horizon)
  assessment
}

fn benefits_of(history: History, terms: Terms) -> Benefits {
  claim result.grace_days == terms.grace_days
  claim if terms.free_tail is some(offer) {
    result.free_tails == free_tail.earned(history, offer)
  } else {
    result.free_tails.is_empty()
  }

  Benefits {
    grace_days: terms.grace_days,
    free_tails: if terms.free_tail is some(offer) { free_tail.earned(history, offer) } else { [] },
  }
}

// What a caller supplies.
pub type Terms = terms.Terms
pub type FreeTailTerms = terms.FreeTailTerms
pub type Days = terms.Days
pub type History = history.History
pub type Id = history.Id
pub type Job = history.Job
pub type Leave = history.Leave
pub type Policy = history.Policy
pub type Issuer = history.Issuer
pub type Tail = history.Tail
pub type Deadline = history.Deadline
pub type Incident = history.Incident
pub type Notice = history.Notice

// What comes back.
pub type Problem = problems.Problem
pub type Period = periods.Period
pub type Span = spans.Span
pub type Answer = answers.Answer
pub type Cover = answers.Cover
pub type Lapse = answers.Lapse
pub type Basis = windows.Basis
pub type Outcome = incidents.Outcome
pub type Refusal = incidents.Refusal
pub type Reason = incidents.Reason
pub type Progress = free_tail.Progress
pub type Stage = free_tail.Stage
pub type Outlook = free_tail.Outlook
pub type Return = free_tail.Return
pub type Condition = free_tail.Condition
pub type Membership = membership.Membership
pub type Ahead = ahead.Ahead
pub type Risk = risks.Risk
pub type Loss = risks.Loss
pub type TailOffer = remedies.TailOffer
pub type ReportDue = ahead.ReportDue
pub type Shortfall = ahead.Shortfall

// Only the claims mention this.
pub type Benefits = windows.Benefits
