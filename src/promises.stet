// The library's promises to a member, each of which follows from one or two calls of `assess` or
// `look_ahead`. Nothing here runs. The working is in proofs/cover.stet.
part of cover

// If I keep to my record and renew, I'm granted the free tail for retiring on the forecast day, and
// on no earlier one. If I'm a member and no day is forecast, there's none.
pub proof fn the_forecast_comes_true(
  history: History,
  future: History,
  terms: Terms,
  today: Date,
  retired: Date,
) {
  require history.is_member(today), today < retired
  require keeps_to_and_renews(retired, history, future), future.retires_on(retired)

  claim if assess(history, terms, today) returns before
      and before.free_tail is some(so_far)
      and so_far.stage is :earning(outlook)
      and retired <= (outlook.earliest_retirement else retired)
      and assess(future, terms, retired) returns after {
    after.free_tail is some(judged)
      and (judged.stage is :granted) == (outlook.earliest_retirement == retired)
  }
}

// If I buy the tail that's named, by the date that's shown, no later assessment calls that work
// uncovered. Nor is that date ever past.
pub proof fn the_named_tail_saves_the_work(
  history: History,
  with_tail: History,
  terms: Terms,
  today: Date,
  until: Date,
  risk: Risk,
  offer: TailOffer,
  bought: Date,
  later: Date,
) {
  require risk.tail == offer, bought <= offer.buy_by, today <= later, bought <= later
  require adds_tail(history, with_tail, offer.policy, Tail { bought, reporting: :unlimited })

  claim if look_ahead(history, terms, today, until) returns before
      and before.ahead is some(found)
      and found.risks.has(risk)
      and assess(with_tail, terms, later) returns after {
    today <= offer.buy_by and every listed in after.jobs {
      every period in listed.periods {
        every worked: Date {
          if listed.job == risk.job and risk.days.has(worked) and period.days.has(worked) {
            period.answer is :covered(_)
          }
        }
      }
    }
  } by {
    saves_the_row(history, with_tail, terms, today, until, risk, offer, bought, later)
  }
}

// If one look would have me buy a tail by some date, any look that goes past that date lists the
// same work, with the same loss and the same tail.
pub proof fn no_offer_closes_in_silence(
  history: History,
  terms: Terms,
  today: Date,
  far: Date,
  until: Date,
  risk: Risk,
  offer: TailOffer,
  worked: Date,
) {
  require risk.tail == offer, risk.days.has(worked), offer.buy_by < until

  claim if look_ahead(history, terms, today, far) returns longer
      and longer.ahead is some(all)
      and all.risks.has(risk)
      and look_ahead(history, terms, today, until) returns shorter {
    shorter.ahead is some(found) and any row in found.risks {
      row.job == risk.job and row.days.has(worked) and row.lost == risk.lost and row.tail == offer
    }
  } by {
    is_listed_sooner(history, terms, today, far, until, risk, offer, worked)
  }
}

// If I report an incident as I'm told, on any day from today until the date shown, it's proper.
pub proof fn a_report_that_is_due_is_proper(
  history: History,
  terms: Terms,
  today: Date,
  until: Date,
  due: ReportDue,
  notice: Notice,
) {
  require notice.policy == due.policy, today <= notice.received <= due.report_by

  claim if look_ahead(history, terms, today, until) returns before
      and before.ahead is some(found)
      and found.reports.has(due) {
    any incident in history.incidents {
      incident.id == due.incident
        and is_proper(notice, incident, history, benefits_of(history, terms))
    }
  } by {
    is_proper_when_due(history, terms, today, until, due, notice)
  }
}

// If I'm not told to report an incident, the policy that answers for it today still takes the
// report on the day after the last one watched, and on every day until then.
pub proof fn no_deadline_passes_in_silence(
  history: History,
  terms: Terms,
  today: Date,
  until: Date,
  outcome: Outcome,
  day: Date,
) {
  require today <= day, time.days_between(until, day) <= 1

  claim if look_ahead(history, terms, today, until) returns before
      and before.incidents.has(outcome)
      and outcome.answer is :covered(cover)
      and cover.basis is not :advance_report
      and before.ahead is some(found)
      and not found.reports.any(due => due.incident == outcome.incident) {
    any policy in history.policies {
      policy.id == cover.policy
        and takes_claim(policy, benefits_of(history, terms), outcome.job, outcome.occurred, day)
    }
  } by {
    is_taken_unless_due(history, terms, today, until, outcome, day)
  }
}

// No job vanishes. Once it has begun, its first day is listed, unless leave names that very job.
pub proof fn no_job_vanishes(history: History, terms: Terms, today: Date, at: Size) {
  require at < history.jobs.size

  spec job = history.jobs[at]
  claim if assess(history, terms, today) returns found and job.from <= today {
    found.jobs[at].periods.any(period => period.days.has(job.from))
      or history.leave.any(leave => leave.job == job.id and leave.span().has(job.from))
  } by {
    begins_practiced_or_on_leave(history, job)
  }
}

// Once an incident is properly reported, every later assessment gives it to the same policy, with
// no deadline, whatever the record goes on to say about other incidents or later days.
pub proof fn stays_as_the_record_grows(
  history: History,
  grown: History,
  terms: Terms,
  incident: Incident,
  notice: Notice,
  today: Date,
  later: Date,
) {
  require history.incidents.has(incident), incident.notices.has(notice)
  require is_proper(notice, incident, history, benefits_of(history, terms))
  require agree_through(notice.received, history, grown), notice.received <= today <= later
  require grown.incidents.any(twin => is_same_incident(notice.received, incident, twin))

  claim if assess(history, terms, today) returns before
      and assess(grown, terms, later) returns after {
    any held in before.incidents {
      held.incident == incident.id
        and held.answer is :covered(cover)
        and cover.basis is :advance_report
        and after.incidents.any(kept => kept.incident == incident.id and kept.answer == held.answer)
    }
  } by {
    stays_held(history, grown, terms, incident, notice, today, later)
  }
}

// Once a report is accepted and proper, no change of terms leaves its incident uncovered.
pub proof fn stays_covered_under_any_terms(
  history: History,
  terms: Terms,
  new_terms: Terms,
  incident: Incident,
  notice: Notice,
  today: Date,
) {
  require history.incidents.has(incident), incident.notices.has(notice)
  require notice.accepted, is_proper(notice, incident, history, benefits_of(history, terms))
  require notice.received <= today

  claim if assess(history, new_terms, today) returns after {
    any kept in after.incidents {
      kept.incident == incident.id
        and kept.answer is :covered(cover)
        and cover.basis is :advance_report
        and cover.reporting is :unlimited
        and cover.deadline is :unlimited
    }
  } by {
    has_outcome(incident, history, new_terms, today)
  }
}
