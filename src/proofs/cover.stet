// The working behind the library's promises: that no job vanishes, that a report is in time and
// then stays with its policy, and that the tail which a look ahead names is the one that's needed.
part of cover

// Jobs.

proof fn begins_practiced_or_on_leave(history: History, job: Job) {
  require history.jobs.has(job), not Problem.job_begins_in_leave(job.id).is_in(history)

  claim history.practices(job, job.from)
    or history.leave.any(leave => leave.job == job.id and leave.span().has(job.from))
}

// Reports.

proof fn known_ids_are_distinct(history: History, today: Date) {
  spec known = history.incidents.filter(incident => incident.occurred <= today)

  require every i in 0..history.incidents.size {
    every j in 0..i { history.incidents[i].id != history.incidents[j].id }
  }

  claim every i in 0..known.size {
    every j in 0..i { known[i].id != known[j].id }
  }
}

proof fn is_proper_when_due(
  history: History,
  terms: Terms,
  today: Date,
  until: Date,
  due: ReportDue,
  notice: Notice,
) {
  spec benefits = benefits_of(history, terms)
  spec known = history.incidents.filter(incident => incident.occurred <= today)

  require assess(history, terms, today) returns found
    and found.incidents.any(outcome => due.is_for(outcome, until))
  require notice.policy == due.policy, today <= notice.received <= due.report_by

  claim any incident in history.incidents {
    incident.id == due.incident and is_proper(notice, incident, history, benefits)
  }

  outcomes = assess(history, terms, today).incidents
  at = outcomes.find_where(outcome => due.is_for(outcome, until)) else never
  outcome = outcomes[at]
  prove outcome.is_right(known[at], history, benefits, today)
  prove outcome.answer.keeps_its_deadline(history, benefits, outcome.job, outcome.occurred, today)
  prove is_proper(notice, known[at], history, benefits)
  prove history.incidents.has(known[at])
}

proof fn is_taken_unless_due(
  history: History,
  terms: Terms,
  today: Date,
  until: Date,
  outcome: Outcome,
  day: Date,
) {
  require look_ahead(history, terms, today, until) returns before
    and before.incidents.has(outcome)
    and before.ahead is some(found)
    and not found.reports.any(due => due.incident == outcome.incident)
  require time.days_between(until, day) <= 1

  claim outcome.answer.keeps_its_deadline(
    history,
    benefits_of(history, terms),
    outcome.job,
    outcome.occurred,
    today,
  )
  claim if outcome.answer is :covered(cover) and cover.basis is not :advance_report {
    day <= cover.deadline.last_day()
  }
}

proof fn stays_held(
  history: History,
  grown: History,
  terms: Terms,
  incident: Incident,
  notice: Notice,
  today: Date,
  later: Date,
) {
  require history.incidents.has(incident), incident.notices.has(notice)
  require is_proper(notice, incident, history, benefits_of(history, terms))
  require agree_through(notice.received, history, grown), notice.received <= today <= later
  require grown.incidents.any(twin => is_same_incident(notice.received, incident, twin))
  require assess(history, terms, today) returns _, assess(grown, terms, later) returns _

  spec before = assess(history, terms, today)
  spec after = assess(grown, terms, later)
  claim any held in before.incidents {
    held.incident == incident.id
      and held.answer is :covered(cover)
      and cover.basis is :advance_report
      and after.incidents.any(kept => kept.incident == incident.id and kept.answer == held.answer)
  }

  twin = grown.incidents.first_where(twin => is_same_incident(notice.received, incident, twin))
    else never
  has_outcome(incident, history, terms, today)
  has_outcome(twin, grown, terms, later)
  held = before.incidents.first_where(
    held => held.is_right(incident, history, benefits_of(history, terms), today)
  ) else never
  kept = after.incidents.first_where(
    kept => kept.is_right(twin, grown, benefits_of(grown, terms), later)
  ) else never
  has_begun(incident, history)
  has_begun(twin, grown)
  same_holder(notice, history, grown, terms, incident, twin, held.answer, kept.answer, today, later)
}

proof fn stays_proper(
  day: Date,
  a: History,
  b: History,
  terms: Terms,
  incident: Incident,
  twin: Incident,
  notice: Notice,
) {
  require agree_through(day, a, b), is_same_incident(day, incident, twin)
  require incident.occurred <= notice.received <= day
  require a.jobs.any(job => job.id == incident.job and job.from <= day)

  claim if is_proper(notice, incident, a, benefits_of(a, terms)) {
    is_proper(notice, twin, b, benefits_of(b, terms))
  }

  if terms.free_tail is some(offer) { free_tail.stays_open(day, a, b, offer, notice.received) }
}

proof fn has_outcome(incident: Incident, history: History, terms: Terms, today: Date) {
  require history.incidents.has(incident), incident.occurred <= today

  claim if assess(history, terms, today) returns found {
    found.incidents.any(
      outcome => outcome.is_right(incident, history, benefits_of(history, terms), today)
    )
  }
}

proof fn has_begun(incident: Incident, history: History) {
  require history.incidents.has(incident)
  require not Problem.unknown_job(incident.job).is_in(history)
  require not Problem.incident_outside_practice(incident.id).is_in(history)

  claim history.jobs.any(job => job.id == incident.job and job.from <= incident.occurred)
}

proof fn same_holder(
  notice: Notice,
  a: History,
  b: History,
  terms: Terms,
  incident: Incident,
  twin: Incident,
  held: Answer,
  kept: Answer,
  today: Date,
  later: Date,
) {
  require agree_through(notice.received, a, b), is_same_incident(notice.received, incident, twin)
  require incident.notices.has(notice), is_proper(notice, incident, a, benefits_of(a, terms))
  require a.jobs.any(job => job.id == incident.job and job.from <= incident.occurred)
  require b.jobs.any(job => job.id == twin.job and job.from <= twin.occurred)
  require notice.received <= today <= later
  require answers_right(held, incident, a, benefits_of(a, terms), today)
  require answers_right(kept, twin, b, benefits_of(b, terms), later)

  claim held is :covered(cover) and cover.basis is :advance_report and kept == held

  prove every other in incident.notices {
    if other.received <= notice.received {
      is_proper(other, incident, a, benefits_of(a, terms))
        == is_proper(other, twin, b, benefits_of(b, terms))
    }
  } by {
    stays_proper(notice.received, a, b, terms, incident, twin, other)
    stays_proper(notice.received, b, a, terms, twin, incident, other)
  }
}

// Tails.

proof fn saves_the_row(
  history: History,
  with_tail: History,
  terms: Terms,
  today: Date,
  until: Date,
  risk: Risk,
  offer: TailOffer,
  bought: Date,
  later: Date,
) {
  require look_ahead(history, terms, today, until) returns before
    and before.ahead is some(found)
    and found.risks.has(risk)
  require adds_tail(history, with_tail, offer.policy, Tail { bought, reporting: :unlimited })
  require risk.tail == offer, today <= later, bought <= later
  require assess(with_tail, terms, later) returns _

  spec jobs = assess(with_tail, terms, later).jobs
  claim today <= offer.buy_by
  claim every listed in jobs {
    every period in listed.periods {
      every worked: Date {
        if listed.job == risk.job and risk.days.has(worked) and period.days.has(worked) {
          period.answer is :covered(_)
        }
      }
    }
  }

  horizon = Span { from: today, through: until }
  benefits = benefits_of(with_tail, terms)
  prove risk.is_right_for(risk.days.from, history, terms, benefits_of(history, terms), horizon)

  prove every worked: Date {
    if risk.days.has(worked) and worked <= later {
      not is_refused(with_tail, benefits, risk.job, worked, later)
    }
  } by {
    saves_one_day(history, with_tail, terms, horizon, risk, offer, worked, bought, later)
  }

  prove every listed in jobs {
    every period in listed.periods {
      every worked: Date {
        if period.days.has(worked) {
          worked <= later and period.answer.is_right(with_tail, benefits, listed.job, worked, later)
        }
      }
    }
  }
}

proof fn keeps_cover(
  a: History,
  b: History,
  terms: Terms,
  id: Str,
  tail: Tail,
  job: Str,
  worked: Date,
  day: Date,
) {
  require adds_tail(a, b, id, tail), not is_refused(a, benefits_of(a, terms), job, worked, day)

  claim not is_refused(b, benefits_of(b, terms), job, worked, day)

  if terms.free_tail is some(offer) { free_tail.outlasts_a_purchase(a, b, id, tail, offer) }
  at = a.policies.find_where(policy => takes_claim(policy, benefits_of(a, terms), job, worked, day))
    else never
  prove every held in a.policies[at].tails { b.policies[at].tails.has(held) }
  prove takes_claim(b.policies[at], benefits_of(b, terms), job, worked, day)
}

// Until the loss the work keeps the cover that it had, and from then on the tail answers.
proof fn saves_one_day(
  history: History,
  with_tail: History,
  terms: Terms,
  horizon: Span,
  risk: Risk,
  offer: TailOffer,
  worked: Date,
  bought: Date,
  later: Date,
) {
  spec tail = Tail { bought, reporting: :unlimited }

  require risk.tail == offer,
    risk.is_right_for(worked, history, terms, benefits_of(history, terms), horizon)
  require adds_tail(history, with_tail, offer.policy, tail)
  require horizon.from <= later, worked <= later, bought <= later

  claim not is_refused(with_tail, benefits_of(with_tail, terms), risk.job, worked, later)

  tail_is_in_time(risk, offer, worked, history, terms, benefits_of(history, terms), horizon)
  lost_on = risk.lost.day(worked, horizon.from)
  if later < lost_on {
    keeps_cover(history, with_tail, terms, offer.policy, tail, risk.job, worked, later)
  } else {
    at = history.policies.find_where(
      policy => policy.id == offer.policy
        and policy.insures(risk.job)
        and policy.from <= lost_on
        and policy.earliest_covered <= worked <= policy.through
    ) else never
    prove takes_claim(
      with_tail.policies[at],
      benefits_of(with_tail, terms),
      risk.job,
      worked,
      later,
    )
  }
}

proof fn is_listed_sooner(
  history: History,
  terms: Terms,
  today: Date,
  far: Date,
  until: Date,
  risk: Risk,
  offer: TailOffer,
  worked: Date,
) {
  require look_ahead(history, terms, today, far) returns _
  require look_ahead(history, terms, today, until) returns _

  spec all = look_ahead(history, terms, today, far).ahead?.risks else []
  spec found = look_ahead(history, terms, today, until).ahead?.risks else []

  require all.has(risk), risk.tail == offer, risk.days.has(worked), offer.buy_by < until

  claim any row in found {
    row.job == risk.job and row.days.has(worked) and row.lost == risk.lost and row.tail == offer
  }

  benefits = benefits_of(history, terms)
  long = Span { from: today, through: far }
  short = Span { from: today, through: until }
  job = history.jobs.first_where(job => job.id == risk.job) else never
  prove is_listed(all, job.id, worked)
  is_at_risk_sooner(risk, offer, worked, history, terms, benefits, long, short)
  prove is_listed(found, job.id, worked)
  row = found.first_where(row => row.job == risk.job and row.days.has(worked)) else never
  rows_agree(risk, row, worked, history, terms, benefits, long, short)
}
