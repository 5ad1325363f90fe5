// Why nothing that's recorded about later days can undo a proper report.
part of cover

proof fn stays_proper(
  day: Date,
  a: History,
  b: History,
  terms: Terms,
  incident: Incident,
  twin: Incident,
  notice: Notice,
) {
  require agree_through(day, a, b), is_same_incident(day, incident, twin)
  require incident.occurred <= notice.received <= day
  require a.jobs.any(job => job.id == incident.job and job.from <= day)

  claim if is_proper(notice, incident, a, benefits_of(a, terms)) {
    is_proper(notice, twin, b, benefits_of(b, terms))
  }

  if terms.free_tail is some(offer) { free_tail.stays_open(day, a, b, offer, notice.received) }
}

proof fn has_outcome(
  incident: Incident,
  history: History,
  benefits: Benefits,
  today: Date,
  outcomes: [Outcome],
) {
  spec known = history.incidents.filter(each => each.occurred <= today)

  require history.incidents.has(incident), incident.occurred <= today
  require outcomes.size == known.size,
    every at, each in known { outcomes[at].is_right(each, history, benefits, today) }

  claim outcomes.any(outcome => outcome.is_right(incident, history, benefits, today))
}

proof fn has_begun(incident: Incident, history: History) {
  require history.incidents.has(incident)
  require not Problem.unknown_job(incident.job).is_in(history)
  require not Problem.incident_outside_practice(incident.id).is_in(history)

  claim history.jobs.any(job => job.id == incident.job and job.from <= incident.occurred)
}

proof fn same_holder(
  notice: Notice,
  a: History,
  b: History,
  terms: Terms,
  incident: Incident,
  twin: Incident,
  held: Answer,
  kept: Answer,
  today: Date,
  later: Date,
) {
  require agree_through(notice.received, a, b), is_same_incident(notice.received, incident, twin)
  require incident.notices.has(notice), is_proper(notice, incident, a, benefits_of(a, terms))
  require a.jobs.any(job => job.id == incident.job and job.from <= incident.occurred)
  require b.jobs.any(job => job.id == twin.job and job.from <= twin.occurred)
  require notice.received <= today <= later
  require answers_right(held, incident, a, benefits_of(a, terms), today)
  require answers_right(kept, twin, b, benefits_of(b, terms), later)

  claim held is :covered(cover) and cover.basis is :advance_report and kept == held

  prove every other in incident.notices {
    if other.received <= notice.received {
      is_proper(other, incident, a, benefits_of(a, terms))
        == is_proper(other, twin, b, benefits_of(b, terms))
    }
  } by {
    stays_proper(notice.received, a, b, terms, incident, twin, other)
    stays_proper(notice.received, b, a, terms, twin, incident, other)
  }
}

proof fn keeps_cover(
  a: History,
  b: History,
  terms: Terms,
  id: Str,
  tail: Tail,
  job: Str,
  worked: Date,
  day: Date,
) {
  require adds_tail(a, b, id, tail), not is_refused(a, benefits_of(a, terms), job, worked, day)

  claim not is_refused(b, benefits_of(b, terms), job, worked, day)

  if terms.free_tail is some(offer) { free_tail.outlasts_a_purchase(a, b, id, tail, offer) }
  at = a.policies.find_where(policy => takes_claim(policy, benefits_of(a, terms), job, worked, day))
    else never
  prove every held in a.policies[at].tails { b.policies[at].tails.has(held) }
  prove takes_claim(b.policies[at], benefits_of(b, terms), job, worked, day)
}

// Until the loss the work keeps the cover that it had, and from then on the tail answers.
proof fn saves_one_day(
  history: History,
  with_tail: History,
  terms: Terms,
  horizon: Span,
  risk: Risk,
  offer: TailOffer,
  worked: Date,
  bought: Date,
  later: Date,
) {
  spec tail = Tail { bought, reporting: :unlimited }

  require risk.tail == offer,
    risk.is_right_for(worked, history, terms, benefits_of(history, terms), horizon)
  require adds_tail(history, with_tail, offer.policy, tail)
  require horizon.from <= later, worked <= later, bought <= later

  claim not is_refused(with_tail, benefits_of(with_tail, terms), risk.job, worked, later)

  tail_is_in_time(risk, offer, worked, history, terms, benefits_of(history, terms), horizon)
  lost_on = risk.lost.day(worked, horizon.from)
  if later < lost_on {
    keeps_cover(history, with_tail, terms, offer.policy, tail, risk.job, worked, later)
  } else {
    at = history.policies.find_where(
      policy => policy.id == offer.policy
        and policy.insures(risk.job)
        and policy.from <= lost_on
        and policy.earliest_covered <= worked <= policy.through
    ) else never
    prove takes_claim(
      with_tail.policies[at],
      benefits_of(with_tail, terms),
      risk.job,
      worked,
      later,
    )
  }
}

proof fn is_listed_sooner(
  history: History,
  terms: Terms,
  all: [Risk],
  found: [Risk],
  long: Span,
  short: Span,
  risk: Risk,
  offer: TailOffer,
  worked: Date,
) {
  spec benefits = benefits_of(history, terms)

  require list_each_risk_once(all, history, terms, benefits, long)
  require list_each_risk_once(found, history, terms, benefits, short)
  require are_right(all, history, terms, benefits, long)
  require are_right(found, history, terms, benefits, short)
  require all.has(risk), risk.tail == offer, risk.days.has(worked)
  require long.from == short.from, offer.buy_by < short.through

  claim any row in found {
    row.job == risk.job and row.days.has(worked) and row.lost == risk.lost and row.tail == offer
  }

  job = history.jobs.first_where(job => job.id == risk.job) else never
  prove is_listed(all, job.id, worked)
  is_at_risk_sooner(risk, offer, worked, history, terms, benefits, long, short)
  prove is_listed(found, job.id, worked)
  row = found.first_where(row => row.job == risk.job and row.days.has(worked)) else never
  rows_agree(risk, row, worked, history, terms, benefits, long, short)
}
