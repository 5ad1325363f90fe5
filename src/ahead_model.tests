// Compares the look ahead with a slow model that asks about each day's work on each day that's
// watched. It's written from NOTES.md, and calls none of the library's functions. The careers are
// a few weeks long, since its time grows with the square of their days.
import random
import time { Date }
import ./ahead { Ahead, ReportDue, Shortfall }
import ./careers { Career, random_career }
import ../cover { Assessment, Problem, assess, look_ahead }
import ./history { Job, Policy, Tail }
import ./model {
  day_answer, days_up_to, earning_retirements, practiced, retirements, unmet, was_proper,
}
import ./remedies { TailOffer }
import ./risks { Loss, Risk }
import ./samples { date, shifted }
import ./spans { Span }

// A short career, and the day to look ahead to. Today is drawn again, to leave more to come.
fn short_career(seed: Int) -> (Career, Date) {
  var career = random_career(u64(seed), step: 3), rng = random.new(u64.wrap(-seed))
  career.today = shifted(date("2019-02-28"), rng.below(30))
  until = shifted(career.today, rng.below(30))
  (career, until)
}

fn close_of(career: Career, policy: Policy) -> Date {
  shifted(policy.through, if policy.issuer is :other { 0 } else { career.terms.tail_offer_days })
}

// The row that this day's work would have by itself.
fn day_risk(edit career: Career, earned_on: [Date], job: Job, worked: Date, until: Date) -> Risk? {
  today = copy career.today
  var uncovered = List<Date>()
  for day in max(today, worked).through(until) {
    career.today = day
    if day_answer(career, earned_on, job.id, worked) is not :covered(_) { uncovered.push(day) }
  }

  career.today = today
  loss = try uncovered.first()
  lost: Loss = if loss == today { :now } else if loss == worked { :as_done } else { :on(loss) }
  insurers = career.history.policies
    .filter(policy => (policy.only_jobs else [job.id]).has(job.id))
    .sorted_by(policy => policy.id[..])

  // Each sort keeps the order of ties, so the last one matters most.
  sellers = insurers
    .filter(policy => policy.earliest_covered <= worked and worked <= policy.through)
    .filter(policy => policy.from <= loss and close_of(career, policy) >= today)
    .sorted_by(policy => policy.earliest_covered)
    .sorted_by(policy => time.days_between(close_of(career, policy), today))
  in_force = insurers
    .filter(policy => policy.from <= loss and loss <= policy.through)
    .sorted_by(policy => time.days_between(policy.through, today))
  Risk {
    job: job.id,
    days: Span { from: worked, through: worked },
    lost,
    restored: if uncovered.has(until) { none } else { shifted(try uncovered.last(), 1) },
    tail: sellers.first().map(policy => TailOffer {
      policy: policy.id,
      buy_by: if lost is :now or close_of(career, policy) < loss {
        close_of(career, policy)
      } else {
        shifted(loss, -1)
      },
    }),
    backdate: in_force.first().map(policy => policy.id),
  }
}

// The same for work that's covered on every day watched, if a longer look names a tail whose offer
// closes by then. Every short career's last loss has come by May.
fn last_chance(
  edit career: Career,
  earned_on: [Date],
  job: Job,
  worked: Date,
  until: Date,
) -> Risk? {
  risk = try day_risk(edit career, earned_on, job, worked, date("2019-05-01"))
  tail = try risk.tail
  seller = try career.history.policies.first_where(policy => policy.id == tail.policy)
  if close_of(career, seller) <= until { Risk { ..risk, restored: none } } else { none }
}

fn model_ahead(take career: Career, until: Date) -> Ahead {
  earned_on = earning_retirements(career)
  var ahead = Ahead { until, risks: [], reports: [], retirements: [] }
  for job in copy career.history.jobs {
    for day in days_up_to(until).filter(day => practiced(career, job, day)) {
      var risk = day_risk(edit career, earned_on, job, day, until)
        else last_chance(edit career, earned_on, job, day, until)
        else continue
      if ahead.risks.last() is some(row)
          and (row.job, shifted(row.days.through, 1)) == (risk.job, day)
          and (row.lost, row.restored) == (risk.lost, risk.restored)
          and (row.tail, row.backdate) == (risk.tail, risk.backdate) {
        risk.days.from = row.days.from
        _ = ahead.risks.pop()
      }

      ahead.risks.push(risk)
    }
  }

  for incident in career.history.incidents.filter(incident => incident.occurred <= career.today) {
    is_held = incident.notices.any(
      notice => notice.received <= career.today and was_proper(career, earned_on, incident, notice)
    )
    if not is_held
        and day_answer(career, earned_on, incident.job, incident.occurred) is :covered(cover)
        and cover.deadline is :through(report_by)
        and report_by <= until {
      ahead.reports.push(ReportDue { incident: incident.id, policy: cover.policy, report_by })
    }
  }

  if career.terms.free_tail is some(offer) {
    for day in shifted(career.today, 1).through(until) {
      if retirements(career).has(day) and not earned_on.has(day) {
        ahead.retirements.push(Shortfall { on: day, unmet: unmet(career, offer, day) })
      }
    }
  }

  ahead
}

test "the look ahead agrees with the model, on careers that reach every kind of warning" {
  set_time_limit(120s)
  var seen = Set<Text>(), assessed = 0
  for seed in 0..12_000 {
    (career, until) = short_career(seed)
    today = assess(career.history, career.terms, career.today) catch problem {
      _ = look_ahead(career.history, career.terms, career.today, until) catch Problem(refused) {
        expect refused == problem
        continue
      }

      panic("a history that contradicts itself was looked ahead from")
    }

    ahead = model_ahead(career, until)
    expect look_ahead(career.history, career.terms, career.today, until)
      == Assessment { ..today, ahead }
    assessed += 1
    if not ahead.reports.is_empty() { seen.add("report") }
    if ahead.risks.is_empty() and not ahead.reports.is_empty() { seen.add("report alone") }
    if not ahead.retirements.is_empty() { seen.add("retirement") }
    for risk in ahead.risks {
      seen.add(risk.lost.name)
      if risk.lost is :on(day) and until < day { seen.add("last chance") }
      if risk.restored is not none { seen.add("{risk.lost.name}, restored") }
      if risk.tail is not none { seen.add("{risk.lost.name}, tail") }
      if risk.backdate is not none { seen.add("{risk.lost.name}, backdate") }
    }
  }

  expect assessed > 5000  // The rest contradict themselves.

  // A policy that has begun and reaches the day's own work is in force, so "as_done" has no tail.
  expect seen.keys().sorted() == [
    "as_done", "as_done, backdate", "as_done, restored", "last chance", "now", "now, backdate",
    "now, restored", "now, tail", "on", "on, backdate", "on, restored", "on, tail", "report",
    "report alone", "retirement",
  ]
}

// The rows that overlap this one when the record is looked at again.
fn left_of(risk: Risk, career: Career, until: Date) -> List<Risk> {
  ahead = look_ahead(career.history, career.terms, career.today, until).ahead
    else panic("it looked ahead")
  ahead.risks.filter(
    row => row.job == risk.job
      and row.days.from <= risk.days.through
      and risk.days.from <= row.days.through
  )
}

test "taking a remedy as it's shown saves the whole row" {
  var bought = 0, asked = 0
  for seed in 0..3000 {
    (career, until) = short_career(seed)
    found = look_ahead(career.history, career.terms, career.today, until) catch _ { continue }
    for risk in found.ahead?.risks else [] {
      if risk.tail is some(tail) {
        var after = copy career
        edit policy = after.history.policies.first_where(policy => policy.id == tail.policy)
          else panic("the tail is on a policy")
        policy.tails.push(Tail { bought: tail.buy_by, reporting: :unlimited })
        if risk.lost is :now { after.today = tail.buy_by }
        expect career.today <= tail.buy_by and left_of(risk, after, date("9999-12-31")) == []
        bought += 1
      }

      if risk.backdate is some(id) {
        var after = copy career
        edit policy = after.history.policies.first_where(policy => policy.id == id)
          else panic("a policy is asked")
        expect risk.days.from < policy.earliest_covered
        policy.earliest_covered = risk.days.from
        last_day = copy policy.through

        // All that may be left is the last chance to buy a tail, for a loss after the policy ends.
        expect left_of(risk, after, last_day).all(row => row.lost is :on(day) and last_day < day)
        asked += 1
      }
    }
  }

  expect bought > 200 and asked > 200
}
