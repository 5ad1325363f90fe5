// Compares the library with a slow model that goes one day at a time. The model is written from
// README.md and NOTES.md, and calls none of the library's functions.
import time { Date }
import ./answers { Answer, Cover, Lapse }
import ./careers { Career, random_career }
import ../cover { Assessment, JobPeriods, assess }
import ./free_tail { Condition, Progress }
import ./history { Deadline, History, Incident, Job, Notice, Policy }
import ./incidents { Outcome }
import ./problems { Problem }
import ./samples { date, doctor, held_by, job, policy, shifted, with_tail }
import ./terms { FreeTailTerms, Terms }
import ./windows { Basis }

pub fn days_up_to(last: Date) -> List<Date> { date("2019-02-01").through(last) }

pub fn retirements(career: Career) -> List<Date> {
  var all = copy career.history.retired_again_after
  if career.history.retired_after is some(first) { all.push(first) }
  all.sorted()
}

fn held(career: Career, job: Job, day: Date) -> Bool {
  if day < job.from or job.through is some(last) and day > last { return false }
  not retirements(career).any(retired => job.from <= retired and retired < day)
}

pub fn practiced(career: Career, job: Job, day: Date) -> Bool {
  held(career, job, day)
    and not career.history.leave.any(
      leave => leave.from <= day <= (leave.through else day) and (leave.job else job.id) == job.id
    )
}

// Every reason to refuse a career. A random one has no wrong ids, so only its dates are looked at.
fn contradictions(career: Career) -> List<Problem> {
  history = career.history
  var found = List<Problem>()
  last_days = retirements(career)
  for i in 1..last_days.size {
    if not history.jobs.any(job => last_days[i - 1] < job.from <= last_days[i]) {
      found.push(:retirement_without_return(last_days[i]))
    }
  }

  for retired in last_days {
    if not history.jobs.any(job => job.from <= retired) {
      found.push(:retirement_before_any_job(retired))
    }
  }

  for job in history.jobs {
    age = whole_years(history.born, job.from)
    if (age < 18 or age > 100) and not history.jobs.any(other => other.from < job.from) {
      found.push(:impossible_age(job.id, history.born))
    }

    if last_days.any(retired => job.from <= retired < (job.through else retired)) {
      found.push(:job_outlasts_retirement(job.id))
    }

    if history.leave.any(
      leave => leave.job is none and leave.from <= job.from <= (leave.through else job.from)
    ) {
      found.push(:job_begins_in_leave(job.id))
    }

    for incident in history.incidents.filter(incident => incident.job == job.id) {
      if not practiced(career, job, incident.occurred) {
        found.push(:incident_outside_practice(incident.id))
      }
    }
  }

  found
}

fn is_member(career: Career, day: Date) -> Bool {
  career.history.policies.any(
    policy => policy.issuer is :mutual and policy.from <= day <= policy.through
  )
}

// The first day of the current membership, the days counted, and the length of the current lapse.
data Count { since: Date? = none, counted: Int = 0, lapse: Int = 0 }

fn Count.add(edit self, career: Career, offer: FreeTailTerms, day: Date) {
  @lapse = if is_member(career, day) { 0 } else { @lapse + 1 }
  if @lapse > offer.max_lapse_days {
    @since = none
    @counted = 0
  }

  if @lapse > 0 { return }
  @since = @since else day
  on_leave = career.history.leave.any(
    leave => leave.from <= day <= (leave.through else day)
      and (leave.job is none
        or career.history.jobs.any(job => leave.job == job.id and held(career, job, day)))
  )
  at_work = career.history.jobs.any(job => practiced(career, job, day))
  if offer.leave_counts or at_work or not on_leave { @counted += 1 }
}

fn membership(career: Career, offer: FreeTailTerms, last: Date) -> (Date, Int)? {
  var count = Count {}
  for day in days_up_to(last) { count.add(career, offer, day) }
  (try count.since, count.counted)
}

// Tries each day after today. Every record ends by 2022, and no terms ask for over five years.
fn forecast(take career: Career, offer: FreeTailTerms) -> Date? {
  if not is_member(career, career.today) { return none }
  career.history.retired_after = none
  career.history.retired_again_after.clear()
  last = try career.history.policies
    .filter(policy => policy.issuer is :mutual)
    .max_by(policy => policy.through)
  career.history.policies.push(Policy {
    ..last,
    from: shifted(last.through, 1),
    through: date("9999-12-31"),
  })

  var count = Count {}
  for day in days_up_to(date("2027-12-31")) {
    count.add(career, offer, day)
    if day > career.today
        and is_member(career, day)
        and count.since is some(since)
        and whole_years(since, shifted(since, count.counted)) >= offer.years
        and whole_years(career.history.born, day) >= offer.min_age {
      return day
    }
  }

  none
}

fn days_needed(since: Date, offer: FreeTailTerms) -> Int {
  var days = 0
  while whole_years(since, shifted(since, days)) < offer.years { days += 1 }
  days
}

pub fn unmet(career: Career, offer: FreeTailTerms, last: Date) -> List<Condition> {
  Condition.all.filter(condition => not match condition {
    :policy_in_force => is_member(career, last)
    :years => membership(career, offer, last) is some((since, counted))
      and whole_years(since, shifted(since, counted)) >= offer.years
    :age => whole_years(career.history.born, last) >= offer.min_age
  })
}

fn would_earn(career: Career, offer: FreeTailTerms, last: Date) -> Bool {
  unmet(career, offer, last).is_empty()
}

pub fn earning_retirements(career: Career) -> List<Date> {
  retirements(career)
    .filter(day => career.terms.free_tail is some(offer) and would_earn(career, offer, day))
}

fn whole_years(from: Date, to: Date) -> Int { from.months_until(to).floor_div(12) }

// One way in which a policy takes reports, once it has started to.
data Route { policy: Text, basis: Basis, last_work: Date, last_report: Date }

fn routes(
  career: Career,
  earned_on: [Date],
  policy: Policy,
  job: Str,
  worked: Date,
  on: Date,
) -> List<Route> {
  if on < policy.from or worked < policy.earliest_covered { return [] }
  if policy.only_jobs is some(ids) and not ids.any(id => id == job) { return [] }
  forever = date("9999-12-31")
  term = Route {
    policy: policy.id,
    basis: :in_force,
    last_work: policy.through,
    last_report: policy.through,
  }

  var found: List<Route> = [term]
  for tail in policy.tails.filter(tail => tail.bought <= on) {
    last_report = if tail.reporting is :through(day) { day } else { forever }
    found.push(Route { ..term, basis: :purchased_tail, last_report })
  }

  if policy.issuer is :mutual {
    for retired in earned_on.filter(day => policy.from <= day <= min(policy.through, on)) {
      var last_report = forever
      for later in career.history.jobs.filter(later => later.from > retired) {
        if career.terms.free_tail is some(offer) and not offer.survives_return {
          last_report = min(last_report, shifted(later.from, -1))
        }
      }

      found.push(Route { ..term, basis: :free_tail, last_work: retired, last_report })
    }

    found.push(Route {
      ..term,
      basis: :grace_period,
      last_report: shifted(policy.through, career.terms.grace_days),
    })
  }

  found.filter(route => worked <= route.last_work)
}

pub fn day_answer(career: Career, earned_on: [Date], job: Str, worked: Date) -> Answer {
  today = career.today
  all = career.history.policies.flat_map(
    policy => routes(career, earned_on, policy, job, worked, today)
  )
  in_force = all.filter(route => route.basis is :in_force and today <= route.last_report)
  candidates = if in_force.is_empty() { all } else { in_force }
  best = candidates.min_by(
    route => (
      time.days_between(route.last_report, today),
      time.days_between(route.last_work, today),
      route.policy[..],
    )
  ) else return :uninsured
  if best.last_report < today {
    return :too_late(Lapse { policy: best.policy, last_report_day: best.last_report })
  }

  tied = candidates.filter(
    route => route.policy == best.policy and route.last_report == best.last_report
  )
  basis = [Basis.in_force, :purchased_tail, :free_tail, :grace_period].first_where(
    basis => tied.any(route => route.basis == basis)
  ) else panic("the best is one")
  :covered(Cover {
    policy: best.policy,
    basis,
    reporting: if best.last_report.year == 9999 { :unlimited } else { :through(best.last_report) },
    deadline: real_deadline(career, earned_on, best.policy, job, worked),
  })
}

// The longest that this policy gives to a claim that arrives `on` that day.
fn longest(career: Career, earned_on: [Date], id: Str, job: Str, worked: Date, on: Date) -> Date {
  policy = career.history.policies.first_where(policy => policy.id == id) else panic("it answers")
  routes(career, earned_on, policy, job, worked, on).map(route => route.last_report).max()
    else panic("it reaches the work")
}

// Waits out the longest that the policy gives, and asks again the next day, until it's too late.
fn real_deadline(career: Career, earned_on: [Date], id: Str, job: Str, worked: Date) -> Deadline {
  var day = career.today
  loop {
    last_report = longest(career, earned_on, id, job, worked, day)
    if last_report < day { return :through(last_report) }
    if last_report.year == 9999 { return :unlimited }
    day = shifted(last_report, 1)
  }
}

pub fn was_proper(career: Career, earned_on: [Date], incident: Incident, notice: Notice) -> Bool {
  career.history.policies
    .filter(policy => policy.id == notice.policy)
    .flat_map(
      policy => routes(career, earned_on, policy, incident.job, incident.occurred, notice.received)
    )
    .any(route => notice.accepted or notice.received <= route.last_report)
}

// Checks one career, and adds the kinds of answer that came up to `seen`.
fn compare(career: Career, assessment: Assessment, edit seen: Set<Text>) {
  earned_on = earning_retirements(career)
  if earned_on.size > 1 { seen.add("earned_twice") }
  compare_periods(career, earned_on, assessment.jobs, edit seen)
  compare_incidents(career, earned_on, assessment.incidents, edit seen)
  expect (assessment.free_tail is none) == (career.terms.free_tail is none)
  if assessment.free_tail is some(progress) and career.terms.free_tail is some(offer) {
    compare_free_tail(career, offer, progress, edit seen)
  }
}

fn compare_periods(career: Career, earned_on: [Date], jobs: [JobPeriods], edit seen: Set<Text>) {
  for at, job in career.history.jobs {
    periods = jobs[at].periods
    listed = periods.flat_map(
      period => period.days.from.through(period.days.through).map(day => (day, period.answer))
    )
    expect listed == days_up_to(career.today)
      .filter(day => practiced(career, job, day))
      .map(day => (day, day_answer(career, earned_on, job.id, day)))
    expect jobs[at].practiced_days() == listed.size
    expect jobs[at].uncovered_days() == listed.count(((_, found)) => found is not :covered(_))
    for i in 1..periods.size {
      expect periods[i - 1].answer != periods[i].answer
        or shifted(periods[i - 1].days.through, 1) < periods[i].days.from
    }

    for period in periods {
      seen.add(kind(period.answer))
      :covered(cover) = period.answer else continue
      if cover.deadline != cover.reporting { seen.add("later_deadline") }
      at_last =
        longest(career, earned_on, cover.policy, job.id, period.days.from, date("9999-12-31"))
      if cover.deadline is :through(day) and day < at_last { seen.add("tail_after_a_break") }
    }
  }
}

fn compare_incidents(career: Career, earned_on: [Date], outcomes: [Outcome], edit seen: Set<Text>) {
  known = career.history.incidents.filter(incident => incident.occurred <= career.today)
  expect outcomes.size == known.size
  for at, incident in known {
    received = incident.notices.filter(notice => notice.received <= career.today)
    proper = received.filter(notice => was_proper(career, earned_on, incident, notice))
    expected: Answer = match proper.min_by(notice => (notice.received, notice.policy[..])) {
      some(first) => held_by(first.policy)
      none => day_answer(career, earned_on, incident.job, incident.occurred)
    }

    outcome = outcomes[at]
    expect outcome.answer == expected
    expect outcome.refused.map(refusal => refusal.notice)
      == received.filter(notice => not proper.has(notice))
    seen.add(kind(outcome.answer))
  }
}

fn compare_free_tail(
  career: Career,
  offer: FreeTailTerms,
  progress: Progress,
  edit seen: Set<Text>,
) {
  today = career.today
  last = retirements(career).filter(retired => retired <= today).max() else today
  expect progress.membership.map(found => (found.since, found.days_counted))
    == membership(career, offer, last)
  if progress.membership is some(found) {
    expect found.days_needed == days_needed(found.since, offer)
  }

  expect progress.as_of == last and progress.unmet == unmet(career, offer, last)
  expect progress.stage.name == stage_name(career, offer, last)
  seen.add(progress.stage.name)
  if progress.stage is :earning(outlook) {
    expect outlook.earliest_retirement == forecast(career, offer)
    if outlook.earliest_retirement is not none {
      seen.add("forecast")
    } else if is_member(career, today) {
      seen.add("never_earned")
    }
  }
}

fn stage_name(career: Career, offer: FreeTailTerms, last: Date) -> Str {
  earned = would_earn(career, offer, last)
  if not retirements(career).has(last) {
    return if earned { "ready" } else { "earning" }
  }

  if not earned { return "missed" }
  has_returned = career.history.jobs.any(job => last < job.from <= career.today)
  if has_returned and not offer.survives_return { "forfeited" } else { "granted" }
}

fn kind(answer: Answer) -> Text {
  if answer is :covered(cover) { cover.basis.name } else { answer.name }
}

test "the library agrees with the model, on careers that reach every kind of answer" {
  set_time_limit(120s)
  var seen = Set<Text>(), assessed = 0
  for seed in 0..12_000 {
    career = random_career(u64(seed))
    assessment = assess(career.history, career.terms, career.today) catch problem {
      expect contradictions(career).has(problem)
      seen.add(problem.name)
      continue
    }

    expect contradictions(career).is_empty()
    compare(career, assessment, edit seen)
    assessed += 1
  }

  expect assessed > 5000  // The rest contradict themselves.
  expect seen.keys().sorted() == [
    "advance_report", "earned_twice", "earning", "forecast", "forfeited", "free_tail",
    "grace_period", "granted", "in_force", "incident_outside_practice", "job_begins_in_leave",
    "job_outlasts_retirement", "later_deadline", "missed", "never_earned", "purchased_tail",
    "ready", "retirement_before_any_job", "retirement_without_return", "tail_after_a_break",
    "too_late", "uninsured",
  ]
}

test "the two refuse the same careers, for births near either limit of age" {
  var refused = 0, assessed = 0
  for seed in 0..500 {
    var career = random_career(u64(seed), step: 1)
    for year in [1080, 1918, 1919, 2000, 2001, 2065] {
      for days in 0..16 {
        career.history.born = shifted(Date { year, month: 2, day: 28 }, days)
        _ = assess(career.history, career.terms, career.today) catch problem {
          expect contradictions(career).has(problem)
          if problem is :impossible_age(_, _) { refused += 1 }
          continue
        }

        expect contradictions(career).is_empty()
        assessed += 1
      }
    }
  }

  expect refused > 5000 and assessed > 5000
}

// Random careers seldom have these. Grace ends on 2019-03-15, and each tail within a day of it.
test "the two agree on every way in which the last days of two policies' bases can tie" {
  var ours = policy("M1", "2019-03-01", "2019-03-10", earliest: "2019-03-01")
  if each(false, true) {
    last_day = each("2019-03-10", "2019-03-14", "2019-03-15", "2019-03-16")
    ours = with_tail(ours, :through(date(last_day)))
  }

  ends = each("2019-03-07", "2019-03-10")
  var rival = policy(each("A1", "Z1"), "2019-03-01", ends, earliest: "2019-03-01")
  if each(false, true) { rival = with_tail(rival, :through(date("2019-03-15"))) }
  history = History {
    ..doctor([ours, Policy { ..rival, issuer: each(:mutual, :other) }]),
    jobs: [
      job("clinic", "2019-03-01"),
      job("locum", each("2019-03-15", "2019-03-16", "2019-03-17")),
    ],
    retired_after: date(each("2019-03-05", "2019-03-10")),
  }

  terms = Terms { grace_days: 5, free_tail: FreeTailTerms { years: 0, min_age: 0 } }
  var seen = Set<Text>()
  for today in date("2019-03-09").through(date("2019-03-17")) {
    compare(Career { history, terms, today }, assess(history, terms, today), edit seen)
  }
}
