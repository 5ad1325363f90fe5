// What the mutual knows about one member: where they worked, and what insured them.
import json { Json }
import time { Date }
import ./spans { Span, end_of_time }

pub type Id = Text where not it.is_blank(), "can't be blank"

// Every list may be in any order, and every range of dates includes both of its ends.
pub data History {
  member: Text,
  born: Date,
  jobs: List<Job>,
  policies: List<Policy>,
  leave: List<Leave> = [],
  incidents: List<Incident> = [],
  retired_after: Date? = none,           // The last day of practice before the first retirement.
  retired_again_after: List<Date> = [],  // The same for each later one.
}

pub History is Json

// With no `through`, a job goes on until the next retirement, or for good if there's none.
pub data Job { id: Id, from: Date, through: Date? = none }
  where from <= (through else end_of_time), "ends before it begins"

// With no `job`, it's leave from all of them.
pub data Leave { from: Date, through: Date? = none, job: Id? = none }
  where from <= (through else end_of_time), "ends before it begins"

pub data Policy {
  id: Id,
  issuer: Issuer,
  from: Date,
  through: Date,           // If it was canceled, this is the last day that it was really in force.
  earliest_covered: Date,  // Insurers call this the retroactive date.
  only_jobs: List<Id>? = none,
  tails: List<Tail> = [],
}
  where from <= through, "ends before it begins",
    earliest_covered <= through, "ends before its earliest covered date"

// The mutual's terms don't apply to another insurer's policy, such as an employer's.
pub type Issuer = mutual | other

pub data Tail { bought: Date, reporting: Deadline }
  where bought <= reporting.last_day(), "ends before it was bought"

// This isn't an optional date, so that leaving one out can't grant unlimited cover.
pub type Deadline = unlimited | through(Date)

// Something that happened in a day's work, and that may lead to a claim.
pub data Incident { id: Id, job: Id, occurred: Date, notices: List<Notice> = [] }
  where notices.all(notice => occurred <= notice.received), "was reported before it occurred"

// A report of an incident to one policy, ahead of any claim.
pub data Notice {
  policy: Id,
  received: Date,
  accepted: Bool = false,  // If so, it's never too late, whatever the terms now say.
}

pub fn Deadline.on(last_day: Date) -> Deadline {
  if last_day == end_of_time { :unlimited } else { :through(last_day) }
}

pub fn Deadline.last_day(self) -> Date {
  match self {
    :unlimited => end_of_time
    :through(day) => day
  }
}

pub fn Policy.term(self) -> Span { Span { from: @from, through: @through } }

pub fn Policy.insures(self, job: Str) -> Bool {
  claim result == not (@only_jobs is some(named) and every id in named { id != job })

  ids = @only_jobs else return true
  ids.any(id => id == job)
}

pub fn Leave.span(self) -> Span { Span { from: @from, through: @through else end_of_time } }

fn Leave.excuses(self, job: Job, day: Date) -> Bool {
  @span().has(day) and (@job is none or @job == job.id)
}

pub spec fn History.retires_on(self, day: Date) -> Bool {
  @retired_after == day or @retired_again_after.has(day)
}

// The last day of practice before each retirement, in no particular order.
pub fn History.retirements(self) -> List<Date> {
  claim every day: Date { result.has(day) == @retires_on(day) }

  var days = copy @retired_again_after
  if @retired_after is some(first) { days.push(first) }
  days
}

// The last retirement on or before `day`.
pub fn History.latest_retirement(self, day: Date) -> Date? {
  claim if result is some(latest) { @retires_on(latest) and latest <= day }
  claim every retired: Date {
    if @retires_on(retired) and retired <= day { result is some(latest) and retired <= latest }
  }

  @retirements().filter(retired => retired <= day).max()
}

// The days on which the member holds this job, including those on leave.
pub fn History.employment(self, job: Job) -> Span {
  Span { from: job.from, through: job.through else @next_retirement(job.from) }
}

// The first retirement on or after `day`, or the end of time if there's none.
fn History.next_retirement(self, day: Date) -> Date {
  claim day <= result and (@retires_on(result) or result == end_of_time)
  claim every retired: Date { not (@retires_on(retired) and day <= retired < result) }

  next = @retired_again_after.filter(retired => day <= retired).min() else end_of_time
  if @retired_after is some(first) and day <= first { min(first, next) } else { next }
}

// A job is held from its first day through its last, or through the retirement that ends it.
pub spec fn History.holds(self, job: Job, day: Date) -> Bool {
  job.from <= day
    and (if job.through is some(ended) { day <= ended })
    and (if job.through is none {
      every retired: Date { not (@retires_on(retired) and job.from <= retired < day) }
    })
}

pub fn History.practices(self, job: Job, day: Date) -> Bool {
  claim result
    == (@holds(job, day) and every leave in @leave {
      day < leave.from
        or leave.through is some(last) and last < day
        or leave.job is some(id) and id != job.id
    })

  @employment(job).has(day) and not @leave.any(leave => leave.excuses(job, day))
}

// Leave from one job makes this true only while that job is held, and no other is practiced.
pub fn History.is_away(self, day: Date) -> Bool {
  claim result
    == ((any leave in @leave {
      leave.from <= day <= (leave.through else day)
        and (leave.job is none or any job in @jobs { leave.job == job.id and @holds(job, day) })
    }) and every job in @jobs { not @practices(job, day) })

  // A job that's held and not practiced has leave from it, so the leave's job needn't be looked up.
  @leave.any(leave => leave.span().has(day))
    and not @jobs.any(job => @practices(job, day))
    and (@leave.any(leave => leave.job is none and leave.span().has(day))
      or @jobs.any(job => @employment(job).has(day)))
}

pub fn History.is_member(self, day: Date) -> Bool {
  claim result == any policy in @policies {
    policy.issuer is :mutual and policy.from <= day <= policy.through
  }

  @policies.any(policy => policy.issuer is :mutual and policy.term().has(day))
}

// In a common year, someone who was born on February 29 turns a year older on March 1.
pub fn History.age_on(self, day: Date) -> Int {
  years = Int(day.year) - @born.year
  if (day.month, day.day) < (@born.month, @born.day) { years - 1 } else { years }
}
