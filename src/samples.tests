// Short ways to write the values that tests need.
import time { Date }
import ./answers { Answer, Cover }
import ./history { Deadline, History, Incident, Job, Leave, Notice, Policy, Tail }
import ./spans { Span }
import ./terms { FreeTailTerms, Terms }

pub const five_years = FreeTailTerms { years: 5, min_age: 55 }
pub const grace_and_free_tail = Terms { grace_days: 30, free_tail: five_years }

pub fn date(text: Str) -> Date { Date.parse(text) else panic("a test has a wrong date") }

pub fn shifted(day: Date, days: Int) -> Date { day.plus_days(days) else panic("it's within range") }

pub fn span(from: Str, through: Str) -> Span { Span { from: date(from), through: date(through) } }

pub fn job(id: Str, from: Str, through: Str? = none) -> Job {
  Job { id, from: date(from), through: through.map(date) }
}

pub fn leave(from: Str, through: Str? = none) -> Leave {
  Leave { from: date(from), through: through.map(date) }
}

// One of the mutual's policies, for every job.
pub fn policy(id: Str, from: Str, through: Str, earliest: Str) -> Policy {
  Policy {
    id,
    issuer: :mutual,
    from: date(from),
    through: date(through),
    earliest_covered: date(earliest),
  }
}

// The policy with just this tail, which by default is bought on the policy's last day.
pub fn with_tail(insured: Policy, reporting: Deadline, bought: Str? = none) -> Policy {
  Policy { ..insured, tails: [Tail { bought: bought.map(date) else insured.through, reporting }] }
}

pub fn incident(id: Str, job: Str, occurred: Str, take notices: List<Notice> = []) -> Incident {
  Incident { id, job, occurred: date(occurred), notices }
}

pub fn notice(policy: Str, received: Str) -> Notice { Notice { policy, received: date(received) } }

// A member who has worked at one clinic since 2015.
pub fn doctor(take policies: List<Policy> = []) -> History {
  History {
    member: "Dr. Rao",
    born: date("1965-06-15"),
    jobs: [job("clinic", "2015-01-01")],
    policies,
  }
}

// The answer for an incident that a report to this policy holds.
pub fn held_by(id: Str) -> Answer {
  :covered(Cover {
    policy: id,
    basis: :advance_report,
    reporting: :unlimited,
    deadline: :unlimited,
  })
}
