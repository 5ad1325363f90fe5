// Short ways to write the values that tests need.
import time { Date }
import ./history { History, Job, Policy }
import ./spans { Span }

pub fn date(text: Str) -> Date { Date.parse(text) else panic("a test has a wrong date") }

pub fn span(from: Str, through: Str) -> Span { Span { from: date(from), through: date(through) } }

pub fn job(id: Str, from: Str, through: Str? = none) -> Job {
  Job { id, from: date(from), through: through.map(date) }
}

// One of the mutual's policies, for every job.
pub fn policy(id: Str, from: Str, through: Str, earliest: Str) -> Policy {
  Policy {
    id,
    issuer: :mutual,
    from: date(from),
    through: date(through),
    earliest_covered: date(earliest),
  }
}

// A member who has worked at one clinic since 2015.
pub fn doctor(take policies: List<Policy> = []) -> History {
  History {
    member: "Dr. Rao",
    born: date("1965-06-15"),
    jobs: [job("clinic", "2015-01-01")],
    policies,
  }
}
