// Random careers. Their dates fall within a day of twelve marks, so that ties and dates that are
// one day apart are common. The marks are `step` days apart, which by default makes about three
// years.
import random { Rng }
import time { Date }
import ./history { Deadline, History, Incident, Job, Leave, Notice, Policy, Tail }
import ./samples { date, shifted }
import ./spans { Span }
import ./terms { FreeTailTerms, Terms }

pub data Career { history: History, terms: Terms, today: Date }

// Some of these contradict themselves, and the library refuses those.
pub fn random_career(seed: u64, step: u8 = 91) -> Career {
  var rng = random.new(seed)
  var history = History {
    member: "Dr. Random",
    born: date(["1965-02-28", "1964-02-29", "1966-03-01"][rng.below(3)]),
    jobs: [],
    policies: [],
    retired_after: if flip(edit rng) { some_day(edit rng, step) } else { none },
  }

  for number in 0..=rng.below(2) {
    days = some_days(edit rng, step)
    through: Date? = if flip(edit rng) { days.through } else { none }
    history.jobs.push(Job { id: "job{number}", from: days.from, through })
  }

  if history.retired_after is some(first) {
    var retired = first
    while history.retired_again_after.size < 2 and flip(edit rng) {
      days = some_days(edit rng, step)
      if days.through <= retired { break }
      history.jobs.push(Job { id: "job{history.jobs.size}", from: days.from })
      retired = days.through
      history.retired_again_after.push(retired)
    }

    rng.shuffle(edit history.retired_again_after)
  }

  for number in reverse 0..rng.below(6) {
    history.policies.push(some_policy(edit rng, step, "P{number}"))
  }

  for _ in 0..rng.below(3) {
    days = some_days(edit rng, step)
    job: Text? = if flip(edit rng) { "job{rng.below(history.jobs.size)}" } else { none }
    through: Date? = if rng.below(6) > 0 { days.through } else { none }
    history.leave.push(Leave { from: days.from, through, job })
  }

  if flip(edit rng) {
    history.incidents.push(some_incident(edit rng, step, history))
  }

  offer = FreeTailTerms {
    years: u16([0, 0, 1, 1, 2, 5][rng.below(6)]),
    min_age: u16(54 + rng.below(3)),
    max_lapse_days: [0, 1, Int(step)][rng.below(3)],
    leave_counts: flip(edit rng),
    survives_return: flip(edit rng),
  }

  var terms = Terms {
    grace_days: [0, 1, Int(step)][rng.below(3)],
    free_tail: if rng.below(6) > 0 { offer } else { none },
  }

  today = some_days(edit rng, step).through
  terms.tail_offer_days = [0, 1, Int(step), 5 * Int(step)][rng.below(4)]
  Career { history, terms, today }
}

fn some_policy(edit rng: Rng, step: u8, id: Str) -> Policy {
  term = some_days(edit rng, step)
  var tails = List<Tail>()
  while rng.below(3) == 0 {
    days = some_days(edit rng, step)
    reporting: Deadline = if flip(edit rng) { :unlimited } else { :through(days.through) }
    tails.push(Tail { bought: days.from, reporting })
  }

  Policy {
    id,
    issuer: if rng.below(4) > 0 { :mutual } else { :other },
    from: term.from,
    through: term.through,
    earliest_covered: min(some_days(edit rng, step).from, term.through),
    only_jobs: if rng.below(4) > 0 { none } else { some(["job0"]) },
    tails,
  }
}

fn some_incident(edit rng: Rng, step: u8, history: History) -> Incident {
  job = history.jobs[rng.below(history.jobs.size)]
  occurred = max(job.from, some_days(edit rng, step).from)
  var notices = List<Notice>()
  for policy in history.policies {
    if flip(edit rng) {
      received = max(occurred, some_day(edit rng, step))
      notices.push(Notice { policy: policy.id, received, accepted: rng.below(4) == 0 })
    }
  }

  Incident { id: "incident", job: job.id, occurred, notices }
}

fn flip(edit rng: Rng) -> Bool { rng.below(2) == 0 }

fn some_day(edit rng: Rng, step: u8) -> Date {
  shifted(date("2019-03-01"), rng.below(12) * step + rng.below(3))
}

fn some_days(edit rng: Rng, step: u8) -> Span {
  a = some_day(edit rng, step)
  b = some_day(edit rng, step)
  Span { from: min(a, b), through: max(a, b) }
}
