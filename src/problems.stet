// Finds the places where a history contradicts itself. Guessing past one could hide a gap.
import time { Date }
import ./calendar { whole_years }
import ./history { History, Id }

pub type Problem =
  | repeated_id(Text)
  | unknown_job(Text)
  | unknown_policy(Text)
  | incident_outside_practice(Text)
  | job_begins_in_leave(Text)
  | job_outlasts_retirement(Text)
  | retirement_without_return(Date)
  | retirement_before_any_job(Date)
  | impossible_age(job: Text, born: Date)

pub Problem is Shown {
  fn text(self) -> Text {
    match self {
      :repeated_id(id) => "the id '{id}' is used twice"
      :unknown_job(id) => "there's no job '{id}'"
      :unknown_policy(id) => "there's no policy '{id}'"
      :incident_outside_practice(id) =>
        "incident '{id}' is on a day that isn't recorded as practiced in its job"
      :job_begins_in_leave(id) => "job '{id}' begins during leave from all jobs; "
        + "end the leave sooner, or name the job that it's from"
      :job_outlasts_retirement(id) =>
        "job '{id}' runs past retirement; record a return to practice as a new job"
      :retirement_without_return(day) =>
        "the retirement after {day} follows another, with no new job between them"
      :retirement_before_any_job(day) => "the retirement after {day} comes before every job"
      :impossible_age(id, born) =>
        "a member born on {born} is under 18 or over 100 on the first day of job '{id}'"
    }
  }
}

// Whether the history really has this problem.
pub spec fn Problem.is_in(self, history: History) -> Bool {
  match self {
    :repeated_id(id) => is_repeated(id, history.jobs.map(job => job.id))
      or is_repeated(id, history.policies.map(policy => policy.id))
      or is_repeated(id, history.incidents.map(incident => incident.id))
    :unknown_job(id) => not history.jobs.any(job => job.id == id)
      and (history.policies.any(
        policy => policy.only_jobs is some(ids) and ids.any(named => named == id)
      )
        or history.leave.any(leave => leave.job is some(named) and named == id)
        or history.incidents.any(incident => incident.job == id))
    :unknown_policy(id) => not history.policies.any(policy => policy.id == id)
      and history.incidents.any(incident => incident.notices.any(notice => notice.policy == id))
    :incident_outside_practice(id) => any incident in history.incidents {
      incident.id == id and any job in history.jobs {
        job.id == incident.job and not history.practices(job, incident.occurred)
      }
    }
    :job_begins_in_leave(id) => any job in history.jobs {
      job.id == id and any leave in history.leave {
        leave.job is none and leave.from <= job.from <= (leave.through else job.from)
      }
    }
    :job_outlasts_retirement(id) => any job in history.jobs {
      job.id == id
        and job.through is some(ended)
        and any retired: Date { history.retires_on(retired) and job.from <= retired < ended }
    }
    :retirement_without_return(day) => history.retires_on(day) and any earlier: Date {
      history.retires_on(earlier)
        and earlier < day
        and not history.jobs.any(job => earlier < job.from <= day)
    }
    :retirement_before_any_job(day) =>
      history.retires_on(day) and history.jobs.size > 0 and history.jobs.all(job => day < job.from)
    :impossible_age(id, born) => born == history.born and any job in history.jobs {
      job.id == id
        and history.jobs.all(other => job.from <= other.from)
        and not (18 <= whole_years(born, job.from) <= 100)
    }
  }
}

spec fn is_repeated(id: Str, ids: [Id]) -> Bool {
  any i in 0..ids.size {
    ids[i] == id and any j in 0..i { ids[j] == id }
  }
}

// Answers and reports name a policy by its id, so that has to be enough.
pub spec fn has_distinct_policy_ids(history: History) -> Bool {
  every a in history.policies {
    every b in history.policies {
      if a.id == b.id { a == b }
    }
  }
}

// A risk names its job by its id.
pub spec fn has_distinct_job_ids(history: History) -> Bool {
  every i in 0..history.jobs.size {
    every j in 0..i { history.jobs[i].id != history.jobs[j].id }
  }
}

pub proof fn job_ids_are_distinct(history: History) {
  claim if every problem: Problem { not problem.is_in(history) } { has_distinct_job_ids(history) }

  prove every i in 0..history.jobs.size {
    every j in 0..i {
      if history.jobs[i].id == history.jobs[j].id {
        Problem.repeated_id(history.jobs[i].id).is_in(history)
      }
    }
  }
}

// Fails with the first Problem that it finds, so the order of the checks decides which is named.
pub fn check(history: History) {
  claim if fails problem { problem.is_in(history) }
  claim if succeeds {
    every problem: Problem { not problem.is_in(history) }
  }

  claim if succeeds { has_distinct_policy_ids(history) }
  claim if succeeds {
    every incident in history.incidents {
      every notice in incident.notices {
        history.policies.any(policy => policy.id == notice.policy)
      }
    }
  }

  claim if succeeds {
    every i in 0..history.incidents.size {
      every j in 0..i { history.incidents[i].id != history.incidents[j].id }
    }
  }

  check_ids(history)
  check_named_jobs(history)
  check_leave(history)
  check_incidents(history)
  check_jobs_end_by_retirement(history)
  check_return_between_retirements(history)
  check_age_at_first_job(history)
  check_job_before_retirement(history)
}

fn check_ids(history: History) {
  claim if fails problem { problem.is_in(history) }
  claim if succeeds {
    every id: Text { not Problem.repeated_id(id).is_in(history) }
  }

  claim if succeeds { has_distinct_policy_ids(history) }
  claim if succeeds {
    every i in 0..history.incidents.size {
      every j in 0..i { history.incidents[i].id != history.incidents[j].id }
    }
  }

  check_distinct(history.jobs.map(job => job.id))
  check_distinct(history.policies.map(policy => policy.id))
  check_distinct(history.incidents.map(incident => incident.id))
}

fn check_distinct(ids: [Id]) {
  claim if fails problem { problem is :repeated_id(id) and is_repeated(id, ids) }
  claim if succeeds {
    every i in 0..ids.size {
      every j in 0..i { ids[i] != ids[j] }
    }
  }

  var seen = Set<Text>()
  for at, id in ids {
    invariant every known: Text { seen.has(known) == ids[..at].any(done => done == known) }

    if seen.has(id) { fail Problem.repeated_id(id) }
    seen.add(id)
  }
}

// Each job that a policy or leave names has to be on record.
fn check_named_jobs(history: History) {
  claim if fails problem { problem.is_in(history) }
  claim if succeeds {
    every policy in history.policies {
      if policy.only_jobs is some(ids) {
        every id in ids { history.jobs.any(job => job.id == id) }
      }
    }
  }

  claim if succeeds {
    every leave in history.leave {
      if leave.job is some(id) { history.jobs.any(job => job.id == id) }
    }
  }

  jobs = Set.of(history.jobs.map(job => job.id))
  named_jobs = history.policies.flat_map(policy => policy.only_jobs else [])
    + history.leave.filter_map(leave => leave.job)
  for id in named_jobs {
    if not jobs.has(id) { fail Problem.unknown_job(id) }
  }
}

// Leave from all jobs may have been meant for one, and would then hide a job that begins during it.
fn check_leave(history: History) {
  claim if fails problem { problem.is_in(history) }
  claim if succeeds {
    every id: Text { not Problem.job_begins_in_leave(id).is_in(history) }
  }

  for leave in history.leave.filter(leave => leave.job is none) {
    if history.jobs.first_where(job => leave.span().has(job.from)) is some(job) {
      fail Problem.job_begins_in_leave(job.id)
    }
  }
}

// Each incident is on a practiced day of a known job, and is reported only to known policies.
fn check_incidents(history: History) {
  proved require every id: Text { not Problem.repeated_id(id).is_in(history) }
  claim if fails problem { problem.is_in(history) }
  claim if succeeds {
    every incident in history.incidents { history.jobs.any(job => job.id == incident.job) }
  }

  claim if succeeds {
    every id: Text { not Problem.incident_outside_practice(id).is_in(history) }
  }

  claim if succeeds {
    every incident in history.incidents {
      every notice in incident.notices {
        history.policies.any(policy => policy.id == notice.policy)
      }
    }
  }

  policies = Set.of(history.policies.map(policy => policy.id))
  for incident in history.incidents {
    job = history.jobs.first_where(job => job.id == incident.job)
      else fail Problem.unknown_job(incident.job)
    if not history.practices(job, incident.occurred) {
      fail Problem.incident_outside_practice(incident.id)
    }

    for notice in incident.notices {
      if not policies.has(notice.policy) { fail Problem.unknown_policy(notice.policy) }
    }
  }
}

fn check_jobs_end_by_retirement(history: History) {
  claim if fails problem { problem.is_in(history) }
  claim if succeeds {
    every id: Text { not Problem.job_outlasts_retirement(id).is_in(history) }
  }

  retirements = history.retirements()
  for job in history.jobs {
    if job.through is some(ended) and retirements.any(retired => job.from <= retired < ended) {
      fail Problem.job_outlasts_retirement(job.id)
    }
  }
}

// Without this, someone who retired too young could earn the free tail just by adding a later date.
fn check_return_between_retirements(history: History) {
  claim if fails problem { problem.is_in(history) }
  claim if succeeds {
    every day: Date { not Problem.retirement_without_return(day).is_in(history) }
  }

  retirements = history.retirements()
  for retired in retirements {
    if retirements.any(
      earlier => earlier < retired and not history.jobs.any(job => earlier < job.from <= retired)
    ) {
      fail Problem.retirement_without_return(retired)
    }
  }
}

// A slip in the year of birth could promise a free tail, or deny one.
fn check_age_at_first_job(history: History) {
  claim if fails problem { problem.is_in(history) }
  claim if succeeds {
    every id: Text { not Problem.impossible_age(id, history.born).is_in(history) }
  }

  first = history.jobs.min_by(job => job.from) else return
  age = history.age_on(first.from)
  if age < 18 or age > 100 { fail Problem.impossible_age(first.id, history.born) }
}

// A retirement before every job is likely a slip in its year, which could cost the free tail.
fn check_job_before_retirement(history: History) {
  claim if fails problem { problem.is_in(history) }
  claim if succeeds {
    every day: Date { not Problem.retirement_before_any_job(day).is_in(history) }
  }

  first = history.jobs.min_by(job => job.from) else return
  if history.retirements().first_where(retired => retired < first.from) is some(retired) {
    fail Problem.retirement_before_any_job(retired)
  }
}
