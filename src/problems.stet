// Finds the places where a history contradicts itself. Guessing past one could hide a gap.
import ./history { History, Id }

pub type Problem =
  | repeated_id(Text)
  | unknown_job(Text)
  | unknown_policy(Text)
  | incident_outside_practice(Text)
  | job_begins_in_open_leave(Text)
  | job_outlasts_retirement(Text)

pub Problem is Shown {
  fn text(self) -> Text {
    match self {
      :repeated_id(id) => "the id '{id}' is used twice"
      :unknown_job(id) => "there's no job '{id}'"
      :unknown_policy(id) => "there's no policy '{id}'"
      :incident_outside_practice(id) =>
        "incident '{id}' is on a day that isn't recorded as practiced in its job"
      :job_begins_in_open_leave(id) =>
        "job '{id}' begins during leave that has no end; give the leave a last day, or name its job"
      :job_outlasts_retirement(id) =>
        "job '{id}' runs past retirement; record a return to practice as a new job"
    }
  }
}

// Answers and reports name a policy by its id, so that has to be enough.
pub spec fn has_distinct_policy_ids(history: History) -> Bool {
  every a in history.policies {
    every b in history.policies {
      if a.id == b.id { a == b }
    }
  }
}

// Fails with the first Problem that it finds.
pub fn check(history: History) {
  claim if succeeds { has_distinct_policy_ids(history) }

  jobs = distinct(history.jobs.map(job => job.id))
  policies = distinct(history.policies.map(policy => policy.id))
  _ = distinct(history.incidents.map(incident => incident.id))
  named_jobs = history.policies.flat_map(policy => policy.only_jobs else [])
    + history.leave.filter_map(leave => leave.job)
  for id in named_jobs {
    if not jobs.has(id) { fail Problem.unknown_job(id) }
  }

  // Leave that nobody closed would hide every day of a later job.
  for leave in history.leave.filter(leave => leave.through is none and leave.job is none) {
    if history.jobs.first_where(job => job.from >= leave.from) is some(job) {
      fail Problem.job_begins_in_open_leave(job.id)
    }
  }

  for incident in history.incidents {
    job = history.jobs.first_where(job => job.id == incident.job)
      else fail Problem.unknown_job(incident.job)
    if not history.practices(job, incident.occurred) {
      fail Problem.incident_outside_practice(incident.id)
    }

    for notice in incident.notices {
      if not policies.has(notice.policy) { fail Problem.unknown_policy(notice.policy) }
    }
  }

  retired = history.retired_after else return
  for job in history.jobs {
    if job.from <= retired < history.employment(job).through {
      fail Problem.job_outlasts_retirement(job.id)
    }
  }
}

fn distinct(ids: [Id]) -> Set<Text> {
  claim if succeeds {
    every i in 0..ids.size {
      every j in 0..i { ids[i] != ids[j] }
    }
  }

  var seen = Set<Text>()
  for id in ids {
    if seen.has(id) { fail Problem.repeated_id(id) }
    seen.add(id)
  }

  seen
}
