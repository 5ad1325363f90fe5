// Which policy would answer for a known incident. A report holds that incident alone, and covers
// none of the day's other work.
import time { Date }
import ./answers { Answer, Cover, answer, ranked_windows, takes_claim }
import ./history { History, Incident, Notice }
import ./windows { Benefits, windows_of }

pub data Outcome {
  incident: Text,
  job: Text,
  occurred: Date,
  answer: Answer,
  refused: List<Refusal>,  // The reports received by today that weren't proper.
}

pub data Refusal { notice: Notice, reason: Reason }

pub type Reason = job_not_insured | work_outside_dates | report_outside_dates

// A report is proper if the policy that received it would have taken a claim on that day. One that
// was accepted is never too late, but has to meet every other condition.
pub spec fn is_proper(
  notice: Notice,
  incident: Incident,
  history: History,
  benefits: Benefits,
) -> Bool {
  any policy in history.policies {
    policy.id == notice.policy
      and if notice.accepted {
        policy.from <= notice.received
          and policy.insures(incident.job)
          and policy.earliest_covered <= incident.occurred <= policy.through
      } else {
        takes_claim(policy, benefits, incident.job, incident.occurred, notice.received)
      }
  }
}

// Whether no proper report came before this one, or on the same day to a lower id.
pub spec fn is_first_proper(
  first: Notice,
  incident: Incident,
  history: History,
  benefits: Benefits,
) -> Bool {
  incident.notices.has(first)
    and is_proper(first, incident, history, benefits)
    and every other in incident.notices {
      if is_proper(other, incident, history, benefits) {
        first.received < other.received
          or first.received == other.received and first.policy <= other.policy
      }
    }
}

// Whether the first proper report holds the incident, or else it's answered like any other work.
pub spec fn answers_right(
  found: Answer,
  incident: Incident,
  history: History,
  benefits: Benefits,
  today: Date,
) -> Bool {
  if incident.notices.any(
    notice => notice.received <= today and is_proper(notice, incident, history, benefits)
  ) {
    found is :covered(cover)
      and cover.basis is :advance_report
      and cover.reporting is :unlimited
      and cover.deadline is :unlimited
      and incident.notices.any(
        first => first.policy == cover.policy
          and is_first_proper(first, incident, history, benefits)
      )
  } else {
    found.is_right(history, benefits, incident.job, incident.occurred, today)
  }
}

// Whether the reason is the first of the three that's true of the policy that received the report.
spec fn Refusal.is_explained(self, incident: Incident, history: History) -> Bool {
  any policy in history.policies {
    policy.id == @notice.policy and match @reason {
      :job_not_insured => not policy.insures(incident.job)
      :work_outside_dates => policy.insures(incident.job)
        and (incident.occurred < policy.earliest_covered or policy.through < incident.occurred)
      :report_outside_dates => policy.insures(incident.job)
        and policy.earliest_covered <= incident.occurred <= policy.through
    }
  }
}

// Whether this is the incident's outcome, with each improper report so far and no others.
pub spec fn Outcome.is_right(
  self,
  incident: Incident,
  history: History,
  benefits: Benefits,
  today: Date,
) -> Bool {
  improper = incident.notices.filter(
    notice => notice.received <= today and not is_proper(notice, incident, history, benefits)
  )

  @incident == incident.id
    and @job == incident.job
    and @occurred == incident.occurred
    and answers_right(@answer, incident, history, benefits, today)
    and @refused.map(refusal => refusal.notice) == improper
    and @refused.all(refusal => refusal.is_explained(incident, history))
}

pub fn outcome_of(
  incident: Incident,
  history: History,
  benefits: Benefits,
  today: Date,
) -> Outcome {
  proved require every notice in incident.notices {
    history.policies.any(policy => policy.id == notice.policy)
  }

  claim never panics
  claim result.is_right(incident, history, benefits, today)
  claim result.answer == answer_for(incident, history, benefits, today)

  refused = incident.notices
    .filter(
      notice => notice.received <= today and not is_taken(notice, incident, history, benefits)
    )
    .map(notice => Refusal { notice, reason: reason_to_refuse(notice, incident, history) })
  Outcome {
    incident: incident.id,
    job: incident.job,
    occurred: incident.occurred,
    answer: answer_for(incident, history, benefits, today),
    refused,
  }
}

fn answer_for(incident: Incident, history: History, benefits: Benefits, today: Date) -> Answer {
  claim answers_right(result, incident, history, benefits, today)

  if first_taken(incident, history, benefits) is some(notice) and notice.received <= today {
    return :covered(Cover {
      policy: notice.policy,
      basis: :advance_report,
      reporting: :unlimited,
      deadline: :unlimited,
    })
  }

  answer(ranked_windows(history, benefits, incident.job, today), incident.occurred, today)
}

// Of two that were received on the same day, this is the one to the lower id.
fn first_taken(incident: Incident, history: History, benefits: Benefits) -> Notice? {
  claim match result {
    some(first) => is_first_proper(first, incident, history, benefits)
    none => not incident.notices.any(notice => is_proper(notice, incident, history, benefits))
  }

  incident.notices
    .filter(notice => is_taken(notice, incident, history, benefits))
    .min_by(notice => (notice.received, notice.policy[..]))
}

fn is_taken(notice: Notice, incident: Incident, history: History, benefits: Benefits) -> Bool {
  claim result == is_proper(notice, incident, history, benefits)

  history.policies.any(
    policy => policy.id == notice.policy
      and policy.insures(incident.job)
      and if notice.accepted {
        policy.from <= notice.received
          and policy.earliest_covered <= incident.occurred <= policy.through
      } else {
        windows_of(policy, benefits)
          .any(window => window.admits(incident.occurred, notice.received))
      }
  )
}

// Explains a report that wasn't proper.
fn reason_to_refuse(notice: Notice, incident: Incident, history: History) -> Reason {
  policy = history.policies.first_where(policy => policy.id == notice.policy)
    else panic("problems.check refuses a report to an unknown policy")
  if not policy.insures(incident.job) { return :job_not_insured }
  if policy.earliest_covered <= incident.occurred <= policy.through {
    :report_outside_dates
  } else {
    :work_outside_dates
  }
}
