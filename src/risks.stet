// The work in one job that's uncovered on some day between today and a later one, if only what's on
// record happens. `horizon` is always those days.
import time { Date }
import ./answers { ranked_windows }
import ./history { History, Job }
import ./remedies { TailOffer, policy_to_ask, tail_to_buy }
import ./spans { Span }
import ./terms { Terms }
import ./windows { Benefits, Window }

pub data Risk {
  job: Text,
  days: Span,
  lost: Loss,
  restored: Date? = none,  // From this day on it's covered again, to the end of the horizon.
  tail: TailOffer? = none,
  backdate: Text? = none,  // The policy to ask to cover work from the first of these days.
}

// The first day that's watched on which a claim would be uncovered.
pub type Loss =
  | now
  | as_done   // The day of the work, which is still to come.
  | on(Date)  // A day after both today and the work.

pub fn risks_of(
  history: History,
  terms: Terms,
  benefits: Benefits,
  job: Job,
  horizon: Span,
) -> List<Risk> {
  employment = history.employment(job)
  work = Span.between(employment.from, min(employment.through, horizon.through)) else return []
  today = horizon.from
  windows =
    ranked_windows(history, benefits, job.id, today).sorted_by(window => window.reporting.from)

  // Planned work is watched from its own day, so it also matters which policies are in force then.
  edges = windows.map(window => window.work)
    + history.leave.map(leave => leave.span())
    + history.policies.map(policy => policy.term())
    + [Span { from: today, through: today }]
  policies = history.policies.filter(policy => policy.insures(job.id))
  var risks = List<Risk>()
  for piece in work.cut_by(edges) {
    if not history.practices(job, piece.from) { continue }
    uncovered = uncovered_days(windows, piece.from, horizon) else continue
    append(edit risks, Risk {
      job: job.id,
      days: piece,
      lost: loss_on(uncovered.from, piece.from, today),
      restored: if uncovered.through < horizon.through {
        uncovered.through.plus_days(1)
      } else {
        none
      },
      tail: tail_to_buy(policies, terms, piece.from, uncovered.from, today),
      backdate: policy_to_ask(policies, uncovered.from),
    })
  }

  risks
}

// From the first watched day on which no window admits this work, through the last.
fn uncovered_days(windows: [Window], worked: Date, horizon: Span) -> Span? {
  watched = Span { from: max(horizon.from, worked), through: horizon.through }
  gaps = watched.without(windows.filter_map(window => if window.work.has(worked) {
    window.reporting
  } else {
    none
  }))

  Span { from: (try gaps.first()).from, through: (try gaps.last()).through }
}

fn loss_on(day: Date, worked: Date, today: Date) -> Loss {
  if day == today { :now } else if day == worked { :as_done } else { :on(day) }
}

// Lengthens the last row if the next one only continues it.
fn append(edit risks: List<Risk>, take next: Risk) {
  if edit risks.last() is some(last)
      and last.days.through.plus_days(1) == next.days.from
      and Risk { ..last, days: next.days } == next {
    last.days.through = next.days.through
  } else {
    risks.push(next)
  }
}
