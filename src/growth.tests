// Assesses a record as it stood on the day of a report, and again once more has been added or the
// terms have changed.
import ./answers { Answer, Cover }
import ./careers { random_career }
import ../cover { assess }
import ./history { Notice }
import ./samples { date, doctor, five_years, held_by, job, policy }
import ./terms { Terms }

fn answers_on(today: Str, history: History) -> List<Answer> {
  assess(history, Terms { free_tail: five_years }, date(today)).incidents
    .map(outcome => outcome.answer)
}

fn reported(id: Str, to: Str, received: Str) -> Incident {
  notice = Notice { policy: to, received: date(received) }
  Incident { id, job: "clinic", occurred: date("2019-05-01"), notices: [notice] }
}

test "reports stay through a renewal, a tail, a retirement and a return to practice" {
  var history = doctor([policy("old", "2015-01-01", "2020-12-31", earliest: "2015-01-01")])
  history.incidents.push(reported("fall", "old", "2020-06-01"))
  expect answers_on("2020-06-01", history) == [held_by("old")]

  history.policies.push(policy("new", "2021-01-01", "2022-12-31", earliest: "2015-01-01"))
  history.policies[0].tails.push(Tail { bought: date("2021-01-05"), reporting: :unlimited })
  history.incidents[0].notices.push(Notice { policy: "new", received: date("2021-02-01") })
  expect answers_on("2021-02-01", history) == [held_by("old")]

  history.retired_after = date("2022-12-31")
  history.incidents.push(reported("burn", "new", "2024-03-01"))
  expect answers_on("2024-03-01", history) == [held_by("old"), held_by("new")]

  // This forfeits the free tail, which took the second report, and so refuses a third.
  history.jobs.push(job("locum", "2024-03-02"))
  history.incidents.push(reported("rash", "new", "2024-03-02"))
  answers = answers_on("2060-01-01", history)
  expect answers[..2] == [held_by("old"), held_by("new")]
  expect answers[2] is :covered(Cover { policy: "old", basis: :purchased_tail, .. })
}

test "a report stays when its tail is later cut short, and an older incident comes to light" {
  var history = doctor([policy("old", "2015-01-01", "2020-12-31", earliest: "2015-01-01")])
  history.policies[0].tails.push(Tail { bought: date("2021-01-05"), reporting: :unlimited })
  history.incidents.push(reported("fall", "old", "2022-06-01"))
  expect answers_on("2022-06-01", history) == [held_by("old")]

  history.policies[0].tails[0].reporting = :through(date("2022-06-01"))
  history.incidents.push(reported("burn", "old", "2022-06-02"))
  answers = answers_on("2030-01-01", history)
  expect answers[0] == held_by("old") and answers[1] is :too_late(_)
}

// The record as it stood at the end of `day`, when nothing later was known.
fn as_it_stood(history: History, day: Date) -> History {
  var past = History { ..history, retired_after: none }
  if history.retired_after is some(retired) and retired < day { past.retired_after = retired }
  past.retired_again_after.retain(retired => retired < day)
  past.policies.retain(policy => policy.from <= day)
  past.leave.retain(leave => leave.from <= day)
  past.jobs =
    past.jobs.filter(job => job.from <= day or past.leave.any(leave => leave.job == job.id))
  past.incidents.retain(incident => incident.occurred <= day)
  for edit job in past.jobs {
    if job.through is some(ended) and day <= ended { job.through = none }
  }

  for edit policy in past.policies {
    policy.tails.retain(tail => tail.bought <= day)
    policy.only_jobs =
      policy.only_jobs.map(ids => ids.filter(id => past.jobs.any(job => job.id == id)))
  }

  for edit incident in past.incidents {
    incident.notices.retain(
      notice => notice.received <= day and past.policies.any(policy => policy.id == notice.policy)
    )
  }

  past
}

test "on random careers, the policy that held an incident on the day still holds it" {
  var grown = 0
  for seed in 0..10_000 {
    career = random_career(u64(seed))
    now = assess(career.history, career.terms, date("2030-01-01")) catch _ { continue }
    for notice in career.history.incidents.flat_map(incident => incident.notices) {
      past = as_it_stood(career.history, notice.received)
      then = assess(past, career.terms, notice.received).incidents[0].answer
      if then is :covered(Cover { basis: :advance_report, .. }) {
        expect now.incidents[0].answer == then
        if past != career.history { grown += 1 }
      }
    }
  }

  expect grown > 500
}

test "on random careers, a report that's marked once it's proper outlasts every benefit" {
  later = date("2030-01-01")
  var saved = 0
  for seed in 0..10_000 {
    career = random_career(u64(seed))
    generous = Terms { ..career.terms, grace_days: 365 }
    before = assess(career.history, generous, later) catch _ { continue }
    [held] = before.incidents else continue
    if held.answer is not :covered(Cover { basis: :advance_report, .. }) { continue }

    var marked = copy career.history
    for edit notice in marked.incidents[0].notices {
      if not held.refused.any(refusal => refusal.notice == notice) { notice.accepted = true }
    }

    expect assess(marked, Terms {}, later).incidents == [held]
    if assess(career.history, Terms {}, later).incidents != [held] { saved += 1 }
  }

  expect saved > 20  // Without the marks, these would have changed.
}
