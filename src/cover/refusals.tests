// The terms and histories that the command refuses, and those just inside its limits.
import json
import server/scenarios { CommandResult }
import ./cases { Case, clinic, m1, member, refusal, usual_terms }
import ./main { run_main }
import ../history { History, Policy }
import ../samples { date, incident, job, leave, notice }

fn begins_in_leave(id: Str) -> CommandResult {
  refusal(
    "job '{id}' begins during leave from all jobs; "
      + "end the leave sooner, or name the job that it's from"
  )
}

test "an unknown field or a negative number in the terms is refused" with scenarios {
  (terms, complaint) = each(
    (`{"grace_day": 30}`, "grace_day isn't allowed here"),
    (
      `{"free_tail": {"years": 5, "min_age": 55, "leave_count": true}}`,
      "leave_count isn't allowed here",
    ),
    (`{"tail_offer_days": -1}`, "tail_offer_days"),
  )

  options = each("", "--until 2027-06-30")
  refused = run_main("terms history --today 2027-03-01 {options}", terms, json.encode(member))
  expect refused.exit_code == 1 and refused.stdout == ""
  expect refused.stderr.contains(complaint)
}

test "a misspelled field in a history is refused, with its line" with scenarios {
  history = """
    \{"member": "Dr. Rao", "born": "1965-01-01", "jobs": [\{"id": "clinic", "from": "2020-01-01"}],
     "policies": [\{"id": "M1", "issuer": "mutual", "only_job": ["clinic"],
       "from": "2020-01-01", "through": "2026-12-31", "earliest_covered": "2020-01-01"}]}
    """

  expect run_main("terms history --today 2026-12-08", json.encode(usual_terms), history)
    == refusal(`"policies[0]": line 2: only_job isn't allowed here. Did you mean only_jobs?`)
}

test "a day that doesn't exist is refused, with its place" with scenarios {
  history = """
    \{"member": "Dr. Rao", "born": "1965-01-01", "jobs": [], "policies": [],
     "leave": [\{"from": "2023-02-29", "through": "2024-08-31"}]}
    """

  refused = run_main("terms history --today 2026-12-08", json.encode(usual_terms), history)
  expect refused.exit_code == 1 and refused.stderr.contains("leave[0].from")
}

test "a repeated id is refused, even when looking ahead" with scenarios {
  history = History { ..member, policies: [m1, Policy { ..m1, through: date("2027-12-31") }] }
  expect Case { history }.run(each("", "--until 2027-06-30"))
    == refusal("the id 'M1' is used twice")
}

test "an unknown job or policy is refused" with scenarios {
  for_ward = Policy { ..m1, only_jobs: ["ward"] }
  expect Case { history: History { ..member, policies: [for_ward] } }.run()
    == refusal("there's no job 'ward'")

  fall = incident("fall", "clinic", "2022-05-01", [notice("M9", "2022-06-01")])
  expect Case { history: History { ..member, incidents: [fall] } }.run()
    == refusal("there's no policy 'M9'")
}

test "an incident on the eve of its job is refused" with scenarios {
  history = History { ..member, incidents: [incident("fall", "clinic", "2019-12-31")] }
  expect Case { history }.run()
    == refusal("incident 'fall' is on a day that isn't recorded as practiced in its job")
}

test "a job that begins during leave from all jobs is refused" with scenarios {
  away =
    each(leave("2024-04-01"), leave("2024-03-01", "2024-08-31"), leave("2023-06-01", "2024-04-01"))

  jobs = [clinic, job("locum", "2024-04-01", "2024-06-30")]
  expect Case { history: History { ..member, jobs, leave: [away] } }.run()
    == begins_in_leave("locum")
}

test "a job that runs past a retirement is refused" with scenarios {
  history = History {
    ..member,
    jobs: [clinic, job("nights", "2021-01-01", "2022-12-31")],
    retired_after: date("2022-12-30"),
  }

  expect Case { history }.run()
    == refusal("job 'nights' runs past retirement; record a return to practice as a new job")
}

test "a second retirement with no new job is refused" with scenarios {
  history = History {
    ..member,
    retired_after: date("2024-12-31"),
    retired_again_after: [date("2026-12-31")],
  }

  expect Case { history }.run()
    == refusal("the retirement after 2026-12-31 follows another, with no new job between them")
}

test "a retirement before every job is refused" with scenarios {
  day = each("2016-12-31", "2019-12-31")
  expect Case { history: History { ..member, retired_after: date(day) } }.run()
    == refusal("the retirement after {day} comes before every job")
}

const impossible_births = ["1080-01-01", "1919-01-01", "2002-01-02", "2065-01-01"]

test "a member who'd be under 18 or over 100 at her first job is refused" with scenarios {
  born = each(impossible_births)
  history = History { ..member, born: date(born) }
  expect Case { history }.run(each("", "--json", "--until 2027-06-30"))
    == refusal("a member born on {born} is under 18 or over 100 on the first day of job 'clinic'")
}

test "the dates just inside those limits are accepted" with scenarios {
  history = each(
    History { ..member, born: date("1919-01-02") },
    History { ..member, born: date("2002-01-01") },
    History { ..member, retired_after: date("2020-01-01") },
  )

  expect Case { history }.run().exit_code == 0
}

test "with no jobs, any birth or retirement is accepted" with scenarios {
  history = each(
    History { ..member, jobs: [], born: date(each(impossible_births)) },
    History { ..member, jobs: [], retired_after: date("2016-12-31") },
  )

  expect Case { history }.run().exit_code == 0
}

test "of several problems, the one that's named comes first in a fixed order" with scenarios {
  var history = History {
    ..member,
    born: date("1080-01-01"),
    jobs: [job("ward", "2020-01-01"), clinic],
    retired_after: date("2016-12-31"),
  }

  expect Case { history }.run()
    == refusal("a member born on 1080-01-01 is under 18 or over 100 on the first day of job 'ward'")

  history.retired_again_after.push(date("2017-12-31"))
  expect Case { history }.run()
    == refusal("the retirement after 2017-12-31 follows another, with no new job between them")

  history.incidents.push(incident("fall", "clinic", "2019-05-01"))
  expect Case { history }.run()
    == refusal("incident 'fall' is on a day that isn't recorded as practiced in its job")

  history.leave.push(leave("2020-01-01"))
  expect Case { history }.run() == begins_in_leave("ward")

  history.policies.push(m1)
  expect Case { history }.run() == refusal("the id 'M1' is used twice")
}
