// Follows the advice "retiring on DATE would earn it", and sees what the library then says.
import time { Date }
import ./careers { random_career }
import ../cover { assess }
import ./free_tail { Stage }
import ./history { History }
import ./samples { date, doctor, job, policy, shifted }
import ./terms { FreeTailTerms, Terms }

fn stage_on(today: Date, history: History, offer: FreeTailTerms) -> Stage {
  progress = assess(history, Terms { free_tail: offer }, today).free_tail else panic("it's offered")
  progress.stage
}

// The member keeps to the record, renews the policy that ends last, and stops on `last_day`.
fn retiring(history: History, last_day: Date) -> History {
  var future = History {
    ..history,
    incidents: [],
    retired_after: last_day,
    retired_again_after: [],
  }

  // Retiring cuts a job short, and gives up one that hasn't begun.
  future.jobs.retain(job => job.from <= last_day)
  for edit job in future.jobs { job.through = job.through.map(ended => min(ended, last_day)) }
  kept = future.jobs.map(job => job.id)
  future.leave.retain(leave => leave.job is none or kept.any(id => leave.job == id))
  for edit insured in future.policies { insured.only_jobs = none }

  ends = history.policies.filter(ours => ours.issuer is :mutual).map(ours => ours.through).max()
    else panic("only a member has a forecast")
  future.policies.push(
    policy("renewal", "{shifted(ends, 1)}", "9999-12-31", earliest: "2015-01-01")
  )
  future
}

// Returns whether there was a forecast to try.
fn try_forecast(history: History, offer: FreeTailTerms, today: Date) -> Bool {
  :earning(outlook) = stage_on(today, history, offer) else return false
  day = outlook.earliest_retirement else return false
  eve = shifted(day, -1)
  expect stage_on(day, retiring(history, day), offer) == :granted
  expect stage_on(day, retiring(history, eve), offer) == :missed
  true
}

test "on random careers, the forecast day earns the free tail and its eve doesn't" {
  var tried = 0
  for seed in 0..5000 {
    career = random_career(u64(seed))
    offer = career.terms.free_tail else continue
    _ = assess(career.history, career.terms, career.today) catch _ { continue }
    for years in [0, 1, 3, 5, 10, 40] {
      longer = FreeTailTerms { ..offer, years: u16(years) }
      if try_forecast(career.history, longer, career.today) { tried += 1 }
    }
  }

  expect tried > 2000
}

test "the same holds around leap days, and across a century that has none" {
  joined = each("2020-02-28", "2020-02-29", "2020-03-01", "2096-02-29", "2099-03-01")
  born = each("1964-02-29", "1965-03-01", "2044-02-29")
  history = History {
    ..doctor([policy("M1", joined, joined, earliest: "2015-01-01")]),
    born: date(born),
    jobs: [job("clinic", "{date(born).year + 30}-01-01")],
  }

  offer = FreeTailTerms { years: u16(each(1, 4, 5)), min_age: 56 }
  expect try_forecast(history, offer, date(joined))
}

test "a day past the end of the calendar isn't forecast" {
  history = doctor([policy("M1", "2020-01-01", "2020-12-31", earliest: "2015-01-01")])
  offer =
    each(FreeTailTerms { years: 7981, min_age: 0 }, FreeTailTerms { years: 0, min_age: 65535 })
  expect stage_on(date("2020-06-01"), history, offer) is :earning(outlook)
    and outlook.earliest_retirement is none
  expect try_forecast(history, FreeTailTerms { years: 7980, min_age: 0 }, date("2020-06-01"))
}
