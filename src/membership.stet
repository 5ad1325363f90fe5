// How much continuous membership of the mutual a member has built up.
import time { Date }
import ./history { History }
import ./spans { Span }
import ./terms { FreeTailTerms }

pub data Membership {
  since: Date,
  days_counted: Int,
  days_needed: Int,  // The length of the required years, starting from `since`.
}

// The membership at the end of `day`, or none if there's none to continue.
pub fn membership_on(history: History, terms: FreeTailTerms, day: Date) -> Membership? {
  insured = history.policies.filter(policy => policy.issuer is :mutual).map(policy => policy.term())
  joined = try insured.map(term => term.from).min()
  so_far = try Span.between(joined, day)
  edges = insured
    + history.leave.map(leave => leave.span())
    + history.jobs.map(job => history.employment(job))

  var membership: Membership? = none, lapsed_days = 0
  for piece in so_far.cut_by(edges) {
    if not history.is_member(piece.from) {
      lapsed_days += piece.day_count()
      if lapsed_days > terms.max_lapse_days { membership = none }
      continue
    }

    lapsed_days = 0
    var current = membership else Membership {
      since: piece.from,
      days_counted: 0,
      days_needed: days_in_years(piece.from, terms.years),
    }

    if terms.leave_counts or not history.is_away(piece.from) {
      current.days_counted += piece.day_count()
    }

    membership = current
  }

  membership
}

// The days from a date to its anniversary. In a common year, that of February 29 is March 1.
pub fn days_in_years(start: Date, years: u16) -> Int {
  // The anniversary may be too late for a Date, so use the calendar's repeating every 400 years.
  year = Int(start.year) + years
  anniversary = Date.of(year % 400, start.month, start.day)
    else Date { year: year % 400, month: 3, day: 1 }
  time.days_between(start, anniversary) + year / 400 * days_in_400_years
}

const days_in_400_years = 146_097
