// How much continuous membership of the mutual a member has built up.
part proofs/membership

import time { Date, date_of_epoch_day, epoch_day }
import ./calendar { days_in_years }
import ./growth { adds_tail, agree_through }
import ./history { History, Leave, Tail }
import ./spans { Span, end_of_time }
import ./terms { FreeTailTerms }

pub data Membership {
  since: Date,
  days_counted: Int,
  days_needed: Int,  // The length of the required years, starting from `since`.
}

// The rule of membership, told one day at a time. The code, which takes many days at once, is
// proved against this.
pub spec data Tally { since: Date, counted: Int, lapsed: Int }

// The tally at the end of the day with this `epoch_day`, or none if there's none to continue.
pub spec fn tally_on(history: History, terms: FreeTailTerms, number: Int) -> Tally? {
  decreases number - first_day + 1

  if number < first_day { return none }
  day = date_of_epoch_day(number)
  before = tally_on(history, terms, number - 1)
  if history.is_member(day) {
    tally = before else Tally { since: day, counted: 0, lapsed: 0 }
    counts = terms.leave_counts or not history.is_away(day)
    Tally { since: tally.since, counted: tally.counted + Int(counts), lapsed: 0 }
  } else if before is some(tally) and tally.lapsed < terms.max_lapse_days {
    Tally { ..tally, lapsed: tally.lapsed + 1 }
  } else {
    none
  }
}

const first_day = -719_528  // The `epoch_day` of 0000-01-01.

pub spec fn matches_tally(membership: Membership?, tally: Tally?, terms: FreeTailTerms) -> Bool {
  match (membership, tally) {
    (some(found), some(expected)) => found.since == expected.since
      and found.days_counted == expected.counted
      and found.days_needed == days_in_years(found.since, terms.years)
    (none, none) => true
    else => false
  }
}

// The tally as the code keeps it.
data Count { membership: Membership? = none, lapsed_days: Int = 0 }

// Counts the days that come next, which are all alike.
fn Count.add(edit self, piece: Span, history: History, terms: FreeTailTerms) {
  proved require is_uniform(history, piece), @is_right(history, terms, epoch_day(piece.from) - 1)
  claim never panics
  claim @is_right(history, terms, epoch_day(piece.through))

  proof tally_over(history, terms, piece, epoch_day(piece.through))
  if not history.is_member(piece.from) {
    @lapsed_days += piece.day_count()
    if @lapsed_days > terms.max_lapse_days { @membership = none }
    return
  }

  @lapsed_days = 0
  var current = @membership else Membership {
    since: piece.from,
    days_counted: 0,
    days_needed: days_in_years(piece.from, terms.years),
  }

  if counts_on(history, terms, piece.from) { current.days_counted += piece.day_count() }
  @membership = current
}

// The days from joining through `last_day`, cut wherever a policy, leave or job begins or ends.
fn pieces_through(history: History, last_day: Date) -> List<Span> {
  claim never panics
  claim every piece in result { is_uniform(history, piece) }
  claim every at, piece in result { epoch_day(piece.from) == done_by(result, at, last_day) + 1 }
  claim done_by(result, result.size, last_day) == epoch_day(last_day)
  claim joins_after(history, done_by(result, 0, last_day))

  insured = history.policies.filter(policy => policy.issuer is :mutual).map(policy => policy.term())
  joined = insured.map(term => term.from).min() else return []
  so_far = Span.between(joined, last_day) else return []
  edges = insured
    + history.leave.map(leave => leave.span())
    + history.jobs.map(job => history.employment(job))

  pieces = so_far.cut_by(edges)
  prove every piece in pieces { is_uniform(history, piece) } by {
    // All the days of a piece are alike, since no policy begins or ends within it.
    prove every policy in history.policies {
      policy.issuer is :other or piece.is_uncut_by(policy.term())
    }

    // Nor does any leave.
    prove every leave in history.leave { piece.is_uncut_by(leave.span()) }

    // Nor does any job.
    prove every job in history.jobs { piece.is_uncut_by(history.employment(job)) }
    is_alike_throughout(history, piece)
  }

  pieces
}

// The membership at the end of `day`, or none if there's none to continue.
pub fn membership_on(history: History, terms: FreeTailTerms, day: Date) -> Membership? {
  claim never panics
  claim if result is some(found) { found.days_counted >= 0 }
  claim matches_tally(result, tally_on(history, terms, epoch_day(day)), terms)

  var count = Count {}
  pieces = pieces_through(history, day)
  proof none_before_joining(history, terms, done_by(pieces, 0, day))
  for at, piece in pieces {
    invariant count.is_right(history, terms, done_by(pieces, at, day))

    count.add(piece, history, terms)
  }

  count.membership
}

// Whether one of the mutual's policies is in force on `day`, and the years are complete by its end.
pub spec fn has_years_on(history: History, terms: FreeTailTerms, day: Date) -> Bool {
  history.is_member(day)
    and tally_on(history, terms, epoch_day(day)) is some(tally)
    and tally.counted >= days_in_years(tally.since, terms.years)
}

// The first day, from `earliest` on, that's a day of membership with the years complete.
pub fn first_day_with_years(history: History, terms: FreeTailTerms, earliest: Date) -> Date? {
  claim never panics
  claim if result is some(first) { earliest <= first and has_years_on(history, terms, first) }
  claim every day: Date {
    if earliest <= day and has_years_on(history, terms, day) {
      result is some(first) and first <= day
    }
  }

  var count = Count {}
  pieces = pieces_through(history, end_of_time)
  proof none_before_joining(history, terms, done_by(pieces, 0, end_of_time))
  for at, piece in pieces {
    invariant count.is_right(history, terms, done_by(pieces, at, end_of_time))
    invariant every day: Date {
      if earliest <= day and epoch_day(day) <= done_by(pieces, at, end_of_time) {
        not has_years_on(history, terms, day)
      }
    }

    count.add(piece, history, terms)
    if earliest <= piece.through and completed_in(piece, count, history, terms) is some(completed) {
      return max(earliest, completed)
    }
  }

  none
}

// The first day of the piece that has the years, given the count at its end. Its later days do too.
fn completed_in(piece: Span, count: Count, history: History, terms: FreeTailTerms) -> Date? {
  proved require is_uniform(history, piece),
    count.is_right(history, terms, epoch_day(piece.through))
  claim never panics
  claim if result is some(first) { piece.has(first) }
  claim every day: Date {
    if piece.has(day) {
      has_years_on(history, terms, day) == (result is some(first) and first <= day)
    }
  } by {
    tally_over(history, terms, piece, epoch_day(day))
    tally_over(history, terms, piece, epoch_day(piece.through))
  }

  membership = try count.membership
  spare_days = membership.days_counted - membership.days_needed
  if spare_days < 0 or not history.is_member(piece.from) { return none }
  if spare_days >= piece.day_count() or not counts_on(history, terms, piece.from) {
    return piece.from
  }

  piece.through.plus_days(-spare_days) else panic("that day is in the piece")
}

// Whether a day with one of the mutual's policies in force is counted.
fn counts_on(history: History, terms: FreeTailTerms, day: Date) -> Bool {
  terms.leave_counts or not history.is_away(day)
}

// Leave from a job never costs a day of membership on which the member didn't hold that job.
pub proof fn leave_costs_no_day_outside_its_job(
  history: History,
  with_leave: History,
  leave: Leave,
  terms: FreeTailTerms,
  day: Date,
) {
  require with_leave == History { ..history, leave: with_leave.leave }
  require with_leave.leave.all(each => each == leave or history.leave.has(each))
  require leave.job is some(id)
    and not history.jobs.any(job => job.id == id and history.holds(job, day))

  claim if is_counted(history, terms, day) { is_counted(with_leave, terms, day) }

  // Both records have the same policies, so only being away could make them differ.
  counts_unless_away(history, terms, day)
  prove every job in history.jobs {
    if history.practices(job, day) { with_leave.practices(job, day) }
  }

  prove if with_leave.is_away(day) { history.is_away(day) }
}

// Whether the day adds to the days counted.
spec fn is_counted(history: History, terms: FreeTailTerms, day: Date) -> Bool {
  before = if tally_on(history, terms, epoch_day(day) - 1) is some(eve) { eve.counted } else { 0 }
  tally_on(history, terms, epoch_day(day)) is some(tally) and tally.counted > before
}
