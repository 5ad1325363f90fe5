// Why counting a whole piece at once gives the same tally as going one day at a time, and why two
// histories have the same tally if they differ only in later days, or in a purchased tail.
part of membership

// Whether this is the tally at the end of the day with this `epoch_day`.
spec fn Count.is_right(self, history: History, terms: FreeTailTerms, number: Int) -> Bool {
  matches_tally(@membership, tally_on(history, terms, number), terms)
    and (if tally_on(history, terms, number) is some(tally) { tally.lapsed == @lapsed_days })
    and 0 <= @lapsed_days <= number - first_day + 1
    and if @membership is some(found) { 0 <= found.days_counted <= number - first_day + 1 }
}

// The `epoch_day` that's been reached once `at` of the pieces through `last_day` are counted.
spec fn done_by(pieces: [Span], at: Int, last_day: Date) -> Int {
  claim result >= first_day - 1

  if 0 < at <= pieces.size { return epoch_day(pieces[at - 1].through) }
  if pieces.is_empty() { epoch_day(last_day) } else { epoch_day(pieces[0].from) - 1 }
}

spec fn joins_after(history: History, number: Int) -> Bool {
  every policy in history.policies { policy.issuer is :other or number < epoch_day(policy.from) }
}

proof fn none_before_joining(history: History, terms: FreeTailTerms, number: Int) {
  decreases number - first_day + 1

  claim if joins_after(history, number) { tally_on(history, terms, number) is none }

  if number >= first_day { none_before_joining(history, terms, number - 1) }
}

spec fn is_uniform(history: History, piece: Span) -> Bool {
  every day: Date {
    if piece.has(day) {
      history.is_member(day) == history.is_member(piece.from)
        and history.is_away(day) == history.is_away(piece.from)
    }
  }
}

proof fn is_alike_throughout(history: History, piece: Span) {
  require every policy in history.policies {
    policy.issuer is :other or piece.is_uncut_by(policy.term())
  }

  require every leave in history.leave { piece.is_uncut_by(leave.span()) }
  require every job in history.jobs { piece.is_uncut_by(history.employment(job)) }

  claim is_uniform(history, piece)
}

// The tally after `days` days that are all like `first`.
spec fn tally_after(
  before: Tally?,
  history: History,
  terms: FreeTailTerms,
  first: Date,
  days: Int,
) -> Tally? {
  if history.is_member(first) {
    tally = before else Tally { since: first, counted: 0, lapsed: 0 }
    counts = terms.leave_counts or not history.is_away(first)
    Tally { since: tally.since, counted: tally.counted + if counts { days } else { 0 }, lapsed: 0 }
  } else if before is some(tally) and tally.lapsed + days <= terms.max_lapse_days {
    Tally { ..tally, lapsed: tally.lapsed + days }
  } else {
    none
  }
}

proof fn tally_over(history: History, terms: FreeTailTerms, piece: Span, number: Int) {
  require is_uniform(history, piece), epoch_day(piece.from) <= number <= epoch_day(piece.through)
  decreases number - epoch_day(piece.from)

  spec eve = epoch_day(piece.from) - 1
  claim tally_on(history, terms, number)
    == tally_after(tally_on(history, terms, eve), history, terms, piece.from, number - eve)

  prove piece.has(date_of_epoch_day(number))
  if number > epoch_day(piece.from) { tally_over(history, terms, piece, number - 1) }
}

proof fn counts_unless_away(history: History, terms: FreeTailTerms, day: Date) {
  claim is_counted(history, terms, day)
    == (history.is_member(day) and (terms.leave_counts or not history.is_away(day)))
}

pub proof fn tallies_agree(day: Date, a: History, b: History, terms: FreeTailTerms, number: Int) {
  require agree_through(day, a, b), number <= epoch_day(day)

  claim tally_on(a, terms, number) == tally_on(b, terms, number)

  prove every earlier: Date {
    if earlier <= day {
      a.is_member(earlier) == b.is_member(earlier) and a.is_away(earlier) == b.is_away(earlier)
    }
  } by {
    days_agree(day, a, b, earlier)
    days_agree(day, b, a, earlier)
  }

  tallies_follow_days(day, a, b, terms, number)  // The days are alike, so their tallies are too.
}

// The tally asks only who's a member, and who's away.
pub proof fn tallies_follow_days(
  day: Date,
  a: History,
  b: History,
  terms: FreeTailTerms,
  number: Int,
) {
  require number <= epoch_day(day)
  require every earlier: Date {
    if earlier <= day {
      a.is_member(earlier) == b.is_member(earlier) and a.is_away(earlier) == b.is_away(earlier)
    }
  }

  decreases number - first_day + 1

  claim tally_on(a, terms, number) == tally_on(b, terms, number)

  if number >= first_day { tallies_follow_days(day, a, b, terms, number - 1) }
}

pub proof fn days_agree(day: Date, a: History, b: History, earlier: Date) {
  require agree_through(day, a, b), earlier <= day

  claim if a.is_member(earlier) { b.is_member(earlier) }
  claim if a.is_away(earlier) { b.is_away(earlier) }
}

pub proof fn tally_ignores_tail(
  a: History,
  b: History,
  id: Str,
  tail: Tail,
  terms: FreeTailTerms,
  number: Int,
) {
  require adds_tail(a, b, id, tail)
  decreases number - first_day + 1

  claim tally_on(a, terms, number) == tally_on(b, terms, number)

  if number >= first_day {
    prove a.is_member(date_of_epoch_day(number)) == b.is_member(date_of_epoch_day(number))
    tally_ignores_tail(a, b, id, tail, terms, number - 1)
  }
}
