// Why the free tail's past doesn't depend on what's recorded about later days, and why its
// forecast comes true.
part of free_tail

pub proof fn stays_open(day: Date, a: History, b: History, terms: FreeTailTerms, reported: Date) {
  require agree_through(day, a, b), reported <= day

  claim every days in earned(a, terms) {
    if days.from < reported <= days.through {
      earned(b, terms).any(kept => kept.from == days.from and reported <= kept.through)
    }
  } by {
    if days.from < reported {
      tallies_agree(day, a, b, terms, time.epoch_day(days.from))
      prove qualifies(a, terms, days.from) == qualifies(b, terms, days.from)
    }
  }
}

proof fn tally_goes_on(
  history: History,
  terms: FreeTailTerms,
  today: Date,
  last_day: Date,
  days: Int,
) {
  require history.is_member(today), goes_on(history, today, last_day)
  require 0 <= days <= time.days_between(today, last_day)
  decreases days

  claim tally_on(history, terms, time.epoch_day(today)) is some(now)
    and tally_on(history, terms, time.epoch_day(today) + days) is some(then)
    and then.since == now.since
    and then.counted == now.counted + days

  if days > 0 {
    prove today < time.date_of_epoch_day(time.epoch_day(today) + days) <= last_day
    tally_goes_on(history, terms, today, last_day, days - 1)
  }
}

// Whether the years and the age are reached by `day`, if every day from now on counts.
spec fn is_far_enough(day: Date, history: History, terms: FreeTailTerms, today: Date) -> Bool {
  tally_on(history, terms, time.epoch_day(today)) is some(now)
    and now.counted + time.days_between(today, day) >= days_in_years(now.since, terms.years)
    and whole_years(history.born, day) >= terms.min_age
}

proof fn forecast_is_right(outlook: Outlook, history: History, terms: FreeTailTerms, today: Date) {
  require if history.is_member(today) {
    every day: Date {
      if today <= day {
        is_far_enough(day, history, terms, today)
          == (outlook.earliest_retirement is some(first) and first <= day)
      }
    }
  } else {
    outlook.earliest_retirement is none
  }

  claim outlook.is_right(history, terms, today)

  prove every future: History {
    every retired: Date {
      if history.is_member(today)
          and agree_through(today, history, future)
          and goes_on(future, today, retired) {
        qualifies(future, terms, retired) == is_far_enough(retired, history, terms, today)
      }
    }
  } by {
    tallies_agree(today, history, future, terms, time.epoch_day(today))
    tally_goes_on(future, terms, today, retired, time.days_between(today, retired))
  }
}

pub proof fn outlasts_a_purchase(
  a: History,
  b: History,
  id: Str,
  tail: Tail,
  terms: FreeTailTerms,
) {
  require adds_tail(a, b, id, tail)

  claim every days in earned(a, terms) {
    earned(b, terms).any(kept => kept.from == days.from and days.through <= kept.through)
  } by {
    tally_ignores_tail(a, b, id, tail, terms, time.epoch_day(days.from))
    prove qualifies(a, terms, days.from) == qualifies(b, terms, days.from)
  }
}
