// Why the free tail's past doesn't depend on what's recorded about later days, and why its
// forecast comes true.
part of free_tail

pub proof fn stays_open(day: Date, a: History, b: History, terms: FreeTailTerms, reported: Date) {
  require agree_through(day, a, b), reported <= day

  claim every days in earned(a, terms) {
    if days.from < reported <= days.through {
      earned(b, terms).any(kept => kept.from == days.from and reported <= kept.through)
    }
  } by {
    if days.from < reported {
      tallies_agree(day, a, b, terms, time.epoch_day(days.from))
      prove qualifies(a, terms, days.from) == qualifies(b, terms, days.from)
    }
  }
}

// Whichever way the member keeps to the record, the supposed one says what retiring would earn.
proof fn qualifies_as_supposed(
  history: History,
  supposed: History,
  future: History,
  terms: FreeTailTerms,
  retired: Date,
) {
  require is_carried_on(history, supposed), keeps_to_and_renews(retired, history, future)

  claim qualifies(future, terms, retired) == qualifies(supposed, terms, retired)

  planned = History { ..history, policies: [], retired_after: none, retired_again_after: [] }
  kept = History { ..future, policies: [] }
  prove every day: Date {
    if day <= retired { supposed.is_away(day) == future.is_away(day) }
  } by {
    days_agree(retired, planned, kept, day)
    days_agree(retired, kept, planned, day)
  }

  tallies_follow_days(retired, supposed, future, terms, time.epoch_day(retired))
}

spec fn is_carried_on(history: History, supposed: History) -> Bool {
  supposed == History {
    ..history,
    policies: supposed.policies,
    retired_after: none,
    retired_again_after: [],
  }
    and every day: Date {
      supposed.is_member(day) == is_member_if_renewed(history, day)
    }
}

proof fn forecast_is_right(
  outlook: Outlook,
  history: History,
  supposed: History,
  terms: FreeTailTerms,
  today: Date,
) {
  require history.is_member(today), is_carried_on(history, supposed)
  require if outlook.earliest_retirement is some(first) {
    today < first and qualifies(supposed, terms, first)
  }

  require every day: Date {
    if today < day and qualifies(supposed, terms, day) {
      outlook.earliest_retirement is some(first) and first <= day
    }
  }

  claim outlook.is_right(history, terms, today)

  prove every future: History {
    every retired: Date {
      if keeps_to_and_renews(retired, history, future) {
        qualifies(future, terms, retired) == qualifies(supposed, terms, retired)
      }
    }
  } by {
    qualifies_as_supposed(history, supposed, future, terms, retired)
  }
}

pub proof fn outlasts_a_purchase(
  a: History,
  b: History,
  id: Str,
  tail: Tail,
  terms: FreeTailTerms,
) {
  require adds_tail(a, b, id, tail)

  claim every days in earned(a, terms) {
    earned(b, terms).any(kept => kept.from == days.from and days.through <= kept.through)
  } by {
    tally_ignores_tail(a, b, id, tail, terms, time.epoch_day(days.from))
    prove qualifies(a, terms, days.from) == qualifies(b, terms, days.from)
  }
}
