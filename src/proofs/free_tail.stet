// Why the free tail's past doesn't depend on what's recorded about later days.
part of free_tail

pub proof fn stays_open(day: Date, a: History, b: History, terms: FreeTailTerms, reported: Date) {
  require agree_through(day, a, b), reported <= day

  claim if reporting_days(a, terms) is some(days) and days.from < reported <= days.through {
    reporting_days(b, terms) is some(kept) and kept.from == days.from and reported <= kept.through
  }

  if a.retired_after is some(retired) and retired < reported {
    tallies_agree(day, a, b, terms, time.epoch_day(retired))
    prove qualifies(a, terms, retired) == qualifies(b, terms, retired)
  }
}
