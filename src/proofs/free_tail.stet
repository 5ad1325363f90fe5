// Why the free tail's past doesn't depend on what's recorded about later days, and why its
// forecast comes true.
part of free_tail

pub proof fn stays_open(day: Date, a: History, b: History, terms: FreeTailTerms, reported: Date) {
  require agree_through(day, a, b), reported <= day

  claim every days in earned(a, terms) {
    if days.from < reported <= days.through {
      earned(b, terms).any(kept => kept.from == days.from and reported <= kept.through)
    }
  } by {
    if days.from < reported {
      tallies_agree(day, a, b, terms, time.epoch_day(days.from))
      prove qualifies(a, terms, days.from) == qualifies(b, terms, days.from)
    }
  }
}

pub proof fn outlasts_a_purchase(
  a: History,
  b: History,
  id: Str,
  tail: Tail,
  terms: FreeTailTerms,
) {
  require adds_tail(a, b, id, tail)

  claim every days in earned(a, terms) {
    earned(b, terms).any(kept => kept.from == days.from and days.through <= kept.through)
  } by {
    tally_ignores_tail(a, b, id, tail, terms, time.epoch_day(days.from))
    prove qualifies(a, terms, days.from) == qualifies(b, terms, days.from)
  }
}
