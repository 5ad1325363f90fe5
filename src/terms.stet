// The terms that the mutual gives to all of its members.
import json { Json }

pub type Days = Int where it >= 0

pub data Terms {
  grace_days: Days = 0,  // How long after one of its policies ends it still takes reports.
  free_tail: FreeTailTerms? = none,
  tail_offer_days: Days = 0,  // How long after one of its policies ends it still sells a tail.
}

pub Terms is Json

// What it takes to earn, on retirement, unlimited time to report at no cost.
pub data FreeTailTerms {
  years: u16,  // Of continuous membership.
  min_age: u16,
  max_lapse_days: Days = 0,  // A longer time without one of its policies restarts the count.
  leave_counts: Bool = false,
  survives_return: Bool = false,  // Whether the tail is kept after a return to practice.
}
