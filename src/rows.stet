// Joining a job's days into the longest rows that say the same thing, as periods and risks both do.
import time { Date }
import ./spans { Dated, are_in_order }

pub trait Row: Dated + Owned {
  // Whether the two say the same, apart from their days.
  reads_like(self, other: Self) -> Bool
  extend_through(edit self, last_day: Date)
}

// Lengthens the last row if the next one only continues it.
pub fn append<R: Row>(edit rows: List<R>, take next: R) {
  proved require are_in_order(rows), every row in rows { row.span().through < next.span().from }
  claim are_in_order(rows)
  claim every row in rows { row.span().through <= (old next).span().through }
  claim every day: Date {
    rows.any(row => row.span().has(day))
      == ((old next).span().has(day) or (old rows).any(row => row.span().has(day)))
  }

  claim every row in rows {
    every day: Date {
      if row.span().has(day) {
        ((old next).span().has(day) and row.reads_like(old next))
          or (old rows).any(earlier => earlier.span().has(day) and row.reads_like(earlier))
      }
    }
  }

  if edit rows.last() is some(last)
      and last.span().through.plus_days(1) == next.span().from
      and last.reads_like(next) {
    last.extend_through(next.span().through)
  } else {
    rows.push(next)
  }
}
