// Runs of whole days, and cutting one where others begin and end.
import time { Date }

// Both ends are included.
pub data Span { from: Date, through: Date } where from <= through

// No date is later, so a span that runs through this one never ends.
pub const end_of_time = Date { year: 9999, month: 12, day: 31 }

// Returns none if there are no such days.
pub fn Span.between(from: Date, through: Date) -> Span? {
  if from <= through { Span { from, through } } else { none }
}

pub fn Span.has(self, day: Date) -> Bool { @from <= day <= @through }

pub fn Span.day_count(self) -> Int { time.days_between(@from, @through) + 1 }

// Whether `other` holds either all of this span's days or none of them.
pub spec fn Span.is_uncut_by(self, other: Span) -> Bool {
  other.from <= @from and @through <= other.through
    or other.through < @from
    or @through < other.from
}

// Anything that's about one span of days.
pub trait Dated { span(self) -> Span }

pub Span is Dated {
  fn span(self) -> Span { self }
}

// Whether each one ends before all the later ones begin.
pub spec fn are_in_order<T: Dated>(items: [T]) -> Bool {
  every i in 0..items.size {
    every j in 0..i { items[j].span().through < items[i].span().from }
  }
}

// Cuts this span wherever one of `others` begins or ends. Anything that depends only on which of
// `others` hold a day can then be worked out once for each piece, and not for each day.
pub fn Span.cut_by(self, others: [Span]) -> List<Span> {
  claim every day: Date { @has(day) == result.any(piece => piece.has(day)) }
  claim are_in_order(result)
  claim result.size > 0 and result[0].from == @from and result[result.size - 1].through == @through
  claim every i in 1..result.size {
    time.days_between(result[i - 1].through, result[i].from) == 1
  }

  claim every piece in result {
    every other in others { piece.is_uncut_by(other) }
  }

  var pieces = List<Span>(), rest = self
  loop {
    decreases time.days_between(rest.from, @through)
    invariant @from <= rest.from and rest.through == @through
    invariant every day: Date {
      (@from <= day < rest.from) == pieces.any(done => done.has(day))
    }

    invariant if pieces.is_empty() {
      rest.from == @from
    } else {
      pieces[0].from == @from and time.days_between(pieces[pieces.size - 1].through, rest.from) == 1
    }

    piece = rest.first_piece(others)
    pieces.push(piece)
    if piece.through == @through { return pieces }
    rest.from = piece.through.plus_days(1) else panic("a later day is left")
  }
}

fn Span.first_piece(self, others: [Span]) -> Span {
  claim result.from == @from and result.through <= @through
  claim every other in others { result.is_uncut_by(other) }

  var piece = self
  for other in others {
    if other.has(@from) {
      piece.through = min(piece.through, other.through)
    } else if piece.has(other.from) {
      piece.through = other.from.plus_days(-1) else panic("this span begins earlier")
    }
  }

  piece
}

// The runs of this span's days that none of `others` holds.
pub fn Span.without(self, others: [Span]) -> List<Span> {
  proved require every i in 0..others.size {
    every j in 0..i { others[j].from <= others[i].from }
  }

  claim never panics
  claim are_in_order(result)
  claim every day: Date {
    result.any(gap => gap.has(day)) == (@has(day) and not others.any(other => other.has(day)))
  }

  var gaps = List<Span>(), rest = self
  for at, other in others {
    invariant @from <= rest.from and rest.through == @through

    // Each new gap is cut from the rest, so it comes after all that have been found.
    invariant are_in_order(gaps) and every gap in gaps { gap.through < rest.from }
    invariant every done in others[..at] { done.through < rest.from or rest.through < done.from }
    invariant every day: Date {
      gaps.any(gap => gap.has(day))
        == (@from <= day < rest.from and not others.any(each => each.has(day)))
    }

    if other.through < rest.from or rest.through < other.from { continue }

    // The days before this one begins are a gap, since the later ones begin no sooner.
    prove every day: Date {
      if rest.from <= day <= other.through {
        others.any(each => each.has(day)) == (other.from <= day) or rest.through < day
      }
    }

    if rest.from < other.from {
      eve = other.from.plus_days(-1) else panic("an earlier day is left")
      prove time.days_between(rest.from, other.from) >= 1
        and time.days_between(eve, other.from) == 1
      gaps.push(Span { from: rest.from, through: eve })
    }

    if rest.through <= other.through { return gaps }
    next = other.through.plus_days(1) else panic("a later day is left")
    prove time.days_between(other.through, rest.through) >= 1
      and time.days_between(other.through, next) == 1
    rest.from = next
  }

  gaps.push(rest)
  gaps
}
