// The days practiced in one job, as periods that each have one answer.
import time { Date }
import ./answers { Answer, answer, answers_agree, ranked_windows }
import ./history { History, Job }
import ./rows { Row }
import ./spans { Dated, Span, are_in_order }
import ./windows { Benefits }

pub data Period { days: Span, answer: Answer }

Period is Dated, Row {
  fn span(self) -> Span { @days }
  fn reads_like(self, other: Period) -> Bool { @answer == other.answer }
  fn extend_through(edit self, last_day: Date) { @days.through = last_day }
}

// Whether the periods hold each day practiced up to today exactly once, and no other day.
pub spec fn list_each_day_once(periods: [Period], history: History, job: Job, today: Date) -> Bool {
  (every day: Date {
    periods.any(period => period.days.has(day)) == (day <= today and history.practices(job, day))
  }) and are_in_order(periods)
}

pub spec fn are_answered_right(
  periods: [Period],
  history: History,
  benefits: Benefits,
  job: Job,
  today: Date,
) -> Bool {
  every period in periods {
    every day: Date {
      if period.days.has(day) {
        period.answer.is_right(history, benefits, job.id, day, today)
      }
    }
  }
}

pub fn periods_of(history: History, benefits: Benefits, job: Job, today: Date) -> List<Period> {
  claim list_each_day_once(result, history, job, today)
  claim are_answered_right(result, history, benefits, job, today)

  employment = history.employment(job)
  so_far = Span.between(employment.from, min(employment.through, today)) else return []
  windows = ranked_windows(history, benefits, job.id, today)
  edges = windows.map(window => window.work) + history.leave.map(leave => leave.span())
  var periods = List<Period>()
  pieces = so_far.cut_by(edges)
  for at, piece in pieces {
    invariant every day: Date {
      periods.any(period => period.days.has(day))
        == (history.practices(job, day) and pieces[..at].any(done => done.has(day)))
    }

    invariant if at < pieces.size {
      every period in periods { period.days.through < pieces[at].from }
    }

    invariant are_in_order(periods) and are_answered_right(periods, history, benefits, job, today)

    prove every window in windows { piece.is_uncut_by(window.work) }
    prove every leave in history.leave { piece.is_uncut_by(leave.span()) }
    prove every day: Date {
      if piece.has(day) {
        history.practices(job, day) == history.practices(job, piece.from)
      }
    }

    prove every day: Date {
      if piece.has(day) {
        answer(windows, day, today) == answer(windows, piece.from, today)
      }
    } by {
      answers_agree(windows, day, piece.from, today)
    }

    if not history.practices(job, piece.from) { continue }
    rows.append(edit periods, Period { days: piece, answer: answer(windows, piece.from, today) })
  }

  periods
}
