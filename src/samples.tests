// Short ways to write the values that tests need.
import time { Date }
import ./spans { Span }

pub fn date(text: Str) -> Date { Date.parse(text) else panic("a test has a wrong date") }

pub fn span(from: Str, through: Str) -> Span { Span { from: date(from), through: date(through) } }
