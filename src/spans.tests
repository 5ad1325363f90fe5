import ./samples { span }

const march = Span {
  from: Date { year: 2024, month: 3, day: 1 },
  through: Date { year: 2024, month: 3, day: 31 },
}

expect span("2024-03-01", "2024-03-01").day_count() == 1
expect span("2024-01-01", "2024-12-31").day_count() == 366

test "spans that hold all of it or none of it make no cut" {
  others = [march, span("2024-02-01", "2024-02-29"), span("2024-04-01", "2024-04-02")]
  expect march.cut_by(others) == [march]
}

test "a span is cut at each end of the others, in whatever order they come" {
  others = [span("2024-03-31", "2024-05-01"), span("2024-03-10", "2024-03-10")]
  expect march.cut_by(others) == [
    span("2024-03-01", "2024-03-09"),
    span("2024-03-10", "2024-03-10"),
    span("2024-03-11", "2024-03-30"),
    span("2024-03-31", "2024-03-31"),
  ]
}

test "the first and last days of the calendar can be cut off" {
  ends = [span("0000-01-01", "0000-01-01"), span("9999-12-31", "9999-12-31")]
  expect span("0000-01-01", "9999-12-31").cut_by(ends)
    == [ends[0], span("0000-01-02", "9999-12-30"), ends[1]]
}

test "spans that overlap or only meet leave no day between them" {
  others = [
    span("2024-02-01", "2024-03-20"),
    span("2024-03-05", "2024-03-06"),
    span("2024-03-21", "2024-03-31"),
  ]

  expect march.without(others) == []
}

test "the days that other spans leave are listed in order" {
  others = [
    span("2024-01-01", "2024-02-29"),
    span("2024-03-02", "2024-03-10"),
    span("2024-03-12", "2024-03-30"),
    span("2024-04-02", "2024-04-30"),
  ]

  expect march.without([]) == [march]
  expect march.without(others) == [
    span("2024-03-01", "2024-03-01"),
    span("2024-03-11", "2024-03-11"),
    span("2024-03-31", "2024-03-31"),
  ]
}

test "the first and last days of the calendar can be left, or taken" {
  all = span("0000-01-01", "9999-12-31")
  ends = [span("0000-01-01", "0000-01-01"), span("9999-12-31", "9999-12-31")]
  expect all.without([span("0000-01-02", "9999-12-30")]) == ends
  expect all.without(ends) == [span("0000-01-02", "9999-12-30")]
}
