import ./samples { at }

test "an hour includes its start and not its end" {
  expect hour_of(at("1970-01-01T01:00:00Z"), 0h) == 1
  expect hour_of(at("1970-01-01T01:59:59.999Z"), 0h) == 1
  expect hour_of(at("1969-12-31T23:59:59Z"), 0h) == -1
}

test "hours follow the pipeline's clock" {
  india = 5h + 30m
  hour = hour_of(at("2026-01-01T00:10:00+05:30"), india)
  expect start_of(hour, india) == at("2026-01-01T00:00:00+05:30")
  expect hour == span_of(YearMonth { year: 2026, month: 1 }).start
}

test "February has a day more in a leap year" {
  expect span_of(YearMonth { year: 2027, month: 2 }).hours() == 672
  expect span_of(YearMonth { year: 2028, month: 2 }).hours() == 696
}

test "each month ends where the next begins" (month: YearMonth) {
  if month.plus_months(1) is some(next) { expect span_of(month).end == span_of(next).start }
}
