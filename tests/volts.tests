// Log lines whose volts are blank or unreadable.

import rectifier { Folders }
import ./february {
  log_with, outages_of, problems_of, read_coupon, readings_of, rows, settle, verdict_of,
}

with rectifier

const header = "rectifier,time,amps,volts\n"

test "another log's good rows don't overrule rows of 0 A with no volts" {
  (volts, flaw) = each(("", "is blank"), ("ERR", "isn't a number"))
  Folders.logs[each("a.csv", "c.csv")] = log_with("")
  Folders.logs["b.csv"] = header + rows(0, 30, "0,{volts}")
  read_coupon(1)

  report = settle()
  expect verdict_of(report) == (false, 30)
  expect outages_of(report) == ["R1 was out for 30 hours from 2026-02-10T00:00:00Z"]
  expect problems_of(report) == List.filled_by(30, index => "b.csv:{index + 2}: volts {flaw}")
  expect readings_of(report) == ["fake.csv:2: C1 was read with R1 off at 0.000 A"]
}

test "an unlisted rectifier's line with no volts counts against its month if it's off" {
  Folders.logs["a.csv"] = log_with("")
  Folders.logs["b.csv"] = header + rows(0, 30, "0,", "R9")
  report = settle()
  expect verdict_of(report) == (false, 0)
  expect report.months[0].reasons == [:unlisted_rectifier("R9")]

  Folders.logs["b.csv"] = header + rows(0, 30, "10,", "R9") + rows(-240, -216, "0,", "R9")
  expect verdict_of(settle()) == (true, 0)
}

test "a line with no volts only makes a logged hour if it's off" {
  Folders.logs["a.csv"] = log_with(rows(0, 2, "0,") + rows(2, 4, "10,"), hours: 4)
  read_coupon(1)
  read_coupon(2)

  report = settle()
  expect verdict_of(report) == (true, 4)
  expect outages_of(report) == ["R1 was out for 4 hours (2 unlogged) from 2026-02-10T00:00:00Z"]
  expect readings_of(report) == [
    "fake.csv:2: C1 was read with R1 off at 0.000 A",
    "fake.csv:3: unmatched, as R1 has no log row for that hour",
  ]
}
