// Log lines whose volts are blank or unreadable.

import rectifier { Amps, Folders, Interval, Report, Volts }
import ./support/healthy_february {
  good_log, log_header, log_with, read_coupon, rows, settle, time_of,
}
import ./support/reports { outages_of, problems_of, readings_of, verdict_of }

with rectifier

fn interval_of(report: Report) -> Interval? {
  if report.readings[0].outcome is :paired(_, interval) { interval } else { none }
}

test "another log's good rows don't overrule rows of 0 A with no volts" {
  (volts, flaw) = each(("", "is blank"), ("ERR", "isn't a number"))
  Folders.logs[each("a.csv", "c.csv")] = good_log()
  Folders.logs["b.csv"] = log_header + rows(0, 30, "0,{volts}")
  read_coupon(1)

  report = settle()
  expect verdict_of(report) == (false, 30)
  expect outages_of(report) == ["R1 was out for 30 hours from 2026-02-10T00:00:00Z"]
  expect problems_of(report) == List.filled_by(30, index => "b.csv:{index + 2}: volts {flaw}")
  expect readings_of(report) == ["fake.csv:2: C1 was read with R1 off at 0.000 A"]
  expect interval_of(report) == Interval { start: time_of(1), amps: 0.0, volts: none, state: :off }
}

test "an unlisted rectifier's line with no volts counts against its month if it's off" {
  Folders.logs["a.csv"] = good_log()
  Folders.logs["b.csv"] = log_header + rows(0, 30, "0,", "R9")
  report = settle()
  expect verdict_of(report) == (false, 0)
  expect report.months[0].reasons == [:unlisted_rectifier("R9")]

  Folders.logs["b.csv"] = log_header + rows(0, 30, "10,", "R9") + rows(-240, -216, "0,", "R9")
  expect verdict_of(settle()) == (true, 0)
}

test "a line with no volts only makes a logged hour if it's off" {
  Folders.logs["a.csv"] = log_with(rows(0, 2, "0,") + rows(2, 4, "10,"), hours: 4)
  read_coupon(1)
  read_coupon(2)

  report = settle()
  expect verdict_of(report) == (true, 4)
  expect outages_of(report) == ["R1 was out for 4 hours (2 unlogged) from 2026-02-10T00:00:00Z"]
  expect readings_of(report) == [
    "fake.csv:2: C1 was read with R1 off at 0.000 A",
    "fake.csv:3: unmatched, as R1 has no log row for that hour",
  ]
}

fn report_on_one_hour(outputs: [Str]) -> Report {
  Folders.logs["a.csv"] = log_header + outputs.map(output => rows(0, 1, output)).join("")
  read_coupon(0)
  settle()
}

test "the lowest current stands, and has volts only if a whole row has that current" {
  (first, second, amps, volts): (Str, Str, Amps, Volts?) = each(
    ("0,", "0,3", 0.0, 3.0),
    ("0,", "0.05,3", 0.0, none),
    ("0.05,", "0,3", 0.0, 3.0),
    ("0.1,", "-2,", -2.0, none),
    ("0.1,", "30,24", 0.1, none),
  )
  expect interval_of(report_on_one_hour(each([first, second], [second, first])))
    == Interval { start: time_of(0), amps, volts, state: :off }
}

test "conflicts are only between whole rows" {
  expect problems_of(report_on_one_hour(["10,24", "0,", "10,24", "0.05,", "0,24"])) == [
    "a.csv:3: volts is blank",
    "a.csv:5: volts is blank",
    "a.csv:6: disagrees with an earlier row for the same hour",
  ]
}

test "a line of 0 A with any other flaw still counts for nothing" {
  Folders.logs["a.csv"] = good_log()
  Folders.logs["b.csv"] = each(
    log_header + rows(0, 30, "0"),
    log_header + rows(0, 30, "0,,"),
    log_header + "rectifier,time,volts,amps\n" + rows(0, 30, "0,"),
    "rectifier,time,amps\n" + rows(0, 30, "0"),
  )
  expect verdict_of(settle()) == (true, 0)
}
