// Which log rows show that a rectifier ran, and which show that it was off.

import csv
import rectifier { Amps, Audit, Folders, Interval, Report, TargetAmps, Volts }
import ../src/samples { january, sample_audit }
import ./support/healthy_february {
  good_log, log_header, log_with, read_coupon, rows, settle, time_of,
}
import ./support/reports { outages_of, problems_of, readings_of, verdict_of }

with rectifier

test "a rectifier that's wired backward protects nothing" {
  Folders.log("R1", "2026-01-01T00:00:00Z", hours: 1416, amps: -10.0)
  log = Folders.logs.get("fake.csv") else panic("the fake writes this file")
  Folders.logs["fake.csv"] = log.replace("-10.000", each("-10", "-10.00001", "-1e1"))
  Folders.upload("C1", "R1", "2026-01-10T06:30:00Z", -910.0)

  report = rectifier.reconcile(sample_audit())
  expect report.months.map(month => (month.is_protected, month.outage_hours))
    == [(false, 744), (false, 672)]
  expect report.readings.map(entry => "{entry}")
    == ["fake.csv:2: C1 was read with R1 off at -10.000 A"]
}

test "a damaged row is an hour of outage, and stray dates cost nothing" {
  Folders.log("R1", "2026-01-01T00:00:00Z", hours: 743, amps: 10.0)
  Folders.logs["odd.csv"] = """
    time,rectifier,volts,amps
    2026-01-31T23:00Z,R1,24,1O.0
    2026-02-01T00:00Z,R1,24,10
    9999-12-31T23:59:59Z,R1,24,10
    0000-01-01T00:00Z,R1,0,0
    """
  report = rectifier.reconcile(Audit { ..sample_audit(), last_month: january })
  expect report.months.map(month => (month.is_protected, month.outage_hours)) == [(true, 1)]
  expect report.log_problems.map(problem => "{problem}") == ["odd.csv:2: amps isn't a number"]
}

test "a row is only a conflict if it differs from the one that stands" {
  (first, later, lines): (Str, Str, List<Int>) =
    each(("10,24", "0,24", [2]), ("0,24", "10,24", [2, 3]))
  Folders.logs["a.csv"] = log_with(rows(0, 1, first), hours: 1)
  Folders.logs["b.csv"] = log_header + rows(0, 1, later) + rows(0, 1, later)

  report = settle()
  expect problems_of(report)
    == lines.map(line => "b.csv:{line}: disagrees with an earlier row for the same hour")
  expect verdict_of(report) == (true, 1)
}

test "a row that's two seconds early leaves its hour unlogged" {
  Folders.logs["a.csv"] = log_with("R1,2026-02-09T23:59:58Z,10,24\n", hours: 1)
  report = settle()
  expect report.log_problems.is_empty() and verdict_of(report) == (true, 1)
  expect outages_of(report) == ["R1 was out for 1 hour (1 unlogged) from 2026-02-10T00:00:00Z"]
}

// Lines whose volts are blank or unreadable.

fn interval_of(report: Report) -> Interval? {
  if report.readings[0].outcome is :paired(_, interval) { interval } else { none }
}

test "another log's good rows don't overrule rows of 0 A with no volts" {
  (volts, flaw) = each(("", "is blank"), ("ERR", "isn't a number"))
  Folders.logs[each("a.csv", "c.csv")] = good_log()
  Folders.logs["b.csv"] = log_header + rows(0, 30, "0,{volts}")
  read_coupon(1)

  report = settle()
  expect verdict_of(report) == (false, 30)
  expect outages_of(report) == ["R1 was out for 30 hours from 2026-02-10T00:00:00Z"]
  expect problems_of(report) == List.filled_by(30, index => "b.csv:{index + 2}: volts {flaw}")
  expect readings_of(report) == ["fake.csv:2: C1 was read with R1 off at 0.000 A"]
  expect interval_of(report) == Interval { start: time_of(1), amps: 0.0, volts: none, state: :off }
}

test "an unlisted rectifier's line with no volts counts against its month if it's off" {
  Folders.logs["a.csv"] = good_log()
  Folders.logs["b.csv"] = log_header + rows(0, 30, "0,", "R9")
  report = settle()
  expect verdict_of(report) == (false, 0)
  expect report.months[0].reasons == [:unlisted_rectifier("R9")]

  Folders.logs["b.csv"] = log_header + rows(0, 30, "10,", "R9") + rows(-240, -216, "0,", "R9")
  expect verdict_of(settle()) == (true, 0)
}

test "a line with no volts only makes a logged hour if it's off" {
  Folders.logs["a.csv"] = log_with(rows(0, 2, "0,") + rows(2, 4, "10,"), hours: 4)
  read_coupon(1)
  read_coupon(2)

  report = settle()
  expect verdict_of(report) == (true, 4)
  expect outages_of(report) == ["R1 was out for 4 hours (2 unlogged) from 2026-02-10T00:00:00Z"]
  expect readings_of(report) == [
    "fake.csv:2: C1 was read with R1 off at 0.000 A",
    "fake.csv:3: unmatched, as R1 has no log row for that hour",
  ]
}

fn report_on_one_hour(outputs: [Str]) -> Report {
  Folders.logs["a.csv"] = log_header + outputs.map(output => rows(0, 1, output)).join("")
  read_coupon(0)
  settle()
}

test "the lowest current stands, and has volts only if a whole row has that current" {
  (first, second, amps, volts): (Str, Str, Amps, Volts?) = each(
    ("0,", "0,3", 0.0, 3.0),
    ("0,", "0.05,3", 0.0, none),
    ("0.05,", "0,3", 0.0, 3.0),
    ("0.1,", "-2,", -2.0, none),
    ("0.1,", "30,24", 0.1, none),
  )
  expect interval_of(report_on_one_hour(each([first, second], [second, first])))
    == Interval { start: time_of(0), amps, volts, state: :off }
}

test "conflicts are only between whole rows" {
  expect problems_of(report_on_one_hour(["10,24", "0,", "10,24", "0.05,", "0,24"])) == [
    "a.csv:3: volts is blank",
    "a.csv:5: volts is blank",
    "a.csv:6: disagrees with an earlier row for the same hour",
  ]
}

test "a line of 0 A with any other flaw still counts for nothing" {
  Folders.logs["a.csv"] = good_log()
  Folders.logs["b.csv"] = each(
    log_header + rows(0, 30, "0"),
    log_header + rows(0, 30, "0,,"),
    log_header + "rectifier,time,volts,amps\n" + rows(0, 30, "0,"),
    "rectifier,time,amps\n" + rows(0, 30, "0"),
  )
  expect verdict_of(settle()) == (true, 0)
}

// Rows whose current is too high to believe.

const too_high = "amps is too high to believe, at more than ten times the target"

fn unreadable_lines(report: Report) -> Text { csv.rows(rectifier.summary_of(report), ',')[1][9] }

test "a stuck meter doesn't protect a month" {
  Folders.logs["a.csv"] = log_with(rows(0, 240, "65535,24"), hours: 240)
  read_coupon(1)

  report = settle()
  expect verdict_of(report) == (false, 240)
  expect outages_of(report) == ["R1 was out for 240 hours (240 unlogged) from 2026-02-10T00:00:00Z"]
  expect problems_of(report) == List.filled_by(240, index => "a.csv:{242 + index}: {too_high}")
  expect unreadable_lines(report) == "240"
  expect readings_of(report) == ["fake.csv:2: C1 was read with R1 drifting at 65535.000 A"]
}

test "ten times the target is believed, and so is another row beside one that's higher" {
  Folders.logs["a.csv"] = log_with(rows(0, 1, "100,24") + rows(1, 2, "100.001,24"), hours: 2)
  read_coupon(1)

  alone = settle()
  expect verdict_of(alone) == (true, 1)
  expect outages_of(alone) == ["R1 was out for 1 hour (1 unlogged) from 2026-02-10T01:00:00Z"]
  expect problems_of(alone) == ["a.csv:243: {too_high}"]

  Folders.logs["b.csv"] = log_header + rows(1, 2, "10,24")
  beside = settle()
  expect verdict_of(beside) == (true, 0) and beside.outages.is_empty()
  expect readings_of(beside) == ["fake.csv:2: C1 was read with R1 drifting at 100.001 A"]
}

test "a row that's too high and in conflict is listed for both, and counted once" {
  Folders.logs["a.csv"] = log_header + rows(0, 1, "10,24") + rows(0, 1, "65535,24")
  report = settle()
  expect problems_of(report)
    == ["a.csv:3: {too_high}", "a.csv:3: disagrees with an earlier row for the same hour"]
  expect unreadable_lines(report) == "1"
}

test "a high line with no volts is only damaged, and an unlisted rectifier's is never too high" {
  Folders.logs["a.csv"] = log_with(rows(0, 1, "65535,") + rows(0, 1, "65535,24", "R9"))
  report = settle()
  expect problems_of(report) == ["a.csv:242: volts is blank"]
  expect report.months[0].reasons == [:unlisted_rectifier("R9")]
}

test "a stuck meter doesn't show where an outage began" {
  Folders.logs["a.csv"] = log_header + rows(-218, -215, "65535,24") + rows(-215, 480, "10,24")
  report = settle()
  expect verdict_of(report) == (false, 1)
  expect outages_of(report)
    == ["R1 was out for at least 3 hours (3 unlogged) from 2026-01-31T22:00:00Z"]
}

fn audit_with_target(target: TargetAmps) -> Audit {
  Audit { ..sample_audit(), targets: Map.of_pairs([("R1", target)]) }
}

test "a row that's both off and too high leaves its hour unlogged" {
  Folders.logs["a.csv"] = log_header + rows(0, 1, "0.05,24") + rows(1, 2, "0.051,24")
  report = rectifier.reconcile(audit_with_target(0.005))
  expect problems_of(report) == ["a.csv:3: {too_high}"]
  expect report.outages.map(outage => outage.hours() - outage.unlogged_hours) == [1]
}

test "no current is too high for the largest target" {
  Folders.logs["a.csv"] = log_header + rows(0, 1, "9223372036854775.807,24")
  expect rectifier.reconcile(audit_with_target(9223372036854775.807)).log_problems.is_empty()
}
