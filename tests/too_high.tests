// Log rows whose current is too high to believe.

import csv
import rectifier { Audit, Folders, Report, TargetAmps }
import ../src/samples { sample_audit }
import ./support/healthy_february { log_header, log_with, read_coupon, rows, settle }
import ./support/reports { outages_of, problems_of, readings_of, verdict_of }

with rectifier

const too_high = "amps is too high to believe, at more than ten times the target"

fn unreadable_lines(report: Report) -> Text { csv.rows(rectifier.summary_of(report), ',')[1][9] }

test "a stuck meter doesn't protect a month" {
  Folders.logs["a.csv"] = log_with(rows(0, 240, "65535,24"), hours: 240)
  read_coupon(1)

  report = settle()
  expect verdict_of(report) == (false, 240)
  expect outages_of(report) == ["R1 was out for 240 hours (240 unlogged) from 2026-02-10T00:00:00Z"]
  expect problems_of(report) == List.filled_by(240, index => "a.csv:{242 + index}: {too_high}")
  expect unreadable_lines(report) == "240"
  expect readings_of(report) == ["fake.csv:2: C1 was read with R1 drifting at 65535.000 A"]
}

test "ten times the target is believed, and so is another row beside one that's higher" {
  Folders.logs["a.csv"] = log_with(rows(0, 1, "100,24") + rows(1, 2, "100.001,24"), hours: 2)
  read_coupon(1)

  alone = settle()
  expect verdict_of(alone) == (true, 1)
  expect outages_of(alone) == ["R1 was out for 1 hour (1 unlogged) from 2026-02-10T01:00:00Z"]
  expect problems_of(alone) == ["a.csv:243: {too_high}"]

  Folders.logs["b.csv"] = log_header + rows(1, 2, "10,24")
  beside = settle()
  expect verdict_of(beside) == (true, 0) and beside.outages.is_empty()
  expect readings_of(beside) == ["fake.csv:2: C1 was read with R1 drifting at 100.001 A"]
}

test "a row that's too high and in conflict is listed for both, and counted once" {
  Folders.logs["a.csv"] = log_header + rows(0, 1, "10,24") + rows(0, 1, "65535,24")
  report = settle()
  expect problems_of(report)
    == ["a.csv:3: {too_high}", "a.csv:3: disagrees with an earlier row for the same hour"]
  expect unreadable_lines(report) == "1"
}

test "a high line with no volts is only damaged, and an unlisted rectifier's is never too high" {
  Folders.logs["a.csv"] = log_with(rows(0, 1, "65535,") + rows(0, 1, "65535,24", "R9"))
  report = settle()
  expect problems_of(report) == ["a.csv:242: volts is blank"]
  expect report.months[0].reasons == [:unlisted_rectifier("R9")]
}

test "a stuck meter doesn't show where an outage began" {
  Folders.logs["a.csv"] = log_header + rows(-218, -215, "65535,24") + rows(-215, 480, "10,24")
  report = settle()
  expect verdict_of(report) == (false, 1)
  expect outages_of(report)
    == ["R1 was out for at least 3 hours (3 unlogged) from 2026-01-31T22:00:00Z"]
}

fn audit_with_target(target: TargetAmps) -> Audit {
  Audit { ..sample_audit(), targets: Map.of_pairs([("R1", target)]) }
}

test "a row that's both off and too high leaves its hour unlogged" {
  Folders.logs["a.csv"] = log_header + rows(0, 1, "0.05,24") + rows(1, 2, "0.051,24")
  report = rectifier.reconcile(audit_with_target(0.005))
  expect problems_of(report) == ["a.csv:3: {too_high}"]
  expect report.outages.map(outage => outage.hours() - outage.unlogged_hours) == [1]
}

test "no current is too high for the largest target" {
  Folders.logs["a.csv"] = log_header + rows(0, 1, "9223372036854775.807,24")
  expect rectifier.reconcile(audit_with_target(9223372036854775.807)).log_problems.is_empty()
}
