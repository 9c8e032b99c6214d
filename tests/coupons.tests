// Coupons' results, and what they do to records and months.

import csv
import rectifier { Audit, Coupon, Criterion, Folders, Millivolts, Report, TolerancePercent }
import ../src/samples { march }
import ./support/healthy_february { audit_of_both, change_rows, log_start, on_the_10th, run_both }
import ./support/reports { hours_of, record_verdicts_of, said }

with rectifier

const c1 = Coupon { rectifier: "R1", name: "C1" }

fn audit_requiring(must_report: [Coupon], tolerance_percent: TolerancePercent = 0) -> Audit {
  Audit {
    ..audit_of_both(),
    criterion: Criterion { millivolts: -850.0, tolerance_percent, must_report },
  }
}

fn audit_tolerating(percent: TolerancePercent) -> Audit { audit_requiring([], percent) }

fn read_at_noon(first_day: Int, last_day: Int, potential: Millivolts) {
  for day in first_day..=last_day {
    Folders.upload("C1", "R1", "2026-02-{day.zero_pad(2)}T12:00:00Z", potential)
  }
}

// Returns how many of each coupon's readings counted and missed, and their least negative.
fn figures_of(report: Report) -> List<(Int, Int, Millivolts?)> {
  report.records
    .flat_map(record => record.coupons)
    .map(judged => (judged.counted, judged.missed, judged.least_negative))
}

// Returns the verdicts of February, and then of its records.
fn protection_of(report: Report) -> List<Bool> {
  [report.months[0].is_protected] + report.records.map(record => record.is_protected)
}

test "a coupon that misses spoils its record and its month, and drift alone doesn't" {
  Folders.log("R1", log_start, hours: 720, amps: 0.2)
  Folders.log("R2", log_start, hours: 720, amps: 10.0)
  read_at_noon(1, 28, -500.0)

  report = rectifier.reconcile(audit_of_both())
  reason = "coupon C1 of R1 failed, as 28 of 28 counted readings missed the criterion, and the least negative was -500.000 mV"
  expect protection_of(report) == [false, false, true]
  expect hours_of(report) == [(0, 672), (0, 0)]
  expect figures_of(report) == [(28, 28, -500.0)]
  expect said(report.months[0].reasons) == [reason]
  expect csv.rows(rectifier.summary_of(report), ',')[1][1] == "not protected"
  expect csv.rows(rectifier.summary_by_rectifier_of(report), ',')[1..] == [
    ["2026-02", "R1", "not protected", "672", "0", "672", "1", "1", "0", reason],
    ["2026-02", "R2", "protected", "672", "0", "0", "0", "0", "0", "no outage"],
  ]

  Folders.logs["monthly.csv"] = rectifier.summary_of(report)
  Folders.logs["by_rectifier.csv"] = rectifier.summary_by_rectifier_of(report)
  expect rectifier.reconcile(audit_of_both()) == report

  Folders.monitors = Map()
  read_at_noon(1, 28, -850.0)
  passed = rectifier.reconcile(audit_of_both())
  expect protection_of(passed) == [true, true, true]
  expect rectifier.summary_by_rectifier_of(passed).lines()[1]
    == "2026-02,R1,protected,672,0,672,1,0,0,no outage"
}

test "a coupon passes if just the tolerated share missed" {
  run_both()
  read_at_noon(1, 19, -900.0)
  read_at_noon(20, 20, -849.999)
  report = rectifier.reconcile(audit_tolerating(5))
  expect protection_of(report) == [true, true, true]
  expect figures_of(report) == [(20, 1, -849.999)]
}

test "only the least negative reading at a moment counts, and all are listed" {
  run_both()
  read_at_noon(2, 19, -900.0)
  read_at_noon(20, 20, -849.999)
  report = rectifier.reconcile(audit_tolerating(5))
  expect protection_of(report) == [false, false, true]
  expect figures_of(report) == [(19, 1, -849.999)]

  file = each("before.csv", "later.csv")
  second = "coupon,rectifier,time,millivolts\nC1,R1,2026-02-02T06:00-06:00"
  Folders.monitors[file] = "{second},-900"
  repeated = rectifier.reconcile(audit_tolerating(5))
  expect repeated.records == report.records and repeated.readings.size == 20

  Folders.monitors[file] = "{second},-700"
  expect figures_of(rectifier.reconcile(audit_tolerating(5))) == [(19, 2, -700.0)]
}

test "a reading in an outage counts neither way, and nor does an error code" {
  run_both()
  change_rows("R1", on_the_10th("01:00"), 1, 0.0)
  change_rows("R1", on_the_10th("02:00"), 1, none)
  change_rows("R1", on_the_10th("03:00"), 1, 65535.0)
  for clock in ["01:15", "02:15", "03:15"] {
    Folders.upload("C1", "R1", on_the_10th(clock), -500.0)
  }

  Folders.upload("C1", "R1", on_the_10th("04:15"), each(-9999.0, -5000.001))

  silent = rectifier.reconcile(audit_of_both())
  expect protection_of(silent) == [true, true, true] and figures_of(silent).is_empty()

  required = rectifier.reconcile(audit_requiring([c1], tolerance_percent: each(0, 100)))
  expect protection_of(required) == [false, false, true]
  expect figures_of(required) == [(0, 0, none)]
  expect said(required.months[0].reasons) == ["coupon C1 of R1 failed, as no reading counted"]

  Folders.upload("C1", "R1", on_the_10th("05:15"), -5000.0)
  report = rectifier.reconcile(audit_of_both())
  expect protection_of(report) == [true, true, true]
  expect hours_of(report) == [(3, 0), (0, 0)]
  expect figures_of(report) == [(1, 0, -5000.0)]
}

test "a coupon is known by its rectifier too" {
  run_both()
  Folders.upload("C1", "R1", on_the_10th("12:00"), -900.0)
  Folders.upload("C1", "R2", on_the_10th("12:00"), -800.0)
  Folders.upload("C1", "R9", on_the_10th("12:00"), -500.0)
  expect protection_of(rectifier.reconcile(audit_of_both())) == [false, true, false]

  Folders.log("R9", on_the_10th("12:00"), hours: 1, amps: 10.0)
  report = rectifier.reconcile(audit_of_both())
  expect protection_of(report) == [false, true, false, false]
  expect report.records[2].coupons.is_empty()
  expect said(report.months[0].reasons) == [
    "R9 has logs, but isn't among the audit's rectifiers",
    "coupon C1 of R2 failed, as 1 of 1 counted reading missed the criterion, and the least negative was -800.000 mV",
  ]
}

test "a reading counts in its month by the audit's clock" {
  run_both(end: "2026-04-03T00:00:00Z")
  Folders.upload("C1", "R1", "2026-03-01T05:59Z", -800.0)
  Folders.upload("C1", "R1", "2026-03-01T06:00Z", -900.0)
  Folders.upload("C2", "R2", on_the_10th("12:00"), -900.0)

  audit = audit_requiring([c1, Coupon { rectifier: "R2", name: "C2" }])
  report = rectifier.reconcile(Audit { ..audit, last_month: march, utc_offset: -6h })
  expect record_verdicts_of(report)
    == [("2026-02 R1", false), ("2026-02 R2", true), ("2026-03 R1", true), ("2026-03 R2", false)]
  expect report.months.map(month => month.is_protected) == [false, false]
}

test "a coupon that must report is one coupon, whatever spaces are around its names" {
  run_both()
  Folders.upload("C1", "R1", on_the_10th("12:00"), -900.0)
  padded = Coupon { rectifier: " R1 ", name: " C1 " }
  report = rectifier.reconcile(audit_requiring(each([padded], [padded, c1])))
  expect protection_of(report) == [true, true, true]
  expect figures_of(report) == [(1, 0, -900.0)]
}

test "a reading at either end of the calendar counts in no month of the audit" {
  time = each("0000-01-01T00:00Z", "9999-12-31T23:59:59Z")
  Folders.logs["a.csv"] = "rectifier,time,amps,volts\nR1,{time},10,24"
  Folders.upload("C1", "R1", time, 9223372036854775.807)
  report = rectifier.reconcile(Audit { ..audit_of_both(), utc_offset: each(-23h, 23h) })
  expect report.readings[0].outcome is :paired(_, _) and figures_of(report).is_empty()
}
