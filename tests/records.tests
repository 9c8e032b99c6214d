// Each rectifier's own record of a month.

import rectifier { Audit, Folders, Record, Service }
import ../src/samples { day, february, march }
import ./support/healthy_february {
  audit_of_both, change_rows, february_audit, good_log, log_header, log_with, on_the_10th, rows,
  run_both, settle,
}
import ./support/reports { hours_of, record_verdicts_of, said, verdict_of }

with rectifier

test "a record has only its own rectifier's outages and drift" {
  run_both()
  change_rows("R1", "2026-01-31T12:00:00Z", 30, 0.0)
  change_rows("R2", "2026-02-01T10:00:00Z", 20, 0.0)
  change_rows("R2", on_the_10th("00:00"), 100, 8.0)
  Folders.upload("C1", "R1", on_the_10th("12:00"), -500.0)

  report = rectifier.reconcile(Audit { ..audit_of_both(), criterion: none })
  expect not report.months[0].is_protected and report.months[0].outage_hours == 30
  expect record_verdicts_of(report) == [("2026-02 R1", false), ("2026-02 R2", true)]
  expect hours_of(report) == [(18, 0), (20, 100)]
  expect report.records.all(record => record.coupons.is_empty())
  expect report.records.map(record => said(record.reasons)) == [
    ["R1 was out for 30 hours from 2026-01-31T12:00:00Z, which is more than allowed"],
    ["the longest outage was 20 hours, which is allowed"],
  ]
}

test "an hour drifts if a second log has a surge in it, even one that's too high to believe" {
  run_both()
  Folders.log("R1", on_the_10th("01:00"), hours: 1, amps: 15.0)
  Folders.log("R1", on_the_10th("02:00"), hours: 1, amps: 65535.0)

  report = rectifier.reconcile(audit_of_both())
  expect record_verdicts_of(report) == [("2026-02 R1", true), ("2026-02 R2", true)]
  expect hours_of(report) == [(0, 2), (0, 0)]
}

test "an hour of outage doesn't drift, and nor does one for a line without volts" {
  run_both()
  change_rows("R1", on_the_10th("01:00"), 1, 65535.0)
  change_rows("R1", on_the_10th("02:00"), 1, 8.0)
  Folders.logs["b.csv"] = """
    rectifier,time,amps,volts
    R1,{on_the_10th("02:00")},0,
    R2,{on_the_10th("02:00")},8,
    """
  expect hours_of(rectifier.reconcile(audit_of_both())) == [(2, 0), (0, 0)]
}

test "an unlisted rectifier has a record only in the months that it counts against" {
  run_both(end: "2026-04-03T00:00:00Z")
  Folders.log("R10", on_the_10th("01:00"), hours: 30, amps: each(0.0, 8.0))

  report = rectifier.reconcile(Audit { ..audit_of_both(), last_month: march })
  expect record_verdicts_of(report) == [
    ("2026-02 R1", true),
    ("2026-02 R10", false),
    ("2026-02 R2", true),
    ("2026-03 R1", true),
    ("2026-03 R2", true),
  ]
  expect report.records[1] == Record {
    month: february,
    rectifier: "R10",
    hours_in_service: 672,
    outage_hours: 0,
    drifting_hours: 0,
    coupons: [],
    is_protected: false,
    reasons: [:unlisted_rectifier("R10")],
  }
}

test "records are in order of name, byte by byte" {
  var audit = audit_of_both()
  for name in ["É", "a", " Z"] { audit.targets[name] = 10.0 }
  report = rectifier.reconcile(audit)
  expect report.records.map(record => record.rectifier) == ["R1", "R2", "Z", "a", "É"]
  expect report.records.all(record => record.outage_hours == 672 and not record.is_protected)
}

test "an unlisted rectifier's rows on either side of a month don't count against it" {
  Folders.logs["a.csv"] = good_log()
  Folders.logs["b.csv"] = log_header + "R9,2026-01-31T23:00Z,10,24\nR9,2026-03-01T00:00Z,10,24\n"
  report = settle()
  expect report.months[0].is_protected and said(report.months[0].reasons) == ["no outage"]
  expect record_verdicts_of(report) == [("2026-02 R1", true)]
}

test "a month has each kind of reason in order, and each record has only its own" {
  Folders.logs["a.csv"] = log_with(rows(0, 30, "0,24"), hours: 30)
  Folders.logs["b.csv"] = log_header + rows(0, 1, "10,24", "R9")
  Folders.upload("C1", "R1", "2026-02-20T12:00Z", -600.0)
  service: Map<Text, Service> = Map.of_pairs([("R1", Service { first_day: day("2026-02-02") })])

  report = rectifier.reconcile(Audit { ..february_audit(), service })
  reasons = report.months[0].reasons
  expect verdict_of(report) == (false, 30)
  expect said(reasons) == [
    "no rectifier was in service for 24 of its hours",
    "R1 was out for 30 hours from 2026-02-10T00:00:00Z, which is more than allowed",
    "R9 has logs, but isn't among the audit's rectifiers",
    "coupon C1 of R1 failed, as 1 of 1 counted reading missed the criterion, and the least negative was -600.000 mV",
  ]

  [r1, r9] = report.records else panic("two records")
  expect r1.rectifier == "R1" and r1.hours_in_service == 648
  expect r1.reasons == [reasons[1], reasons[3]]
  expect r9.rectifier == "R9" and r9.reasons == [reasons[2]]
}
