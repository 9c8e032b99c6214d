// Each rectifier's own record of a month.

import rectifier { Audit, Folders, Record }
import ../src/samples { february, march }
import ./support/healthy_february { audit_of_both, change_rows, on_the_10th, run_both }
import ./support/reports { hours_of, record_verdicts_of, said }

with rectifier

test "a record has only its own rectifier's outages and drift" {
  run_both()
  change_rows("R1", "2026-01-31T12:00:00Z", 30, 0.0)
  change_rows("R2", "2026-02-01T10:00:00Z", 20, 0.0)
  change_rows("R2", on_the_10th("00:00"), 100, 8.0)
  Folders.upload("C1", "R1", on_the_10th("12:00"), -500.0)

  report = rectifier.reconcile(Audit { ..audit_of_both(), criterion: none })
  expect not report.months[0].is_protected and report.months[0].outage_hours == 30
  expect record_verdicts_of(report) == [("2026-02 R1", false), ("2026-02 R2", true)]
  expect hours_of(report) == [(18, 0), (20, 100)]
  expect report.records.all(record => record.coupons.is_empty())
  expect report.records.map(record => said(record.reasons)) == [
    ["R1 was out for 30 hours from 2026-01-31T12:00:00Z, which is more than allowed"],
    ["the longest outage was 20 hours, which is allowed"],
  ]
}

test "an hour drifts if a second log has a surge in it, even one that's too high to believe" {
  run_both()
  Folders.log("R1", on_the_10th("01:00"), hours: 1, amps: 15.0)
  Folders.log("R1", on_the_10th("02:00"), hours: 1, amps: 65535.0)

  report = rectifier.reconcile(audit_of_both())
  expect record_verdicts_of(report) == [("2026-02 R1", true), ("2026-02 R2", true)]
  expect hours_of(report) == [(0, 2), (0, 0)]
}

test "an hour of outage doesn't drift, and nor does one for a line without volts" {
  run_both()
  change_rows("R1", on_the_10th("01:00"), 1, 65535.0)
  change_rows("R1", on_the_10th("02:00"), 1, 8.0)
  Folders.logs["b.csv"] = """
    rectifier,time,amps,volts
    R1,{on_the_10th("02:00")},0,
    R2,{on_the_10th("02:00")},8,
    """
  expect hours_of(rectifier.reconcile(audit_of_both())) == [(2, 0), (0, 0)]
}

test "an unlisted rectifier has a record only in the months that it counts against" {
  run_both(end: "2026-04-03T00:00:00Z")
  Folders.log("R10", on_the_10th("01:00"), hours: 30, amps: each(0.0, 8.0))

  report = rectifier.reconcile(Audit { ..audit_of_both(), last_month: march })
  expect record_verdicts_of(report) == [
    ("2026-02 R1", true),
    ("2026-02 R10", false),
    ("2026-02 R2", true),
    ("2026-03 R1", true),
    ("2026-03 R2", true),
  ]
  expect report.records[1] == Record {
    month: february,
    rectifier: "R10",
    hours_in_service: 672,
    outage_hours: 0,
    drifting_hours: 0,
    coupons: [],
    is_protected: false,
    reasons: [:unlisted_rectifier("R10")],
  }
}

test "records are in order of name, byte by byte" {
  var audit = audit_of_both()
  for name in ["É", "a", " Z"] { audit.targets[name] = 10.0 }
  report = rectifier.reconcile(audit)
  expect report.records.map(record => record.rectifier) == ["R1", "R2", "Z", "a", "É"]
  expect report.records.all(record => record.outage_hours == 672 and not record.is_protected)
}
