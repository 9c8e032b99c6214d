// Whole reports and their months, from the package's fakes, as an importer's tests would get them.

import io
import rectifier { Audit, Folders, ReadError }
import ../src/samples { at, march, sample_audit }

with rectifier

test "a report is settled from both folders" {
  Folders.log("R1", "2026-01-01T00:00:00Z", hours: 734, amps: 10.0)
  Folders.log("R1", "2026-01-31T14:00:00Z", hours: 30, amps: 0.0)
  Folders.log("R1", "2026-02-01T20:00:00Z", hours: 1396, amps: 10.0)
  Folders.upload("C1", "R1", "2026-01-10T06:30:00Z", -910.0)
  Folders.upload("C1", "R1", "2026-02-01T06:30:00Z", -640.0)
  Folders.upload("C1", "R1", "2026-04-01T06:30:00Z", -905.0)

  report = rectifier.reconcile(Audit { ..sample_audit(), last_month: march })
  expect report.months.map(month => ("{month.month}", month.is_protected, month.outage_hours))
    == [("2026-01", false, 10), ("2026-02", false, 20), ("2026-03", true, 0)]
  expect report.outages.map(outage => (outage.start, outage.hours()))
    == [(at("2026-01-31T14:00:00Z"), 30)]
  expect report.readings.map(entry => "{entry}") == [
    "fake.csv:2: C1 was read with R1 steady at 10.000 A",
    "fake.csv:3: C1 was read with R1 off at 0.000 A",
    "fake.csv:4: unmatched, as R1 has no log row for that hour",
  ]
  expect report.log_problems.is_empty()
}

test "empty folders protect nothing" {
  report = rectifier.reconcile(sample_audit())
  expect report.months.map(month => (month.is_protected, month.outage_hours))
    == [(false, 744), (false, 672)]
}

test "each rectifier that the audit leaves out is named, in order" {
  for name in ["R1", "R9", "R3"] {
    Folders.log(name, "2026-01-01T00:00:00Z", hours: 744, amps: 10.0)
  }

  expect rectifier.reconcile(sample_audit()).months[0].reasons
    == [:unlisted_rectifier("R3"), :unlisted_rectifier("R9")]
}

test "the calendar's ends and the largest numbers can be reported" {
  time = each("0000-01-01T00:00Z", "9999-12-31T23:59:59Z")
  number = each("9223372036854775.807", "-9223372036854775.808")
  Folders.logs["a.csv"] = "rectifier,time,amps,volts\nR1,{time},{number},{number}"
  Folders.monitors["b.csv"] = "coupon,rectifier,time,millivolts\nC1,R1,{time},{number}"
  report = rectifier.reconcile(Audit { ..sample_audit(), utc_offset: each(-23h, 23h) })
  expect report.readings.map(entry => entry.is_flagged()) == [true]
  expect rectifier.summary_of(report).count(",not protected,") == 2
}

test "months begin by the pipeline's clock" {
  Folders.log("R1", "2025-12-31T00:00:00Z", hours: 2000, amps: 10.0)
  Folders.log("R1", "2026-02-01T00:00:00Z", hours: 6, amps: 0.0)
  report = rectifier.reconcile(Audit { ..sample_audit(), utc_offset: -6h })
  expect report.months.map(month => month.outage_hours) == [6, 0]
  expect report.outages.map(outage => outage.start) == [at("2026-01-31T18:00:00-06:00")]
}

test "the fake folders read names that begin with a dot, as real ones don't" {
  Folders.logs[".part"] = "junk"
  expect rectifier.reconcile(sample_audit()).log_problems.size == 1
}

test "nothing is settled without a file that can't be read" {
  Folders.upload("C1", "R1", "2026-01-10T06:30:00Z", -910.0)
  denied = io.Error { path: "fake.csv", reason: :denied }
  Folders.read.answer_next(each(:failed(denied), :timed_out, :canceled, :malformed))
  expect rectifier.reconcile(sample_audit()) fails ReadError { folder: :monitors, .. }
}

test "nothing is settled without a folder that can't be listed" {
  missing = io.Error { path: ".", reason: :missing }
  Folders.list.answer_next(each(:failed(missing), :timed_out, :canceled, :malformed))
  expect rectifier.reconcile(sample_audit()) fails ReadError { folder: :logs, .. }
}
