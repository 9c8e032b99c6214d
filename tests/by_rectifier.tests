// The summary by rectifier.

import csv
import rectifier { Audit, Folders, SaveError, SummaryFile, TargetAmps }
import time { YearMonth }
import ./support/healthy_february { audit_of_both, change_rows, log_start, on_the_10th, run_both }

with rectifier

fn summary() -> Text {
  rectifier.summary_by_rectifier_of(rectifier.reconcile(audit_of_both()))
}

test "the summary by rectifier has a row for each record" {
  run_both()
  change_rows("R1", "2026-01-31T12:00:00Z", 30, 0.0)
  change_rows("R2", "2026-02-01T10:00:00Z", 20, 0.0)
  change_rows("R2", on_the_10th("00:00"), 100, 8.0)
  Folders.upload("C1", "R1", on_the_10th("12:00"), -500.0)

  report = rectifier.reconcile(Audit { ..audit_of_both(), criterion: none })
  expect rectifier.summary_by_rectifier_of(report) == """
    month,rectifier,verdict,hours,outage_hours,drifting_hours,coupons,failed_coupons,unreadable_lines_in_all_files,reasons
    2026-02,R1,not protected,672,18,0,0,0,0,"R1 was out for 30 hours from 2026-01-31T12:00:00Z, which is more than allowed"
    2026-02,R2,protected,672,20,100,0,0,0,"the longest outage was 20 hours, which is allowed"

    """
}

test "a saved summary by rectifier is passed over in both folders" {
  run_both()
  Folders.logs["second.csv"] = """
    rectifier,time,amps,volts
    R1,{on_the_10th("01:00")},15,24
    R1,{on_the_10th("02:00")},65535,24
    """

  report = rectifier.reconcile(audit_of_both())
  rectifier.save_summary_by_rectifier(report)
  saved = SummaryFile.contents else panic("nothing was saved")
  expect saved.lines()[1] == "2026-02,R1,protected,672,0,2,0,0,1,no outage"

  Folders.logs["summary.csv"] = saved
  Folders.monitors["summary.csv"] = saved
  expect rectifier.reconcile(audit_of_both()) == report
}

test "each row is one line, and is passed over, whatever its month and its names" (
  month: YearMonth,
  name: Text,
) {
  targets: Map<Text, TargetAmps> = Map.of_pairs([(name, 10.0), ("=R\n\"1\",\r2", 10.0)])
  audit = Audit { first_month: month, last_month: month, allowed_hours: 24, targets }
  report = rectifier.reconcile(audit)
  text = rectifier.summary_by_rectifier_of(report)
  expect text.count("\n") == 1 + report.records.size

  Folders.logs["summary.csv"] = text
  Folders.monitors["summary.csv"] = text
  expect rectifier.reconcile(audit) == report
}

test "a rectifier's name can't become a formula" {
  name = each("=1+1", "@SUM(A1)", "+A1", "-A1")
  run_both()
  Folders.log(name, log_start, hours: 48, amps: 10.0)
  row = csv.rows(summary(), ',')[1]
  expect row[1] == "'{name}"
  expect row[9] == "'{name} has logs, but isn't among the audit's rectifiers"
}

test "a summary by rectifier that may not have been saved is a failure" {
  SummaryFile.save.answer_next(each(:failed(:full), :timed_out, :canceled, :malformed))
  report = rectifier.reconcile(audit_of_both())
  expect rectifier.save_summary_by_rectifier(report) fails SaveError { .. }
}

test "a reading can't hide in a summary by rectifier, wherever that was cut short" {
  run_both()
  last_row = "2026-02,R2,protected,672,0,0,0,0,0,no outage\n"
  kept = last_row[..each(0..=last_row.size)]
  joined = "{summary().trim_suffix(last_row)}{kept}C1,R1,{on_the_10th("12:00")},-500"
  Folders.monitors["joined.csv"] = joined
  expect rectifier.reconcile(audit_of_both()).readings.size == joined.lines().size
}
