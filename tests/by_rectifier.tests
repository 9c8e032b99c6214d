// The summary by rectifier.

import csv
import rectifier { Audit, Folders, SaveError, SummaryFile }
import ./support/healthy_february { audit_of_both, change_rows, log_start, on_the_10th, run_both }

with rectifier

test "the summary by rectifier has a row for each record" {
  run_both()
  change_rows("R1", "2026-01-31T12:00:00Z", 30, 0.0)
  change_rows("R2", "2026-02-01T10:00:00Z", 20, 0.0)
  change_rows("R2", on_the_10th("00:00"), 100, 8.0)
  Folders.upload("C1", "R1", on_the_10th("12:00"), -500.0)

  report = rectifier.reconcile(Audit { ..audit_of_both(), criterion: none })
  expect rectifier.summary_by_rectifier_of(report) == """
    month,rectifier,verdict,hours,outage_hours,drifting_hours,coupons,failed_coupons,unreadable_lines_in_all_files,reasons
    2026-02,R1,not protected,672,18,0,0,0,0,"R1 was out for 30 hours from 2026-01-31T12:00:00Z, which is more than allowed"
    2026-02,R2,protected,672,20,100,0,0,0,"the longest outage was 20 hours, which is allowed"

    """
}

test "a rectifier's name can't become a formula" {
  name = each("=1+1", "@SUM(A1)", "+A1", "-A1")
  run_both()
  Folders.log(name, log_start, hours: 48, amps: 10.0)
  row = csv.rows(rectifier.summary_by_rectifier_of(rectifier.reconcile(audit_of_both())), ',')[1]
  expect row[1] == "'{name}"
  expect row[9] == "'{name} has logs, but isn't among the audit's rectifiers"
}

test "a summary by rectifier that may not have been saved is a failure" {
  SummaryFile.save.answer_next(each(:failed(:full), :timed_out, :canceled, :malformed))
  report = rectifier.reconcile(audit_of_both())
  expect rectifier.save_summary_by_rectifier(report) fails SaveError { .. }
}
