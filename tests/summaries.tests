// What the two summaries say, and how they write names.

import csv
import rectifier { Audit, Coupon, Criterion, Folders, Report, SaveError, SummaryFile }
import ../src/samples { sample_audit }
import ./support/bytes { Break, report_of }
import ./support/healthy_february {
  audit_of_both, change_rows, february_audit, good_log, log_start, on_the_10th, run_both,
}
import ./support/summary_kinds { SummaryKind }

with rectifier

test "the summary has a row for each month, by the pipeline's clock" {
  Folders.log("R1", "2026-01-01T06:00:00Z", hours: 1400, amps: 10.0)
  Folders.log("R1", "2026-01-02T00:00:00Z", hours: 3, amps: 0.0)
  Folders.log("R1", "2026-01-03T00:00:00Z", hours: 3, amps: 7.0)
  Folders.logs["notes.txt"] = "Fuse replaced."
  for day in ["01-02", "01-03", "01-03", "02-01", "02-02"] {
    Folders.upload("C1", "R1", "2026-{day}T01:00:00Z", -900.0)
  }

  Folders.upload("C1", "R1", "2026-03-01T01:00:00Z", -900.0)
  Folders.upload("C1", "R1", "noon", -900.0)

  report = rectifier.reconcile(Audit { ..sample_audit(), utc_offset: -6h })
  expect SummaryFile.contents is none
  rectifier.save_summary(report)
  expect SummaryFile.contents == """
    month,verdict,hours,outage_hours,allowed_hours,readings,off_readings,drifting_readings,unmatched_readings,unreadable_lines_in_all_files,reasons
    2026-01,protected,744,3,24,4,1,2,0,2,"the longest outage was 3 hours, which is allowed"
    2026-02,not protected,672,16,24,2,0,0,1,2,"R1 was out for at least 16 hours (16 unlogged) from 2026-02-28T14:00:00Z, and the logs don't show its whole length"

    """
}

test "the summary by rectifier has a row for each record" {
  run_both()
  change_rows("R1", "2026-01-31T12:00:00Z", 30, 0.0)
  change_rows("R2", "2026-02-01T10:00:00Z", 20, 0.0)
  change_rows("R2", on_the_10th("00:00"), 100, 8.0)
  Folders.upload("C1", "R1", on_the_10th("12:00"), -500.0)

  report = rectifier.reconcile(Audit { ..audit_of_both(), criterion: none })
  expect rectifier.summary_by_rectifier_of(report) == """
    month,rectifier,verdict,hours,outage_hours,drifting_hours,coupons,failed_coupons,unreadable_lines_in_all_files,reasons
    2026-02,R1,not protected,672,18,0,0,0,0,"R1 was out for 30 hours from 2026-01-31T12:00:00Z, which is more than allowed"
    2026-02,R2,protected,672,20,100,0,0,0,"the longest outage was 20 hours, which is allowed"

    """
}

test "a summary that may not have been saved is a failure" {
  SummaryFile.save.answer_next(each(:failed(:full), :timed_out, :canceled, :malformed))
  expect each(SummaryKind.all).save(rectifier.reconcile(sample_audit())) fails SaveError { .. }
}

test "a name from a log can't become a formula" {
  Folders.log("R1", "2026-01-01T00:00:00Z", hours: 1416, amps: 10.0)
  Folders.log("=1+1", "2026-01-01T00:00:00Z", hours: 1, amps: 10.0)
  rows = csv.rows(rectifier.summary_of(rectifier.reconcile(sample_audit())), ',')
  expect rows[1].last() == "'=1+1 has logs, but isn't among the audit's rectifiers"
}

test "a rectifier's name can't become a formula" {
  name = each("=1+1", "@SUM(A1)", "+A1", "-A1")
  run_both()
  Folders.log(name, log_start, hours: 48, amps: 10.0)
  row = csv.rows(rectifier.summary_by_rectifier_of(rectifier.reconcile(audit_of_both())), ',')[1]
  expect row[1] == "'{name}"
  expect row[9] == "'{name} has logs, but isn't among the audit's rectifiers"
}

test "a coupon's name can't become a formula, or break a summary's row" {
  run_both()
  must_report: List<Coupon> = [Coupon { rectifier: "R1", name: "C\n1,=1+1" }]
  audit = Audit { ..audit_of_both(), criterion: Criterion { millivolts: -850.0, must_report } }
  report = rectifier.reconcile(audit)
  text = each(SummaryKind.all).text_of(report)
  expect csv.rows(text, ',')[1].last() == "coupon C 1,'=1+1 of R1 failed, as no reading counted"

  Folders.monitors["summary.csv"] = text
  expect rectifier.reconcile(audit) == report
}

fn summaries_of(report: Report) -> List<Text> { SummaryKind.all.map(kind => kind.text_of(report)) }

test "a line break in a name is one space in both summaries" {
  var audit = february_audit()
  audit.targets["R{each("\r", "\n", "\r\n")}2"] = 10.0
  summaries = summaries_of(report_of(good_log(), "", audit))
  expect summaries.all(text => text.contains("R 2 was out") and not text.has('\r'))
  expect summaries.map(text => text.lines().size) == [2, 3]
  expect csv.rows(summaries[1], ',')[1][1] == "R 2"
}

// The name is a rectifier's, and that of its coupon which must report.
fn summaries_naming(name: Str) -> List<Text> {
  var audit = february_audit()
  audit.targets[name] = 10.0
  audit.criterion = Criterion {
    millivolts: -850.0,
    must_report: [Coupon { rectifier: name, name }],
  }

  summaries_of(report_of("", "", audit))
}

test "the summaries are the same as if each break in a name were a space" (breaks: List<Break>) {
  expect summaries_naming("R{breaks.map(kind => "{kind.text}2").join("")}")
    == summaries_naming("R{" 2".repeat(breaks.size)}")
}
