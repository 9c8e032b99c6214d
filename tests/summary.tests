import csv
import rectifier { Audit, Folders, SaveError, SummaryFile }
import ../src/samples { sample_audit }

with rectifier

test "the summary has a row for each month, by the pipeline's clock" {
  Folders.log("R1", "2026-01-01T06:00:00Z", hours: 1400, amps: 10.0)
  Folders.log("R1", "2026-01-02T00:00:00Z", hours: 3, amps: 0.0)
  Folders.log("R1", "2026-01-03T00:00:00Z", hours: 3, amps: 7.0)
  Folders.logs["notes.txt"] = "Fuse replaced."
  for day in ["01-02", "01-03", "01-03", "02-01", "02-02"] {
    Folders.upload("C1", "R1", "2026-{day}T01:00:00Z", -900.0)
  }

  Folders.upload("C1", "R1", "2026-03-01T01:00:00Z", -900.0)
  Folders.upload("C1", "R1", "noon", -900.0)

  report = rectifier.reconcile(Audit { ..sample_audit(), utc_offset: -6h })
  expect SummaryFile.contents is none
  rectifier.save_summary(report)
  expect SummaryFile.contents == """
    month,verdict,hours,outage_hours,allowed_hours,readings,off_readings,drifting_readings,unmatched_readings,unreadable_lines_in_all_files,reasons
    2026-01,protected,744,3,24,4,1,2,0,2,"the longest outage was 3 hours, which is allowed"
    2026-02,not protected,672,16,24,2,0,0,1,2,"R1 was out for at least 16 hours (16 unlogged) from 2026-02-28T14:00:00Z, and the logs don't show its whole length"

    """
}

test "a name from a log can't become a formula" {
  Folders.log("R1", "2026-01-01T00:00:00Z", hours: 1416, amps: 10.0)
  Folders.log("=1+1", "2026-01-01T00:00:00Z", hours: 1, amps: 10.0)
  rows = csv.rows(rectifier.summary_of(rectifier.reconcile(sample_audit())), ',')
  expect rows[1].last() == "'=1+1 has logs, but isn't among the audit's rectifiers"
}

test "a summary that may not have been saved is a failure" {
  SummaryFile.save.answer_next(each(:failed(:full), :timed_out, :canceled, :malformed))
  expect rectifier.save_summary(rectifier.reconcile(sample_audit())) fails SaveError { .. }
}
