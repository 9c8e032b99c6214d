import csv
import rectifier { Audit, Folders, SaveError, SummaryFile, TargetAmps }
import time { YearMonth }
import ../src/samples { sample_audit }

with rectifier

test "the summary has a row for each month, by the pipeline's clock" {
  Folders.log("R1", "2026-01-01T06:00:00Z", hours: 1400, amps: 10.0)
  Folders.log("R1", "2026-01-02T00:00:00Z", hours: 3, amps: 0.0)
  Folders.log("R1", "2026-01-03T00:00:00Z", hours: 3, amps: 7.0)
  Folders.logs["notes.txt"] = "Fuse replaced."
  for day in ["01-02", "01-03", "01-03", "02-01", "02-02"] {
    Folders.upload("C1", "R1", "2026-{day}T01:00:00Z", -900.0)
  }

  Folders.upload("C1", "R1", "2026-03-01T01:00:00Z", -900.0)
  Folders.upload("C1", "R1", "noon", -900.0)

  report = rectifier.reconcile(Audit { ..sample_audit(), utc_offset: -6h })
  expect SummaryFile.contents is none
  rectifier.save_summary(report)
  expect SummaryFile.contents == """
    month,verdict,hours,outage_hours,allowed_hours,readings,off_readings,drifting_readings,unmatched_readings,unreadable_lines_in_all_files,reasons
    2026-01,protected,744,3,24,4,1,2,0,2,"the longest outage was 3 hours, which is allowed"
    2026-02,not protected,672,16,24,2,0,0,1,2,"R1 was out for at least 16 hours (16 unlogged) from 2026-02-28T14:00:00Z, and the logs don't show its whole length"

    """
}

test "a name from a log can't become a formula" {
  Folders.log("R1", "2026-01-01T00:00:00Z", hours: 1416, amps: 10.0)
  Folders.log("=1+1", "2026-01-01T00:00:00Z", hours: 1, amps: 10.0)
  rows = csv.rows(rectifier.summary_of(rectifier.reconcile(sample_audit())), ',')
  expect rows[1].last() == "'=1+1 has logs, but isn't among the audit's rectifiers"
}

test "a summary that may not have been saved is a failure" {
  SummaryFile.save.answer_next(each(:failed(:full), :timed_out, :canceled, :malformed))
  expect rectifier.save_summary(rectifier.reconcile(sample_audit())) fails SaveError { .. }
}

const upload = "coupon,rectifier,time,millivolts\nC1,R1,2026-01-05T00:30Z,-900\n"

fn sample_summary() -> Text { rectifier.summary_of(rectifier.reconcile(sample_audit())) }

fn unreadable_lines() -> List<Int> {
  entries = rectifier.reconcile(sample_audit()).readings
  expect entries.all(entry => entry.outcome == :unmatched(:unreadable(:bad_header("coupon"))))
  entries.map(entry => Int(entry.source.line))
}

test "a summary is passed over, whatever its month and its rectifiers' names" (
  month: YearMonth,
  name: Text,
) {
  targets: Map<Text, TargetAmps> = Map.of_pairs([(name, 10.0), ("=R\n\"1\",\r2", 10.0)])
  audit = Audit { first_month: month, last_month: month, allowed_hours: 24, targets }
  report = rectifier.reconcile(audit)
  Folders.logs["summary.csv"] = rectifier.summary_of(report)
  Folders.monitors["summary.csv"] = rectifier.summary_of(report)
  expect rectifier.reconcile(audit) == report
}

test "readings that follow a summary in the same file are reported" {
  Folders.monitors["joined.csv"] = sample_summary() + upload
  expect unreadable_lines() == [1, 2, 3, 4, 5]
}

test "a reading can't hide in a summary's last row" {
  whole = sample_summary().trim_end()
  cut_short = whole.trim_suffix("\"")
  reading = "C1,R1,2026-01-05T00:30Z,-900"
  Folders.monitors["joined.csv"] =
    each("{whole}{reading}", "{whole},{reading}", "{cut_short}{reading}")
  expect unreadable_lines() == [1, 2, 3]

  Folders.monitors["joined.csv"] = each("{whole}\r{reading}", "{cut_short}\n{reading}\"")
  expect unreadable_lines() == [1, 2, 3, 4]
}

test "a reading that runs on from a row that was cut short is reported" {
  header = sample_summary().lines()[0]
  Folders.monitors["joined.csv"] =
    "{header}\n2026-02,protected,672,0,24,0,0,C1,R1,2026-02-10T00:00Z,-500"
  expect unreadable_lines() == [1, 2]
  expect csv.rows(sample_summary(), ',')[1][9] == "2"
}

test "a reading with as many cells as a summary's row isn't taken for one" {
  first_cells = each("2026-01,C1", "C1,protected")
  Folders.monitors["joined.csv"] = "{sample_summary()}{first_cells},R1,2026-01-05T00:30Z,-900,,,,,,"
  expect unreadable_lines() == [1, 2, 3, 4]
}

test "log rows that follow a summary in the same file are reported" {
  Folders.logs["joined.csv"] = sample_summary() + "R1,2026-01-05T00:00Z,0,0\n"
  problems = rectifier.reconcile(sample_audit()).log_problems
  expect problems.map(problem => Int(problem.source.line)) == [1, 2, 3, 4]
}

test "a raw file whose first column is the month is read" {
  Folders.logs["a.csv"] = "month,rectifier,time,amps,volts\n2026-01,R1,2026-01-05T00:00Z,10,24"
  Folders.monitors["b.csv"] = """
    month,verdict,coupon,rectifier,time,millivolts,a,b,c,d,e
    2026-01,protected,C1,R1,2026-01-05T00:30Z,-900,,,,,
    """
  expect rectifier.reconcile(sample_audit()).readings.map(entry => "{entry}")
    == ["b.csv:2: C1 was read with R1 steady at 10.000 A"]
}
