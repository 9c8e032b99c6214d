// A summary that was saved among the raw files is passed over, unless anything was added to it.

import csv
import rectifier { Audit, Folders, Reason, SummaryFile, TargetAmps }
import time { YearMonth }
import ../src/samples { sample_audit }
import ./support/bytes { file_of, lines_of, report_of }
import ./support/healthy_february {
  audit_of_both, good_log, log_header, on_the_10th, rows, run_both, settle, upload_header,
}
import ./support/summary_kinds { SummaryKind }

with rectifier

test "a saved summary is passed over in both folders" {
  run_both()
  Folders.logs["second.csv"] = log_header + rows(1, 2, "15,24") + rows(2, 3, "65535,24")
  (kind, first_row) = each(
    (SummaryKind.monthly, "2026-02,protected,672,0,24,0,0,0,0,1,no outage"),
    (SummaryKind.by_rectifier, "2026-02,R1,protected,672,0,2,0,0,1,no outage"),
  )

  report = rectifier.reconcile(audit_of_both())
  kind.save(report)
  saved = SummaryFile.contents else panic("nothing was saved")
  expect saved.lines()[1] == first_row

  Folders.logs["summary.csv"] = saved
  Folders.monitors["summary.csv"] = saved
  expect rectifier.reconcile(audit_of_both()) == report
}

test "each row is one line, and is passed over, whatever its month and its names" (
  month: YearMonth,
  name: Text,
) {
  targets: Map<Text, TargetAmps> = Map.of_pairs([(name, 10.0), ("=R\n\"1\",\r2", 10.0)])
  audit = Audit { first_month: month, last_month: month, allowed_hours: 24, targets }
  report = report_of("", "", audit)
  for kind in SummaryKind.all {
    saved = kind.text_of(report)
    expect saved.count("\n") == 1 + if kind == :monthly { 1 } else { report.records.size }
    expect report_of(saved, saved, audit) == report
  }
}

test "a summary is passed over, whatever its reasons" (
  kind: SummaryKind,
  first: Reason,
  others: List<Reason>,
) {
  var report = report_of("", "")
  report.months[0].reasons = [first] + others
  report.records[0].reasons = [first] + others
  saved = kind.text_of(report)
  expect report_of(saved, saved) == report_of("", "")
}

// Summaries with these have been saved, so they stay here even if a reason is reworded.
test "a summary is passed over with any reason that was ever written" {
  reason = each(
    "no outage",
    "the longest outage was 3 hours, which is allowed",
    "no rectifier was in service for 24 of its hours",
    "R1 was out for 30 hours from 2026-02-10T00:00:00Z, which is more than allowed",
    "R1 was out for at least 1 hour from 2026-02-01T00:00:00Z, and the logs don't show its whole length",
    "R9 has logs, but isn't among the audit's rectifiers",
    "coupon C1 of R1 failed, as no reading counted",
    "coupon C1 of R1 failed, as 1 of 1 counted reading missed the criterion, and the least negative was -600.000 mV",
  )

  empty = report_of("", "")
  saved =
    "{rectifier.summary_of(empty).lines()[0]}\n2026-02,protected,672,0,24,0,0,0,0,0,\"{reason}\"\n"
  expect report_of(saved, saved) == empty
}

test "a saved summary is passed over after its line ends were changed" {
  empty = report_of("", "")
  saved = each(SummaryKind.all).text_of(empty)
  changed = concat([each("", "\u{feff}"), file_of(lines_of(saved), [each("\r\n", "\r")])])
  expect report_of(changed, "") == empty and report_of("", changed) == empty
}

test "a raw file whose first column is the month is read" {
  Folders.logs["a.csv"] = "month,rectifier,time,amps,volts\n2026-01,R1,2026-01-05T00:00Z,10,24"
  Folders.monitors["b.csv"] = """
    month,verdict,coupon,rectifier,time,millivolts,a,b,c,d,e
    2026-01,protected,C1,R1,2026-01-05T00:30Z,-900,,,,,
    """
  expect rectifier.reconcile(sample_audit()).readings.map(entry => "{entry}")
    == ["b.csv:2: C1 was read with R1 steady at 10.000 A"]
}

test "a summary whose reason was edited is unreadable" {
  Folders.logs["a.csv"] = good_log()
  saved = rectifier.summary_of(settle())
  Folders.logs["summary.csv"] = saved.replace("no outage", "no outage (checked)")

  report = settle()
  expect report.log_problems.map(problem => "{problem.source}")
    == ["summary.csv:1", "summary.csv:2"]
  expect report.log_problems.all(problem => problem.kind is :unreadable(_))
  expect rectifier.summary_of(report).lines()[1] == "2026-02,protected,672,0,24,0,0,0,0,2,no outage"
}

// It has two rows, whose reasons are in quotes.
fn sample_summary(kind: SummaryKind) -> Text { kind.text_of(rectifier.reconcile(sample_audit())) }

fn unreadable_lines() -> List<Int> {
  entries = rectifier.reconcile(sample_audit()).readings
  expect entries.all(entry => entry.outcome == :unmatched(:unreadable(:bad_header("coupon"))))
  entries.map(entry => Int(entry.source.line))
}

test "readings that follow a summary in the same file are reported" {
  Folders.monitors["joined.csv"] =
    sample_summary(each(SummaryKind.all)) + "{upload_header}C1,R1,2026-01-05T00:30Z,-900\n"
  expect unreadable_lines() == [1, 2, 3, 4, 5]
}

test "a reading can't hide in a summary's last row" {
  whole = sample_summary(each(SummaryKind.all)).trim_end()
  cut_short = whole.trim_suffix("\"")
  reading = "C1,R1,2026-01-05T00:30Z,-900"
  Folders.monitors["joined.csv"] =
    each("{whole}{reading}", "{whole},{reading}", "{cut_short}{reading}")
  expect unreadable_lines() == [1, 2, 3]

  Folders.monitors["joined.csv"] = each("{whole}\r{reading}", "{cut_short}\n{reading}\"")
  expect unreadable_lines() == [1, 2, 3, 4]
}

test "a reading that runs on from a row that was cut short is reported" {
  header = sample_summary(:monthly).lines()[0]
  Folders.monitors["joined.csv"] =
    "{header}\n2026-02,protected,672,0,24,0,0,C1,R1,2026-02-10T00:00Z,-500"
  expect unreadable_lines() == [1, 2]
  expect csv.rows(sample_summary(:monthly), ',')[1][9] == "2"
}

test "a reading with as many cells as a summary's row isn't taken for one" {
  first_cells = each("2026-01,C1", "C1,protected")
  Folders.monitors["joined.csv"] =
    "{sample_summary(:monthly)}{first_cells},R1,2026-01-05T00:30Z,-900,,,,,,"
  expect unreadable_lines() == [1, 2, 3, 4]
}

test "log rows that follow a summary in the same file are reported" {
  Folders.logs["joined.csv"] = sample_summary(each(SummaryKind.all)) + "R1,2026-01-05T00:00Z,0,0\n"
  problems = rectifier.reconcile(sample_audit()).log_problems
  expect problems.map(problem => Int(problem.source.line)) == [1, 2, 3, 4]
}

test "a reading can't hide in a summary by rectifier, wherever that was cut short" {
  run_both()
  saved = rectifier.summary_by_rectifier_of(rectifier.reconcile(audit_of_both()))
  last_row = "2026-02,R2,protected,672,0,0,0,0,0,no outage\n"
  kept = last_row[..each(0..=last_row.size)]
  joined = "{saved.trim_suffix(last_row)}{kept}C1,R1,{on_the_10th("12:00")},-500"
  Folders.monitors["joined.csv"] = joined
  expect rectifier.reconcile(audit_of_both()).readings.size == joined.lines().size
}

table Cell   | text: Str {
  name       | "R1"
  number     | "7"
  millivolts | "-500"
  inches     | `6"`
  quoted     | `"R1"`
  blank      | ""
}

// A row of a log or an upload, whose columns may be in any order.
data Row { cells: List<Cell>, time_place: u8 }

fn Row.text(self) -> Text {
  var cells = @cells.map(cell => copy cell.text)
  cells.insert(Int(@time_place) % (cells.size + 1), "2026-02-10T00:00Z")
  cells.join(",")
}

test "no row can hide in a summary, wherever that was cut short" (kind: SummaryKind, row: Row) {
  // The first summary's reasons have no quotes, and the second's do.
  for log in [good_log(), ""] {
    saved = kind.text_of(report_of(log, ""))
    for kept in saved.find_or_end('\n')..=saved.size {
      joined = saved[..kept] + row.text()
      report = report_of(joined, joined)
      expect report.readings.size == joined.lines().size
      expect report.log_problems.size == joined.lines().size
    }
  }
}
