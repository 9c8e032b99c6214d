// Writes a report as CSV, with one row for each month, or one for each record.

import csv
import time { YearMonth }
import ./months { Reason }
import ./raw_lines { lines_of }
import ./reason_endings
import ./report { Report }

const header = "month,verdict,hours,outage_hours,allowed_hours,readings,off_readings,"
  + "drifting_readings,unmatched_readings,unreadable_lines_in_all_files,reasons"

const header_by_rectifier = "month,rectifier,verdict,hours,outage_hours,drifting_hours,coupons,"
  + "failed_coupons,unreadable_lines_in_all_files,reasons"

type ReadingCounts { all: Int = 0, off: Int = 0, drifting: Int = 0, unmatched: Int = 0 }

pub fn text_of(report: Report) -> Text {
  claim is_summary_of(result, report)

  header + "\n" + csv_of(rows_of(report))
}

pub fn text_by_rectifier_of(report: Report) -> Text {
  claim is_summary_by_rectifier_of(result, report)

  header_by_rectifier + "\n" + csv_of(rows_by_rectifier_of(report))
}

fn csv_of(rows: [List<Text>]) -> Text {
  claim csv.appends_ignoring_quotes(result, "", joined(rows))

  // Cells hold names from the files, which a spreadsheet mustn't run as formulas.
  var writer = csv.Writer.for_people(',', line_ending: :lf)
  for at, row in rows {
    invariant csv.appends_ignoring_quotes(writer.pending_text(), "", joined(rows[..at]))

    writer.write_row(row)
    proof quotes_are_ignored_piecewise(
      joined(rows[..at]),
      csv.join_cells(row, row.size, ',') + "\n",
    )
  }

  writer.take_text()
}

// Says that `text` is the header and then a row for each month, if quoting marks are ignored.
pub spec fn is_summary_of(text: [u8], report: Report) -> Bool {
  rows = rows_of(report)
  has_verdicts(rows, report)
    and text.starts_with(header + "\n")
    and csv.appends_ignoring_quotes(text[header.size + 1..], "", joined(rows))
}

// Says the same of the summary by rectifier, with a row for each record.
pub spec fn is_summary_by_rectifier_of(text: [u8], report: Report) -> Bool {
  rows = rows_by_rectifier_of(report)
  has_records(rows, report)
    and text.starts_with(header_by_rectifier + "\n")
    and csv.appends_ignoring_quotes(text[header_by_rectifier.size + 1..], "", joined(rows))
}

proof fn quotes_are_ignored_piecewise(first: [u8], second: [u8]) {
  claim csv.appends_ignoring_quotes(first + second, first, second)
}

spec fn joined(rows: [List<Text>]) -> [u8] {
  rows.flat_map(row => csv.join_cells(row, row.size, ',') + "\n")
}

spec fn has_verdicts(rows: [List<Text>], report: Report) -> Bool {
  rows.size == report.months.size and every at, month in report.months {
    rows[at].size == 11
      and rows[at][0] == "{month.month}"
      and rows[at][1] == (if month.is_protected { "protected" } else { "not protected" })
      and rows[at][2] == "{month.hours}"
      and rows[at][3] == "{month.outage_hours}"
  }
}

spec fn has_records(rows: [List<Text>], report: Report) -> Bool {
  rows.size == report.records.size and every at, record in report.records {
    rows[at].size == 10
      and rows[at][0] == "{record.month}"
      and rows[at][1] == on_one_line(record.rectifier)
      and rows[at][2] == (if record.is_protected { "protected" } else { "not protected" })
      and rows[at][3] == "{record.hours_in_service}"
      and rows[at][4] == "{record.outage_hours}"
      and rows[at][5] == "{record.drifting_hours}"
  }
}

fn rows_of(report: Report) -> List<List<Text>> {
  claim has_verdicts(result, report)

  counts_by_month = count_readings(report)
  unreadable_lines = count_unreadable_lines(report)
  var rows = List<List<Text>>()
  for month in report.months {
    counts = counts_by_month.get(month.month) else ReadingCounts {}
    rows.push([
      "{month.month}",
      verdict_of(month.is_protected),
      "{month.hours}",
      "{month.outage_hours}",
      "{report.audit.allowed_hours}",
      "{counts.all}",
      "{counts.off}",
      "{counts.drifting}",
      "{counts.unmatched}",
      "{unreadable_lines}",
      cell_of(month.reasons),
    ])
  }

  rows
}

fn rows_by_rectifier_of(report: Report) -> List<List<Text>> {
  claim has_records(result, report)

  unreadable_lines = count_unreadable_lines(report)
  report.records.map(record => [
    "{record.month}",
    on_one_line(record.rectifier),
    verdict_of(record.is_protected),
    "{record.hours_in_service}",
    "{record.outage_hours}",
    "{record.drifting_hours}",
    "{record.coupons.size}",
    "{record.coupons.count(judged => judged.has_failed)}",
    "{unreadable_lines}",
    cell_of(record.reasons),
  ])
}

fn verdict_of(is_protected: Bool) -> Str {
  if is_protected { "protected" } else { "not protected" }
}

fn cell_of(reasons: [Reason]) -> Text { on_one_line(reasons.map(reason => "{reason}").join("; ")) }

// A name in the audit may have a line break, and `is_summary` reads a line at a time.
fn on_one_line(text: Str) -> Text {
  claim not result.bytes.has('\r') and not result.bytes.has('\n')

  text.replace("\r\n", "\n").replace("\r", "\n").replace("\n", " ")
}

// A line that can't be read could belong to any month, so every row owns up to all of them. Rows
// that are too high to believe are counted with them.
fn count_unreadable_lines(report: Report) -> Int {
  report.log_problems.count(problem => problem.kind is :unreadable(_) | :too_high)
    + report.readings.count(entry => entry.outcome is :unmatched(:unreadable(_)))
}

// A summary that was saved among the logs mustn't be taken for one on the next run. A file with
// anything else in it isn't a summary, since passing it over could lose a reading.
pub fn is_summary(contents: [u8]) -> Bool {
  spec texts = lines_of(contents)

  claim if result {
    (texts[0] == header.bytes
        and every line in texts[1..] { line.trim().size == 0 or is_month_row(line) })
      or (texts[0] == header_by_rectifier.bytes
        and every line in texts[1..] { line.trim().size == 0 or is_record_row(line) })
  }

  // This rules out other files without splitting them.
  start = raw_lines.trim_invisible_start(contents)
  if not start.starts_with(header) and not start.starts_with(header_by_rectifier) { return false }

  lines = raw_lines.split_lines(contents)
  if lines.size < 2 { return false }  // A saved header always ends with a line break.
  if lines[0] == header_by_rectifier {
    return lines[1..].all(row => row.trim().is_empty() or is_record_row(row))
  }

  lines[0] == header and lines[1..].all(row => row.trim().is_empty() or is_month_row(row))
}

fn is_month_row(line: [u8]) -> Bool {
  cells = cells_of(line) else return false
  cells.size == header.split(',').count()
    and YearMonth.parse(cells[0]) is not none
    and cells[1] is "protected" | "not protected"
    and are_counts_then_reasons(cells[2..])
}

fn is_record_row(line: [u8]) -> Bool {
  cells = cells_of(line) else return false
  cells.size == header_by_rectifier.split(',').count()
    and YearMonth.parse(cells[0]) is not none
    and cells[2] is "protected" | "not protected"
    and are_counts_then_reasons(cells[3..])
}

// A row that was cut short may have a reading run on from it, in any of these cells.
fn are_counts_then_reasons(cells: [Text]) -> Bool {
  reasons = cells.last() else return false
  cells[..cells.size - 1].all(cell => cell.to_u64() is not none)
    and reason_endings.ends_with_reason(reasons)
}

fn cells_of(line: [u8]) -> List<Text>? {
  text = try line.trim().utf8()
  [cells] = (csv.rows(text, ',') catch _ { return none }) else return none
  cells
}

fn count_readings(report: Report) -> Map<YearMonth, ReadingCounts> {
  var by_month = Map<YearMonth, ReadingCounts>()
  for entry in report.readings {
    taken = entry.time() else continue
    month = time.date(taken + report.audit.utc_offset).year_month()
    edit counts = by_month.get_or_insert(month, ReadingCounts {})
    counts.all += 1
    match entry.outcome {
      :paired(_, interval) => match interval.state {
        :steady => {}
        :drifting => counts.drifting += 1
        :off => counts.off += 1
      }
      :unmatched(_) => counts.unmatched += 1
    }
  }

  by_month
}
