// Writes a report as CSV, with one row for each month, or one for each record.

import csv
import time { YearMonth }
import ./months { Reason }
import ./report { Report }
import ./summary_columns { by_rectifier_header, monthly_header, verdict_cell }

type ReadingCounts { all: Int = 0, off: Int = 0, drifting: Int = 0, unmatched: Int = 0 }

pub fn text_of(report: Report) -> Text {
  claim is_summary_of(result, report)

  monthly_header + "\n" + csv_of(rows_of(report))
}

pub fn text_by_rectifier_of(report: Report) -> Text {
  claim is_summary_by_rectifier_of(result, report)

  by_rectifier_header + "\n" + csv_of(rows_by_rectifier_of(report))
}

fn csv_of(rows: [List<Text>]) -> Text {
  claim csv.appends_ignoring_quotes(result, "", joined(rows))

  // Cells hold names from the files, which a spreadsheet mustn't run as formulas.
  var writer = csv.Writer.for_people(',', line_ending: :lf)
  for at, row in rows {
    invariant csv.appends_ignoring_quotes(writer.pending_text(), "", joined(rows[..at]))

    writer.write_row(row)
    proof quotes_are_ignored_piecewise(
      joined(rows[..at]),
      csv.join_cells(row, row.size, ',') + "\n",
    )
  }

  writer.take_text()
}

// Says that `text` is the header and then a row for each month, if quoting marks are ignored.
pub spec fn is_summary_of(text: [u8], report: Report) -> Bool {
  rows = rows_of(report)
  has_verdicts(rows, report)
    and text.starts_with(monthly_header + "\n")
    and csv.appends_ignoring_quotes(text[monthly_header.size + 1..], "", joined(rows))
}

// Says the same of the summary by rectifier, with a row for each record.
pub spec fn is_summary_by_rectifier_of(text: [u8], report: Report) -> Bool {
  rows = rows_by_rectifier_of(report)
  has_records(rows, report)
    and text.starts_with(by_rectifier_header + "\n")
    and csv.appends_ignoring_quotes(text[by_rectifier_header.size + 1..], "", joined(rows))
}

proof fn quotes_are_ignored_piecewise(first: [u8], second: [u8]) {
  claim csv.appends_ignoring_quotes(first + second, first, second)
}

spec fn joined(rows: [List<Text>]) -> [u8] {
  rows.flat_map(row => csv.join_cells(row, row.size, ',') + "\n")
}

spec fn has_verdicts(rows: [List<Text>], report: Report) -> Bool {
  rows.size == report.months.size and every at, month in report.months {
    rows[at].size == 11
      and rows[at][0] == "{month.month}"
      and rows[at][1] == (if month.is_protected { "protected" } else { "not protected" })
      and rows[at][2] == "{month.hours}"
      and rows[at][3] == "{month.outage_hours}"
  }
}

spec fn has_records(rows: [List<Text>], report: Report) -> Bool {
  rows.size == report.records.size and every at, record in report.records {
    rows[at].size == 10
      and rows[at][0] == "{record.month}"
      and rows[at][1] == on_one_line(record.rectifier)
      and rows[at][2] == (if record.is_protected { "protected" } else { "not protected" })
      and rows[at][3] == "{record.hours_in_service}"
      and rows[at][4] == "{record.outage_hours}"
      and rows[at][5] == "{record.drifting_hours}"
  }
}

// The cells are in the order of `monthly_columns`.
fn rows_of(report: Report) -> List<List<Text>> {
  claim has_verdicts(result, report)

  counts_by_month = count_readings(report)
  unreadable_lines = count_unreadable_lines(report)
  var rows = List<List<Text>>()
  for month in report.months {
    counts = counts_by_month.get(month.month) else ReadingCounts {}
    rows.push([
      "{month.month}",
      verdict_cell(month.is_protected),
      "{month.hours}",
      "{month.outage_hours}",
      "{report.audit.allowed_hours}",
      "{counts.all}",
      "{counts.off}",
      "{counts.drifting}",
      "{counts.unmatched}",
      "{unreadable_lines}",
      reasons_cell(month.reasons),
    ])
  }

  rows
}

// The cells are in the order of `by_rectifier_columns`.
fn rows_by_rectifier_of(report: Report) -> List<List<Text>> {
  claim has_records(result, report)

  unreadable_lines = count_unreadable_lines(report)
  report.records.map(record => [
    "{record.month}",
    on_one_line(record.rectifier),
    verdict_cell(record.is_protected),
    "{record.hours_in_service}",
    "{record.outage_hours}",
    "{record.drifting_hours}",
    "{record.coupons.size}",
    "{record.coupons.count(judged => judged.has_failed)}",
    "{unreadable_lines}",
    reasons_cell(record.reasons),
  ])
}

fn reasons_cell(reasons: [Reason]) -> Text {
  on_one_line(reasons.map(reason => "{reason}").join("; "))
}

// A name in the audit may have a line break, and a saved summary is read a line at a time.
fn on_one_line(text: Str) -> Text {
  claim not result.bytes.has('\r') and not result.bytes.has('\n')

  text.replace("\r\n", "\n").replace("\r", "\n").replace("\n", " ")
}

// A line that can't be read could belong to any month, so every row owns up to all of them. Rows
// that are too high to believe are counted with them.
fn count_unreadable_lines(report: Report) -> Int {
  report.log_problems.count(problem => problem.kind is :unreadable(_) | :too_high)
    + report.readings.count(entry => entry.outcome is :unmatched(:unreadable(_)))
}

fn count_readings(report: Report) -> Map<YearMonth, ReadingCounts> {
  var by_month = Map<YearMonth, ReadingCounts>()
  for entry in report.readings {
    taken = entry.time() else continue
    month = time.date(taken + report.audit.utc_offset).year_month()
    edit counts = by_month.get_or_insert(month, ReadingCounts {})
    counts.all += 1
    match entry.outcome {
      :paired(_, interval) => match interval.state {
        :steady => {}
        :drifting => counts.drifting += 1
        :off => counts.off += 1
      }
      :unmatched(_) => counts.unmatched += 1
    }
  }

  by_month
}
