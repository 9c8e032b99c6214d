// Writes a report as CSV, with one row for each month.

import csv
import time { YearMonth }
import ./report { Report }

const header = "month,verdict,hours,outage_hours,allowed_hours,readings,off_readings,"
  + "drifting_readings,unmatched_readings,unreadable_lines_in_all_files,reasons\n"

type ReadingCounts { all: Int = 0, off: Int = 0, drifting: Int = 0, unmatched: Int = 0 }

pub fn text_of(report: Report) -> Text {
  claim is_summary_of(result, report)

  // Reasons hold names from the files, which a spreadsheet mustn't run as formulas.
  var writer = csv.Writer.for_people(',', line_ending: :lf)
  rows = rows_of(report)
  for at, row in rows {
    invariant csv.appends_ignoring_quotes(writer.pending_text(), "", joined(rows[..at]))

    writer.write_row(row)
    proof quotes_are_ignored_piecewise(
      joined(rows[..at]),
      csv.join_cells(row, row.size, ',') + "\n",
    )
  }

  header + writer.take_text()
}

// Says that `text` is the header and then a row for each month, if quoting marks are ignored.
pub spec fn is_summary_of(text: [u8], report: Report) -> Bool {
  rows = rows_of(report)
  has_verdicts(rows, report)
    and text.starts_with(header)
    and csv.appends_ignoring_quotes(text[header.size..], "", joined(rows))
}

proof fn quotes_are_ignored_piecewise(first: [u8], second: [u8]) {
  claim csv.appends_ignoring_quotes(first + second, first, second)
}

spec fn joined(rows: [List<Text>]) -> [u8] {
  rows.flat_map(row => csv.join_cells(row, row.size, ',') + "\n")
}

spec fn has_verdicts(rows: [List<Text>], report: Report) -> Bool {
  rows.size == report.months.size and every at, month in report.months {
    rows[at].size == 11
      and rows[at][0] == "{month.month}"
      and rows[at][1] == (if month.is_protected { "protected" } else { "not protected" })
      and rows[at][2] == "{month.hours}"
      and rows[at][3] == "{month.outage_hours}"
  }
}

fn rows_of(report: Report) -> List<List<Text>> {
  claim has_verdicts(result, report)

  counts_by_month = count_readings(report)

  // A line that can't be read could belong to any month, so every row owns up to all of them.
  // Rows that are too high to believe are counted with them.
  unreadable_lines = report.log_problems.count(
    problem => problem.kind is :unreadable(_) | :too_high
  ) + report.readings.count(entry => entry.outcome is :unmatched(:unreadable(_)))

  var rows = List<List<Text>>()
  for month in report.months {
    counts = counts_by_month.get(month.month) else ReadingCounts {}
    rows.push([
      "{month.month}",
      if month.is_protected { "protected" } else { "not protected" },
      "{month.hours}",
      "{month.outage_hours}",
      "{report.audit.allowed_hours}",
      "{counts.all}",
      "{counts.off}",
      "{counts.drifting}",
      "{counts.unmatched}",
      "{unreadable_lines}",
      // A name in the audit may have a line break, and `is_summary` reads a line at a time.
      month.reasons.map(reason => "{reason}").join("; ").replace("\n", " "),
    ])
  }

  rows
}

// A summary that was saved among the logs mustn't be taken for one on the next run. A file with
// anything else in it isn't a summary, since passing it over could lose a reading.
pub fn is_summary(contents: [u8]) -> Bool {
  claim if result {
    contents.starts_with(header) and every line in contents[header.size..].parts('\n') {
      line.trim().size == 0 or is_month_row(line)
    }
  }

  rows = contents.strip_prefix(header) else return false
  rows.split('\n').all(row => row.trim().is_empty() or is_month_row(row))
}

fn is_month_row(line: [u8]) -> Bool {
  text = line.trim().utf8() else return false
  [cells] = (csv.rows(text, ',') catch _ { return false }) else return false
  cells.size == header.split(',').count()
    and YearMonth.parse(cells[0]) is not none
    and cells[1] is "protected" | "not protected"
}

fn count_readings(report: Report) -> Map<YearMonth, ReadingCounts> {
  var by_month = Map<YearMonth, ReadingCounts>()
  for entry in report.readings {
    taken = entry.time() else continue
    month = time.date(taken + report.audit.utc_offset).year_month()
    edit counts = by_month.get_or_insert(month, ReadingCounts {})
    counts.all += 1
    match entry.outcome {
      :paired(_, interval) => match interval.state {
        :steady => {}
        :drifting => counts.drifting += 1
        :off => counts.off += 1
      }
      :unmatched(_) => counts.unmatched += 1
    }
  }

  by_month
}
