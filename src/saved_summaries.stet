// Recognizes a summary that was saved among the raw files, so that the next run passes it over.

import csv
import time { YearMonth }
import ./raw_lines { lines_of }
import ./reason_endings
import ./summary_columns {
  Column, by_rectifier_columns, by_rectifier_header, monthly_columns, monthly_header, verdict_cell,
}

// A file with anything else in it isn't a summary, since passing it over could lose a reading.
pub fn is_saved_summary(contents: [u8]) -> Bool {
  claim if result {
    has_only_rows(contents, monthly_header, monthly_columns)
      or has_only_rows(contents, by_rectifier_header, by_rectifier_columns)
  }

  // This rules out other files without splitting them.
  start = raw_lines.trim_invisible_start(contents)
  if start.starts_with(monthly_header) {
    return is_table(contents, monthly_header, monthly_columns)
  }

  start.starts_with(by_rectifier_header)
    and is_table(contents, by_rectifier_header, by_rectifier_columns)
}

fn is_table(contents: [u8], header: Str, columns: [Column]) -> Bool {
  claim if result { has_only_rows(contents, header, columns) }

  lines = raw_lines.split_lines(contents)
  if lines.size < 2 { return false }  // A saved header always ends with a line break.
  lines[0] == header and lines[1..].all(line => line.trim().is_empty() or is_row(line, columns))
}

spec fn has_only_rows(contents: [u8], header: Str, columns: [Column]) -> Bool {
  lines = lines_of(contents)
  lines[0] == header.bytes
    and every line in lines[1..] { line.trim().size == 0 or is_row(line, columns) }
}

// A row that was cut short may have a reading run on from it, so every cell is checked.
fn is_row(line: [u8], columns: [Column]) -> Bool {
  cells = read_as_written(line) else return false
  if cells.size != columns.size { return false }
  for at, column in columns {
    if not can_hold(column, cells[at]) { return false }
  }

  true
}

fn can_hold(column: Column, cell: Str) -> Bool {
  match column.holds {
    :month => YearMonth.parse(cell) is not none
    :name => true
    :verdict => cell == verdict_cell(true) or cell == verdict_cell(false)
    :count => cell.to_u64() is not none
    :reasons => reason_endings.ends_with_reason(cell)
  }
}

// The csv library wrote the row, so it reads it back. csv_cells.stet trims each cell, as loggers
// need, and would let a row that was edited pass for a saved one.
fn read_as_written(line: [u8]) -> List<Text>? {
  text = try line.trim().utf8()
  [cells] = (csv.rows(text, ',') catch _ { return none }) else return none
  cells
}
