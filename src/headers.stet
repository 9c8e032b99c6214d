// Recognizes a different header partway down a file. Where files were joined, the rows below one
// may have their volts where the amps were.

import zone
import ./header_cells
import ./raw_lines { byte_order_mark }

// This is README.md's test, with a function for each of its four conditions. `header` is the file's
// own, and `columns` are the names that it needs.
pub fn is_other_header(line: [u8], header: [u8], columns: [Str]) -> Bool {
  if not may_have_two_names(line, columns) { return false }

  own_cells = header_cells.split_own_header(header)
  cells = header_cells.split_later_line(line, own_cells.size, columns.size)
  has_two_names(cells, columns)
    and not is_full_row_with_time(cells, own_cells)
    and not is_row_of_units(cells, own_cells, columns)
    and not is_repeat(line, header)
}

// This rules out most lines cheaply, as most of their cells have digits, and no name does.
fn may_have_two_names(line: [u8], columns: [Str]) -> Bool {
  words = line.split(',').filter(part => not part.any(byte => byte.is_digit()))
  words.size >= 2 and has_two_names(words, columns)
}

fn has_two_names(cells: [[u8]], columns: [Str]) -> Bool {
  cells.count(cell => is_name(bare(cell), columns)) >= 2
}

fn is_full_row_with_time(cells: [[u8]], own_cells: [[u8]]) -> Bool {
  cells.size == own_cells.size and cells.any(is_time)
}

// Such a row names only amps and volts, in the places that they already have.
fn is_row_of_units(cells: [[u8]], own_cells: [[u8]], columns: [Str]) -> Bool {
  for at, cell in cells {
    name = bare(cell)
    if not is_name(name, columns) { continue }
    is_unit = name == "amps" or name == "volts"
    if not (is_unit and own_cells.get(at) is some(own) and bare(own) == name) { return false }
  }

  true
}

// A repeat may run on from the last cell of a row that had no line break. That row's year tells it
// from a header whose first column has a longer name.
fn is_repeat(line: [u8], header: [u8]) -> Bool {
  bare_line = bare(line)
  before = bare_line.strip_suffix(bare(header)) else return false
  before.is_empty() or (not before.ends_with(",") and before.split(',').any(begins_with_year))
}

const padding = ascii_set(" \t\"'")

// Returns the text in lower case, without spaces or quotes. A file that was joined on may still
// have its byte-order mark, so that goes too.
fn bare(text: [u8]) -> List<u8> {
  text.filter(byte => not padding.has(byte)).replace(byte_order_mark, "").lower_ascii()
}

fn is_name(bare_cell: [u8], columns: [Str]) -> Bool { columns.any(column => column == bare_cell) }

fn is_time(cell: [u8]) -> Bool {
  cell.trim_chars(padding).utf8() is some(text) and zone.parse_iso8601(text) is not none
}

fn begins_with_year(cell: [u8]) -> Bool { cell.slice(0, 4)?.parse_digits(10) is not none }
