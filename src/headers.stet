// Recognizes a different header partway down a file. Where files were joined, the rows below one
// may have their volts where the amps were.

import zone
import ./csv_cells
import ./raw_lines { byte_order_mark }

const padding = ascii_set(" \t\r\"'")

// `header` is the file's own, and `columns` are the names that it needs.
pub fn is_other_header(line: [u8], header: [u8], columns: [Str]) -> Bool {
  // This rules out most lines cheaply, as most of their cells have digits, and no name does.
  words = line.split(',').filter(part => not part.any(byte => byte.is_digit()))
  if words.size < 2 or words.count(word => is_name(bare(word), columns)) < 2 { return false }

  own_cells = strict_cells(header) else loose_cells(header)
  cells = cells_of(line, own_cells.size, columns)
  names = cells.map(cell => bare(cell))
  names.count(name => is_name(name, columns)) >= 2
    and not (cells.size == own_cells.size and cells.any(is_time))
    and not is_row_of_units(names, own_cells.map(cell => bare(cell)), columns)
    and not is_repeat(line, header)
}

// Returns the text in lower case, without spaces or quotes. A file that was joined on may still
// have its byte-order mark, so that goes too.
fn bare(text: [u8]) -> List<u8> {
  text.filter(byte => not padding.has(byte)).replace(byte_order_mark, "").lower_ascii()
}

// Two quotes inside cells may enclose a remark, with its commas. They don't if they're inch marks,
// or if the line fits a file that has other columns for them to be in.
fn cells_of(line: [u8], width: Size, columns: [Str]) -> List<[u8]> {
  cells = strict_cells(line) else return loose_cells(line)
  fits = cells.size == width and width > columns.size
  if fits or not cells.any(may_open_remark) { cells } else { loose_cells(line) }
}

fn may_open_remark(cell: [u8]) -> Bool {
  cell.find('"') is some(at) and at > 0 and not cell[at - 1].is_digit()
}

fn strict_cells(line: [u8]) -> List<[u8]>? {
  if csv_cells.split_cells(line.trim()) is :cells(cells) { cells } else { none }
}

// Splits a line that may not be good CSV, or UTF-8, since a damaged header is still a header.
// Commas between quotes don't count, unless a quote is never closed.
fn loose_cells(line: [u8]) -> List<[u8]> {
  are_quotes_paired = line.count(byte => byte == '"') % 2 == 0
  var cells = List<[u8]>(), start = 0, is_quoted = false
  for at, byte in line {
    if byte == '"' and are_quotes_paired { is_quoted = not is_quoted }
    if byte == ',' and not is_quoted {
      cells.push(line[start..at])
      start = at + 1
    }
  }

  cells.push(line[start..])
  cells
}

fn is_name(bare_cell: [u8], columns: [Str]) -> Bool { columns.any(column => column == bare_cell) }

fn is_time(cell: [u8]) -> Bool {
  cell.trim_chars(padding).utf8() is some(text) and zone.parse_iso8601(text) is not none
}

fn is_row_of_units(names: [List<u8>], own_names: [List<u8>], columns: [Str]) -> Bool {
  for at, name in names {
    is_unit_in_place = (name == "amps" or name == "volts") and own_names.get(at) == name
    if is_name(name, columns) and not is_unit_in_place { return false }
  }

  true
}

// A repeat may run on from the last cell of a row that had no line feed. That row's year tells it
// from a header whose first column has a longer name.
fn is_repeat(line: [u8], header: [u8]) -> Bool {
  bare_line = bare(line)
  before = bare_line.strip_suffix(bare(header)) else return false
  before.is_empty() or (not before.ends_with(",") and before.split(',').any(begins_with_year))
}

fn begins_with_year(cell: [u8]) -> Bool { cell.slice(0, 4)?.parse_digits(10) is not none }
