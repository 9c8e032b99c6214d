// Reads the CSV that both folders hold. A damaged line costs only itself, and is never dropped
// without a word.
//
// A line reaches its cells in four steps:
// 1. `raw_lines.split_lines` cuts the file into lines.
// 2. `Sheet.new` reads the header, and asks `headers.is_other_header` where it stops holding.
// 3. `csv_cells.split_cells` cuts a line into cells, as they were written.
// 4. `Layout.pick` passes the cells of the columns that were asked for to `csv_cells.read_cell`.

import csv
import zone
import ./csv_cells { Split }
import ./headers { is_other_header }
import ./raw_lines { lines_of }

// A file's name below its folder, and a line in it, counted from 1.
pub data Source { file: Text, line: Size }

Source is Shown {
  fn text(self) -> Text { "{@file}:{@line}" }
}

// Why a line can't be read. A Text is a column's name, and a Size is a line's number.
pub type Flaw =
  | not_csv(csv.ErrorKind)
  | bad_header(Text)
  | other_header(Size)
  | wrong_cell_count
  | blank(Text)
  | bad_time
  | bad_number(Text)

Flaw is Shown {
  fn text(self) -> Text {
    match self {
      :not_csv(kind) => "{kind.message()}"
      :bad_header(column) => "the file's first line needs one column named {column}"
      :other_header(line) => "line {line} is a different header, so it needs a file of its own"
      :wrong_cell_count => "the line doesn't have one cell for each column"
      :blank(column) => "{column} is blank"
      :bad_time => "time isn't a date and a time with an offset, such as 2026-01-31T08:00Z"
      :bad_number(column) => "{column} isn't a number"
    }
  }
}

// A line's cells are trimmed, and in the order of the columns that were asked for.
pub type Line = cells(List<Text>) | flawed(Flaw)

pub fn Line.cells_or_fail(self) -> [Text] fails Flaw {
  match self {
    :cells(cells) => cells
    :flawed(flaw) => fail flaw
  }
}

type Header = found(Layout) | unusable(Flaw)
type Layout { width: Size, positions: List<Size> }

spec fn Header.describes(self, cells: List<[u8]>?, columns: [Str]) -> Bool {
  match self {
    :found(layout) => cells is some(names)
      and layout.width == names.size
      and layout.positions.size == columns.size
      and every at, column in columns { position_of(names, column) == layout.positions[at] }
    :unusable(_) => not is_header(cells, columns)
  }
}

// A file, whose lines can be read in any order.
pub type Sheet {
  pub readonly contents: [u8],
  pub readonly columns: [Str],
  lines: List<[u8]>,
  header_index: Size,
  header: Header,
  // The header only holds for the lines before this index.
  end: Size,
}
  claim @lines == lines_of(@contents) and @header_index == header_index_of(@contents)
  claim @header.describes(cells_at(@contents, @header_index), @columns)
  claim every index in 0..@lines.size { (index >= @end) == is_cut_off(@contents, @columns, index) }

pub fn Sheet.new(contents: [u8], columns: [Str]) -> Sheet {
  claim result.contents == contents and result.columns == columns

  lines = raw_lines.split_lines(contents)
  header_index = lines.find_where(line => not line.trim().is_empty()) else 0

  // If every line is blank, none will be given this flaw.
  header =
    read_header(split_unless_blank(lines[header_index]) else :flawed(:wrong_cell_count), columns)
  end = lines.find_where(line => is_other_header(line, lines[header_index], columns))
    else lines.size
  Sheet { contents, columns, lines, header_index, header, end }
}

pub fn Sheet.size(self) -> Size {
  claim result == lines_of(@contents).size

  @lines.size
}

// Returns none for a blank line or the header. A first line that isn't a good header may be a
// data line, so it's flawed, along with all the others.
pub fn Sheet.line(self, index: Size) -> Line? {
  require index < @size()
  claim (result is not none) == is_data_line(@contents, @columns, index)
  claim if result is some(:cells(cells)) {
    not is_cut_off(@contents, @columns, index)
      and cells.size == @columns.size
      and every at, column in @columns { cell_at(@contents, index, column) == cells[at] }
  } else {
    is_cut_off(@contents, @columns, index)
      or @columns.is_empty()
      or any column in @columns { cell_at(@contents, index, column) is none }
  }

  split = try split_unless_blank(@lines[index])
  match @header {
    :found(_) if index == @header_index => none
    :found(_) if index >= @end => :flawed(:other_header(@end + 1))
    :found(layout) => layout.pick(split)
    :unusable(flaw) => :flawed(flaw)
  }
}

// Each line is split by itself, so that a stray quote can't swallow the lines after it.
fn split_unless_blank(bytes: [u8]) -> Split? {
  claim (result is none) == is_blank_line(bytes)
  claim if not bytes.trim().has('"') and not is_blank_line(bytes) {
    result is some(:cells(cells)) and cells == bytes.trim().parts(',')
  }

  trimmed = bytes.trim()
  if trimmed.is_empty() { return none }
  csv_cells.split_cells(trimmed)
}

fn read_header(split: Split, columns: [Str]) -> Header {
  claim result.describes(if split is :cells(cells) { cells } else { none }, columns)

  names = match split {
    :cells(cells) => cells
    :flawed(kind) => return :unusable(:not_csv(kind))
  }

  var positions = List<Size>()
  for column in columns {
    position = names.find_where(name => is_named(name, column))
      else return :unusable(why_missing(column, names))
    if names.count(name => is_named(name, column)) > 1 { return :unusable(:bad_header(column)) }
    positions.push(position)
  }

  :found(Layout { width: names.size, positions })
}

fn is_named(cell: [u8], column: Str) -> Bool {
  csv_cells.read_cell(cell) is some(name) and name.lower_ascii() == column
}

// A column's name may be there but damaged, as in a file of UTF-16.
fn why_missing(column: Str, names: [[u8]]) -> Flaw {
  for name in names {
    letters = name.filter(byte => byte.is_letter())
    if letters.equals_no_case_ascii(column) and csv_cells.read_cell(name) is none {
      return :not_csv(csv_cells.flaw_of(name))
    }
  }

  :bad_header(column)
}

// Only the columns that were asked for are read, so a flaw in another's cell costs nothing.
fn Layout.pick(self, split: Split) -> Line {
  cells = match split {
    :cells(cells) => cells
    :flawed(kind) => return :flawed(:not_csv(kind))
  }

  if cells.size != @width { return :flawed(:wrong_cell_count) }
  var picked = List<Text>()
  for position in @positions {
    cell = cells[position]
    picked.push(csv_cells.read_cell(cell) else return :flawed(:not_csv(csv_cells.flaw_of(cell))))
  }

  :cells(picked)
}

pub fn read_name(column: Str, cell: Str) -> Text fails Flaw {
  if cell.is_empty() { fail :blank(column) }
  cell
}

// A time with no offset is refused, since a wrong guess would pair a reading with the wrong hour.
pub fn read_time(cell: Str) -> Moment fails Flaw {
  zone.parse_iso8601(cell)?.moment() else fail :bad_time
}

// Instruments print any number of places, so this rounds to the type's.
pub fn read_number<D: Decimal>(column: Str, cell: Str) -> D fails Flaw {
  claim number_in<D>(cell) == if succeeds { result } else { none }

  if cell.is_empty() { fail :blank(column) }
  if D.read(cell) is some(exact) { return exact }
  number = cell.to_float() else fail :bad_number(column)
  D.from_float(number, :half_even) else fail :bad_number(column)
}

// What a file says, in the terms that claims use. An index counts lines from 0.

// The header is the first line that isn't blank.
spec fn header_index_of(contents: [u8]) -> Int {
  lines_of(contents).find_where(line => not is_blank_line(line)) else 0
}

// Says that a line is a different header from the file's own, or comes after one.
pub spec fn is_cut_off(contents: [u8], columns: [Str], index: Int) -> Bool {
  opaque
  lines = lines_of(contents)
  any at in 0..lines.size {
    at <= index and is_other_header(lines[at], lines[header_index_of(contents)], columns)
  }
}

spec fn is_blank_line(line: [u8]) -> Bool { line.trim().size == 0 }

spec fn cells_at(contents: [u8], index: Int) -> List<[u8]>? {
  lines = lines_of(contents)
  if not (0 <= index < lines.size) { return none }
  if split_unless_blank(lines[index]) is some(:cells(cells)) { cells } else { none }
}

spec fn position_of(names: [[u8]], column: Str) -> Int? {
  if names.count(name => is_name_of(name, column)) != 1 { return none }
  names.find_where(name => is_name_of(name, column))
}

spec fn is_name_of(cell: [u8], column: Str) -> Bool {
  csv_cells.read_cell(cell) is some(name) and name.lower_ascii() == column
}

// What a line has in the one column of that name, if it has a cell for each column.
pub spec fn cell_at(contents: [u8], index: Int, column: Str) -> Text? {
  names = try cells_at(contents, header_index_of(contents))
  cells = try cells_at(contents, index)
  if index == header_index_of(contents) or cells.size != names.size { return none }
  csv_cells.read_cell(cells[try position_of(names, column)])
}

// A data line is any line but a blank one, or a header that has all the columns.
pub spec fn is_data_line(contents: [u8], columns: [Str], index: Int) -> Bool {
  lines = lines_of(contents)
  0 <= index < lines.size
    and not is_blank_line(lines[index])
    and not (index == header_index_of(contents) and is_header(cells_at(contents, index), columns))
}

spec fn is_header(cells: List<[u8]>?, columns: [Str]) -> Bool {
  cells is some(names) and every column in columns { position_of(names, column) is not none }
}

pub spec fn name_at(contents: [u8], index: Int, column: Str) -> Text? {
  name = try cell_at(contents, index, column)
  if name == "" { none } else { name }
}

pub spec fn time_at(contents: [u8], index: Int) -> Moment? {
  zone.parse_iso8601(try cell_at(contents, index, "time"))?.moment()
}

pub spec fn number_at<D: Decimal>(contents: [u8], index: Int, column: Str) -> D? {
  number_in<D>(try cell_at(contents, index, column))
}

spec fn number_in<D: Decimal>(cell: Str) -> D? {
  if cell == "" { return none }
  D.read(cell) else D.from_float(try cell.to_float(), :half_even)
}
