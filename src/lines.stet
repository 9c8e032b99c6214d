// Reads the CSV that both folders hold. A damaged line costs only itself, and is never dropped
// without a word.

import csv
import zone

// A file's name below its folder, and a line in it, counted from 1.
pub data Source { file: Text, line: Size }

Source is Shown {
  fn text(self) -> Text { "{@file}:{@line}" }
}

// Why a line can't be read. A Text is a column's name.
pub type Flaw =
  | not_csv(csv.ErrorKind)
  | bad_header(Text)
  | wrong_cell_count
  | blank(Text)
  | bad_time
  | bad_number(Text)

Flaw is Shown {
  fn text(self) -> Text {
    match self {
      :not_csv(kind) => "{kind.message()}"
      :bad_header(column) => "the file's first line needs one column named {column}"
      :wrong_cell_count => "the line doesn't have one cell for each column"
      :blank(column) => "{column} is blank"
      :bad_time => "time isn't a date and a time with an offset, such as 2026-01-31T08:00Z"
      :bad_number(column) => "{column} isn't a number"
    }
  }
}

// A line's cells are trimmed, and in the order of the columns that were asked for.
pub type Line = cells(List<Text>) | flawed(Flaw)

pub fn Line.cells_or_fail(self) -> [Text] fails Flaw {
  match self {
    :cells(cells) => cells
    :flawed(flaw) => fail flaw
  }
}

type Header = found(Layout) | unusable(Flaw)
type Layout { width: Size, positions: List<Size> }

// Visits each line with its number, apart from blank ones and the header. A first line that isn't a
// good header may be a record, so it's visited as flawed, along with all the others.
pub fn each_line(contents: [u8], columns: [Str], visit: fn(Size, Line)) {
  var reader = csv.line_reader(','), header: Header? = none
  reader.max_row_bytes = contents.size + 2
  for index, bytes in contents.split('\n').list() {
    line = next_line(edit reader, bytes.trim()) else continue
    if header is none {
      header = read_header(line, columns)
      if header is some(:found(_)) { continue }
    }

    match header else panic("the first line sets the header") {
      :found(layout) => visit(index + 1, layout.pick(line))
      :unusable(flaw) => visit(index + 1, :flawed(flaw))
    }
  }
}

// Returns none for a blank line.
fn next_line(edit reader: csv.LineReader, bytes: [u8]) -> Line? {
  match reader.add_line(bytes) {
    :row => :cells(reader.row.map(cell => copy cell.trim()))
    :invalid(kind) => :flawed(:not_csv(kind))
    // Ending the row here keeps a stray quote from swallowing the lines after it.
    :need_input => if reader.end() is :invalid(kind) { :flawed(:not_csv(kind)) } else { none }
  }
}

fn read_header(line: Line, columns: [Str]) -> Header {
  names = match line {
    :cells(cells) => cells.map(cell => cell.lower_ascii())
    :flawed(flaw) => return :unusable(flaw)
  }

  var positions = List<Size>()
  for column in columns {
    position = names.find_where(name => name == column) else return :unusable(:bad_header(column))
    if names.count(name => name == column) > 1 { return :unusable(:bad_header(column)) }
    positions.push(position)
  }

  :found(Layout { width: names.size, positions })
}

fn Layout.pick(self, line: Line) -> Line {
  :cells(cells) = line else return line
  if cells.size != @width { return :flawed(:wrong_cell_count) }
  :cells(@positions.map(position => cells[position]))
}

pub fn read_name(column: Str, cell: Str) -> Text fails Flaw {
  if cell.is_empty() { fail :blank(column) }
  cell
}

// A time with no offset is refused, since a wrong guess would pair a reading with the wrong hour.
pub fn read_time(cell: Str) -> Moment fails Flaw {
  zone.parse_iso8601(cell)?.moment() else fail :bad_time
}

// Instruments print any number of places, so this rounds to the type's.
pub fn read_number<D: Decimal>(column: Str, cell: Str) -> D fails Flaw {
  if cell.is_empty() { fail :blank(column) }
  number = cell.to_float() else fail :bad_number(column)
  D.from_float(number, :half_even) else fail :bad_number(column)
}
