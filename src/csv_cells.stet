// Splits one line of CSV, and reads its cells one at a time. The csv library refuses a whole line
// for a flaw in any cell, even one in a column that nobody needs.

import csv

// The cells are as they were written, with their quotes.
pub type Split = cells(List<[u8]>) | flawed(csv.ErrorKind)

// Only a quote that begins a cell opens it.
pub fn split_cells(line: [u8]) -> Split {
  claim if not line.has('"') { result is :cells(cells) and cells == line.parts(',') }

  if not line.has('"') { return :cells(line.split(',').list()) }
  var cells = List<[u8]>(), rest = line
  loop {
    decreases rest.size

    size = if rest.starts_with("\"") {
      quoted_size(rest) else return :flawed(:unclosed_quote)
    } else {
      rest.find_or_end(',')
    }

    cells.push(rest[..size])
    if size == rest.size { return :cells(cells) }
    if rest[size] != ',' { return :flawed(:text_after_quote) }
    rest = rest[size + 1..]
  }
}

// Returns the size of the quoted cell that `text` begins with, or none if it's never closed.
fn quoted_size(text: [u8]) -> Size? {
  claim if result is some(size) { size <= text.size }

  var is_open = false
  for at, byte in text {
    if byte != '"' { continue }
    is_open = not is_open
    if not is_open and text.get(at + 1) != '"' { return at + 1 }
  }

  none
}

// Returns what a cell from `split_cells` says, trimmed, or none if it has a flaw.
pub fn read_cell(cell: [u8]) -> Text? {
  claim if not cell.has('"') {
    if is_utf8(cell) { result is some(text) and text == cell.trim() } else { result is none }
  }

  written = try cell.utf8()
  if not written.has('"') { return copy written.trim() }
  if written.size < 2 or written[0] != '"' { return none }
  quoted = written[1..written.size - 1].trim()
  if quoted.has('"') { quoted.replace("\"\"", "\"") } else { copy quoted }
}

// Says why a cell has no text.
pub fn flaw_of(cell: [u8]) -> csv.ErrorKind {
  if cell.utf8() is none { :invalid_utf8 } else { :bare_quote }
}
