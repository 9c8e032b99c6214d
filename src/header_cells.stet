// Splits a line that may be a header. A damaged header is still a header, so unlike
// `csv_cells.split_cells`, this finds cells in any line.

import ./csv_cells

pub fn split_own_header(header: [u8]) -> List<[u8]> {
  :cells(cells) = csv_cells.split_cells(header.trim()) else return split_outside_quotes(header)
  cells
}

// A later line may instead be a remark that quotes the names partway through a cell, as in
// `# saw "time, amps"`. Its quotes hide the commas between them, so that the names aren't cells.
// `width` is how many columns the file has, and `needed` is how many of those are read.
pub fn split_later_line(line: [u8], width: Size, needed: Size) -> List<[u8]> {
  :cells(cells) = csv_cells.split_cells(line.trim()) else return split_outside_quotes(line)

  // A quote is an ordinary character in an ignored column, so such a line isn't a remark.
  fills_a_file_with_other_columns = cells.size == width and width > needed
  is_remark = not fills_a_file_with_other_columns and cells.any(opens_quote_partway)
  if is_remark { split_outside_quotes(line) } else { cells }
}

// A quote after a digit is an inch mark, and opens nothing.
fn opens_quote_partway(cell: [u8]) -> Bool {
  cell.find('"') is some(at) and at > 0 and not cell[at - 1].is_digit()
}

// Commas between any two quotes don't count, unless a quote is never closed.
fn split_outside_quotes(line: [u8]) -> List<[u8]> {
  are_quotes_paired = line.count(byte => byte == '"') % 2 == 0
  var cells = List<[u8]>(), start = 0, is_quoted = false
  for at, byte in line {
    if byte == '"' and are_quotes_paired { is_quoted = not is_quoted }
    if byte == ',' and not is_quoted {
      cells.push(line[start..at])
      start = at + 1
    }
  }

  cells.push(line[start..])
  cells
}
