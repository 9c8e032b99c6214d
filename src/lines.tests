import ./audit { Amps }
import ./samples { at }

fn read_sheet(contents: [u8]) -> List<(Int, Line)> {
  var seen = List<(Int, Line)>()
  sheet = Sheet(contents, ["a", "b"])
  for index in 0..sheet.size() {
    if sheet.line(index) is some(line) { seen.push((index + 1, line)) }
  }

  seen
}

test "columns are found by name, in any order and case" {
  expect read_sheet("\u{feff}B, extra , A\r\n2,x, 1\r\n\r\n\"4,5\",y,3")
    == [(2, :cells(["1", "2"])), (4, :cells(["3", "4,5"]))]
}

test "an empty file has no lines" { expect read_sheet(each("", "\n \n", "a,b\n")).is_empty() }

test "a damaged line costs only itself" {
  expect read_sheet(concat(["a,b\n\"1,2\n3\n", [0xff], ",4\n5,6\n"])) == [
    (2, :flawed(:not_csv(:unclosed_quote))),
    (3, :flawed(:wrong_cell_count)),
    (4, :flawed(:not_csv(:invalid_utf8))),
    (5, :cells(["5", "6"])),
  ]
}

test "without a good header, every line is flawed" {
  flawed = Line.flawed(:bad_header("b"))
  expect read_sheet("{each("a,c", "a,b,B")}\n1,2") == [(1, flawed), (2, flawed)]
}

test "a header's flaw is in the column that it lacks, and not in one that's ignored" {
  (header, flaw) = each(
    (concat(["a,b", [0xb0]]), Flaw.not_csv(:invalid_utf8)),
    (concat([[0xff, 0xfe], "a\0,\0b\0"]), Flaw.not_csv(:invalid_utf8)),
    (concat([`a,b"`]), Flaw.not_csv(:bare_quote)),
    (concat([`a,b,"c`]), Flaw.not_csv(:unclosed_quote)),
    (concat(["a,c", [0xb0], `,6"`]), Flaw.bad_header("b")),
  )

  expect read_sheet(header) == [(1, :flawed(flaw))]
}

test "an ignored cell that begins with a quote has to end with one" {
  expect read_sheet("a,b,c\n1,2,\"6\" main\n3,4, \"6 main")
    == [(2, :flawed(:not_csv(:text_after_quote))), (3, :cells(["3", "4"]))]
}

type Piece = comma | quote | carriage_return | line_feed | space | letter | bad_byte

fn bytes_of(pieces: [Piece]) -> List<u8> {
  bytes: [u8; 7] = [',', '"', '\r', '\n', ' ', 'x', 0xff]
  pieces.map(piece => bytes[Int(piece)])
}

// Returns none if any cell has a flaw, as the csv library would.
fn texts_in(line: Split) -> List<Text>? {
  :cells(cells) = line else return none
  texts = cells.filter_map(cell => csv_cells.read_cell(cell))
  if texts.size == cells.size { texts } else { none }
}

test "a line is split as the csv library splits it" (pieces: List<Piece>) {
  bytes = bytes_of(pieces.filter(piece => piece is not :line_feed | :carriage_return))
  var reader = csv.line_reader(',')
  texts = split_unless_blank(bytes).map(line => texts_in(line))
  match reader.add_line(bytes.trim()) {
    :row => expect texts is some(some(found)) and found == reader.row.map(cell => copy cell.trim())
    :invalid(_) => expect texts is some(none)
    :need_input if reader.is_mid_row() => expect texts is some(none)
    :need_input => expect texts is none
  }
}

test "every line that isn't blank is visited once" (pieces: List<Piece>) {
  contents = concat(["a,b\n", bytes_of(pieces)])
  var expected = List<Int>(), number = 1
  for at, byte in contents {
    if byte == '\r' or (byte == '\n' and contents[at - 1] != '\r') { number += 1 }
    if number > 1 and not byte.is_space() { expected.push_unique(number) }
  }

  expect read_sheet(contents).map(((visited, _)) => visited) == expected
}

test "a time needs an offset" {
  expect read_time(each("2026-01-31T08:00Z", "2026-01-31 02:00:00-06:00"))
    == at("2026-01-31T08:00:00Z")
  expect read_time(
    each("2026-01-31T08:00:00", "2026-01-31", "2026-02-30T08:00Z", "")
  ) fails :bad_time
}

test "a time has to be in the years 0 to 9999, in UTC" {
  expect read_time(each("0000-01-01T00:00+23:59", "9999-12-31T23:59:59-23:59")) fails :bad_time
}

test "a number is rounded to three places, and has to be a real one" {
  expect read_number<Amps>("amps", each("12.3", "+12.300000000000001", "1.23e1")) == 12.3
  expect read_number<Amps>("amps", each("NaN", "inf", "1e30", "12 A")) fails :bad_number("amps")
  expect read_number<Amps>("amps", "") fails :blank("amps")
}

test "a number with more places keeps its sign, and is rounded to the nearest" (
  thousandths: u16,
  extra_digit: u8,
) {
  (whole, digit) = (Int(thousandths), Int(extra_digit) % 10)
  (sign, factor) = each(("", 1), ("-", -1))
  goes_up = digit > 5 or (digit == 5 and whole % 2 == 1)
  expect read_number<Amps>("amps", "{sign}{whole / 1000}.{(whole % 1000).zero_pad(3)}{digit}").units
    == factor * (whole + Int(goes_up))
}
