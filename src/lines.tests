import ./audit { Amps }
import ./samples { at }

fn lines_of(contents: [u8]) -> List<(Int, Line)> {
  var seen = List<(Int, Line)>()
  each_line(contents, ["a", "b"], (number, line) => seen.push((number, line)))
  seen
}

test "columns are found by name, in any order and case" {
  expect lines_of("\u{feff}B, extra , A\r\n2,x, 1\r\n\r\n\"4,5\",y,3")
    == [(2, :cells(["1", "2"])), (4, :cells(["3", "4,5"]))]
}

test "an empty file has no lines" { expect lines_of(each("", "\n \n", "a,b\n")).is_empty() }

test "a damaged line costs only itself" {
  expect lines_of(concat(["a,b\n\"1,2\n3\n", [0xff], ",4\n5,6\n"])) == [
    (2, :flawed(:not_csv(:unclosed_quote))),
    (3, :flawed(:wrong_cell_count)),
    (4, :flawed(:not_csv(:invalid_utf8))),
    (5, :cells(["5", "6"])),
  ]
}

test "without a good header, every line is flawed" {
  flawed = Line.flawed(:bad_header("b"))
  expect lines_of("{each("a,c", "a,b,B")}\n1,2") == [(1, flawed), (2, flawed)]
}

type Piece = comma | quote | carriage_return | line_feed | space | letter | bad_byte

test "every line that isn't blank is visited once" (pieces: List<Piece>) {
  bytes: [u8; 7] = [',', '"', '\r', '\n', ' ', 'x', 0xff]
  contents = concat(["a,b\n", pieces.map(piece => bytes[Int(piece)])])
  var expected = List<Int>()
  for index, line in contents.split('\n').list() {
    if index > 0 and line.any(byte => byte != ' ' and byte != '\r') { expected.push(index + 1) }
  }

  expect lines_of(contents).map(((number, _)) => number) == expected
}

test "a time needs an offset" {
  expect read_time(each("2026-01-31T08:00Z", "2026-01-31 02:00:00-06:00"))
    == at("2026-01-31T08:00:00Z")
  expect read_time(
    each("2026-01-31T08:00:00", "2026-01-31", "2026-02-30T08:00Z", "")
  ) fails :bad_time
}

test "a number is rounded to three places, and has to be a real one" {
  expect read_number<Amps>("amps", each("12.3", "+12.300000000000001", "1.23e1")) == 12.3
  expect read_number<Amps>("amps", each("NaN", "inf", "1e30", "12 A")) fails :bad_number("amps")
  expect read_number<Amps>("amps", "") fails :blank("amps")
}
