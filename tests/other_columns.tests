// Stray quotes, and bytes that aren't UTF-8, in columns that are ignored and in those that aren't.

import rectifier { Folder }
import ./support/bytes { file_of, lines_of, report_of }
import ./support/drafts { LineKind, line_of }
import ./support/healthy_february { expect_c1_to_fail, expect_healthy, failing_upload, good_log }
import ./support/reports { unreadable_in, verdict_of }

const degree: [u8; 1] = [0xb0]

// Adds a fifth column, with a flaw in its name or in its cells.
fn with_odd_column(lines: [List<u8>]) -> List<List<u8>> {
  (name, cell) = each(
    (concat(["location"]), concat([`6" main`])),
    (concat(["temp ", degree, "F"]), concat(["41"])),
    (concat(["temp"]), concat(["5", degree, "C"])),
  )

  List.filled_by(lines.size, at => concat([lines[at], ",", if at == 0 { name } else { cell }]))
}

test "a flaw in an ignored column loses no reading" {
  report = report_of(good_log(), file_of(with_odd_column(lines_of(failing_upload))))
  expect_c1_to_fail(report)
  expect report.readings.size == 2
}

test "a flaw in an ignored column makes no outage" {
  expect_healthy(report_of(file_of(with_odd_column(lines_of(good_log()))), ""))
}

test "a quote that's never closed, or a flaw in a needed column, still costs its line" {
  var upload = with_odd_column(lines_of(failing_upload))
  upload[2] = each(
    concat([`C1,R1,2026-02-10T12:00Z,-600,"6 main`]),
    concat([`C"1,R1,2026-02-10T12:00Z,-600,main`]),
    concat(["C", degree, "1,R1,2026-02-10T12:00Z,-600,main"]),
  )

  report = report_of(good_log(), file_of(upload))
  expect report.readings.size == 2 and unreadable_in(report) == [3]
  expect verdict_of(report) == (true, 0)
}

test "a flaw in the volts damages more than the volts, even at 0 A" {
  row = concat(["R1,2026-02-10T00:00Z,0,24", each(concat([`"`]), concat([degree]))])
  report = report_of(file_of(lines_of(good_log()) + [row]), "")
  expect report.log_problems.size == 1 and report.outages.is_empty()
}

type Piece = letter | digit | space | quote | bad_byte | names

// Only a quoted cell can have the commas between `names`.
data Extra { is_quoted: Bool, pieces: List<Piece> }

fn Extra.bytes(self) -> List<u8> {
  text = @pieces.flat_map(piece => match piece {
    :letter => concat(["x"])
    :digit => concat(["6"])
    :space => concat([" "])
    :quote => concat([if @is_quoted { `""` } else { `"` }])
    :bad_byte => concat([degree])
    :names => concat([if @is_quoted { "see, rectifier, time, here" } else { "" }])
  })

  if @is_quoted { concat([`"`, text, `"`]) } else { concat(["n", text]) }
}

// The lines that have four cells, other than the file's own header.
type FullLine = LineKind where it is not :own_header | :cut_short | :open_quote | :blank

type Place = Int where 0 <= it <= 4

// A file with two ignored columns, at these places among the four. Its header is only given once.
data Wide { places: [Place; 2], names: [Extra; 2], rows: List<(FullLine, [Extra; 2])> }

fn Wide.contents(self, folder: Folder, spell: fn(Extra) -> List<u8>) -> List<u8> {
  var lines: List<(LineKind, [Extra; 2])> = [(:own_header, @names)]
  for (kind, extras) in @rows { lines.push((kind, extras)) }
  file_of(lines.map(((kind, extras)) => {
    var cells = line_of(folder, kind).split(',').map(cell => copy cell.bytes)
    for at, extra in extras { cells.insert(@places[at], spell(extra)) }
    cells.join(",")
  }))
}

test "what an ignored column holds changes no answer" (log: Wide, upload: Wide) {
  expect report_of(
    log.contents(:logs, extra => extra.bytes()),
    upload.contents(:monitors, extra => extra.bytes()),
  )
    == report_of(
      log.contents(:logs, _ => concat(["x"])),
      upload.contents(:monitors, _ => concat(["x"])),
    )
}
