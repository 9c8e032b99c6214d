// Stray quotes, and bytes that aren't UTF-8, in columns that are ignored and in those that aren't.

import ./february { verdict_of }
import ./raw {
  expect_c1_to_fail, expect_healthy, failing_upload, file_of, good_log, report_of, unreadable_in,
}

const degree: [u8; 1] = [0xb0]

// Adds a fifth column, with a flaw in its name or in its cells.
fn with_odd_column(lines: [List<u8>]) -> List<List<u8>> {
  (name, cell) = each(
    (concat(["location"]), concat([`6" main`])),
    (concat(["temp ", degree, "F"]), concat(["41"])),
    (concat(["temp"]), concat(["5", degree, "C"])),
  )

  List.filled_by(lines.size, at => concat([lines[at], ",", if at == 0 { name } else { cell }]))
}

test "a flaw in an ignored column loses no reading" {
  report = report_of(file_of(good_log()), file_of(with_odd_column(failing_upload())))
  expect_c1_to_fail(report)
  expect report.readings.size == 2
}

test "a flaw in an ignored column makes no outage" {
  expect_healthy(report_of(file_of(with_odd_column(good_log())), ""))
}

test "a quote that's never closed, or a flaw in a needed column, still costs its line" {
  var upload = with_odd_column(failing_upload())
  upload[2] = each(
    concat([`C1,R1,2026-02-10T12:00Z,-600,"6 main`]),
    concat([`C"1,R1,2026-02-10T12:00Z,-600,main`]),
    concat(["C", degree, "1,R1,2026-02-10T12:00Z,-600,main"]),
  )

  report = report_of(file_of(good_log()), file_of(upload))
  expect report.readings.size == 2 and unreadable_in(report) == [3]
  expect verdict_of(report) == (true, 0)
}
