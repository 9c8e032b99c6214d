// Where a file's lines begin and end: CR, LF and CR LF, and the invisible characters that a paged
// export, DOS or a power cut leaves at the start of a line.

import ./support/bytes { Break, file_of, lines_of, report_of }
import ./support/drafts { Draft, plain_report_of }
import ./support/healthy_february {
  expect_c1_to_fail, expect_healthy, failing_upload, good_log, rows,
}
import ./support/reports { unreadable_in, verdict_of }

test "lines may end with CR alone, or with each kind of break in turn" {
  breaks: List<Str> = each(["\r"], ["\r", "\n", "\r\n"])
  report =
    report_of(file_of(lines_of(good_log()), breaks), file_of(lines_of(failing_upload), breaks))
  expect report.outages.is_empty() and report.log_problems.is_empty()
  expect_c1_to_fail(report)
  expect report.readings.map(entry => Int(entry.source.line)) == [2, 3]
}

test "CR CR LF is two line breaks" {
  report = report_of(good_log(), failing_upload.replace("\n", "\r\r\n"))
  expect report.readings.map(entry => Int(entry.source.line)) == [3, 5]
  expect_c1_to_fail(report)
}

test "a CR ends a line even between quotes" {
  report = report_of(concat([good_log(), "\"R\r9\",2026-02-03T00:00Z,1,1"]), "")
  expect report.log_problems.map(problem => "{problem.source}") == ["a.csv:746", "a.csv:747"]
  expect verdict_of(report) == (true, 0)
}

test "the kinds of a file's line breaks change no answer" (
  log: Draft,
  upload: Draft,
  first: Break,
  others: List<Break>,
) {
  breaks = [first.text] + others.map(other => other.text)
  expect report_of(file_of(log.lines(:logs), breaks), file_of(upload.lines(:monitors), breaks))
    == plain_report_of(log, upload)
}

const strays: List<Text> = [
  "\u{c}",
  "\u{1a}",
  "\0\0\0\0\0\0\0\0",
  "\u{feff}",
  "\u{c} \u{1a} \0\0\0\0\0\0\0\0 \u{feff} ",
]

test "an upload's own header costs only itself after a stray" {
  var upload = lines_of(failing_upload)
  upload.insert(2, concat([each(strays), upload[0]]))
  report = report_of(good_log(), file_of(upload))
  expect_c1_to_fail(report)
  expect report.readings.size == 3 and unreadable_in(report) == [3]
}

test "NUL bytes at the end of a line still damage it" {
  var upload = lines_of(failing_upload)
  upload[2] = concat(["C1,R1,2026-02-10T12:00Z,-6\0\0"])
  report = report_of(good_log(), file_of(upload))
  expect unreadable_in(report) == [3] and verdict_of(report) == (true, 0)
}

test "a stray before a log's header or row is ignored" {
  var log = lines_of(good_log())
  index = each(0, 241)
  log[index] = concat([each(strays), log[index]])
  expect_healthy(report_of(file_of(log), ""))
}

test "a line with only a stray is blank" {
  var log = lines_of(good_log())
  log.insert(each(0, 241, 745), concat([each(strays)]))
  expect_healthy(report_of(file_of(log), ""))
}

test "a log's own header costs only itself after a stray" {
  var log = lines_of(good_log())
  log.insert(241, concat([each(strays), log[0]]))
  report = report_of(file_of(log), "")
  expect report.log_problems.map(problem => "{problem.source}") == ["a.csv:242"]
  expect report.outages.is_empty()
}

test "a different header is recognized after a stray" {
  rest = lines_of("{each(strays)}rectifier,time,V,A\n{rows(0, 504, "24,0")}")
  report = report_of(file_of(lines_of(good_log())[..241] + rest), "")
  expect verdict_of(report) == (false, 456) and report.log_problems.size == 505
}

table Invisible   | text: Str {
  form_feed       | "\u{c}"
  ctrl_z          | "\u{1a}"
  nul             | "\0"
  byte_order_mark | "\u{feff}"
  space           | " "
}

// Puts each of `starts` before a line, for as long as there are both.
fn spoil(take lines: List<List<u8>>, starts: [List<Invisible>]) -> List<u8> {
  for at, start in starts.first_items(lines.size) {
    lines[at] = concat([start.map(character => copy character.text).join(""), lines[at]])
  }

  file_of(lines)
}

test "invisible characters at the start of any file's lines change no answer" (
  log: Draft,
  upload: Draft,
  starts: List<List<Invisible>>,
) {
  expect report_of(spoil(log.lines(:logs), starts), spoil(upload.lines(:monitors), starts))
    == plain_report_of(log, upload)
}
