// CR, LF and CR LF, in the files that are read and in the audit's names.

import csv
import rectifier { Coupon, Criterion, Report }
import ./support/bytes { file_of, lines_of, report_of }
import ./support/drafts { Draft, plain_report_of }
import ./support/healthy_february { expect_c1_to_fail, failing_upload, february_audit, good_log }
import ./support/reports { verdict_of }

fn summaries_of(report: Report) -> List<Text> {
  [rectifier.summary_of(report), rectifier.summary_by_rectifier_of(report)]
}

test "lines may end with CR alone, or with each kind of break in turn" {
  breaks: List<Str> = each(["\r"], ["\r", "\n", "\r\n"])
  report =
    report_of(file_of(lines_of(good_log()), breaks), file_of(lines_of(failing_upload), breaks))
  expect report.outages.is_empty() and report.log_problems.is_empty()
  expect_c1_to_fail(report)
  expect report.readings.map(entry => Int(entry.source.line)) == [2, 3]
}

test "a CR ends a line even between quotes" {
  report = report_of(concat([good_log(), "\"R\r9\",2026-02-03T00:00Z,1,1"]), "")
  expect report.log_problems.map(problem => "{problem.source}") == ["a.csv:746", "a.csv:747"]
  expect verdict_of(report) == (true, 0)
}

test "a line break in a name is one space in both summaries" {
  var audit = february_audit()
  audit.targets["R{each("\r", "\n", "\r\n")}2"] = 10.0
  summaries = summaries_of(report_of(good_log(), "", audit))
  expect summaries.all(text => text.contains("R 2 was out") and not text.has('\r'))
  expect summaries.map(text => text.lines().size) == [2, 3]
  expect csv.rows(summaries[1], ',')[1][1] == "R 2"
}

table Break | text: Str {
  cr        | "\r"
  lf        | "\n"
  cr_lf     | "\r\n"
}

test "the kinds of a file's line breaks change no answer" (
  log: Draft,
  upload: Draft,
  first: Break,
  others: List<Break>,
) {
  breaks = [first.text] + others.map(other => other.text)
  expect report_of(file_of(log.lines(:logs), breaks), file_of(upload.lines(:monitors), breaks))
    == plain_report_of(log, upload)
}

// The name is a rectifier's, and that of its coupon which must report.
fn summaries_naming(name: Str) -> List<Text> {
  var audit = february_audit()
  audit.targets[name] = 10.0
  audit.criterion = Criterion {
    millivolts: -850.0,
    must_report: [Coupon { rectifier: name, name }],
  }

  summaries_of(report_of("", "", audit))
}

test "the summaries are the same as if each break in a name were a space" (breaks: List<Break>) {
  expect summaries_naming("R{breaks.map(kind => "{kind.text}2").join("")}")
    == summaries_naming("R{" 2".repeat(breaks.size)}")
}
