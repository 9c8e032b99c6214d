// February for R1, settled from the bytes of one log and one upload, with a criterion of -850 mV.

import rectifier { Audit, Criterion, Folder, Folders, Report }
import ../src/samples { sample_audit }
import ./february { rows }

pub const log_header = "rectifier,time,amps,volts"

// R1 runs for the 744 hours from 31 January. The first row of the 10th is at index 241.
pub fn good_log() -> List<List<u8>> { lines_of("{log_header}\n{rows(-240, 504, "10,24")}") }

pub fn failing_upload() -> List<List<u8>> {
  lines_of("""
    coupon,rectifier,time,millivolts
    C1,R1,2026-02-09T12:00Z,-900
    C1,R1,2026-02-10T12:00Z,-600
    """)
}

pub fn lines_of(text: Str) -> List<List<u8>> { text.lines().map(line => copy line.bytes) }

// The lines end with each of `breaks` in turn.
pub fn file_of(lines: [List<u8>], breaks: [Str] = ["\n"]) -> List<u8> {
  List.filled_by(lines.size, at => concat([lines[at], breaks[at % breaks.size]])).flatten()
}

pub fn judging_audit() -> Audit {
  criterion = Criterion { millivolts: -850.0 }
  Audit { ..sample_audit(), first_month: samples.february, criterion }
}

pub fn report_of(log: [u8], upload: [u8], audit: Audit = judging_audit()) -> Report {
  with Folders = TwoFiles { log, upload } { rectifier.reconcile(audit) }
}

// Returns the numbers of the upload's lines that couldn't be read.
pub fn unreadable_in(report: Report) -> List<Int> {
  report.readings.filter(entry => entry.time() is none).map(entry => Int(entry.source.line))
}

pub fn expect_healthy(report: Report) {
  expect report.months[0].is_protected
  expect report.outages.is_empty() and report.log_problems.is_empty()
}

pub fn expect_c1_to_fail(report: Report) {
  expect report.readings.count(entry => entry.outcome is :paired(_, _)) == 2
  expect report.records[0].coupons.map(judged => (judged.counted, judged.missed)) == [(2, 1)]
  expect not report.months[0].is_protected
}

// The package's own fake only holds UTF-8.
data TwoFiles { log: List<u8>, upload: List<u8> }

TwoFiles is Folders {
  fn list(self, _folder: Folder) -> Folders.list { :names(["a.csv"]) }

  fn read(self, folder: Folder, _name: Str) -> Folders.read {
    :contents(if folder == :logs { @log } else { @upload })
  }
}
