// February for R1, settled from the bytes of one log and one upload, with a criterion of -850 mV.

import rectifier { Audit, Criterion, Folder, Folders, Report }
import ../src/samples { sample_audit }
import ./february { rows }

pub const log_header = "rectifier,time,amps,volts"

// R1 runs for the 744 hours from 31 January. The first row of the 10th is at index 241.
pub fn good_log() -> List<List<u8>> { lines_of("{log_header}\n{rows(-240, 504, "10,24")}") }

pub fn failing_upload() -> List<List<u8>> {
  lines_of("""
    coupon,rectifier,time,millivolts
    C1,R1,2026-02-09T12:00Z,-900
    C1,R1,2026-02-10T12:00Z,-600
    """)
}

pub fn lines_of(text: Str) -> List<List<u8>> { text.lines().map(line => copy line.bytes) }

// The lines end with each of `breaks` in turn.
pub fn file_of(lines: [List<u8>], breaks: [Str] = ["\n"]) -> List<u8> {
  List.filled_by(lines.size, at => concat([lines[at], breaks[at % breaks.size]])).flatten()
}

pub fn judging_audit() -> Audit {
  criterion = Criterion { millivolts: -850.0 }
  Audit { ..sample_audit(), first_month: samples.february, criterion }
}

pub fn report_of(log: [u8], upload: [u8], audit: Audit = judging_audit()) -> Report {
  with Folders = TwoFiles { log, upload } { rectifier.reconcile(audit) }
}

// The package's own fake only holds UTF-8.
data TwoFiles { log: List<u8>, upload: List<u8> }

TwoFiles is Folders {
  fn list(self, _folder: Folder) -> Folders.list { :names(["a.csv"]) }

  fn read(self, folder: Folder, _name: Str) -> Folders.read {
    :contents(if folder == :logs { @log } else { @upload })
  }
}
