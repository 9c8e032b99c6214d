// Settles a log and an upload from their bytes, which needn't be UTF-8.

import rectifier { Audit, Folder, Folders, Report }
import ./healthy_february { february_audit }

// Each is a.csv in its folder.
pub fn report_of(log: [u8], upload: [u8], audit: Audit = february_audit()) -> Report {
  with Folders = TwoFiles { log, upload } { rectifier.reconcile(audit) }
}

pub fn lines_of(text: Str) -> List<List<u8>> { text.lines().map(line => copy line.bytes) }

// The lines end with each of `breaks` in turn.
pub fn file_of(lines: [List<u8>], breaks: [Str] = ["\n"]) -> List<u8> {
  List.filled_by(lines.size, at => concat([lines[at], breaks[at % breaks.size]])).flatten()
}

data TwoFiles { log: List<u8>, upload: List<u8> }

TwoFiles is Folders {
  fn list(self, _folder: Folder) -> Folders.list { :names(["a.csv"]) }

  fn read(self, folder: Folder, _name: Str) -> Folders.read {
    :contents(if folder == :logs { @log } else { @upload })
  }
}

pub table Break | text: Str {
  cr            | "\r"
  lf            | "\n"
  cr_lf         | "\r\n"
}
