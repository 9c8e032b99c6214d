// What the raw files show, and what a report may say given them. Only claims use this.

import ./calendar { Hour, Span, UtcOffset }
import ./logs { LogProblem, Logs, Sample }
import ./readings { Record }
import ./summary

pub data File { name: Text, contents: List<u8> }

// Says that some line of some log has this sample.
pub spec fn is_logged(files: [File], offset: UtcOffset, sample: Sample) -> Bool {
  any file in files {
    not summary.is_summary(file.contents) and logs.says(file.contents, offset, sample)
  }
}

// Says that `gathered` has just the hours that the files have, each with its lowest current.
pub spec fn is_gathered(gathered: Logs, files: [File], offset: UtcOffset) -> Bool {
  (every sample: Sample {
    if gathered.has(sample) { is_logged(files, offset, sample) }
  })
    and every sample: Sample {
      if is_logged(files, offset, sample) { gathered.has_at_most(sample) }
    }
}

pub spec fn are_damaged_lines_in(problems: [LogProblem], files: [File]) -> Bool {
  every file in files {
    summary.is_summary(file.contents)
      or logs.are_damaged_lines_in(problems, file.name, file.contents)
  }
}

pub spec fn records_in(files: [File]) -> [Record] {
  files.flat_map(file => if summary.is_summary(file.contents) {
    []
  } else {
    readings.records_in(file.name, file.contents)
  })
}
