// Parts of a report, in forms that are short to compare.

import rectifier { Reason, Report }

// Returns whether the first month is protected, and its outage hours.
pub fn verdict_of(report: Report) -> (Bool, Int) {
  (report.months[0].is_protected, report.months[0].outage_hours)
}

// Returns each record's month and rectifier, and whether it's protected.
pub fn record_verdicts_of(report: Report) -> List<(Text, Bool)> {
  report.records.map(record => ("{record.month} {record.rectifier}", record.is_protected))
}

// Returns each record's outage hours and drifting hours.
pub fn hours_of(report: Report) -> List<(Int, Int)> {
  report.records.map(record => (record.outage_hours, record.drifting_hours))
}

pub fn said(reasons: [Reason]) -> List<Text> { reasons.map(reason => "{reason}") }

pub fn problems_of(report: Report) -> List<Text> { report.log_problems.map(problem => "{problem}") }

pub fn readings_of(report: Report) -> List<Text> { report.readings.map(entry => "{entry}") }

pub fn outages_of(report: Report) -> List<Text> { report.outages.map(outage => "{outage}") }

// Returns the numbers of the uploads' lines that couldn't be read.
pub fn unreadable_in(report: Report) -> List<Int> {
  report.readings.filter(entry => entry.time() is none).map(entry => Int(entry.source.line))
}
