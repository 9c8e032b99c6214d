// A healthy February for R1, which tests then spoil. Hours are counted from the start of the 10th.

import rectifier { Audit, Folders, Report }
import ../src/samples { at, february, sample_audit }

with rectifier

pub fn time_of(hour: Int) -> Moment { at("2026-02-10T00:00:00Z") + 1h * hour }

// Returns a log's rows for the hours from `first` up to `end`, each of which ends with `output`.
pub fn rows(first: Int, end: Int, output: Str, name: Str = "R1") -> Text {
  List.filled_by(end - first, index => "{name},{time_of(first + index)},{output}\n").join("")
}

// Returns a log that's healthy, apart from having `middle` in place of the 10th's first hours.
// That begins at line 242.
pub fn log_with(middle: Str, hours: Int = 0) -> Text {
  "rectifier,time,amps,volts\n{rows(-240, 0, "10,24")}{middle}{rows(hours, 480, "10,24")}"
}

// Uploads a reading at a quarter past the hour.
pub fn read_coupon(hour: Int) { Folders.upload("C1", "R1", "{time_of(hour) + 15m}", -900.0) }

pub fn settle() -> Report {
  rectifier.reconcile(Audit { ..sample_audit(), first_month: february })
}

pub fn verdict_of(report: Report) -> (Bool, Int) {
  (report.months[0].is_protected, report.months[0].outage_hours)
}

pub fn problems_of(report: Report) -> List<Text> { report.log_problems.map(problem => "{problem}") }

pub fn readings_of(report: Report) -> List<Text> { report.readings.map(entry => "{entry}") }

pub fn outages_of(report: Report) -> List<Text> { report.outages.map(outage => "{outage}") }
