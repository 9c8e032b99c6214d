// February for R1 and R2, which both run from 31 January unless a test says otherwise.

import rectifier { Amps, Audit, Folders, Reason, Report }
import ../src/samples { at, february }

with rectifier

pub const start = "2026-01-31T00:00:00Z"

pub fn plain_audit() -> Audit {
  Audit {
    first_month: february,
    last_month: february,
    allowed_hours: 24,
    targets: Map.of_pairs([("R2", 10.0), ("R1", 10.0)]),
  }
}

pub fn run_both(hours: Size = 720) {
  for name in ["R1", "R2"] { Folders.log(name, start, hours: hours, amps: 10.0) }
}

// Returns a time such as "01:15" on 10 February.
pub fn on_the_10th(clock: Str) -> Text { "2026-02-10T{clock}:00Z" }

// Gives a rectifier's rows another current from `first` on, or removes them if that's none.
pub fn change_rows(name: Str, first: Str, hours: Size, amps: Amps?) {
  var log = Folders.logs.get("fake.csv") else panic("nothing was logged")
  for hour in 0..hours {
    row = "{name},{at(first) + 1h * hour}"
    log = log.replace("{row},10.000,24\n", amps.map(current => "{row},{current},24\n") else "")
  }

  Folders.logs["fake.csv"] = log
}

pub fn said(reasons: [Reason]) -> List<Text> { reasons.map(reason => "{reason}") }

pub fn verdicts_of(report: Report) -> List<(Text, Bool)> {
  report.records.map(record => ("{record.month} {record.rectifier}", record.is_protected))
}

// Returns each record's outage hours and drifting hours.
pub fn hours_of(report: Report) -> List<(Int, Int)> {
  report.records.map(record => (record.outage_hours, record.drifting_hours))
}
