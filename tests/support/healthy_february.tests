// The one healthy February that tests start from, and then spoil. Hours are counted from the start
// of the 10th.

import rectifier { Amps, Audit, Criterion, Folders, Report }
import ../../src/samples { at, february, sample_audit }

with rectifier

// It's in UTC, allows 24 hours, and has R1 with a target of 10 A.
pub fn february_audit() -> Audit {
  Audit { ..sample_audit(), first_month: february, criterion: Criterion { millivolts: -850.0 } }
}

// R2 comes first here, to show that records don't follow the audit's order.
pub fn audit_of_both() -> Audit {
  Audit { ..february_audit(), targets: Map.of_pairs([("R2", 10.0), ("R1", 10.0)]) }
}

// Settles the package's fake folders. They only hold UTF-8, so bytes.tests has another way.
pub fn settle() -> Report { rectifier.reconcile(february_audit()) }

// When the good log begins and ends.
pub const log_start = "2026-01-31T00:00:00Z"
const log_end = "2026-03-03T00:00:00Z"

pub fn time_of(hour: Int) -> Moment { at(on_the_10th("00:00")) + 1h * hour }

fn hour_of(time: Str) -> Int { (at(time) - time_of(0)) / 1h }

// Returns a time such as "01:15" on 10 February.
pub fn on_the_10th(clock: Str) -> Text { "2026-02-10T{clock}:00Z" }

pub const log_header = "rectifier,time,amps,volts\n"
pub const upload_header = "coupon,rectifier,time,millivolts\n"

// Returns a log's rows for the hours from `first` up to `end`, each of which ends with `output`.
pub fn rows(first: Int, end: Int, output: Str, name: Str = "R1") -> Text {
  List.filled_by(end - first, index => "{name},{time_of(first + index)},{output}\n").join("")
}

// R1 runs for the hours from -240 up to 504. Hour 0 is on line 242.
pub fn good_log() -> Text { log_with("") }

// Returns the good log with `middle` from line 242 on, in place of that many hours.
pub fn log_with(middle: Str, hours: Int = 0) -> Text {
  log_header
    + rows(hour_of(log_start), 0, "10,24")
    + middle
    + rows(hours, hour_of(log_end), "10,24")
}

// Adds good rows to a.csv in the fake folders. For R1 and the usual times, that makes the good log.
pub fn run(name: Str, first: Str = log_start, end: Str = log_end) {
  log = Folders.logs.get("a.csv") else log_header
  Folders.logs["a.csv"] = log + rows(hour_of(first), hour_of(end), "10,24", name)
}

pub fn run_both(end: Str = log_end) {
  for name in ["R1", "R2"] { run(name, log_start, end) }
}

// Gives a rectifier's rows in a.csv another current from `first` on, or removes them if that's
// none.
pub fn change_rows(name: Str, first: Str, hours: Size, amps: Amps?) {
  var log = Folders.logs.get("a.csv") else panic("nothing was logged")
  for hour in 0..hours {
    row = "{name},{at(first) + 1h * hour}"
    log = log.replace("{row},10,24\n", amps.map(current => "{row},{current},24\n") else "")
  }

  Folders.logs["a.csv"] = log
}

// Uploads a good reading of C1 at a quarter past the hour.
pub fn read_coupon(hour: Int) { Folders.upload("C1", "R1", "{time_of(hour) + 15m}", -900.0) }

// C1 meets the criterion on line 2, and misses it on line 3.
pub const failing_upload =
  upload_header + "C1,R1,2026-02-09T12:00Z,-900\nC1,R1,2026-02-10T12:00Z,-600\n"

pub fn expect_c1_to_fail(report: Report) {
  expect report.readings.count(entry => entry.outcome is :paired(_, _)) == 2
  expect report.records[0].coupons.map(judged => (judged.counted, judged.missed)) == [(2, 1)]
  expect not report.months[0].is_protected
}

pub fn expect_healthy(report: Report) {
  expect report.months[0].is_protected
  expect report.outages.is_empty() and report.log_problems.is_empty()
}
