// Each line of a monitor's file is paired, and maybe flagged, or else reported as unmatched.

import csv
import rectifier {
  Amps, Audit, Entry, Flaw, Folders, Interval, Outcome, Reading, Source, SummaryFile,
}
import ../src/samples { sample_audit }
import ./support/healthy_february { february_audit, log_with, on_the_10th, rows, time_of }
import ./support/reports { hours_of }
import ./support/world { Spot, Unit, World, amps_of }

with rectifier

test "the audit's own limits decide what's off and drifting" {
  currents: List<Amps> = [2.5, 2.501, 7.499, 7.5, 12.5, 12.501]
  Folders.log("R1", "2026-01-01T06:00:00Z", hours: 1410, amps: 10.0)
  for hour, amps in currents {
    Folders.log("R1", "2026-01-01T0{hour}:00:00Z", hours: 1, amps: amps)
    Folders.upload("C1", "R1", "2026-01-01T0{hour}:30:00Z", -900.0)
  }

  report = rectifier.reconcile(Audit { ..sample_audit(), off_amps: 2.5, drift_percent: 25 })
  expect report.readings.map(entry => entry.is_flagged()) == [true, true, true, false, false, true]
  expect report.months.map(month => month.outage_hours) == [1, 0]
}

test "a reading taken during a surge is flagged, although its hour has a steady row too" {
  Folders.log("R1", "2026-01-10T09:00:00Z", hours: 1, amps: 10.0)
  Folders.log("R1", "2026-01-10T09:30:00Z", hours: 1, amps: 30.0)
  Folders.upload("C1", "R1", "2026-01-10T09:30:00Z", -1400.0)
  expect rectifier.reconcile(sample_audit()).readings.map(entry => "{entry}")
    == ["fake.csv:2: C1 was read with R1 drifting at 30.000 A"]
}

test "a reading is paired with the row that's in its hour by the audit's clock" {
  Folders.logs["a.csv"] = log_with(rows(0, 10, "10,24") + rows(10, 11, "8,24"), hours: 11)
  for clock in ["09:29", "09:30"] { Folders.upload("C1", "R1", on_the_10th(clock), -900.0) }

  report = rectifier.reconcile(Audit { ..february_audit(), utc_offset: 5h + 30m })
  [:paired(_, first), :paired(_, second)] =
    report.readings.map(entry => entry.outcome) else panic("two paired readings")
  expect first == Interval { start: time_of(8) + 30m, amps: 10.0, volts: 24.0, state: :steady }
  expect second == Interval { start: time_of(9) + 30m, amps: 8.0, volts: 24.0, state: :drifting }
  expect report.outages.is_empty() and hours_of(report) == [(0, 1)]
}

// These follow each line of several files, good and bad, into the report and the summary.

type Columns = usual | shuffled | misnamed | repeated | absent
type Kind = good | unlisted | blank | no_coupon | no_offset | no_number | cut_short | stray_quote
data Line { kind: Kind, unit: Unit, spot: Spot, is_last_second: Bool, millivolts: i16 }
data Upload { columns: Columns, has_crlf: Bool, lines: List<Line> }

// In the order that a report has them.
const names: List<Text> = ["10.csv", "9.csv", "B.txt", "a/z.csv", "b.csv"]
type Slot = Int where 0 <= it < 5

table header_of(columns: Columns) -> Str {
  :usual    => "coupon,rectifier,time,millivolts"
  :shuffled => "month,Millivolts,time,rectifier,coupon"
  :misnamed => "coupon,rectifier,time,mV"
  :repeated => "coupon,rectifier,time,millivolts,time"
  :absent   => ""
}

fn Line.reading(self, site: World) -> Reading {
  Reading {
    coupon: "C1",
    rectifier: if @kind == :unlisted { "r9" } else { @unit.name },
    time: site.start() + 1h * site.hour_at(@spot) + if @is_last_second { 3599s } else { 0s },
    potential: rectifier.Millivolts.units(1000 * Int(@millivolts)),
  }
}

fn Line.text(self, site: World, columns: Columns) -> Text {
  reading = @reading(site)
  var cells: List<Text> = ["C1", reading.rectifier, "{reading.time}", "{@millivolts}"]
  match @kind {
    :good | :unlisted => {}
    :blank => return " "
    :no_coupon => cells[0] = ""
    :no_offset => cells[2] = cells[2].trim_suffix("Z")
    :no_number => cells[3] = "OPEN"
    :cut_short => _ = cells.pop()
    :stray_quote => cells[1] = "\"{cells[1]}"
  }

  if columns == :shuffled { "2028-01,{cells.reversed().join(",")}" } else { cells.join(",") }
}

fn Line.flaw(self) -> Flaw? {
  match @kind {
    :good | :unlisted | :blank => none
    :no_coupon => :blank("coupon")
    :no_offset => :bad_time
    :no_number => :bad_number("millivolts")
    :cut_short => :wrong_cell_count
    :stray_quote => :not_csv(:unclosed_quote)
  }
}

fn Line.outcome(self, site: World) -> Outcome {
  if @flaw() is some(flaw) { return :unmatched(:unreadable(flaw)) }
  reading = @reading(site)
  if @kind == :unlisted { return :unmatched(:unknown_rectifier(reading)) }
  hour = site.hour_at(@spot)
  milliamps = site.milliamps(@unit, hour) else return :unmatched(:not_logged(reading))
  :paired(reading, Interval {
    start: site.start() + 1h * hour,
    amps: amps_of(milliamps),
    volts: if site.off_without_volts(@unit, hour) is none { 24.0 } else { none },
    state: site.state(@unit, hour) else panic("the hour was logged"),
  })
}

fn Upload.text(self, site: World) -> Text {
  rows = [copy header_of(@columns)] + @lines.map(line => line.text(site, @columns))
  rows.join(if @has_crlf { "\r\n" } else { "\n" })
}

// Returns what's wrong with the first line that isn't blank.
fn Upload.header_flaw(self) -> Flaw? {
  match @columns {
    :usual | :shuffled => none
    :misnamed => :bad_header("millivolts")
    :repeated => :bad_header("time")
    :absent => {
      first = try @lines.first_where(line => line.kind != :blank)
      if first.kind == :stray_quote { first.flaw() } else { :bad_header("coupon") }
    }
  }
}

fn Upload.entries(self, site: World, file: Str) -> List<Entry> {
  refused: Outcome? = @header_flaw().map(flaw => Outcome.unmatched(:unreadable(flaw)))
  var entries = List<Entry>()
  if @columns != :absent and refused is some(outcome) {
    entries.push(Entry { source: Source { file, line: 1 }, outcome })
  }

  for index, line in @lines {
    if line.kind == :blank { continue }
    outcome = refused else line.outcome(site)
    entries.push(Entry { source: Source { file, line: index + 2 }, outcome })
  }

  entries
}

// Fills the folders, in the order given, and returns the readings that a report should have.
fn fill_folders(site: World, uploads: [(Slot, Upload)]) -> List<Entry> {
  Folders.logs = site.logs().files
  by_name = Map.of(uploads, ((slot, upload)) => (names[slot], upload))
  for name, upload in by_name { Folders.monitors[name] = upload.text(site) }
  names.flat_map(name => by_name.get(name)?.entries(site, name) else [])
}

test "every line is reported once, in order of file and line" (
  site: World,
  uploads: List<(Slot, Upload)>,
) {
  set_time_limit(120s)
  expected = fill_folders(site, uploads)
  expect rectifier.reconcile(site.audit()).readings == expected
}

fn is_taken_in(entry: Entry, site: World, month: Int) -> Bool {
  reading = match entry.outcome {
    :paired(reading, _) | :unmatched(:unknown_rectifier(reading) | :not_logged(reading)) => reading
    :unmatched(:unreadable(_)) => return false
  }

  1h * site.month_start(month) <= reading.time - site.start() < 1h * site.month_start(month + 1)
}

test "the saved summary has the report's verdicts, and counts each month's readings" (
  site: World,
  uploads: List<(Slot, Upload)>,
) {
  set_time_limit(120s)
  entries = fill_folders(site, uploads)
  unreadable = site.logs().unreadable_lines
    + entries.count(entry => entry.outcome is :unmatched(:unreadable(_)))

  report = rectifier.reconcile(site.audit())
  rectifier.save_summary(report)
  rows = csv.rows(SummaryFile.contents else panic("nothing was saved"), ',')
  expect rows.size == 1 + site.month_count
  for index, month in report.months {
    outcomes = entries.filter(entry => is_taken_in(entry, site, index)).map(entry => entry.outcome)
    expect rows[index + 1] == [
      site.month_name(index),
      if month.is_protected { "protected" } else { "not protected" },
      "{month.hours}",
      "{month.outage_hours}",
      "{site.allowed}",
      "{outcomes.size}",
      "{outcomes.count(outcome => outcome is :paired(_, Interval { state: :off, .. }))}",
      "{outcomes.count(outcome => outcome is :paired(_, Interval { state: :drifting, .. }))}",
      "{outcomes.count(outcome => outcome is :unmatched(_))}",
      "{unreadable}",
      month.reasons.map(reason => "{reason}").join("; "),
    ]
  }
}
