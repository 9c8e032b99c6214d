// Pairs each coupon reading with the hour of its rectifier's log in which it was taken.

import ./audit { Amps, Audit, Millivolts, State, TargetAmps }
import ./calendar
import ./lines { Flaw, Line, Sheet, Source }
import ./logged_hours
import ./logs { Extremes, Logs, Output, Volts }
import ./raw_lines { lines_of }

pub data Reading { coupon: Text, rectifier: Text, time: Moment, potential: Millivolts }

// What a rectifier delivered in the hour that begins at `start`. It has no volts if its current is
// only known from a line whose volts can't be read.
pub data Interval { start: Moment, amps: Amps, volts: Volts?, state: State }

// What became of one line of a monitor's file.
pub data Entry { source: Source, outcome: Outcome }

pub type Outcome = paired(Reading, Interval) | unmatched(Mismatch)
pub type Mismatch = unreadable(Flaw) | unknown_rectifier(Reading) | not_logged(Reading)

Entry is Shown {
  fn text(self) -> Text {
    match @outcome {
      :paired(reading, interval) => {
        condition = "{reading.rectifier} {interval.state.name} at {interval.amps} A"
        "{@source}: {reading.coupon} was read with {condition}"
      }
      :unmatched(mismatch) => "{@source}: unmatched, as {mismatch}"
    }
  }
}

Mismatch is Shown {
  fn text(self) -> Text {
    match self {
      :unreadable(flaw) => "{flaw}"
      :unknown_rectifier(reading) => "{reading.rectifier} isn't among the audit's rectifiers"
      :not_logged(reading) => "{reading.rectifier} has no log row for that hour"
    }
  }
}

// Returns true for a reading that was taken while its rectifier was off or drifting.
pub fn Entry.is_flagged(self) -> Bool {
  claim result == (@outcome is :paired(_, interval) and interval.state is :off | :drifting)

  @outcome is :paired(_, interval) and interval.state != :steady
}

// Returns none if the line couldn't be read.
pub fn Entry.time(self) -> Moment? {
  match @outcome {
    :paired(reading, _) => reading.time
    :unmatched(:unknown_rectifier(reading) | :not_logged(reading)) => reading.time
    :unmatched(:unreadable(_)) => none
  }
}

const columns: [Str; 4] = ["coupon", "rectifier", "time", "millivolts"]

pub fn pair_file(audit: Audit, logs: Logs, file: Str, contents: [u8]) -> List<Entry> {
  // Each data line is listed once, in order, and is only called unreadable if it is.
  claim result.map(entry => data_line_of(entry)) == data_lines_in(file, contents)
  claim every entry in result { follows_from(entry.outcome, audit, logs) }

  var entries = List<Entry>()
  sheet = Sheet(contents, columns)
  for index in 0..sheet.size() {
    invariant entries.map(entry => data_line_of(entry))
      == range_list(0, index).filter_map(at => data_line_at(file, contents, at))

    outcome = pair_line(audit, logs, sheet, index) else continue
    entries.push(Entry { source: Source { file, line: index + 1 }, outcome })
  }

  entries
}

// Returns none for a blank line or the header.
fn pair_line(audit: Audit, logs: Logs, sheet: Sheet, index: Size) -> Outcome? {
  proved require sheet.columns == columns, index < lines_of(sheet.contents).size
  claim (result is not none) == lines.is_data_line(sheet.contents, columns, index)
  claim if result is some(outcome) {
    reading_of(outcome) == reading_at(sheet.contents, index) and follows_from(outcome, audit, logs)
  }

  line = try sheet.line(index)
  pair(audit, logs, read_reading(line)) catch flaw { :unmatched(:unreadable(flaw)) }
}

fn read_reading(line: Line) -> Reading fails Flaw {
  cells = line.cells_or_fail()
  Reading {
    coupon: lines.read_name("coupon", cells[0]),
    rectifier: lines.read_name("rectifier", cells[1]),
    time: lines.read_time(cells[2]),
    potential: lines.read_number<Millivolts>("millivolts", cells[3]),
  }
}

fn pair(audit: Audit, logs: Logs, reading: Reading) -> Outcome {
  claim reading_of(result) == reading and follows_from(result, audit, logs)

  target = audit.targets.get(reading.rectifier) else return :unmatched(:unknown_rectifier(reading))
  taken_in = calendar.hour_of(reading.time, audit.utc_offset)
  standing = logged_hours.in_logs(logs, reading.rectifier, taken_in).standing(audit, target)
    else return :unmatched(:not_logged(reading))
  :paired(reading, Interval {
    start: calendar.start_of(taken_in, audit.utc_offset),
    amps: standing.amps,
    volts: standing.volts,
    state: standing.state,
  })
}

// What a monitor's file says, and what should become of it, in the terms that claims use.

// A line of a monitor's file, with its reading if that can be read.
pub spec data DataLine { file: Text, line: Int, reading: Reading? }

pub spec fn data_lines_in(file: Str, contents: [u8]) -> [DataLine] {
  range_list(0, lines_of(contents).size).filter_map(index => data_line_at(file, contents, index))
}

spec fn data_line_at(file: Str, contents: [u8], index: Int) -> DataLine? {
  if not lines.is_data_line(contents, columns, index) { return none }
  DataLine { file, line: index + 1, reading: reading_at(contents, index) }
}

spec fn reading_at(contents: [u8], index: Int) -> Reading? {
  if lines.is_cut_off(contents, columns, index) { return none }
  Reading {
    coupon: try lines.name_at(contents, index, "coupon"),
    rectifier: try lines.name_at(contents, index, "rectifier"),
    time: try lines.time_at(contents, index),
    potential: try lines.number_at<Millivolts>(contents, index, "millivolts"),
  }
}

pub spec fn data_line_of(entry: Entry) -> DataLine {
  DataLine { file: entry.source.file, line: entry.source.line, reading: reading_of(entry.outcome) }
}

pub spec fn reading_of(outcome: Outcome) -> Reading? {
  match outcome {
    :paired(reading, _) | :unmatched(:unknown_rectifier(reading) | :not_logged(reading)) => reading
    :unmatched(:unreadable(_)) => none
  }
}

// Says that a reading is paired with its hour's output, or else that its reason is true.
pub spec fn follows_from(outcome: Outcome, audit: Audit, logs: Logs) -> Bool {
  reading = reading_of(outcome) else return true
  hour = calendar.hour_of(reading.time, audit.utc_offset)
  whole_rows = logs.extremes(reading.rectifier, hour)
  without_volts = logs.off_without_volts(reading.rectifier, hour)
  match outcome {
    :paired(_, interval) => interval.start == calendar.start_of(hour, audit.utc_offset)
      and 0s <= reading.time - interval.start < 1h
      and audit.targets.get(reading.rectifier) is some(target)
      and interval.state == audit.state_of(target, interval.amps)
      and if interval.volts is none {
        without_volts == interval.amps
          and if whole_rows is some(extremes) { interval.amps < extremes.lowest.amps }
      } else {
        whole_rows is some(extremes)
          and is_true_to(interval, extremes, audit, target)
          and if without_volts is some(amps) { extremes.lowest.amps <= amps }
      }
    :unmatched(:unknown_rectifier(_)) => not audit.targets.has(reading.rectifier)
    :unmatched(_) => whole_rows is none and without_volts is none
  }
}

// Says that an interval is only steady if both extremes are, and only has the highest to show that.
spec fn is_true_to(
  interval: Interval,
  extremes: Extremes,
  audit: Audit,
  target: TargetAmps,
) -> Bool {
  volts = interval.volts else return false
  output = Output { amps: interval.amps, volts }
  match interval.state {
    :steady =>
      output == extremes.lowest and audit.state_of(target, extremes.highest.amps) == :steady
    :off => output == extremes.lowest
    :drifting => if audit.state_of(target, extremes.lowest.amps) == :steady {
      output == extremes.highest
    } else {
      output == extremes.lowest
    }
  }
}
