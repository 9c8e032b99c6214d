// Pairs each coupon reading with the hour of its rectifier's log in which it was taken.

import ./audit { Amps, Audit, State }
import ./calendar
import ./lines { Flaw, Line, Sheet, Source }
import ./logs { Logs, Output, Volts }

pub type Millivolts = Decimal(3)

pub data Reading { coupon: Text, rectifier: Text, time: Moment, potential: Millivolts }

// What a rectifier delivered in the hour that begins at `start`.
pub data Interval { start: Moment, amps: Amps, volts: Volts, state: State }

// What became of one line of a monitor's file.
pub data Entry { source: Source, outcome: Outcome }

pub type Outcome = paired(Reading, Interval) | unmatched(Mismatch)
pub type Mismatch = unreadable(Flaw) | unknown_rectifier(Reading) | not_logged(Reading)

Entry is Shown {
  fn text(self) -> Text {
    match @outcome {
      :paired(reading, interval) => {
        condition = "{reading.rectifier} {interval.state.name} at {interval.amps} A"
        "{@source}: {reading.coupon} was read with {condition}"
      }
      :unmatched(mismatch) => "{@source}: unmatched, as {mismatch}"
    }
  }
}

Mismatch is Shown {
  fn text(self) -> Text {
    match self {
      :unreadable(flaw) => "{flaw}"
      :unknown_rectifier(reading) => "{reading.rectifier} isn't among the audit's rectifiers"
      :not_logged(reading) => "{reading.rectifier} has no log row for that hour"
    }
  }
}

// Returns true for a reading that was taken while its rectifier was off or drifting.
pub fn Entry.is_flagged(self) -> Bool {
  claim result == (@outcome is :paired(_, interval) and interval.state is :off | :drifting)

  @outcome is :paired(_, interval) and interval.state != :steady
}

// Returns none if the line couldn't be read.
pub fn Entry.time(self) -> Moment? {
  match @outcome {
    :paired(reading, _) => reading.time
    :unmatched(:unknown_rectifier(reading) | :not_logged(reading)) => reading.time
    :unmatched(:unreadable(_)) => none
  }
}

pub fn pair_file(audit: Audit, logs: Logs, file: Str, contents: [u8]) -> List<Entry> {
  var entries = List<Entry>()
  sheet = Sheet(contents, ["coupon", "rectifier", "time", "millivolts"])
  for index in 0..sheet.size() {
    line = sheet.line(index) else continue
    outcome = pair(audit, logs, read_reading(line)) catch flaw { :unmatched(:unreadable(flaw)) }
    entries.push(Entry { source: Source { file, line: index + 1 }, outcome })
  }

  entries
}

fn read_reading(line: Line) -> Reading fails Flaw {
  cells = line.cells_or_fail()
  Reading {
    coupon: lines.read_name("coupon", cells[0]),
    rectifier: lines.read_name("rectifier", cells[1]),
    time: lines.read_time(cells[2]),
    potential: lines.read_number<Millivolts>("millivolts", cells[3]),
  }
}

fn pair(audit: Audit, logs: Logs, reading: Reading) -> Outcome {
  spec hour = calendar.hour_of(reading.time, audit.utc_offset)
  spec logged = logs.output(reading.rectifier, hour)

  claim match result {
    :paired(same, interval) => same == reading
      and interval.start == calendar.start_of(hour, audit.utc_offset)
      and 0s <= reading.time - interval.start < 1h
      and logged == Output { amps: interval.amps, volts: interval.volts }
      and audit.targets.get(reading.rectifier) is some(target)
      and interval.state == audit.state_of(target, interval.amps)
    :unmatched(:unknown_rectifier(same)) =>
      same == reading and not audit.targets.has(reading.rectifier)
    :unmatched(:not_logged(same)) => same == reading and logged is none
    :unmatched(:unreadable(_)) => false
  }

  target = audit.targets.get(reading.rectifier) else return :unmatched(:unknown_rectifier(reading))
  taken_in = calendar.hour_of(reading.time, audit.utc_offset)
  output = logs.output(reading.rectifier, taken_in) else return :unmatched(:not_logged(reading))
  :paired(reading, Interval {
    start: calendar.start_of(taken_in, audit.utc_offset),
    amps: output.amps,
    volts: output.volts,
    state: audit.state_of(target, output.amps),
  })
}
