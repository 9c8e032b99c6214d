// Gathers rectifier logs into one output for each rectifier and hour.

import ./audit { Amps }
import ./calendar { Hour, UtcOffset }
import ./lines { Flaw, Line, Sheet, Source }

pub type Volts = Decimal(3)

// Outputs are ordered by current, and then by voltage.
pub data Output { amps: Amps, volts: Volts }
Output is Ordered

// One rectifier's output, in the hours that were logged.
pub type History = Map<Hour, Output>

// A line of a log that's flawed, or that disagrees with an earlier one about the same hour.
pub data LogProblem { source: Source, kind: LogProblemKind }
pub type LogProblemKind = unreadable(Flaw) | conflict

LogProblem is Shown {
  fn text(self) -> Text {
    match @kind {
      :unreadable(flaw) => "{@source}: {flaw}"
      :conflict => "{@source}: disagrees with an earlier row for the same hour"
    }
  }
}

pub data Logs { histories: Map<Text, History> = Map(), problems: List<LogProblem> = [] }

type Row { rectifier: Text, time: Moment, output: Output }

pub fn Logs.history(self, rectifier: Str) -> History { @histories.get(rectifier) else Map() }

pub fn Logs.output(self, rectifier: Str, hour: Hour) -> Output? {
  history = try @histories.get(rectifier)
  history.get(hour)
}

pub fn Logs.add_file(edit self, file: Str, contents: [u8], offset: UtcOffset) {
  sheet = Sheet(contents, ["rectifier", "time", "amps", "volts"])
  for index in 0..sheet.size() {
    line = sheet.line(index) else continue
    row = read_row(line) catch flaw {
      @problems.push(LogProblem {
        source: Source { file, line: index + 1 },
        kind: :unreadable(flaw),
      })

      continue
    }

    edit history = @histories.get_or_insert(row.rectifier, Map())
    if not record(edit history, calendar.hour_of(row.time, offset), row.output) {
      @problems.push(LogProblem { source: Source { file, line: index + 1 }, kind: :conflict })
    }
  }
}

fn read_row(line: Line) -> Row fails Flaw {
  cells = line.cells_or_fail()
  Row {
    rectifier: lines.read_name("rectifier", cells[0]),
    time: lines.read_time(cells[1]),
    output: Output {
      amps: lines.read_number<Amps>("amps", cells[2]),
      volts: lines.read_number<Volts>("volts", cells[3]),
    },
  }
}

// Returns false if the hour already had another output. The lower one stands, so that no row can
// hide an outage, and the order of the files doesn't matter.
fn record(edit history: History, hour: Hour, output: Output) -> Bool {
  claim history.get(hour) is some(kept) and kept.amps <= output.amps
  claim every logged, earlier in old history {
    history.get(logged) is some(kept) and kept.amps <= earlier.amps
  }

  claim every logged, kept in history {
    (old history).get(logged) == kept or (logged == hour and kept == output)
  }

  edit kept = history.get_or_insert(hour, output)
  agrees = kept == output
  if output < kept { kept = output }
  agrees
}
