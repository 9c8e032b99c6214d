// Gathers rectifier logs into the lowest and highest output for each rectifier and hour.

import ./audit { Amps }
import ./calendar { Hour, UtcOffset }
import ./lines { Flaw, Sheet, Source }

pub type Volts = Decimal(3)

// Outputs are ordered by current, and then by voltage.
pub data Output { amps: Amps, volts: Volts }
Output is Ordered

// An hour's lowest and highest outputs, which are the same unless its rows disagree.
pub data Extremes { lowest: Output, highest: Output } where lowest.amps <= highest.amps

// One rectifier's output, in the hours that were logged.
pub type History = Map<Hour, Extremes>

// A line of a log that's flawed, or that disagrees with an earlier one about the same hour.
pub data LogProblem { source: Source, kind: LogProblemKind }
pub type LogProblemKind = unreadable(Flaw) | conflict

LogProblem is Shown {
  fn text(self) -> Text {
    match @kind {
      :unreadable(flaw) => "{@source}: {flaw}"
      :conflict => "{@source}: disagrees with an earlier row for the same hour"
    }
  }
}

pub data Logs { histories: Map<Text, History> = Map(), problems: List<LogProblem> = [] }

type Row { rectifier: Text, time: Moment, output: Output }

pub fn Logs.history(self, rectifier: Str) -> History { @histories.get(rectifier) else Map() }

pub fn Logs.extremes(self, rectifier: Str, hour: Hour) -> Extremes? {
  history = try @histories.get(rectifier)
  history.get(hour)
}

const columns: [Str; 4] = ["rectifier", "time", "amps", "volts"]

pub fn Logs.add_file(edit self, file: Str, contents: [u8], offset: UtcOffset) {
  // No output is made up, and no row is overruled by another.
  claim every sample: Sample {
    if @has(sample) { (old self).has(sample) or says(contents, offset, sample) }
  }

  claim every sample: Sample {
    if (old self).brackets(sample) or (says(contents, offset, sample) and sample.counts()) {
      @brackets(sample)
    }
  }

  // Every damaged line is reported.
  claim (old @problems).is_prefix_of(@problems)
  claim are_damaged_lines_in(@problems, file, contents)

  sheet = Sheet(contents, columns)
  for index in 0..sheet.size() {
    invariant every sample: Sample {
      if @has(sample) { (old self).has(sample) or says(contents, offset, sample) }
    }

    invariant every sample: Sample {
      if (old self).brackets(sample) { @brackets(sample) }
    }

    invariant every done in 0..index {
      if sample_at(contents, done, offset) is some(sample) and sample.counts() { @brackets(sample) }
    }

    invariant every done in 0..index {
      if is_damaged(contents, done) { is_reported(@problems, file, done) }
    }

    found = read_row(sheet, index) catch flaw {
      @problems.push(LogProblem {
        source: Source { file, line: index + 1 },
        kind: :unreadable(flaw),
      })

      continue
    }

    row = found else continue
    if not @add(row.rectifier, calendar.hour_of(row.time, offset), row.output) {
      @problems.push(LogProblem { source: Source { file, line: index + 1 }, kind: :conflict })
    }
  }
}

// Returns false if the hour already had another output.
fn Logs.add(edit self, rectifier: Str, hour: Hour, output: Output) -> Bool {
  spec added = Sample { rectifier, hour, amps: output.amps, volts: output.volts }

  claim every sample: Sample {
    if @has(sample) { (old self).has(sample) or sample == added }
  }

  claim every sample: Sample {
    if (old self).brackets(sample) or sample == added { @brackets(sample) }
  }

  claim @problems == old @problems

  record(edit @histories.get_or_insert(rectifier, Map()), hour, output)
}

// Returns none for a line that isn't a record.
fn read_row(sheet: Sheet, index: Size) -> Row? fails Flaw {
  proved require sheet.columns == columns, index < sheet.size()
  claim fails == is_damaged(sheet.contents, index)
  claim if succeeds { result == row_at(sheet.contents, index) }

  line = try sheet.line(index)
  cells = line.cells_or_fail()
  Row {
    rectifier: lines.read_name("rectifier", cells[0]),
    time: lines.read_time(cells[1]),
    output: Output {
      amps: lines.read_number<Amps>("amps", cells[2]),
      volts: lines.read_number<Volts>("volts", cells[3]),
    },
  }
}

// Returns false if the hour already had another output. Both extremes are kept, so that no row can
// hide an outage or a surge, and the order of the files doesn't matter.
fn record(edit history: History, hour: Hour, output: Output) -> Bool {
  claim history.get(hour) is some(kept) and kept.brackets(output.amps)
  claim every logged, earlier in old history {
    history.get(logged) is some(kept)
      and kept.lowest.amps <= earlier.lowest.amps
      and earlier.highest.amps <= kept.highest.amps
  }

  claim every logged: Hour, extreme: Output {
    if history.get(logged) is some(kept) and kept.has(extreme) {
      ((old history).get(logged) is some(earlier) and earlier.has(extreme))
        or (logged == hour and extreme == output)
    }
  }

  edit kept = history.get_or_insert(hour, Extremes { lowest: output, highest: output })
  agrees = kept.lowest == output
  if output < kept.lowest { kept.lowest = output }
  if output > kept.highest { kept.highest = output }
  agrees
}

// What a log says, in the terms that claims use.

// The row that a line of a log spells out, if it's whole.
spec fn row_at(contents: [u8], index: Int) -> Row? {
  if lines.is_cut_off(contents, columns, index) { return none }
  Row {
    rectifier: try lines.name_at(contents, index, "rectifier"),
    time: try lines.time_at(contents, index),
    output: Output {
      amps: try lines.number_at<Amps>(contents, index, "amps"),
      volts: try lines.number_at<Volts>(contents, index, "volts"),
    },
  }
}

// What a line shows of one rectifier in one hour, even if its volts can't be read.
pub data Sample { rectifier: Text, hour: Hour, amps: Amps, volts: Volts? }

spec fn sample_at(contents: [u8], index: Int, offset: UtcOffset) -> Sample? {
  if lines.is_cut_off(contents, columns, index) { return none }
  Sample {
    rectifier: try lines.name_at(contents, index, "rectifier"),
    hour: calendar.hour_of(try lines.time_at(contents, index), offset),
    amps: try lines.number_at<Amps>(contents, index, "amps"),
    volts: lines.number_at<Volts>(contents, index, "volts"),
  }
}

pub spec fn Sample.counts(self) -> Bool { @volts is not none }

// Says that some line of a log has this sample.
pub spec fn says(contents: [u8], offset: UtcOffset, sample: Sample) -> Bool {
  any index in 0..lines.texts_of(contents).size { sample_at(contents, index, offset) == sample }
}

spec fn Extremes.has(self, output: Output) -> Bool { output == @lowest or output == @highest }

spec fn Extremes.brackets(self, amps: Amps) -> Bool { @lowest.amps <= amps <= @highest.amps }

pub spec fn Logs.has(self, sample: Sample) -> Bool {
  volts = sample.volts else return false
  @extremes(sample.rectifier, sample.hour) is some(kept)
    and kept.has(Output { amps: sample.amps, volts })
}

// Says that the sample's hour is logged, and that its current is within that hour's extremes.
pub spec fn Logs.brackets(self, sample: Sample) -> Bool {
  @extremes(sample.rectifier, sample.hour) is some(kept) and kept.brackets(sample.amps)
}

spec fn is_damaged(contents: [u8], index: Int) -> Bool {
  lines.is_record(contents, columns, index) and row_at(contents, index) is none
}

spec fn is_reported(problems: [LogProblem], file: Str, index: Int) -> Bool {
  any problem in problems {
    problem.source.file == file
      and problem.source.line == index + 1
      and problem.kind is :unreadable(_)
  }
}

pub spec fn are_damaged_lines_in(problems: [LogProblem], file: Str, contents: [u8]) -> Bool {
  every index in 0..lines.texts_of(contents).size {
    if is_damaged(contents, index) { is_reported(problems, file, index) }
  }
}
