// Gathers rectifier logs into the lowest and highest output for each rectifier and hour.

import ./audit { Amps, Audit }
import ./calendar { Hour, Span, UtcOffset }
import ./lines { Flaw, Sheet, Source }
import ./raw_lines { lines_of }

pub type Volts = Decimal(3)

// Outputs are ordered by current, and then by voltage.
pub data Output { amps: Amps, volts: Volts }
Output is Ordered

// An hour's lowest and highest outputs, which are the same unless its rows disagree.
pub data Extremes { lowest: Output, highest: Output } where lowest.amps <= highest.amps

// One rectifier's output, in the hours that were logged.
pub data History {
  whole_rows: Map<Hour, Extremes> = Map(),
  // The lowest current among the lines that show it off, but whose volts can't be read.
  off_without_volts: Map<Hour, Amps> = Map(),
}

pub fn History.hours(self) -> List<Hour> {
  claim every hour: Hour { result.has(hour) == @has(hour) }

  @whole_rows.keys() + @off_without_volts.keys().filter(hour => not @whole_rows.has(hour))
}

pub fn History.has_hour_in(self, span: Span) -> Bool {
  claim result == any hour: Hour { @has(hour) and span.has(hour) }

  @whole_rows.any((hour, _) => span.has(hour))
    or @off_without_volts.any((hour, _) => span.has(hour))
}

// A line of a log that's flawed, or too high to believe, or that disagrees with an earlier one
// about the same hour. A row that's both of the last two is listed twice.
pub data LogProblem { source: Source, kind: LogProblemKind }
pub type LogProblemKind = unreadable(Flaw) | too_high | conflict

LogProblem is Shown {
  fn text(self) -> Text {
    match @kind {
      :unreadable(flaw) => "{@source}: {flaw}"
      :too_high => "{@source}: amps is too high to believe, at more than ten times the target"
      :conflict => "{@source}: disagrees with an earlier row for the same hour"
    }
  }
}

pub data Logs { histories: Map<Text, History> = Map(), problems: List<LogProblem> = [] }

// What a line shows of one rectifier in one hour, even if its volts can't be read.
pub data Sample { rectifier: Text, hour: Hour, amps: Amps, volts: Volts? }

// `volts_flaw` says why the sample has no volts.
type Row { sample: Sample, volts_flaw: Flaw? }

pub fn Logs.history(self, rectifier: Str) -> History { @histories.get(rectifier) else History {} }

pub fn Logs.extremes(self, rectifier: Str, hour: Hour) -> Extremes? {
  history = try @histories.get(rectifier)
  history.whole_rows.get(hour)
}

pub fn Logs.off_without_volts(self, rectifier: Str, hour: Hour) -> Amps? {
  history = try @histories.get(rectifier)
  history.off_without_volts.get(hour)
}

const columns: [Str; 4] = ["rectifier", "time", "amps", "volts"]

pub fn Logs.add_file(edit self, file: Str, contents: [u8], audit: Audit) {
  // No output is made up, and no row is overruled by another.
  claim every sample: Sample {
    if @has(sample) { (old self).has(sample) or counts_in(contents, audit, sample) }
  }

  claim every sample: Sample {
    if (old self).brackets(sample) or counts_in(contents, audit, sample) { @brackets(sample) }
  }

  // Every line that's damaged or too high is reported.
  claim (old @problems).is_prefix_of(@problems)
  claim are_bad_lines_in(@problems, file, contents, audit)

  sheet = Sheet(contents, columns)
  for index in 0..sheet.size() {
    invariant every sample: Sample {
      if @has(sample) { (old self).has(sample) or counts_in(contents, audit, sample) }
    }

    invariant every sample: Sample {
      if (old self).brackets(sample) { @brackets(sample) }
    }

    invariant every done in 0..index {
      if sample_at(contents, done, audit.utc_offset) is some(sample) and sample.counts(audit) {
        @brackets(sample)
      }
    }

    invariant every done in 0..index {
      if is_damaged(contents, done) { is_reported(@problems, file, done) }
    }

    invariant every done in 0..index {
      if is_too_high(contents, done, audit) { is_reported_too_high(@problems, file, done) }
    }

    found = read_row(sheet, index, audit.utc_offset) catch flaw {
      @problems.push(problem_at(file, index, :unreadable(flaw)))
      continue
    }

    row = found else continue
    if row.volts_flaw is some(flaw) {
      @problems.push(problem_at(file, index, :unreadable(flaw)))

      // A damaged line can show that a rectifier was off, but never that it ran.
      if not audit.is_off(row.sample.amps) { continue }
    } else if audit.is_too_high(row.sample.rectifier, row.sample.amps) {
      @problems.push(problem_at(file, index, :too_high))
    }

    if not @add(row.sample) { @problems.push(problem_at(file, index, :conflict)) }
  }
}

fn problem_at(file: Str, index: Size, take kind: LogProblemKind) -> LogProblem {
  LogProblem { source: Source { file, line: index + 1 }, kind }
}

// Returns false for a whole row that disagrees with an earlier one.
fn Logs.add(edit self, added: Sample) -> Bool {
  claim every sample: Sample {
    if @has(sample) { (old self).has(sample) or sample == added }
  }

  claim every sample: Sample {
    if (old self).brackets(sample) or sample == added { @brackets(sample) }
  }

  claim @problems == old @problems

  edit history = @histories.get_or_insert(added.rectifier, History {})
  if added.volts is some(volts) {
    return keep_extremes(edit history.whole_rows, added.hour, Output { amps: added.amps, volts })
  }

  edit lowest = history.off_without_volts.get_or_insert(added.hour, added.amps)
  if added.amps < lowest { lowest = added.amps }
  true
}

// Returns none for a blank line or the header, and fails if more than its volts is flawed.
fn read_row(sheet: Sheet, index: Size, offset: UtcOffset) -> Row? fails Flaw {
  proved require sheet.columns == columns, index < lines_of(sheet.contents).size
  claim sample_at(sheet.contents, index, offset) == if succeeds { result?.sample } else { none }
  claim is_damaged(sheet.contents, index) == (fails or result?.volts_flaw is not none)
  claim if succeeds and result is some(row) {
    (row.sample.volts is none) == (row.volts_flaw is not none)
  }

  line = try sheet.line(index)
  cells = line.cells_or_fail()
  var sample = Sample {
    rectifier: lines.read_name("rectifier", cells[0]),
    hour: calendar.hour_of(lines.read_time(cells[1]), offset),
    amps: lines.read_number<Amps>("amps", cells[2]),
    volts: none,
  }

  sample.volts = lines.read_number<Volts>("volts", cells[3]) catch flaw {
    return Row { sample, volts_flaw: flaw }
  }

  Row { sample, volts_flaw: none }
}

// Returns false if the hour already had another output. Both extremes are kept, so that no row can
// hide an outage or a surge, and the order of the files doesn't matter.
fn keep_extremes(edit rows: Map<Hour, Extremes>, hour: Hour, output: Output) -> Bool {
  claim rows.get(hour) is some(kept) and kept.brackets(output.amps)
  claim every logged, earlier in old rows {
    rows.get(logged) is some(kept)
      and kept.lowest.amps <= earlier.lowest.amps
      and earlier.highest.amps <= kept.highest.amps
  }

  claim every logged: Hour, extreme: Output {
    if rows.get(logged) is some(kept) and kept.has(extreme) {
      ((old rows).get(logged) is some(earlier) and earlier.has(extreme))
        or (logged == hour and extreme == output)
    }
  }

  edit kept = rows.get_or_insert(hour, Extremes { lowest: output, highest: output })
  agrees = kept.lowest == output
  if output < kept.lowest { kept.lowest = output }
  if output > kept.highest { kept.highest = output }
  agrees
}

// What a log says, in the terms that claims use.

spec fn sample_at(contents: [u8], index: Int, offset: UtcOffset) -> Sample? {
  if lines.is_cut_off(contents, columns, index) { return none }

  // A file with no column of volts has a bad header, which is another flaw.
  if lines.cell_at(contents, index, "volts") is none { return none }
  Sample {
    rectifier: try lines.name_at(contents, index, "rectifier"),
    hour: calendar.hour_of(try lines.time_at(contents, index), offset),
    amps: try lines.number_at<Amps>(contents, index, "amps"),
    volts: lines.number_at<Volts>(contents, index, "volts"),
  }
}

// A line without volts only counts if it shows its rectifier off.
pub spec fn Sample.counts(self, audit: Audit) -> Bool {
  @volts is not none or @amps <= audit.off_amps
}

// Says that some line of a log has this sample.
pub spec fn says(contents: [u8], offset: UtcOffset, sample: Sample) -> Bool {
  any index in 0..lines_of(contents).size { sample_at(contents, index, offset) == sample }
}

spec fn counts_in(contents: [u8], audit: Audit, sample: Sample) -> Bool {
  says(contents, audit.utc_offset, sample) and sample.counts(audit)
}

pub spec fn History.has(self, hour: Hour) -> Bool {
  @whole_rows.has(hour) or @off_without_volts.has(hour)
}

spec fn Extremes.has(self, output: Output) -> Bool { output == @lowest or output == @highest }

spec fn Extremes.brackets(self, amps: Amps) -> Bool { @lowest.amps <= amps <= @highest.amps }

pub spec fn Logs.has(self, sample: Sample) -> Bool {
  volts = sample.volts else return @off_without_volts(sample.rectifier, sample.hour) == sample.amps
  @extremes(sample.rectifier, sample.hour) is some(kept)
    and kept.has(Output { amps: sample.amps, volts })
}

// Says that the sample's hour is logged, and that its current is within what was kept of its kind.
pub spec fn Logs.brackets(self, sample: Sample) -> Bool {
  if sample.volts is none {
    @off_without_volts(sample.rectifier, sample.hour) is some(lowest) and lowest <= sample.amps
  } else {
    @extremes(sample.rectifier, sample.hour) is some(kept) and kept.brackets(sample.amps)
  }
}

spec fn is_damaged(contents: [u8], index: Int) -> Bool {
  lines.is_data_line(contents, columns, index) and not is_whole(contents, index)
}

spec fn is_whole(contents: [u8], index: Int) -> Bool {
  not lines.is_cut_off(contents, columns, index)
    and lines.name_at(contents, index, "rectifier") is not none
    and lines.time_at(contents, index) is not none
    and lines.number_at<Amps>(contents, index, "amps") is not none
    and lines.number_at<Volts>(contents, index, "volts") is not none
}

spec fn is_reported(problems: [LogProblem], file: Str, index: Int) -> Bool {
  any problem in problems {
    problem.source.file == file
      and problem.source.line == index + 1
      and problem.kind is :unreadable(_)
  }
}

spec fn is_too_high(contents: [u8], index: Int, audit: Audit) -> Bool {
  sample = sample_at(contents, index, audit.utc_offset) else return false
  sample.volts is not none and audit.is_too_high(sample.rectifier, sample.amps)
}

spec fn is_reported_too_high(problems: [LogProblem], file: Str, index: Int) -> Bool {
  any problem in problems {
    problem.source.file == file and problem.source.line == index + 1 and problem.kind is :too_high
  }
}

pub spec fn are_bad_lines_in(
  problems: [LogProblem],
  file: Str,
  contents: [u8],
  audit: Audit,
) -> Bool {
  (every index in 0..lines_of(contents).size {
    if is_damaged(contents, index) { is_reported(problems, file, index) }
  })
    and every index in 0..lines_of(contents).size {
      if is_too_high(contents, index, audit) { is_reported_too_high(problems, file, index) }
    }
}
