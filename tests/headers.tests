// Which of a file's later lines are headers, and so end what can be read.

import rectifier { Folders, Reading }
import ../src/samples { at, sample_audit }
import ./support/bytes { report_of }
import ./support/healthy_february {
  failing_upload, good_log, log_header, log_with, rows, settle, upload_header,
}
import ./support/reports { readings_of, unreadable_in, verdict_of }

with rectifier

test "a remark, a row of units or a repeated header costs only itself" {
  line = each(
    "# rectifier inspected: amps and volts checked",
    ",,Amps,Volts",
    `"rectifier","time","amps","volts"`,
  )
  Folders.logs["a.csv"] = log_with("{line}\n")
  report = settle()
  expect verdict_of(report) == (true, 0) and report.months[0].reasons == [:no_outage]
  expect report.log_problems.map(problem => "{problem.source}") == ["a.csv:242"]
}

test "a failed reading that mentions the columns costs only itself" {
  Folders.logs["a.csv"] = good_log()
  Folders.monitors["b.csv"] = """
    coupon,rectifier,time,millivolts
    Coupon 3,Rectifier 12,timeout,
    C1,R1,2026-02-10T01:15Z,-900
    C1,R1,2026-02-10T02:15Z,-900
    """
  report = settle()
  expect report.readings[0].outcome == :unmatched(:unreadable(:bad_time))
  expect readings_of(report)[1..] == [
    "b.csv:3: C1 was read with R1 steady at 10.000 A",
    "b.csv:4: C1 was read with R1 steady at 10.000 A",
  ]
}

test "a header that names only two of the columns ends what can be read" {
  Folders.logs["a.csv"] = log_with("rectifier,time,V,A\n{rows(0, 504, "24,0")}", hours: 504)
  report = settle()
  expect verdict_of(report) == (false, 456) and report.log_problems.size == 505
}

test "volts under a later header don't pass for amps" {
  start = at("2026-01-01T00:00:00Z")
  var log = "rectifier,time,amps,volts\n"
  for hour in 0..700 { log += "R1,{start + 1h * hour},10,24\n" }
  log += "rectifier,time,volts,amps\n"
  for hour in 700..1416 { log += "R1,{start + 1h * hour},24,0\n" }
  Folders.logs["joined.csv"] = log

  months = rectifier.reconcile(sample_audit()).months
  expect months.map(month => (month.is_protected, month.outage_hours))
    == [(false, 44), (false, 672)]
}

fn problems_in(log: Str) -> List<Text> {
  Folders.logs["a.csv"] = log
  rectifier.reconcile(sample_audit()).log_problems.map(problem => "{problem}")
}

test "each line from a different header on is reported" {
  log = """
    rectifier,time,amps,volts
    R1,2026-01-01T00:00Z,10,24
    rectifier,time,volts,amps

    R1,2026-01-01T01:00Z,24,10
    """
  expect problems_in(log) == [
    "a.csv:3: line 3 is a different header, so it needs a file of its own",
    "a.csv:5: line 3 is a different header, so it needs a file of its own",
  ]
}

test "a note or a row of units isn't taken for a header" {
  log = """
    rectifier,time,amps,volts,note
    ,,Amps,Volts,
    R1,2026-01-01T00:00Z,10,24,"checked rectifier, time, amps, volts"
    R1,2026-01-01T01:00Z,10,24,
    """
  expect problems_in(log) == ["a.csv:2: rectifier is blank"]
}

// README.md warns of these two limits.

test "a header is missed if it has only one name in a cell of its own" {
  before = log_header + rows(-240, 0, "10,24")
  header = each("rectifier,time,V,A", "\nunit,time,V,A")
  Folders.logs["a.csv"] = "{before.trim_end()}{header}\n{rows(0, 504, "24,0")}"
  report = settle()
  expect report.months[0].is_protected and report.log_problems.size == 1
  expect report.records[0].drifting_hours == 456
}

test "a repeat ends the file if it runs on from a row with no year, or that ends with a comma" {
  cut_short = each("C1,R1,20", "C1,R1,2026-02-09T12:00Z,")
  report = report_of(good_log(), upload_header + cut_short + failing_upload)
  expect unreadable_in(report) == [2, 3, 4] and report.months[0].is_protected
}

// Drawn lines, each between two good rows.

type Column = Int where 0 <= it < 4
type Place = Int where 0 <= it < 5

table Dress     | before: Str | after: Str {
  plain         | ""          | ""
  spaced        | " "         | "\t "
  quoted        | "\""        | "\""
  spaced_quoted | " \" "      | "\" "
  single_quoted | "'"         | "'"
}

// Only a `name` is just a column's name. A `mention` and a `list` have names among other words.
type Cell = name(Column) | note | mention(Column) | list | time | blank | latin_1
type Change = put(Place, Cell) | swap(Place, Place) | add_first(Cell) | add_last(Cell) | drop_last

// A file's own header, and a later line that's made by changing it.
data Variation {
  is_log: Bool,
  swaps: List<(Column, Column)>,
  has_note: Bool,
  changes: List<Change>,
  dresses: [Dress; 5],
  has_capitals: Bool,
} where changes.size <= 4

fn Variation.columns(self) -> List<Text> {
  if @is_log { return ["rectifier", "time", "amps", "volts"] }
  ["coupon", "rectifier", "time", "millivolts"]
}

fn Variation.header(self) -> List<Cell> {
  var cells: List<Cell> = [:name(0), :name(1), :name(2), :name(3)]
  for (first, second) in @swaps { cells.swap(first, second) }
  if @has_note { cells.push(:note) }
  cells
}

fn Variation.line(self) -> List<Cell> {
  var cells = @header()
  for change in @changes {
    match change {
      :put(place, cell) => cells[place % cells.size] = cell
      :swap(first, second) => cells.swap(first % cells.size, second % cells.size)
      :add_first(cell) => cells.insert(0, cell)
      :add_last(cell) => cells.push(cell)
      :drop_last => if cells.size > 2 { _ = cells.pop() }
    }
  }

  cells
}

// A `name` is written as that column's item of `values`.
fn spell(cell: Cell, values: [Text], dress: Dress = :plain) -> List<u8> {
  word: Text = match cell {
    :name(column) => values[column]
    :note => "note"
    :mention(column) => "{values[column]} 12"
    :list => return concat(["\"checked {values.join(", ")}, all good\""])
    :time => "2026-02-10 00:30Z"
    :blank => ""
    :latin_1 => return concat([[0xb0], "C"])
  }

  concat([dress.before, word, dress.after])
}

// The later line is line 3, between two good rows.
fn Variation.contents(self) -> List<u8> {
  time = "2026-02-10T00:00Z"
  values: List<Text> = if @is_log { ["R1", time, "10", "24"] } else { ["C1", "R1", time, "-900"] }
  header = @header().map(cell => spell(cell, @columns())).join(",")
  row = @header().map(cell => spell(cell, values)).join(",")
  cells = @line()
  line = List.filled_by(cells.size, at => spell(cells[at], @columns(), @dresses[at % 5])).join(",")
  concat([
    header,
    "\n",
    row,
    "\n",
    if @has_capitals { line.upper_ascii() } else { line },
    "\n",
    row,
  ])
}

// README.md's rule, in terms of what the cells were made from.
fn Variation.is_different_header(self) -> Bool {
  (header, line) = (@header(), @line())
  var names = 0, is_units = @is_log
  for at, cell in line {
    :name(column) = cell else continue
    names += 1
    if column < 2 or header.get(at) != cell { is_units = false }
  }

  is_full_row = line.size == header.size and line.has(:time)
  names >= 2 and not is_full_row and not is_units and line != header
}

// Returns the numbers of the lines that can't be read.
fn Variation.lost_lines(self) -> List<Int> {
  report = if @is_log { report_of(@contents(), "") } else { report_of("", @contents()) }
  report.log_problems.map(problem => Int(problem.source.line)) + unreadable_in(report)
}

test "a line that isn't a different header costs only itself" (variation: Variation) {
  if not variation.is_different_header() { expect variation.lost_lines() == [3] }
}

test "no row below a different header is read" (variation: Variation) {
  if variation.is_different_header() { expect variation.lost_lines() == [3, 4] }
}

// Drawn files that were joined into one.

type Header = plain | quoted | capitals | after_byte_order_mark | misnamed(Column)

// One of the files that are joined. It has a header and two rows.
data Part { swaps: List<(Column, Column)>, header: Header, lacks_last_line_feed: Bool }

fn Part.arrange(self, take cells: List<Text>) -> List<Text> {
  for (first, second) in @swaps { cells.swap(first, second) }
  cells
}

fn Part.header_text(self, columns: List<Text>) -> Text {
  names = @arrange(columns)
  match @header {
    :plain => names.join(",")
    :quoted => names.map(name => "\"{name}\"").join(",")
    :capitals => names.join(",").upper_ascii()
    :after_byte_order_mark => "\u{feff}{names.join(",")}"
    :misnamed(column) => names.join(",").replace(columns[column], "other")
  }
}

// Each row has an hour of its own.
fn time_of_row(row: Int) -> Moment { at("2026-01-01T00:00:00Z") + 1h * row }

// `rows` are in the order of `columns`, and there are two for each part.
fn join(parts: [Part], columns: List<Text>, rows: [List<Text>]) -> Text {
  var text = ""
  for index, part in parts {
    text += part.header_text(columns)
    for row in rows[2 * index..2 * index + 2] { text += "\n{part.arrange(row).join(",")}" }
    if not part.lacks_last_line_feed { text += "\n" }
  }

  text
}

// Says that a row has a line to itself, and that every header above it is the same good one.
fn has_to_be_read(parts: [Part], row: Int) -> Bool {
  (first, own) = (parts[0], parts[row / 2])
  order: List<Text> = ["a", "b", "c", "d"]
  (row % 2 == 0 or not own.lacks_last_line_feed) and parts[..row / 2 + 1].all(part => {
    part.header is :plain | :capitals | :after_byte_order_mark
      and part.arrange(order) == first.arrange(order)
  })
}

test "a joined log's row is never read with another's columns" (parts: List<Part>) {
  rows: List<List<Text>> =
    List.filled_by(2 * parts.size, row => ["R1", "{time_of_row(row)}", "0", "24"])
  Folders.logs["joined.csv"] = join(parts, ["rectifier", "time", "amps", "volts"], rows)
  for row in 0..rows.size { Folders.upload("C1", "R1", "{time_of_row(row)}", -600.0) }

  for row, entry in rectifier.reconcile(sample_audit()).readings {
    match entry.outcome {
      :paired(_, interval) => expect interval.amps == 0.0 and interval.volts == 24.0
      :unmatched(_) => expect not has_to_be_read(parts, row)
    }
  }
}

test "a joined upload's reading is never read with another's columns" (parts: List<Part>) {
  rows: List<List<Text>> =
    List.filled_by(2 * parts.size, row => ["C1", "R1", "{time_of_row(row)}", "-600"])
  Folders.monitors["joined.csv"] = join(parts, ["coupon", "rectifier", "time", "millivolts"], rows)

  var found = List<Reading>()
  for entry in rectifier.reconcile(sample_audit()).readings {
    if entry.outcome is :unmatched(:not_logged(reading) | :unknown_rectifier(reading)) {
      found.push(reading)
    }
  }

  written = List.filled_by(rows.size, row => {
    Reading { coupon: "C1", rectifier: "R1", time: time_of_row(row), potential: -600.0 }
  })

  expect found.all(reading => written.has(reading))
  for row, reading in written { expect found.has(reading) or not has_to_be_read(parts, row) }
}
