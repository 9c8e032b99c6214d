// Files that were joined into one, or whose logger wrote another header partway down.

import rectifier { Folders, Reading }
import ../src/samples { at, sample_audit }

with rectifier

test "volts under a later header don't pass for amps" {
  start = at("2026-01-01T00:00:00Z")
  var log = "rectifier,time,amps,volts\n"
  for hour in 0..700 { log += "R1,{start + 1h * hour},10,24\n" }
  log += "rectifier,time,volts,amps\n"
  for hour in 700..1416 { log += "R1,{start + 1h * hour},24,0\n" }
  Folders.logs["joined.csv"] = log

  months = rectifier.reconcile(sample_audit()).months
  expect months.map(month => (month.is_protected, month.outage_hours))
    == [(false, 44), (false, 672)]
}

fn problems_in(log: Str) -> List<Text> {
  Folders.logs["a.csv"] = log
  rectifier.reconcile(sample_audit()).log_problems.map(problem => "{problem}")
}

test "each line from a different header on is reported" {
  log = """
    rectifier,time,amps,volts
    R1,2026-01-01T00:00Z,10,24
    rectifier,time,volts,amps

    R1,2026-01-01T01:00Z,24,10
    """
  expect problems_in(log) == [
    "a.csv:3: line 3 is a different header, so it needs a file of its own",
    "a.csv:5: line 3 is a different header, so it needs a file of its own",
  ]
}

test "a note or a row of units isn't taken for a header" {
  log = """
    rectifier,time,amps,volts,note
    ,,Amps,Volts,
    R1,2026-01-01T00:00Z,10,24,"checked rectifier, time, amps, volts"
    R1,2026-01-01T01:00Z,10,24,
    """
  expect problems_in(log) == ["a.csv:2: rectifier is blank"]
}

type Column = Int where 0 <= it < 4
type Header = plain | quoted | capitals | after_byte_order_mark | misnamed(Column)

// One of the files that are joined. It has a header and two rows.
data Part { swaps: List<(Column, Column)>, header: Header, lacks_last_line_feed: Bool }

fn Part.arrange(self, take cells: List<Text>) -> List<Text> {
  for (first, second) in @swaps { cells.swap(first, second) }
  cells
}

fn Part.header_text(self, columns: List<Text>) -> Text {
  names = @arrange(columns)
  match @header {
    :plain => names.join(",")
    :quoted => names.map(name => "\"{name}\"").join(",")
    :capitals => names.join(",").upper_ascii()
    :after_byte_order_mark => "\u{feff}{names.join(",")}"
    :misnamed(column) => names.join(",").replace(columns[column], "other")
  }
}

// Each row has an hour of its own.
fn time_of(row: Int) -> Moment { at("2026-01-01T00:00:00Z") + 1h * row }

// `rows` are in the order of `columns`, and there are two for each part.
fn join(parts: [Part], columns: List<Text>, rows: [List<Text>]) -> Text {
  var text = ""
  for index, part in parts {
    text += part.header_text(columns)
    for row in rows[2 * index..2 * index + 2] { text += "\n{part.arrange(row).join(",")}" }
    if not part.lacks_last_line_feed { text += "\n" }
  }

  text
}

// Says that a row has a line to itself, and that every header above it is the same good one.
fn has_to_be_read(parts: [Part], row: Int) -> Bool {
  (first, own) = (parts[0], parts[row / 2])
  order: List<Text> = ["a", "b", "c", "d"]
  (row % 2 == 0 or not own.lacks_last_line_feed) and parts[..row / 2 + 1].all(part => {
    part.header is :plain | :capitals | :after_byte_order_mark
      and part.arrange(order) == first.arrange(order)
  })
}

test "a joined log's row is never read with another's columns" (parts: List<Part>) {
  rows: List<List<Text>> =
    List.filled_by(2 * parts.size, row => ["R1", "{time_of(row)}", "0", "24"])
  Folders.logs["joined.csv"] = join(parts, ["rectifier", "time", "amps", "volts"], rows)
  for row in 0..rows.size { Folders.upload("C1", "R1", "{time_of(row)}", -600.0) }

  for row, entry in rectifier.reconcile(sample_audit()).readings {
    match entry.outcome {
      :paired(_, interval) => expect interval.amps == 0.0 and interval.volts == 24.0
      :unmatched(_) => expect not has_to_be_read(parts, row)
    }
  }
}

test "a joined upload's reading is never read with another's columns" (parts: List<Part>) {
  rows: List<List<Text>> =
    List.filled_by(2 * parts.size, row => ["C1", "R1", "{time_of(row)}", "-600"])
  Folders.monitors["joined.csv"] = join(parts, ["coupon", "rectifier", "time", "millivolts"], rows)

  var found = List<Reading>()
  for entry in rectifier.reconcile(sample_audit()).readings {
    if entry.outcome is :unmatched(:not_logged(reading) | :unknown_rectifier(reading)) {
      found.push(reading)
    }
  }

  written = List.filled_by(rows.size, row => {
    Reading { coupon: "C1", rectifier: "R1", time: time_of(row), potential: -600.0 }
  })

  expect found.all(reading => written.has(reading))
  for row, reading in written { expect found.has(reading) or not has_to_be_read(parts, row) }
}
