// Folders in memory, for testing month verdicts without files. A test that says `with rectifier`
// gets empty ones, and fills them by calling the methods below on `rectifier.Folders`.

import csv
import time

with Folders = replaceable(FakeFolders {})
with SummaryFile = replaceable(FakeSummaryFile {})

// Each folder maps a file's name to its contents.
pub shared data FakeFolders { logs: Map<Text, Text> = Map(), monitors: Map<Text, Text> = Map() }

// Logs the same current for some hours, starting at an RFC 3339 time. Where two calls cover the
// same hour the lower current stands, so an outage can be laid over a month of running. That's also
// listed in the report's `log_problems`.
pub fn FakeFolders.log(edit self, rectifier: Str, start: Str, hours: Size, amps: Amps) {
  first = time.parse(start) else panic("the start has to be like 2026-01-31T08:00:00Z")
  edit file = @logs.get_or_insert("fake.csv", "rectifier,time,amps,volts\n")
  volts = if amps > 0 { "24" } else { "0" }
  for hour in 0..hours {
    file += row_of([rectifier, "{first + 1h * hour}", "{amps}", volts])
  }
}

// Adds a coupon reading, as a monitor would.
pub fn FakeFolders.upload(edit self, coupon: Str, rectifier: Str, at: Str, potential: Millivolts) {
  edit file = @monitors.get_or_insert("fake.csv", "coupon,rectifier,time,millivolts\n")
  file += row_of([coupon, rectifier, at, "{potential}"])
}

pub FakeFolders is Folders {
  fn list(self, folder: Folder) -> Folders.list { :names(@files_in(folder).keys()) }

  fn read(self, folder: Folder, name: Str) -> Folders.read {
    text = @files_in(folder).get(name) else return :failed(error_at(name, :missing))
    :contents(copy text.bytes)
  }
}

fn FakeFolders.files_in(self, folder: Folder) -> Map<Text, Text> {
  match folder {
    :logs => @logs
    :monitors => @monitors
  }
}

fn row_of(cells: [Text]) -> Text {
  var writer = csv.Writer.for_programs(',', line_ending: :lf)
  writer.write_row(cells)
  writer.take_text()
}

// Holds the summary that was saved last.
pub shared data FakeSummaryFile { contents: Text? = none }

pub FakeSummaryFile is SummaryFile {
  fn save(edit self, contents: Str) -> SummaryFile.save {
    @contents = contents
    :saved
  }
}
