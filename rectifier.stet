// Settles a pipeline's monthly cathodic protection record from rectifier logs and the coupon
// readings that remote monitors upload. Start with `reconcile`.

pub module

import grants
import io
import system { FsError }
import ./src/audit
import ./src/calendar
import ./src/lines
import ./src/logs { Logs }
import ./src/months
import ./src/outages
import ./src/readings
import ./src/report
import ./src/summary

pub type Audit = audit.Audit
pub type Amps = audit.Amps
pub type TargetAmps = audit.TargetAmps
pub type UtcOffset = calendar.UtcOffset

pub type Report = report.Report
pub type Month = months.Month
pub type Reason = months.Reason
pub type Outage = outages.Outage

pub type Entry = readings.Entry
pub type Outcome = readings.Outcome
pub type Mismatch = readings.Mismatch
pub type Reading = readings.Reading
pub type Millivolts = readings.Millivolts
pub type Interval = readings.Interval
pub type Volts = logs.Volts
pub type State = audit.State

pub type LogProblem = logs.LogProblem
pub type LogProblemKind = logs.LogProblemKind
pub type Source = lines.Source
pub type Flaw = lines.Flaw

pub type Folder = logs | monitors

// The raw files. A name is a file's path below its folder.
//
// These operations have no `reads` verb, since a program could then only add this package by
// trusting it with all of its own rights.
pub port Folders {
  list(folder: Folder) within forever -> names(List<Text>) | failed(io.Error)
  read(folder: Folder, name: Str) within forever -> contents(List<u8>) | failed(io.Error)
}

// The real folders, including their subfolders. The handles let it read nothing else.
pub unique data DiskFolders { logs: grants.Readable, monitors: grants.Readable }

pub DiskFolders is Folders {
  fn list(self, folder: Folder) -> Folders.list uses files.read {
    :names(files_below(@handle_of(folder)) catch e { return :failed(e) })
  }

  fn read(self, folder: Folder, name: Str) -> Folders.read uses files.read {
    :contents(@handle_of(folder).read(name) catch e { return :failed(e) })
  }
}

fn DiskFolders.handle_of(self, folder: Folder) -> read grants.Readable {
  match folder {
    :logs => @logs
    :monitors => @monitors
  }
}

fn files_below(folder: grants.Readable) -> List<Text> fails io.Error {
  var names = List<Text>()
  for entry in folder.walk(name => not is_hidden(name)) {
    if entry.stat.kind == :folder or is_hidden(entry.name) { continue }

    // Reading a pipe or a device might never end.
    if entry.stat.kind is not :file | :link { fail error_at(entry.name, :not_file) }
    names.push(entry.name)
  }

  names
}

// Uploads and saves that aren't finished usually have such names.
fn is_hidden(name: Str) -> Bool { name.split('/').any(part => part.starts_with(".")) }

// A folder, or a file in it, couldn't be read.
pub data ReadError { folder: Folder, cause: io.Error }

ReadError is Shown {
  fn text(self) -> Text { "can't read the {@folder.name}: {@cause}" }
}

// Reads both folders, and settles each month of the audit. It fails if any file can't be read, as
// a record that was settled without it might be wrong. Damaged lines are listed in the report.
pub fn reconcile(audit: Audit) -> Report fails ReadError uses Folders {
  claim if succeeds {
    every month in result.months { month.is_within_its_hours() }
  }

  claim never uses files except [Folders.list, Folders.read]

  var logs = Logs {}
  each_file(:logs, (name, contents) => logs.add_file(name, contents, audit.utc_offset))

  var entries = List<Entry>()
  each_file(:monitors, (name, contents) => {
    entries.append(readings.pair_file(audit, logs, name, contents))
  })

  report.settle(audit, logs, entries)
}

fn each_file(folder: Folder, visit: fn(Str, [u8])) fails ReadError {
  for name in list_names(folder).sorted() {
    contents = read_file(folder, name)
    if not summary.is_summary(contents) { visit(name, contents) }
  }
}

fn list_names(folder: Folder) -> List<Text> fails ReadError {
  cause = match take Folders.list(folder) {
    :names(names) => return names
    :failed(cause) => cause
    :timed_out => error_at(".", :busy)
    :canceled => error_at(".", :canceled)
    :malformed => error_at(".", :other)
  }

  fail ReadError { folder, cause }
}

fn read_file(folder: Folder, name: Str) -> List<u8> fails ReadError {
  cause = match take Folders.read(folder, name) {
    :contents(contents) => return contents
    :failed(cause) => cause
    :timed_out => error_at(name, :busy)
    :canceled => error_at(name, :canceled)
    :malformed => error_at(name, :other)
  }

  fail ReadError { folder, cause }
}

// The one file that this package can write. It has no `writes` verb, for the same reason as above.
pub port SummaryFile {
  save(contents: Str) keeps within forever -> saved | failed(FsError)
}

// The real file, which is replaced whole or not at all.
pub unique type DiskSummary { folder: grants.Writable, name: Text }

pub fn DiskSummary.new(take folder: grants.Writable, name: Str) -> DiskSummary {
  DiskSummary { folder: folder.restrict_to([copy name]), name }
}

pub DiskSummary is SummaryFile {
  fn save(self, contents: Str) -> SummaryFile.save uses files {
    @folder.save(@name, contents) catch e { return :failed(e.reason) }
    :saved
  }
}

pub data SaveError { reason: FsError }

SaveError is Shown {
  fn text(self) -> Text { "can't save the summary: {@reason}" }
}

// Returns the monthly summary, as CSV.
pub fn summary_of(report: Report) -> Text { summary.text_of(report) }

pub fn save_summary(report: Report) fails SaveError uses SummaryFile {
  claim succeeds == (SummaryFile.save returned :saved)
  claim never uses files except [SummaryFile.save]

  reason: FsError = match SummaryFile.save(summary_of(report)) {
    :saved => return
    :failed(why) => why
    :timed_out => :busy
    :canceled => :canceled
    :malformed => :other
  }

  fail SaveError { reason }
}

fn error_at(name: Str, reason: FsError) -> io.Error { io.Error { path: name, reason } }
