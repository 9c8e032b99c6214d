// Settles a pipeline's monthly cathodic protection verdicts from rectifier logs and the coupon
// readings that remote monitors upload. Start with `reconcile`.

pub module

import grants
import io
import system { FsError }
import ./src/audit
import ./src/calendar
import ./src/coupons
import ./src/evidence { File }
import ./src/lines
import ./src/logs { Logs }
import ./src/months
import ./src/outages
import ./src/readings
import ./src/records
import ./src/report
import ./src/saved_summaries { is_saved_summary }
import ./src/service
import ./src/summary

pub type Audit = audit.Audit
pub type Amps = audit.Amps
pub type TargetAmps = audit.TargetAmps
pub type UtcOffset = calendar.UtcOffset
pub type Service = service.Service
pub type Criterion = audit.Criterion
pub type Coupon = audit.Coupon
pub type Millivolts = audit.Millivolts
pub type CriterionMillivolts = audit.CriterionMillivolts
pub type TolerancePercent = audit.TolerancePercent

pub type Report = report.Report
pub type Month = months.Month
pub type Record = records.Record
pub type CouponResult = coupons.CouponResult
pub type Reason = months.Reason
pub type Outage = outages.Outage

pub type Entry = readings.Entry
pub type Outcome = readings.Outcome
pub type Mismatch = readings.Mismatch
pub type Reading = readings.Reading
pub type Interval = readings.Interval
pub type Volts = logs.Volts
pub type State = audit.State

pub type LogProblem = logs.LogProblem
pub type LogProblemKind = logs.LogProblemKind
pub type Source = lines.Source
pub type Flaw = lines.Flaw

pub type Folder = logs | monitors

// The raw files. A name is a file's path below its folder.
//
// These operations have no `reads` verb, since a program could then only add this package by
// trusting it with all of its own rights.
pub port Folders {
  list(folder: Folder) within forever -> names(List<Text>) | failed(io.Error)
  read(folder: Folder, name: Str) within forever -> contents(List<u8>) | failed(io.Error)
}

// The real folders, including their subfolders. The handles let it read nothing else.
pub unique data DiskFolders { logs: grants.Readable, monitors: grants.Readable }

pub DiskFolders is Folders {
  fn list(self, folder: Folder) -> Folders.list uses files.read {
    :names(files_below(@handle_of(folder)) catch e { return :failed(e) })
  }

  fn read(self, folder: Folder, name: Str) -> Folders.read uses files.read {
    :contents(@handle_of(folder).read(name) catch e { return :failed(e) })
  }
}

fn DiskFolders.handle_of(self, folder: Folder) -> read grants.Readable {
  match folder {
    :logs => @logs
    :monitors => @monitors
  }
}

fn files_below(folder: grants.Readable) -> List<Text> fails io.Error {
  var names = List<Text>()
  for entry in folder.walk(name => not is_hidden(name)) {
    if entry.stat.kind == :folder or is_hidden(entry.name) { continue }

    // Reading a pipe or a device might never end.
    if entry.stat.kind is not :file | :link { fail error_at(entry.name, :not_file) }
    names.push(entry.name)
  }

  names
}

// Uploads and saves that aren't finished usually have such names.
fn is_hidden(name: Str) -> Bool { name.split('/').any(part => part.starts_with(".")) }

// A folder, or a file in it, couldn't be read.
pub data ReadError { folder: Folder, cause: io.Error }

ReadError is Shown {
  fn text(self) -> Text { "can't read the {@folder.name}: {@cause}" }
}

// Reads both folders, and settles each month of the audit. It fails if any file can't be read, as
// a month that was settled without it might be wrong. Damaged lines are listed in the report.
pub fn reconcile(audit: Audit) -> Report fails ReadError uses Folders {
  spec asked = audit.with_trimmed_names()

  claim if succeeds {
    every month in result.months { month.is_within_its_hours() }
  }

  claim if succeeds {
    every record in result.records { record.is_within_its_hours() }
  }

  // A month is protected exactly when all its records are and some rectifier is in service in each
  // of its hours. No record is if one of its coupons failed.
  claim if succeeds {
    every month in result.months { report.agrees_with(month, result.records, asked) }
  }

  claim if succeeds {
    every record in result.records {
      every judged in record.coupons { not (judged.has_failed and record.is_protected) }
    }
  }

  claim never uses files except [Folders.list, Folders.read]

  // The files show that a protected month had no long outage.
  claim every files: List<File> {
    if succeeds and folder_holds(:logs, files) {
      every month in result.months {
        if month.is_protected {
          evidence.has_no_long_outage(files, asked, calendar.span_of(month.month))
        }
      }
    }
  }

  // No hour in service passes for running if a row shows it off, or if none of its currents can be
  // believed.
  claim every files: List<File> {
    if succeeds and folder_holds(:logs, files) {
      evidence.are_idle_hours_in(result.outages, files, asked)
    }
  }

  // No outage includes an hour in which its rectifier was out of service.
  claim if succeeds { evidence.are_in_service(result.outages, asked) }

  // No reading passes for a good one if any row says that its rectifier was off or drifting.
  claim every files: List<File> {
    if succeeds and folder_holds(:logs, files) {
      every entry in result.readings {
        if evidence.was_taken_while_unsteady(files, asked, entry) { entry.is_flagged() }
      }
    }
  }

  // No current or voltage is made up.
  claim every files: List<File> {
    if succeeds and folder_holds(:logs, files) {
      every entry in result.readings { evidence.has_logged_output(files, asked, entry) }
    }
  }

  // The verdicts, records and outages, and each reading's outcome, follow from the files' rows.
  claim every files: List<File> {
    if succeeds and folder_holds(:logs, files) {
      any gathered: Logs {
        evidence.is_gathered(gathered, files, asked)
          and report.is_settled_from(result, asked, gathered)
          and report.has_records_from(result, asked, gathered)
          and every entry in result.readings {
            readings.follows_from(entry.outcome, asked, gathered)
          }
      }
    }
  }

  // Each data line of each monitor's file is listed once, in order of file and line.
  claim every files: List<File> {
    if succeeds and folder_holds(:monitors, files) {
      result.readings.map(entry => readings.data_line_of(entry)) == evidence.data_lines_in(files)
    }
  }

  // Each line of each log that's damaged, or too high to believe, is reported.
  claim every files: List<File> {
    if succeeds and folder_holds(:logs, files) {
      evidence.are_bad_lines_in(result.log_problems, files, asked)
    }
  }

  trimmed = audit.with_trimmed_names()
  logs = read_logs(trimmed)
  report.settle(trimmed, logs, read_monitors(trimmed, logs))
}

// Says that the port's answers so far agree with these files, which are in order of name.
spec fn folder_holds(folder: Folder, files: [File]) -> Bool {
  (every Folders.list(asked) returned answer {
    if asked == folder and answer is :names(names) {
      names.sorted() == files.map(file => file.name)
    }
  })
    and every Folders.read(asked, name) returned answer {
      if asked == folder and answer is :contents(contents) {
        every file in files {
          if file.name == name { file.contents == contents }
        }
      }
    }
}

fn read_logs(audit: Audit) -> Logs fails ReadError {
  claim every files: List<File> {
    if succeeds and folder_holds(:logs, files) {
      evidence.is_gathered(result, files, audit)
        and evidence.are_bad_lines_in(result.problems, files, audit)
    }
  }

  var logs = Logs {}
  names = list_names(:logs).sorted()
  for at, name in names {
    invariant every files: List<File> {
      if folder_holds(:logs, files) {
        names == files.map(file => file.name)
          and evidence.is_gathered(logs, files[..at], audit)
          and evidence.are_bad_lines_in(logs.problems, files[..at], audit)
      }
    }

    contents = read_file(:logs, name)
    if not is_saved_summary(contents) { logs.add_file(name, contents, audit) }
  }

  logs
}

fn read_monitors(audit: Audit, logs: Logs) -> List<Entry> fails ReadError {
  claim every files: List<File> {
    if succeeds and folder_holds(:monitors, files) {
      result.map(entry => readings.data_line_of(entry)) == evidence.data_lines_in(files)
    }
  }

  claim if succeeds {
    every entry in result { readings.follows_from(entry.outcome, audit, logs) }
  }

  var entries = List<Entry>()
  names = list_names(:monitors).sorted()
  for at, name in names {
    invariant every files: List<File> {
      if folder_holds(:monitors, files) {
        names == files.map(file => file.name)
          and entries.map(entry => readings.data_line_of(entry))
            == evidence.data_lines_in(files[..at])
      }
    }

    contents = read_file(:monitors, name)
    if not is_saved_summary(contents) {
      entries.append(readings.pair_file(audit, logs, name, contents))
    }
  }

  entries
}

fn list_names(folder: Folder) -> List<Text> fails ReadError {
  cause = match take Folders.list(folder) {
    :names(names) => return names
    :failed(cause) => cause
    :timed_out => error_at(".", :busy)
    :canceled => error_at(".", :canceled)
    :malformed => error_at(".", :other)
  }

  fail ReadError { folder, cause }
}

fn read_file(folder: Folder, name: Str) -> List<u8> fails ReadError {
  cause = match take Folders.read(folder, name) {
    :contents(contents) => return contents
    :failed(cause) => cause
    :timed_out => error_at(name, :busy)
    :canceled => error_at(name, :canceled)
    :malformed => error_at(name, :other)
  }

  fail ReadError { folder, cause }
}

// The one file that this package can write. It has no `writes` verb, for the same reason as above.
pub port SummaryFile {
  save(contents: Str) keeps within forever -> saved | failed(FsError)
}

// The real file, which is replaced whole or not at all.
pub unique type DiskSummary { folder: grants.Writable, name: Text }

pub fn DiskSummary.new(take folder: grants.Writable, name: Str) -> DiskSummary {
  DiskSummary { folder: folder.restrict_to([copy name]), name }
}

pub DiskSummary is SummaryFile {
  fn save(self, contents: Str) -> SummaryFile.save uses files {
    claim before grants.Writable.save(_, name, bytes) { name == @name and bytes == contents.bytes }
    claim (result is :saved) == (grants.Writable.save returned _)
    claim never uses files except [grants.Writable.save]

    @folder.save(@name, contents) catch e { return :failed(e.reason) }
    :saved
  }
}

pub data SaveError { reason: FsError }

SaveError is Shown {
  fn text(self) -> Text { "can't save the summary: {@reason}" }
}

// Returns the monthly summary, as CSV.
pub fn summary_of(report: Report) -> Text {
  claim summary.is_summary_of(result, report)

  summary.text_of(report)
}

pub fn save_summary(report: Report) fails SaveError uses SummaryFile {
  claim before SummaryFile.save(contents) { summary.is_summary_of(contents, report) }
  claim succeeds == (SummaryFile.save returned :saved)
  claim never uses files except [SummaryFile.save]

  save(summary_of(report))
}

// Returns the summary by rectifier, as CSV with a row for each record.
pub fn summary_by_rectifier_of(report: Report) -> Text {
  claim summary.is_summary_by_rectifier_of(result, report)

  summary.text_by_rectifier_of(report)
}

// This replaces the monthly summary if that was saved to the same SummaryFile.
pub fn save_summary_by_rectifier(report: Report) fails SaveError uses SummaryFile {
  claim before SummaryFile.save(contents) { summary.is_summary_by_rectifier_of(contents, report) }
  claim succeeds == (SummaryFile.save returned :saved)
  claim never uses files except [SummaryFile.save]

  save(summary_by_rectifier_of(report))
}

fn save(contents: Str) fails SaveError {
  reason: FsError = match SummaryFile.save(contents) {
    :saved => return
    :failed(why) => why
    :timed_out => :busy
    :canceled => :canceled
    :malformed => :other
  }

  fail SaveError { reason }
}

fn error_at(name: Str, reason: FsError) -> io.Error { io.Error { path: name, reason } }
