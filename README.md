# rectifier

A Stet package that settles a pipeline's monthly cathodic protection record from rectifier logs and remote monitor files. It pairs each coupon reading with its rectifier's current, flags those taken while it was off or drifting, lists outages, and gives each month, and each rectifier's record of it, a verdict with reasons.

## Using it
Add it with `stet add DIR acme/rectifier`, and write `may use files` below its entry in package.stet. That lets it use only the folders that you hand it.

```stet
import acme/rectifier { Audit, DiskFolders, DiskSummary, Folders, SummaryFile }
import grants
import time { YearMonth }

fn february_audit() -> Audit {
  february = YearMonth { year: 2026, month: 2 }
  Audit {
    first_month: february,
    last_month: february,
    allowed_hours: 24,
    targets: Map.of_pairs([("R1", 12.0)]),  // Every rectifier, with its target in amps.
    utc_offset: -6h,
  }
}

fn main() {
  folders = DiskFolders { logs: grants.readable("logs"), monitors: grants.readable("monitors") }
  report = with Folders = folders { rectifier.reconcile(february_audit()) }
  for month in report.months {
    for reason in month.reasons { Console.print("{month.month} {month.is_protected}: {reason}") }
  }

  with SummaryFile = DiskSummary.new(grants.writable(".", new_files: :default), "summary.csv") {
    rectifier.save_summary(report)
  }
}
```

A report has `months`, `records`, `outages`, `readings` and `log_problems`. Each of its `readings` has a file and line, and is either `:paired(reading, interval)` or `:unmatched(why)`. The summary is CSV with a row for each month, and `summary_of(report)` returns it without saving it.

The summary by rectifier has a row for each record. `summary_by_rectifier_of(report)` returns it, and `save_summary_by_rectifier(report)` saves it. To keep both summaries, give each a `DiskSummary` with a name of its own.

A rectifier is off at `off_amps` or less (0.1 by default), and drifting when it's further from its target than `drift_percent` (10). An audit may set both. Its `utc_offset` (0h) says when months begin, and doesn't follow summer time.

demo/ has a longer program and sample files. Build it with `stet build demo/main.stet -o tmp/demo`, and run `tmp/demo` from this folder.

## Records and coupons
There's a record for each month and each listed rectifier with a day in service in it, in order of month and then name. It has the rectifier's `hours_in_service`, `outage_hours` and `drifting_hours` in that month, its `coupons`' results, a verdict and reasons. A drifting hour is a running one in which a reading would be flagged as drifting, and drift alone decides nothing. An unlisted rectifier has a record only in the months that it counts against. A month is protected exactly when all its records are and some listed rectifier is in service on each of its days.

Coupons are only judged if the audit gives a criterion.

```stet
import acme/rectifier { Audit, Coupon, Criterion }

fn print_records() {
  criterion = Criterion {
    millivolts: -850.0,
    tolerance_percent: 5,  // This is 0 by default.
    must_report: [Coupon { rectifier: "R1", name: "MP-12" }],  // By default, none must.
  }

  report = rectifier.reconcile(Audit { ..february_audit(), criterion })
  for record in report.records {
    Console.print("{record.month} {record.rectifier} {record.is_protected}")
    for judged in record.coupons {
      Console.print("  {judged.coupon.name}: {judged.missed} of {judged.counted} missed")
    }
  }
}
```

- A coupon is known by its name and its rectifier together.
- A reading counts in its month, by the audit's clock, if it's paired and its hour is a running one, steady or drifting. One that's more negative than -5000 mV is a monitor's error code, and doesn't count. Of a coupon's readings at the same moment, only the least negative counts.
- A reading misses if it's less negative than the criterion.
- A coupon has a result in each month in which a reading of it counts, and in every month of its rectifier's service if it must report. That has `counted`, `missed`, `least_negative` and `has_failed`.
- A coupon fails if the share that missed is more than the tolerance, or if it must report and no reading counts. That spoils its record and its month, and its reason comes after any others.

The criterion has to be negative, the tolerance at most 100, and the rectifier of each coupon that must report has to be in `targets`. As with an audit's other rules, breaking one is a compile error or a panic, so check values that come from outside first.

## Installed and retired rectifiers
An audit may give a listed rectifier a first day in service, a last day, or both. They're whole days by the audit's clock, and both are included.

```stet
import acme/rectifier { Audit, Service }
import time { Date }

fn print_hours_in_service() {
  audit = Audit {
    ..february_audit(),
    targets: Map.of_pairs([("R1", 12.0), ("R2", 10.0), ("R3", 10.0)]),
    service: Map.of_pairs([
      ("R2", Service { last_day: Date { year: 2026, month: 2, day: 10 } }),
      ("R3", Service { first_day: Date { year: 2026, month: 2, day: 10 } }),
    ]),
  }

  for record in rectifier.reconcile(audit).records {
    Console.print("{record.rectifier} {record.hours_in_service}")  // R1 672, R2 240 and R3 456.
  }
}
```

- An hour outside a rectifier's service is neither running, drifting nor an hour of outage, whatever its log says. A reading in it is still paired, flagged and counted in the monthly summary, but doesn't count toward its coupon's result. Log problems are still listed.
- Outages are found from the logs, and then cut to the service. One that begins with the first hour of service has a known start, and one that ends with the last has a known end. Its start, length and unlogged hours are those of the part that's left, and it's only listed if that touches the audit's months.
- A rectifier has no record in a month in which it has no day in service, and its rows there count against nothing. So keep a retired one in `targets`.
- `hours` in the summary by rectifier is the record's `hours_in_service`. Without dates, that's all the month's hours.

A month isn't protected if it has a day on which no listed rectifier is in service, whatever the allowed hours. Its first reason is then like "no rectifier was in service for 624 of its hours". Those hours are nobody's outage, so **all of a month's records may be protected while the month isn't,** and only the monthly summary shows it.

Each name in `service` has to be in `targets`, and a last day can't be before the first. Breaking either rule is a compile error or a panic.

## The files
Both folders hold CSV in UTF-8, in any number of files and subfolders. Names that begin with a dot are passed over. Columns may come in any order, and other columns are ignored. A time needs `Z` or an offset.

    rectifier,time,amps,volts                 coupon,rectifier,time,millivolts
    R1,2026-02-01T09:00-06:00,12.1,24         MP-12,R1,2026-02-01T09:15-06:00,-912

In a column other than those four, a header or a row may have bytes that aren't UTF-8, and a double quote in a cell that doesn't begin with one, as in `6" main`. In the four, both damage the line. So does a quote that opens any cell and is never closed.

A line ends with CR, LF or CR LF, in any mix. Form feeds, Ctrl-Zs, NUL bytes and byte-order marks at the start of a line are ignored, in any mix with spaces. A line with nothing else is blank.

A log row stands for the clock hour that its time is in. A damaged line is reported, and the rest of its file is still read. A file that can't be opened or read fails the whole call.

A damaged line of a log counts for nothing, unless its only flaw is blank or unreadable volts and its current is off. Then it's still reported, but its hour is a logged hour of being off, whatever other rows say. A reading in that hour is paired with the lowest current and flagged as off. Its interval's `volts` is none, unless a whole row has that same current.

A row of more than ten times its rectifier's target is too high to believe, as from a stuck meter. It's listed in `log_problems` as `:too_high`, besides any conflict, and both summaries count it with the unreadable lines. An hour with only such rows is an unlogged hour of outage, but readings in it are still paired and flagged.

### The test for a later header
A file has one header, so if a different one follows, as when files are joined, every line from there on is reported as damaged. A later line is a different header when all four of these hold:
1. Two or more of its cells are each just the name of one of the four columns, ignoring case, spaces and quotes.
2. It isn't a full row with a time.
3. It isn't a row of units, which names only amps and volts, in the places that they already have.
4. It isn't a repeat of the file's own header. A repeat may run on from a row that had no line break, so long as that row has its year and doesn't end with a comma.

Any other line costs at most itself. NOTES.md says how the cells are found in a line that isn't good CSV.

## Outages and verdicts
An outage is a run of hours in service in which a rectifier was off or has no believable log row. A month is protected unless:
- it has a day on which no listed rectifier is in service
- an outage that touches it is longer than `allowed_hours`, counting its hours in other months
- neither the logs nor the dates show where such an outage began or ended, so include the neighboring months' logs
- a whole log row in it, or a line that's off and only lacks its volts, is for a rectifier that isn't in `targets`
- a coupon fails in it

A month's `outage_hours` are those in which at least one rectifier was out. A record is judged by the last four conditions, for its own rectifier. NOTES.md has the finer rules.

## Limits that an auditor should know
These can leave a month protected when it shouldn't be:
- **A later header can be missed, and volts then pass for amps.** One with fewer than two of the names, such as `unit,time,V,A`, is taken for a damaged line, and the rows below it are read under the first header. A header that runs on from a row loses its first name, so `…,10,24rectifier,time,V,A` is missed too. Keep each logger's output in a file of its own.
- **Unreadable lines and unmatched readings never spoil a month by themselves,** however many there are. Rows at 0 A whose times lack an offset, or that end before their volts, are overruled by another log's good rows. A bad reading that names an unlisted rectifier decides nothing. So look through `log_problems` and the unmatched `readings`.
- **Short outages never add up.** If 24 hours are allowed, a rectifier that runs for one hour in every 25 keeps its month protected.
- **Any current above `off_amps` and up to ten times the target counts as running,** even from a meter that's stuck. It only shows as drift.
- **One row that's off excuses all the readings of its hour,** even those taken while the rectifier ran.
- **A coupon that goes silent isn't noticed** unless it's in `must_report`, and then one reading in the month is enough.

These can make a verdict wrong either way:
- **A repeat of a file's own header can end the file,** if it runs on from a row that was cut short before its year or just after a comma. The rows below it are lost, which can make an outage or hide a bad reading.
- **Only error codes below -5000 mV are known.** A code of 9999 fails a good coupon, and one of -4999 passes for a good reading.
- **A last line with no line break is taken as whole.** So a file that was cut short inside its last number is misread without a warning, as -9 mV for -912.

These change no verdict, but may surprise you:
- A row that equals the one that stands for its hour isn't a conflict. So rows of 0, 10 and 10 A give two conflicts, but 10, 0 and 0 A give one.
- A symbolic link is read if it leads to a file inside its folder. One whose path leaves the folder, as `../logs/a.csv` does, fails the whole call, even if it leads back in. So does any other link, a pipe or a device.
- **A save replaces whatever file has the name that you gave, even a raw log.**
- A save is refused if the name begins with `./`, as in `./summary.csv`, or goes through a folder that's a link.

## Testing without files
A test that says `with rectifier` gets empty folders, and a summary file, in memory.

```stet
test "an outage that began in January spoils February" with rectifier {
  Folders.log("R1", "2026-01-01T00:00:00-06:00", hours: 1416, amps: 12.0)
  Folders.log("R1", "2026-01-31T00:00:00-06:00", hours: 25, amps: 0.0)  // The lower current stands.
  Folders.upload("MP-12", "R1", "2026-02-01T00:15:00-06:00", -655.0)

  report = rectifier.reconcile(february_audit())
  expect not report.months[0].is_protected and report.months[0].outage_hours == 1
  expect report.readings[0].is_flagged()
}
```

`Folders.logs` and `Folders.monitors` map names to raw text, and `SummaryFile.contents` is what was saved. **The fake folders read names that begin with a dot,** which real ones pass over, so a test can get a verdict that the same files on disk wouldn't.

## What's proved
These are proved of every report that `reconcile` returns, starting from the bytes of the files that `Folders` lists, other than saved summaries.

Lines here end at each CR, LF or CR LF, and lack the invisible characters that they began with. A row is a line of a log that's whole, or that's off and only lacks its volts. A rectifier *ran* in an hour if a whole row shows a current above `off_amps` and at most ten times its target, and no row shows it off or reversed.

Months and records:
- A month isn't protected if a listed rectifier in service went more than the allowed hours at a stretch without running, even if part of that stretch is in another month. Nor is that rectifier's record.
- Every month of the audit is settled, in order.
- Each month has a record for each listed rectifier with a day in service in it, for each unlisted one that counts against it, and for no other.
- A month or a record is protected exactly when none of its conditions under "The files" applies to it, and it always has a reason. A month is protected exactly when all its records are and some listed rectifier is in service in each of its hours.
- A month's outage hours are exactly its hours that are in some outage, and never more than the hours in that month.
- A listed rectifier's record has the right hours in service, outage hours and drifting hours. Its outage hours and drifting hours together never exceed its hours in service, which never exceed the month's.

Outages and dates:
- Each hour of the audit in which a listed rectifier was in service and didn't run is in an outage. No outage includes an hour in which it ran, or was out of service.
- An outage's `start` is its first hour. That's known exactly when the hour before was logged as running, or the service began then. If it isn't known, it's the start of the logs or of the audit, whichever is earlier. Its end follows the same rule.
- A service runs from the midnight that begins its first day to the one that ends its last, by the audit's clock. In an audit with no dates, every rectifier is always in service.
- Given the same log rows and paired readings, one rectifier's dates don't change whether another has a record, or that record's hours, results or verdict.

Readings and damaged lines:
- Every line of a monitor's file, apart from blank ones and a good header, is in `readings` once, in order of file and line. It has the values in that line's cells, and is only called unreadable if it is.
- A readable reading is paired exactly when its rectifier is listed and has a row for that hour. It's flagged exactly when one of that hour's rows is off or drifting.
- Its interval includes its time, and has the hour's lowest current, or the highest if the lowest is steady and the highest isn't.
- An interval's current and voltage come from one row. It has no voltage exactly when no whole row of its hour has that current.
- Every damaged line of a log is in `log_problems`. It counts for no hour, unless it's off and only lacks its volts.
- Every whole row that's too high to believe is in `log_problems`, with that reason.

Coupons:
- A record has just the results that "Records and coupons" calls for, with the figures and verdicts given there. With no criterion, it has none.
- No record is protected if one of its coupons failed. With no tolerance, one miss among the readings that count is enough.
- Repeating or reordering the report's readings changes neither which coupons have results nor what those say.

These are proved of the summaries.
- What's returned or saved is the header and then a row for each of the report's months, with its verdict, hours and outage hours. That ignores the text's quoting marks.
- The summary by rectifier likewise has a row for each record, with its month, verdict, hours in service, outage hours and drifting hours.
- Each save succeeds exactly when the file was reported as saved, and `DiskSummary` saves that text unchanged.

The compiler checks that `reconcile` reaches files only through `Folders`, and the two saves only through `SummaryFile`. The handles confine those to the two folders and the summary's name at run time. A save goes through a hidden temporary file beside the summary.

The proofs rely on Stet's libraries to read times and numbers, and don't rule out a panic. Two steps that the verdicts depend on are only tested:
- Recognizing a second, different header, and taking no other line for one. If one is missed, the proofs take the rows below it as they're misread, so a protected month can hide an outage.
- Finding each rectifier's own dates in `service`. The rules about service are proved of the dates that were found.

These are also only tested:
- which files `DiskFolders` lists, and that it reads them from the right folder
- that `DiskSummary` saves under the name that you gave it
- that a saved summary is recognized, and that a row under its header is only taken for a month's or a record's if it is one
- that a whole report is the same whatever its files' line breaks, the invisible characters that their lines begin with, and what their ignored columns hold
- splitting a line that has quotes, reading a cell that has one, and rounding a number of more than three places
- which flaw a damaged line is given, which rows are reported as conflicts, and that no good row is listed as a problem
- the order of outages, that each is listed once and touches the audit's months, and their unlogged hours
- the order of records and of their results, and that each is listed once
- that an invalid criterion is refused, and that a valid one changes nothing else in a report
- that invalid dates are refused, which stand if a name has two sets, and that dates change no reading, log problem or other rectifier's reasons
- which reasons are given, their figures and all wording, and the summaries' quoting, their other columns and how they write a line break in a name

Whole reports and summaries are compared with a slow model, over several months, clocks, limits, dates and files. The disk code is run under simulated faults, and on real files, links and pipes.
