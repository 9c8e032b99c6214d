# rectifier

Rectifiers drive the current that protects a buried pipeline from corrosion, and coupons are the test pieces that show whether it works. This Stet package tells an auditor whether the pipeline was protected in each month, from a folder of rectifier logs and a folder of the coupon readings that remote monitors upload.

It pairs each reading with its rectifier's current, flags the readings that were taken while the rectifier was off or drifting, and lists the outages. It gives each month a verdict with reasons, and gives each rectifier a *record*, which is its own verdict and figures for one month. Before you rely on a verdict, read [the limits](#limits-that-an-auditor-should-know).

## Settling a month
This program is demo/main.stet, and the sample files that it reads come with the package.

```stet
// Settles February 2026 from the sample files beside this one. Run it from the package's root.

import grants
import rectifier { Audit, DiskFolders, DiskSummary, Folders, SummaryFile }
import time { YearMonth }

fn february_audit() -> Audit {
  february = YearMonth { year: 2026, month: 2 }
  Audit {
    first_month: february,
    last_month: february,
    allowed_hours: 24,
    targets: Map.of_pairs([("R1", 12.0)]),  // Every rectifier, with its target in amps.
    utc_offset: -6h,
  }
}

fn main() {
  folders = DiskFolders {
    logs: grants.readable("demo/logs"),
    monitors: grants.readable("demo/monitors"),
  }

  report = with Folders = folders { rectifier.reconcile(february_audit()) }

  for month in report.months {
    Console.print("{month.month}: {if month.is_protected { "protected" } else { "not protected" }}")
    for reason in month.reasons { Console.print("  {reason}") }
  }

  Console.print("Outages:")
  for outage in report.outages { Console.print("  {outage}") }

  Console.print("To look into:")
  for problem in report.log_problems { Console.print("  {problem}") }
  for entry in report.readings {
    if entry.is_flagged() or entry.outcome is :unmatched(_) { Console.print("  {entry}") }
  }

  // Without `new_files`, only this user could read the summary.
  with SummaryFile = DiskSummary.new(grants.writable("demo", new_files: :default), "summary.csv") {
    rectifier.save_summary(report)
  }
}
```

Run `stet run demo/main.stet` in the package's folder. It saves demo/summary.csv, and prints this:

```text
2026-02: not protected
  R1 was out for 30 hours from 2026-01-31T20:00:00Z, which is more than allowed
Outages:
  R1 was out for 30 hours from 2026-01-31T20:00:00Z
  R1 was out for 5 hours (2 unlogged) from 2026-02-12T18:00:00Z
To look into:
  february.csv:2: MP-12 was read with R1 off at 0.000 A
  february.csv:4: unmatched, as R1 has no log row for that hour
  february.csv:5: MP-12 was read with R1 drifting at 9.400 A
  february.csv:6: unmatched, as millivolts isn't a number
```

In a program of your own, add the package with `stet add DIR acme/rectifier`, and import it as `acme/rectifier`. Write `may use files` below its entry in package.stet, which lets it use only the folders that you hand it.

A report has `months`, `records`, `outages`, `readings` and `log_problems`. Each of its `readings` has a file and line, and is either `:paired(reading, interval)` or `:unmatched(why)`. The summary is CSV with a row for each month, and `summary_of(report)` returns it without saving it.

The summary by rectifier has a row for each record. `summary_by_rectifier_of(report)` returns it, and `save_summary_by_rectifier(report)` saves it. To keep both summaries, give each a `DiskSummary` with a name of its own. A save goes through a hidden temporary file beside the summary.

A rectifier is off at `off_amps` or less (0.1 by default), and drifting when it's further from its target than `drift_percent` (10). An audit may set both. Its `utc_offset` (0h) says when months begin, and doesn't follow summer time.

## Records and coupons
There's a record for each month and each listed rectifier with a day in service in it, in order of month and then name. It has the rectifier's `hours_in_service`, `outage_hours` and `drifting_hours` in that month, its `coupons`' results, a verdict and reasons. A drifting hour is a running one in which a reading would be flagged as drifting, and drift alone decides nothing. An unlisted rectifier has a record only in the months that it counts against. A month is protected exactly when all its records are and some listed rectifier is in service on each of its days.

Coupons are only judged if the audit gives a criterion.

```stet
import acme/rectifier { Audit, Coupon, Criterion }

fn print_records() {
  criterion = Criterion {
    millivolts: -850.0,
    tolerance_percent: 5,  // This is 0 by default.
    must_report: [Coupon { rectifier: "R1", name: "MP-12" }],  // By default, none must.
  }

  report = rectifier.reconcile(Audit { ..february_audit(), criterion })
  for record in report.records {
    Console.print("{record.month} {record.rectifier} {record.is_protected}")
    for judged in record.coupons {
      Console.print("  {judged.coupon.name}: {judged.missed} of {judged.counted} missed")
    }
  }
}
```

- A coupon is known by its name and its rectifier together.
- A reading counts in its month, by the audit's clock, if it's paired and its hour is a running one, steady or drifting. One that's more negative than -5000 mV is a monitor's error code, and doesn't count. Of a coupon's readings at the same moment, only the least negative counts.
- A reading misses if it's less negative than the criterion.
- A coupon has a result in each month in which a reading of it counts, and in every month of its rectifier's service if it must report. That has `counted`, `missed`, `least_negative` and `has_failed`.
- A coupon fails if the share that missed is more than the tolerance, or if it must report and no reading counts. That spoils its record and its month, and its reason comes after any others.

The criterion has to be negative, the tolerance from 0 to 100, and the rectifier of each coupon that must report has to be in `targets`. As with an audit's other rules, breaking one is a compile error or a panic, so check values that come from outside first.

## Installed and retired rectifiers
An audit may give a listed rectifier a first day in service, a last day, or both. They're whole days by the audit's clock, and both are included.

```stet
import acme/rectifier { Audit, Service }
import time { Date }

fn print_hours_in_service() {
  audit = Audit {
    ..february_audit(),
    targets: Map.of_pairs([("R1", 12.0), ("R2", 10.0), ("R3", 10.0)]),
    service: Map.of_pairs([
      ("R2", Service { last_day: Date { year: 2026, month: 2, day: 10 } }),
      ("R3", Service { first_day: Date { year: 2026, month: 2, day: 10 } }),
    ]),
  }

  for record in rectifier.reconcile(audit).records {
    Console.print("{record.rectifier} {record.hours_in_service}")  // R1 672, R2 240 and R3 456.
  }
}
```

- An hour outside a rectifier's service is neither running, drifting nor an hour of outage, whatever its log says. A reading in it is still paired, flagged and counted in the monthly summary, but doesn't count toward its coupon's result. Log problems are still listed.
- Outages are found from the logs, and then cut to the service. One that begins with the first hour of service has a known start, and one that ends with the last has a known end. Its start, length and unlogged hours are those of the part that's left, and it's only listed if that touches the audit's months.
- A rectifier has no record in a month in which it has no day in service, and its rows there count against nothing. So keep a retired one in `targets`.
- `hours` in the summary by rectifier is the record's `hours_in_service`. Without dates, that's all the month's hours.

A month isn't protected if it has a day on which no listed rectifier is in service, whatever the allowed hours. Its first reason is then like "no rectifier was in service for 624 of its hours". Those hours are nobody's outage, so **all of a month's records may be protected while the month isn't,** and only the monthly summary shows it.

Each name in `service` has to be in `targets`, and a last day can't be before the first. Breaking either rule is a compile error or a panic.

## The files
Both folders hold CSV in UTF-8, in any number of files and subfolders. Names that begin with a dot are passed over. Columns may come in any order, and other columns are ignored. A time needs `Z` or an offset.

    rectifier,time,amps,volts                 coupon,rectifier,time,millivolts
    R1,2026-02-01T09:00-06:00,12.1,24         MP-12,R1,2026-02-01T09:15-06:00,-912

In a column other than those four, a header or a row may have bytes that aren't UTF-8, and a double quote in a cell that doesn't begin with one, as in `6" main`. In the four, both damage the line. So does a quote that opens any cell and is never closed.

A line ends with CR, LF or CR LF, in any mix. Form feeds, Ctrl-Zs, NUL bytes and byte-order marks at the start of a line are ignored, in any mix with spaces. A line with nothing else is blank.

A log row stands for the clock hour that its time is in. A readable reading is paired if its rectifier is listed and has a row for that hour, and it's flagged if any of those rows is off or drifting. A damaged line is reported, and the rest of its file is still read. A file that can't be opened or read fails the whole call.

A damaged line of a log counts for nothing, unless its only flaw is blank or unreadable volts and its current is off. Then it's still reported, but its hour is a logged hour of being off, whatever other rows say. A reading in that hour is paired with the lowest current and flagged as off. Its interval's `volts` is none, unless a whole row has that same current.

A row of more than ten times its rectifier's target is too high to believe, as from a stuck meter. It's listed in `log_problems` as `:too_high`, besides any conflict, and both summaries count it with the unreadable lines. An hour with only such rows is an unlogged hour of outage, but readings in it are still paired and flagged.

### The test for a later header
A file has one header, so if a different one follows, as when files are joined, every line from there on is reported as damaged. A later line is a different header when all four of these hold:
1. Two or more of its cells are each just the name of one of the four columns, ignoring case, spaces and quotes.
2. It isn't a full row with a time.
3. It isn't a row of units, which names only amps and volts, in the places that they already have.
4. It isn't a repeat of the file's own header. A repeat may run on from a row that had no line break, so long as that row has its year and doesn't end with a comma.

Any other line costs at most itself. NOTES.md says how the cells are found in a line that isn't good CSV.

## Outages and verdicts
An outage is a run of hours in service in which a rectifier was off or has no believable log row. If neither the logs nor the dates show where it began, its `start` is that of the logs or of the audit, whichever is earlier. An unknown end is likewise the later of theirs.

A month is protected unless:
- it has a day on which no listed rectifier is in service
- an outage that touches it is longer than `allowed_hours`, counting its hours in other months
- neither the logs nor the dates show where such an outage began or ended, as when the month isn't over, so include the neighboring months' logs
- a whole log row in it, or a line that's off and only lacks its volts, is for a rectifier that isn't in `targets`
- a coupon fails in it

A month's `outage_hours` are those in which at least one rectifier was out. A record is judged by the last four conditions, for its own rectifier. NOTES.md has the finer rules.

## Limits that an auditor should know
These can leave a month protected when it shouldn't be:
- **A later header can be missed, and volts then pass for amps.** One with fewer than two of the names, such as `unit,time,V,A`, is taken for a damaged line, and the rows below it are read under the first header. A header that runs on from a row loses its first name, so `…,10,24rectifier,time,V,A` is missed too. Keep each logger's output in a file of its own.
- **Unreadable lines and unmatched readings never spoil a month by themselves,** however many there are. The one exception is a line that's off and only lacks its volts. Rows at 0 A whose times lack an offset, or that end before their volts, are overruled by another log's good rows. A bad reading that names an unlisted rectifier decides nothing. So look through `log_problems` and the unmatched `readings`.
- **Short outages never add up.** If 24 hours are allowed, a rectifier that runs for one hour in every 25 keeps its month protected.
- **Any current above `off_amps` and up to ten times the target counts as running,** even from a meter that's stuck. At most, it shows as drift.
- **One row that's off excuses all the readings of its hour,** even those taken while the rectifier ran.
- **A coupon that goes silent isn't noticed** unless it's in `must_report`, and then one reading in the month is enough.

These can make a verdict wrong either way:
- **A repeat of a file's own header can end the file,** if it runs on from a row that was cut short before its year was complete, or just after a comma. The rows below it are lost, which can make an outage or hide a bad reading.
- **Only error codes below -5000 mV are known.** A code of 9999 fails a good coupon, and one of -4999 passes for a good reading.
- **A last line with no line break is taken as whole.** So a file that was cut short inside its last number is misread without a warning, as -9 mV for -912.

These may surprise you too:
- A row that equals the one that stands for its hour isn't a conflict. So rows of 0, 10 and 10 A give two conflicts, but 10, 0 and 0 A give one.
- A symbolic link is read if it leads to a file inside its folder. One whose path leaves the folder, as `../logs/a.csv` does, fails the whole call, even if it leads back in. So does a link to anything but a file, and so does a pipe or a device.
- **A save replaces whatever file has the name that you gave, even a raw log.**
- A save is refused if the name begins with `./`, as in `./summary.csv`, or goes through a folder that's a link.

## Testing without files
A test that says `with rectifier` gets empty folders, and a summary file, in memory.

```stet
test "an outage that began in January spoils February" with rectifier {
  Folders.log("R1", "2026-01-01T00:00:00-06:00", hours: 1416, amps: 12.0)
  Folders.log("R1", "2026-01-31T00:00:00-06:00", hours: 25, amps: 0.0)  // The lower current stands.
  Folders.upload("MP-12", "R1", "2026-02-01T00:15:00-06:00", -655.0)

  report = rectifier.reconcile(february_audit())
  expect not report.months[0].is_protected and report.months[0].outage_hours == 1
  expect report.readings[0].is_flagged()
}
```

`Folders.logs` and `Folders.monitors` map names to raw text, and `SummaryFile.contents` is what was saved. **The fake folders read names that begin with a dot,** which real ones pass over, so a test can get a verdict that the same files on disk wouldn't.

## What's proved and what's only tested
The proofs cover every report that `reconcile` returns, starting from the bytes of the files that `Folders` lists, other than saved summaries. The numbers are those of the rules in NOTES.md.

| Rule that must always hold | How it's checked |
|-|-|
| 1. No month is protected through an outage that's too long. | This is proved, of records too. |
| 2. Outage hours and drifting hours fit within their month and service. | This is proved, and so are their exact counts. |
| 3. Each reading is paired once or reported as unmatched, and no voltage is made up. | This is proved. |
| 4. A reading taken while off or drifting is flagged. | This is proved. |
| 5. An hour only runs if a believable whole row shows it, and no row shows it off. | This is proved. |
| 6. Only the two folders are read, and only the summary is written. | The compiler checks that files are reached only through `Folders` and `SummaryFile`, and the handles confine those at run time. Which files the disk code lists, reads and saves is only tested. |
| 7. Other lines cost only themselves, and nothing below a different header is read. | This is proved of the headers that were recognized. Recognizing them is only tested. |
| 8. A month's verdict agrees with its records, and a failed coupon spoils its record. | This is proved. |
| 9. Repeating or reordering readings changes no coupon's result. | This is proved of a report's readings, and tested from files. |
| 10. No outage includes an hour out of service. | This is proved of the dates that were found. |
| 11. One rectifier's dates never change another's record. | This is proved of its hours, results and verdict, given the same rows and readings. Its reasons are only tested. |
| 12. Line breaks and invisible characters change no answer. | Where lines begin and end is proved. That the whole report stays the same is only tested. |

**Every proof takes the rows as they were read, so a missed header can still hide an outage.** Every proof also takes each rectifier's dates as they were found, and finding them in `service` is only tested. The proofs rely on Stet's libraries to read times and numbers, and don't rule out a panic.

These are proved too:
- Each month and each record that's due is there, and is protected exactly when no condition under "Outages and verdicts" applies.
- No outage is missed or made up, and each has the start and length described there.
- Each coupon's result has the figures and the verdict that "Records and coupons" gives.
- Every line of a log that's damaged or too high to believe is in `log_problems`.
- Each summary has a row for each month or record, with its verdict and hours, if quoting marks are ignored. A save succeeds exactly when the file was reported as saved.

These are only tested:
- A saved summary is recognized, and no row can hide in one.
- Quoted cells are read correctly, long numbers are rounded, and ignored columns change nothing.
- Each damaged line gets the right flaw, conflicts are reported, and no good row is listed as a problem.
- Outages, records and results are listed once and in order. Each outage touches the audit's months, and has the right unlogged hours.
- An invalid criterion or invalid dates are refused, and valid ones change nothing that they shouldn't.
- The right reasons are given, with the right figures and wording. The summaries' quoting, names and other columns are right.

The tests compare whole reports and summaries with a slow model, over several months, clocks, limits, dates and files. They run the disk code under simulated faults, and on real files, links and pipes.

## Changing the package
Run `stet prove --thorough` and `stet test --thorough --scripts`. Each file in tests/ has the tests of one group of rules. Start a new test from the healthy February in tests/support/, where the slow model and the other helpers are too.
