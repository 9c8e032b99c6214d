# Reviews

## 2027-01-07, of e82aa2b
I ran the package on real files, from a program that imports it. Unless a case says otherwise, the audit is of February 2026 in UTC, allows 24 hours, and has R1 with a target of 10 A.

- 1,200 drawn audits gave the same outages and summary figures as a separate model in Python. They mixed days in service, clocks, a leap month, shuffled and disagreeing rows, blank volts, stuck meters and repeated readings, mostly at the edges of months and limits.
- I tried odd quotes, line endings, encodings, numbers, times and file names, joined and cut files, links, summaries saved among the logs, and the fake folders. Nothing panicked.
- Nothing was slow. 100,000 files took 1.4 s, and 8.8 million log rows took 4.6 s, or 8.7 s with 99 of their 100 rectifiers unlisted.

### Bugs
**1. A dead rectifier's month is protected if a joined log's first part had no final line feed.**

Input: one log, as `cat a.csv b.csv` makes it. a.csv has the header `rectifier,time,amps,volts` and 240 hourly rows for R1 from 2026-01-31T00:00Z that end `10,24`, with no line feed after the last. b.csv has the header `rectifier,time,V,A` and 504 hourly rows from 2026-02-10T00:00Z that end `24,0`, which is 24 V and 0 A. So lines 241 and 242 are:

    R1,2026-02-09T23:00Z,10,24rectifier,time,V,A
    R1,2026-02-10T00:00Z,24,0

Right answer: February is not protected, since R1 delivered nothing for its last 456 hours, and the rows below line 241 are reported as damaged. SPEC.md allows no such outage in a protected month, and rule 7 in NOTES.md says that no row below a different header is read. With the line feed, the program does say "not protected", with 456 outage hours.

What it did: `2026-02,protected,672,1,24,0,0,0,0,1,"the longest outage was 1 hour, which is allowed"`. The 24 V were read as 24 A, for 456 drifting hours. The only log problem is line 241, for not having one cell for each column.

By the letter of README.md's test, line 241 isn't a header, as only its cell `time` is just a name. But README.md only warns of headers with fewer than two of the names, and this one has two. It also accepts a last line with no line feed, and other headers that run on from a row are recognized.

**2. A link to a file inside its folder fails the whole call if its path goes through the folder's parent.** This one is minor, and gives no wrong verdict.

Input: good logs, a file logs/2026/feb.csv, and `ln -s ../logs/2026/feb.csv logs/latest.csv`.

Right answer: a report. NOTES.md says that a link is read if it leads to a file inside its folder. An absolute link to a file inside it is read, and so is `../2026/feb.csv` from a subfolder.

What it did: `can't read the logs: "latest.csv": access is denied`, and no report.

### For the owner to decide
These follow from README.md or NOTES.md, but could hurt a user. I saw each of them.

- **A month with no rectifier in service is "protected", with "no outage".** If R1 logs 0 A all February and its last day is mistyped as 2025-03-10, the monthly summary says `2026-02,protected,672,0,…,no outage`. It says the same if R1 retires on 1 February and R2 begins on the 28th, with nothing running for 26 days. This is the open question in NOTES.md.
- **Lines that can't be read never spoil a month, however many there are.** February is protected beside a second log with 48 hours of R1 at 0 A whose times lack an offset, or beside a whole month of such rows for an unlisted R2. With a criterion of -850 and no `must_report`, so it is if the upload that reads -600 is in UTF-16, or names `r1` for `R1`. The reason is "no outage", and only a count in the summary hints at more.
- **A file whose lines end with a lone CR counts as one unreadable line,** however many rows or readings it has. Its readings aren't listed one by one.
- **A current anywhere from just above `off_amps` to ten times the target protects a month.** A whole February at 0.101 A, or stuck at 99.9 A, is "protected", with "no outage". Its 672 drifting hours show only in the summary by rectifier.
- **Below a joined header such as `unit,time,V,A`, volts pass for amps,** so 456 hours at 0 A are "protected", with "no outage".
- **An upload that's cut short in its last number fails a good coupon.** -912 cut to -9 spoils the month, with no warning that the line may be incomplete.
- **A month's verdict can depend on which other months are audited.** Allow 48 hours, give R1 a first day of 31 January, and begin its rows at 2026-02-01T05:00Z. An audit of February alone says "not protected", as the outage's length is unknown. One of January and February says that it was 29 hours, and that February is protected.
- **A save under a raw log's name destroys that log.**

## 2027-01-07, again, of 6f9a204
The code is as it was in the review above, so both its bugs are still open. I looked where that review didn't, with the same audit unless a case says otherwise.

- Files in use: 1,500 runs while an upload was being replaced, and 800 runs, eight at a time, that saved summaries into the folders being read. All gave the same summaries, and no temporary file was left.
- Names and paths: file names that aren't UTF-8, folders 300 deep, chains of links, and saves to links and odd names. No file was missed, and no save went through a link.
- 30,000 drawn lines with quotes and long numbers matched Python's splitting and rounding. Summaries with hostile names, and one of 68 MB, were passed over on the next run.
- I tried what a restarted logger leaves in a file, 31 ways to write a time, audits at the limits of their fields, and README.md's samples from an importer. Nothing panicked.
- Nothing was slow. 2.6 million readings of one coupon took 3.5 s, 500,000 coupons 5 s, 3,000 dated rectifiers over ten years 7 s, and a million unlisted names 13 s.

### Bugs
**1. A repeat of a file's own header ends the file if a form feed comes before it, which can hide a failed coupon.**

Input: a good log, a criterion of -850, R1's C1 in `must_report`, and this upload. `\f` is the byte 0x0C, with which a paged export begins each page.

    coupon,rectifier,time,millivolts
    C1,R1,2026-02-09T12:00Z,-900
    \fcoupon,rectifier,time,millivolts
    C1,R1,2026-02-10T12:00Z,-600

Right answer: C1 fails, with 1 of 2 missed, and February is not protected. README.md says that a repeat of the file's own header costs only itself. The package takes a form feed for a space before a row or a first header, and it gives the right answer here for a space or a byte-order mark.

What it did: `2026-02,protected,672,0,24,1,0,0,0,2,no outage`. Lines 3 and 4 are unmatched, "as line 3 is a different header".

Logs go wrong too, below 240 good rows from 2026-01-31T00:00Z under `rectifier,time,amps,volts`:
- A form feed, the same header and 504 more good rows give an outage of "at least 456 hours" that never happened.
- `\frectifier,time,V,A` and 504 rows that end `24,0` give "protected", with "no outage", for a dead rectifier. That header isn't recognized at all.

All three cases go the same way with the Ctrl-Z that ends a DOS file, or the NUL bytes that a power cut leaves, in place of the form feed. No rule calls those spaces, so they're for the owner to decide.

**2. A carriage return in a name reaches the summaries.** This one is minor, and changes no verdict.

Input: a good log, and a second listed rectifier named `"R\r\n2"`, as from a spreadsheet's cell with two lines. Or else one more log row, `"R\r9",2026-02-03T00:00Z,1,1`, where `\r` is the byte 0x0D.

Right answer: `R 2`, as for `"R\n2"`. NOTES.md says that each row of a summary is one line, that a line break in a name is written as a space, and that a cell of a log can't hold one.

What it did: both summaries have `R\r 2`, or `R\r9`. With the first, Python's `readlines` finds five lines in a summary by rectifier that should have three.

### For the owner to decide
I saw each of these, and none is in the list above.

- **One damaged line can cost an upload all its later readings, and the month stays protected.** The case in bug 1 ends the same way if the repeated header runs on from a row that was cut short, as `C1,R1,20` or after its last comma. So it does if rows have cells such as `coupon,millivolts` for their device and unit, and one has a blank time. `must_report` doesn't help, as one earlier reading meets it.
- **A flaw in a column that's ignored loses the reading.** A location of `6" main` without quotes loses its line, and a Latin-1 `°F` in the header loses the whole file. A coupon at -600 then leaves February protected.
- **An invisible byte before a row makes up a rectifier.** NUL bytes, a Ctrl-Z or a byte-order mark before one `R1` spoil a healthy month, as "R1 has logs, but isn't among the audit's rectifiers". No log problem points to the line. The byte-order mark is ignored if that line has a quote in it.
- **Rows that show 0 A but end before their volts are overruled.** 48 hours of `R1,…,0` beside another log's 10 A give "protected", with "no outage". NOTES.md says so, but its rule 8 says "with or without its volts".
- **Nothing limits a month's outages in total.** A rectifier that runs for one hour in every 25 leaves February protected, with 646 of its 672 hours out.
- **One row at 0 A excuses its whole hour's readings.** With 10 A at 12:00 and 0 A at 12:55, a reading of -600 at 12:00 is paired with 0 A and doesn't count, so February is protected.
- **A rectifier that's only named by monitors spoils nothing.** If R2 has no logs and isn't listed, February is protected though its coupon reads -500.
- **Only error codes below -5000 mV are known.** One reading of 9999 fails a good coupon, and -4999 passes one that must report.
- **Not every row that disagrees is listed.** Rows of 0, 10 and 10 A for one hour give two conflicts, but 10, 0 and 0 A give one, though the third differs from the first.
- **A save to `./summary.csv` is refused,** and so is one to `logs/summary.csv` if logs is a link, although its logs are read. README.md mentions neither.
- **A saved summary isn't passed over once its lines end with CR LF.** Each is then counted as unreadable.
- **The fake folders read names that begin with a dot,** so an importer's test can get a verdict that real folders wouldn't give.
