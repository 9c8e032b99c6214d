# Reviews

## 2027-01-07, of e82aa2b
I ran the package on real files, from a program that imports it. Unless a case says otherwise, the audit is of February 2026 in UTC, allows 24 hours, and has R1 with a target of 10 A.

- 1,200 drawn audits gave the same outages and summary figures as a separate model in Python. They mixed days in service, clocks, a leap month, shuffled and disagreeing rows, blank volts, stuck meters and repeated readings, mostly at the edges of months and limits.
- I tried odd quotes, line endings, encodings, numbers, times and file names, joined and cut files, links, summaries saved among the logs, and the fake folders. Nothing panicked.
- Nothing was slow. 100,000 files took 1.4 s, and 8.8 million log rows took 4.6 s, or 8.7 s with 99 of their 100 rectifiers unlisted.

### Bugs
**1. A dead rectifier's month is protected if a joined log's first part had no final line feed.**

Input: one log, as `cat a.csv b.csv` makes it. a.csv has the header `rectifier,time,amps,volts` and 240 hourly rows for R1 from 2026-01-31T00:00Z that end `10,24`, with no line feed after the last. b.csv has the header `rectifier,time,V,A` and 504 hourly rows from 2026-02-10T00:00Z that end `24,0`, which is 24 V and 0 A. So lines 241 and 242 are:

    R1,2026-02-09T23:00Z,10,24rectifier,time,V,A
    R1,2026-02-10T00:00Z,24,0

Right answer: February is not protected, since R1 delivered nothing for its last 456 hours, and the rows below line 241 are reported as damaged. SPEC.md allows no such outage in a protected month, and rule 7 in NOTES.md says that no row below a different header is read. With the line feed, the program does say "not protected", with 456 outage hours.

What it did: `2026-02,protected,672,1,24,0,0,0,0,1,"the longest outage was 1 hour, which is allowed"`. The 24 V were read as 24 A, for 456 drifting hours. The only log problem is line 241, for not having one cell for each column.

By the letter of README.md's test, line 241 isn't a header, as only its cell `time` is just a name. But README.md only warns of headers with fewer than two of the names, and this one has two. It also accepts a last line with no line feed, and other headers that run on from a row are recognized.

**2. A link to a file inside its folder fails the whole call if its path goes through the folder's parent.** This one is minor, and gives no wrong verdict.

Input: good logs, a file logs/2026/feb.csv, and `ln -s ../logs/2026/feb.csv logs/latest.csv`.

Right answer: a report. NOTES.md says that a link is read if it leads to a file inside its folder. An absolute link to a file inside it is read, and so is `../2026/feb.csv` from a subfolder.

What it did: `can't read the logs: "latest.csv": access is denied`, and no report.

### For the owner to decide
These follow from README.md or NOTES.md, but could hurt a user. I saw each of them.

- **A month with no rectifier in service is "protected", with "no outage".** If R1 logs 0 A all February and its last day is mistyped as 2025-03-10, the monthly summary says `2026-02,protected,672,0,…,no outage`. It says the same if R1 retires on 1 February and R2 begins on the 28th, with nothing running for 26 days. This is the open question in NOTES.md.
- **Lines that can't be read never spoil a month, however many there are.** February is protected beside a second log with 48 hours of R1 at 0 A whose times lack an offset, or beside a whole month of such rows for an unlisted R2. With a criterion of -850 and no `must_report`, so it is if the upload that reads -600 is in UTF-16, or names `r1` for `R1`. The reason is "no outage", and only a count in the summary hints at more.
- **A file whose lines end with a lone CR counts as one unreadable line,** however many rows or readings it has. Its readings aren't listed one by one.
- **A current anywhere from just above `off_amps` to ten times the target protects a month.** A whole February at 0.101 A, or stuck at 99.9 A, is "protected", with "no outage". Its 672 drifting hours show only in the summary by rectifier.
- **Below a joined header such as `unit,time,V,A`, volts pass for amps,** so 456 hours at 0 A are "protected", with "no outage".
- **An upload that's cut short in its last number fails a good coupon.** -912 cut to -9 spoils the month, with no warning that the line may be incomplete.
- **A month's verdict can depend on which other months are audited.** Allow 48 hours, give R1 a first day of 31 January, and begin its rows at 2026-02-01T05:00Z. An audit of February alone says "not protected", as the outage's length is unknown. One of January and February says that it was 29 hours, and that February is protected.
- **A save under a raw log's name destroys that log.**
