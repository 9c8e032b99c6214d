# Notes

## Rules that must always hold
1. A month is never called protected if a single outage in it exceeds the allowed hours, even one that began the month before.
2. A month's outage hours never add up to more than the hours in that month. A record's outage hours and drifting hours together never exceed its hours in service, or the hours in its month.
3. Every coupon reading is paired with exactly one rectifier interval, or reported as unmatched with a reason, and no voltage is made up.
4. A reading taken while its rectifier was off or drifting is always flagged.
5. An hour only counts as running if a whole row shows a believable current, and no row shows the rectifier off. So a missing, damaged or repeated row never passes for an hour of protection. A line still shows it off if its only flaw is that its volts are blank or not a number. Any other damaged line counts for nothing, even at 0 A, as when it ends before its volts cell.
6. Only the two folders are read, and only the summary path is written.
7. A line that isn't a header costs only itself, and no row below a different header is read. A header is what README.md's test calls one.
8. A month is protected exactly when all its records are and some listed rectifier is in service on each of its days. No record is protected if one of its coupons fails.
9. Repeating a reading, or reordering readings, never changes a coupon's result.
10. No outage includes an hour in which its rectifier was out of service.
11. One rectifier's dates never change another's record.
12. Changing all of a file's line breaks to another kind, or putting form feeds, Ctrl-Zs, NUL bytes or byte-order marks at the start of its lines, changes no answer.

## Other rules
- Each outage says how many of its hours were unlogged.
- Dates only ever shorten an outage. So one that reaches back to the start of both the logs and the audit still has an unknown start if its rectifier's first day is earlier than that, even by a day. The same goes for its end.
- A log row's hour is by the pipeline's clock, and not from the row's own time. If a logger writes on UTC's hours and the clock is at +05:30, a reading at 09:45Z is paired with the row of 10:00Z. A row that's two seconds early leaves its hour unlogged.
- Of two log rows for one rectifier and hour, the lower current stands. But if that's steady and the higher one is drifting, readings are paired with the higher. Of equal currents, the lower voltage stands. A whole row is reported as a conflict if its current or voltage differs from the lowest of the earlier whole rows.
- Only a whole row of a listed rectifier can be too high to believe. Its readings are flagged by `off_amps` and `drift_percent` alone, so a `drift_percent` above 900 can leave them steady.
- A line only lacks its volts if it has a cell for each column, and the four that are needed are good CSV and UTF-8.
- Both summaries count damaged lines, but not conflicts.
- Amps, volts and millivolts are rounded to three places as they're read.
- Rectifiers' and coupons' names are compared exactly, apart from spaces around them, in the files and in the audit. If two of an audit's rectifiers then have the same name, the later target stands. If dates are given twice for one name, the later entry stands whole, even where it leaves a day out.
- A coupon that's named twice among those that must report has one result. One with a blank name always fails, as no reading can have that name.
- One day of its rectifier's service in a month is enough for a coupon in `must_report` to have to report.
- An unlisted rectifier's record has all the month's hours as its hours in service.
- A cell can't hold a line break. CR CR LF is two breaks, so a file whose lines end that way has a blank line after each.
- A quote only opens a cell if nothing comes before it, not even a space after the comma. Text after the closing quote, as in `"6" main`, damages the line, whatever the column.
- A later header is recognized even if it isn't good CSV or UTF-8. Single quotes and a byte-order mark in it are ignored, and so are all its double quotes if one is never closed.
- A later line isn't a header for names that it quotes partway through a cell, as a remark may. But quotes inside cells are ordinary characters if they're inch marks, or if the file has other columns and the line then has a cell for each.
- A reading that's uploaded twice is listed twice, and is twice among the monthly summary's `readings`.
- A file in either folder that holds one summary, of either kind, and nothing else is passed over, so a summary may be saved among the logs. If anything was added to it, each of its lines is reported as unreadable. That includes a row with a count that isn't a whole number, or that doesn't end as a reason does.
- Each row of a summary is one line, and ends with LF. So a CR, an LF or a CR LF in a rectifier's or a coupon's name is written as one space.
- A summary's row may have every cell in quotes, as it does when a reason gives a negative potential.
- Times in reasons are in UTC, whatever the pipeline's clock.
