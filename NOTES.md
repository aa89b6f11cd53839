# Notes

## Open questions about the spec
None.

## Rules that must always hold
1. Each minute that a truck is under contract is in exactly one category, so its categories add up exactly to those minutes, which are its elapsed ones. Without contract.csv, that's every minute. Its shifts and months add up to the whole report, failures included.
2. Each parent category equals its children.
3. A breakdown that crosses shifts, or months, counts as one failure, and no truck fails twice without 15 minutes' work between.
4. Waiting caused by the mine never counts against the contractor. Logging another wait never adds to the contractor's downtime or to the failures, uses up the allowance, or lowers `paid_%` or the margin.
5. Where records overlap, the best-ranked one decides, unless that would break rule 4. So all of the contractor's own downtime under contract is charged, apart from what the mine held up and the service that the statement excuses.
6. The allowance excuses only that truck's planned service in that month. It never covers a repair, a wait, another truck or another month.
7. Filling a gap never takes a minute of work, and never adds, removes or moves a failure. That goes for a wait that's carried over the gap and for a handover, which takes only minutes that nobody recorded.
8. A record or a contract that can't be read or understood stops the report, and is never skipped or guessed at. So does an open record that later work contradicts, one that starts more than 24 hours before the report ends and isn't the contractor's own downtime, and a silence under contract that's too long.

## Other rules
README.md explains the terms.

### Categories and downtime
- The mine's downtime stays in the divisor of `contract_%` and `paid_%`, and earns allowance like any other elapsed time.
- If several waits for the mine take a minute from the contractor, the best-ranked one gets it. A `mine_wait` makes a truck down even when no repair record covers it.
- `standby` is never charged, but it says that the truck is fit, so where it overlaps a repair the ranks decide. They also decide between damage and the contractor's waits, so if `parts` outranks `accident`, the wait for an accident's parts is charged.
- A blast that names no truck stops the workshop too. If the workshop carries on, list the stop once for each truck that it did hold up.
- A record can't name a parent category. It may name the `unrecorded` one, and is then ranked like any other. So it keeps a gap from being a handover, and if it's the workshop's, a wait from being carried.
- Without contract.csv, a listed truck's time before it arrives on site is unrecorded, and so available.

### Failures
- A minute is a breakdown if its best-ranked record, leaving out blasts and both parties' waits, is a repair. So a repair that's outranked by work, standby, service or damage isn't one, but one that's logged a minute before an accident begins is.
- The 15 minutes are those that count as working since the last minute of breakdown, and may come before the first shift. A handover isn't a minute of breakdown, so they don't start again after it.
- A failure belongs to the shift and month of its first minute of breakdown, even if a wait or a blast takes that minute. One that began before the first shift, or outside the contract, isn't counted, though its downtime under contract is.

### Gaps
- A gap is measured whole, even where it runs past the edge of a shift, a month, the contract or the report, and no part of a longer one is filled. Records outside the contract still have a say in gaps and breakdowns.
- Work stops a wait from being carried even if that work is outranked. The wait's two records may each be dispatch's or the workshop's. Its gap then counts as if a record of that category covered it.
- A blast is a record, so it ends a gap. If one falls in the middle of a handover, the minutes before it stay unrecorded, its own minutes aren't downtime, and only those after it are charged.
- A gap is a handover only if it would be one without the waits for the mine too. So it isn't one if a wait cut a longer gap down to 60 minutes, as in engine to 11:00, crane to 14:00, nothing, and engine from 14:30. Nor is it if a wait outranked some of the 15 minutes' work that would have ended the breakdown.
- If a repair is taken up under a worse-ranked wait for the mine, the gap before it is a handover in the repair's category. Its evidence is the wait, since that's what is cited for the next minute. If the wait has the better rank, there's no handover.
- In the library, a filled gap's `Verdict` has `is_carried` or `is_handover` set, and the record after the gap as its `evidence`.

### The contract and the statement
- `target` is from 0 to 100, and `service_hours` from 0 to 744. Each is digits, and then perhaps a point or a comma and one or two more. So `90%`, `+90`, `.5`, `90.` and `90.000` are refused, as is a row with no minutes.
- A row of contract.csv is checked even if it's outside the report, and still counts as its truck's row.
- Each row earns an allowance of `service_hours` × 60 × its elapsed minutes ÷ the whole calendar month's minutes, so part of a month earns only its share. A truck's rows are added, and then rounded down.
- `target_%` is the rows' targets, weighted by their elapsed minutes. The margin is the downtime that the unrounded target permits, rounded down to a minute, less `charged`.
- `result` goes by the margin, so `paid_%` can look equal to `target_%` in a month that's `missed`. If nothing elapsed, the margin is zero and the result is blank.
- `statement` says that contract.csv is missing, or that `--by` is wrong, before it looks for mistakes in the records.

### Slips
- Slips go by the written records alone, with their times rounded. One truck's slip stops the report on another too. If there are several, the message gives one.
- An open record is refused whatever the ranks, even if it's outside the contract or in the `unrecorded` category. Work contradicts it only if that work starts after the open record starts.
- Only minutes under contract within the report can be silent, including time between shifts. A silence runs on across two rows of the contract that touch, but a minute outside the contract breaks it.
- It's the file that decides whether a record breaks a silence, so a blast doesn't, and a `mine_stop` in dispatch.csv does. An open record breaks it to the end of the report.
- A heading has a date in it if it has four digits, two and two with hyphens between, even if there's no such day. A row of blank cells isn't a row.
- A ditto mark is a quote that has the file's own separator or a line's edge on each side. Two are refused if one opens a cell that the other closes on a later line. Other quoted cells may run over several lines.

### Files
- All the files but contract.csv must be there, even if one has only its header. A contract.csv that's empty, is a broken link or otherwise can't be read stops every report, and isn't taken for a missing one. A file may be a link, but not to somewhere outside the folder.
- Tabs or bars may separate the cells too. A header that comes again, as when two files are joined, stops the report.
- A truck or a category that isn't listed stops the report. Their names are matched exactly, apart from spaces around them.
- A row of blasts.csv must have a category with the role `mine_stop`, and its end can't be `open`. In the other two files, a record of any category may be open. A blank end is always refused.

### Time
- A record includes its start and not its end. Both are rounded to the nearest minute, with 30 seconds going up, and so are a shift's and a contract row's. So 19:59:59 is 20:00, but an end of 19:59 leaves a minute's gap before 20:00.
- A record whose times round to the same minute counts for nothing. It doesn't end a gap, break a silence or contradict an open record, and doesn't stop, close or reopen a wait.
- All minutes and hours are real ones, so a shift in which the clocks change is an hour longer or shorter. A time that the clocks skipped is refused, apart from the midnight that they jump from.
- A time after the end of 9999 in UTC is refused. In Chile that includes 9999-12-31 23:59, which some systems write for "no end", so write `open`.
- Shifts can't overlap or be empty. Time between two shifts is reported as "no shift", and is elapsed time like any other.
- A month ends at midnight on the mine's clocks, so the last night shift is split between two months.

### Reports
- If records of the same category overlap, `explain` cites the one that began first. On a tie, as when several reopen a wait at once, that's the workshop's, and then the earlier line.
- `explain` doesn't cut a stretch where two rows of the contract touch. In a period with no minutes under contract, a truck has no rows under the headings of `explain`, and zeros in the other reports.
- The row for "all trucks" is worked out from their minutes, rounding once, and isn't an average of their figures. In a statement, it adds up the trucks' columns as far as `charged`. It's left out if there's only one truck.
- In CSV, a name that a spreadsheet could run as a formula gets a `'` before it, and its whole row is quoted. A negative margin alone changes neither.
- Figures are rounded half up to two places. One that would divide by zero is shown as "-", or is blank in CSV.
