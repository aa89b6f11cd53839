# Notes

## Open questions about the spec
None.

## Rules that must always hold
1. Each minute that a truck is under contract is in exactly one category, so its categories add up exactly to those minutes, which are its elapsed ones. Without contract.csv, that's every minute. Its shifts and months add up to the whole report, failures included.
2. Each parent category equals its children.
3. A breakdown that crosses shifts, or months, counts as one failure, and no truck fails twice without 15 minutes' work between.
4. Waiting caused by the mine never counts against the contractor. Logging another wait never adds to the contractor's downtime or to the failures, uses up the allowance, or lowers `paid_%` or the margin.
5. Where records overlap, the best-ranked one decides, unless that would break rule 4. So all of the contractor's own downtime under contract is charged, apart from what the mine held up and the service that the statement excuses.
6. The allowance excuses only that truck's planned service in that month. It never covers a repair, a wait, another truck or another month.
7. Filling a gap never takes a minute of work, and never adds, removes or moves a failure. That goes for a wait that's carried over the gap and for a handover, which takes only minutes that nobody recorded.
8. A record or a contract that can't be read or understood stops the report, and is never skipped or guessed at. So does an open record that later work contradicts, one that starts more than 24 hours before the report ends and isn't the contractor's own downtime, and a silence under contract that's too long.

## Other rules
- The mine's downtime stays in the divisor of `contract_%` and `paid_%`, and earns allowance like any other elapsed time.
- A blast that names no truck stops the workshop too. If the workshop carries on, list the stop once for each truck that it did hold up.
- The mine's waiting is the roles `mine_wait` and `mine_stop`. `standby` is never charged either, but it says that the truck is fit, so where it overlaps a repair the ranks decide.
- Planned service isn't a failure. The summary charges all of it. The ranks decide between damage and the contractor's waits, so if `parts` outranks `accident`, the wait for an accident's parts is charged. A repair that's logged a minute before an accident begins is a breakdown.
- A month ends at midnight on the mine's clocks, so the last night shift is split between two months.
- A failure belongs to the shift and month of its first minute of breakdown, even if a wait or a blast takes that minute. One that began before the first shift, or outside the contract, isn't counted, though its downtime under contract is.
- A breakdown record that's outranked by work, standby, service or damage isn't a failure.
- A `mine_wait` makes a truck down even when no repair record covers it.
- Two leaves can't share a rank, and a record can't name a parent category.
- A record may name the `unrecorded` category, and is then ranked like any other.
- A truck or a category that isn't listed stops the report. Their names are matched exactly, apart from spaces around them.
- All the files but contract.csv must be there, even if one has only its header. A contract.csv that's empty, is a broken link or otherwise can't be read stops every report, and isn't taken for a missing one. A file may be a link, but not to somewhere outside the folder. A header that comes again, as when two files are joined, stops the report.
- A heading has a date in it if it has four digits, two and two with hyphens between, even if there's no such day. A row of blank cells isn't a row.
- Tabs or bars may separate the cells too. A quoted cell may run over several lines. A quote only stands alone beside the file's own separator, and a space beside it is text.
- A row of blasts.csv must have a category with the role `mine_stop`, and its end can't be `open`. In the other two files, a record of any category may be open. A blank end is always refused.
- Minutes that nobody recorded are waiting, available and not charged, in a category of their own, unless they're a handover or the silence is refused. Without contract.csv, that includes a listed truck's time before it arrives on site.
- A blast is a record, so it ends a gap. If one falls in the middle of a handover, the minutes before it stay unrecorded, since they don't end where the job is taken up. The blast's own minutes aren't downtime, and only those after it are charged.
- A gap that only a wait for the mine would make a handover stays unrecorded. The wait may have cut a longer gap down to 60 minutes or less, as in engine to 11:00, crane to 14:00, nothing, and engine from 14:30. Or it may have outranked some of the 15 minutes' work that would have ended the breakdown.
- If a repair is taken up under a worse-ranked wait for the mine, the gap before it is a handover in the repair's category. Its evidence is the wait, since that's what is cited for the next minute. If the wait has the better rank, there's no handover.
- A handover isn't a minute of breakdown, so the 15 minutes' work doesn't start again after it. A record with no minutes doesn't end a gap.
- The two records that a wait runs between may each be dispatch's or the workshop's. Work stops it even if that work is outranked. A record with no minutes doesn't stop it, close it or reopen it. If several records reopen it at once, `explain` cites the workshop's, and then the earlier line.
- It's the file that decides whether a record breaks a silence, so a `mine_stop` in dispatch.csv does. An open record breaks it to the end of the report, and a record with no minutes doesn't break it. A minute outside the contract breaks it too, so the silences on each side of a gap between two rows aren't added together.
- An open record that work contradicts is refused even if both are outside the contract. One that's more than 24 hours old is refused even if it's outranked, or if its category is the `unrecorded` one.
- A record includes its start and not its end. Both are rounded to the nearest minute, with 30 seconds going up, and so are a shift's and a contract row's. So 19:59:59 is 20:00, and a record whose times round to the same minute counts for nothing. An end of 19:59 with no seconds leaves a minute's gap before 20:00.
- Elapsed minutes are real ones, so a shift in which the clocks change is an hour longer or shorter. A time that the clocks skipped is refused, apart from the midnight that they jump from.
- A time after the end of 9999 in UTC is refused. In Chile that includes 9999-12-31 23:59, which some systems write for "no end", so write `open`.
- Shifts can't overlap or be empty. Time between two shifts is reported as "no shift", and is elapsed time like any other.
- The first and last months only cover the time that's within the report, and so earn only that share of the allowance.
- A number in contract.csv is digits, and then perhaps a point or a comma and one or two more. So `90%`, `+90`, `.5`, `90.` and `90.000` are refused.
- A row of contract.csv is checked even if it's outside the report. A row that's wholly outside it still counts as its truck's row.
- `explain` doesn't cut a stretch where two rows of the contract touch. For a period with no minutes under contract, it prints just the headings, or no rows in CSV.
- `result` goes by the margin and not by the rounded figures, so `paid_%` can look equal to `target_%` in a month that's `missed`. If nothing elapsed, the margin is zero.
- `statement` says that contract.csv is missing, or that `--by` is wrong, before it looks for mistakes in the records.
- If records of the same category overlap, `explain` cites the one that began first. On a tie that's the workshop's, and then the earlier line.
- The row for "all trucks" is worked out from their minutes, and isn't an average of their figures. It's left out if there's only one truck.
- In CSV, a name that a spreadsheet could run as a formula gets a `'` before it, and its whole row is quoted. A negative margin alone changes neither.
- Figures are rounded half up to two places. One that would divide by zero is shown as "-", or is blank in CSV.
