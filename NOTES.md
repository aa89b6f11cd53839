# Notes

## Open questions about the spec
1. **Should a ditto mark be refused when some other quote closes it?** Only a pair of lone quotes is. A ditto mark with a space after it, or one that's closed by an inch mark as in `hose 2"`, is still an ordinary quoted cell, and the rows up to the closing quote are lost with no message. The alternative is to refuse a cell that has a whole row inside it.
2. **Should work also contradict a record whose end is mistyped?** Only the word `open` makes a record open. A crane wait that ends in the wrong year is believed, and moves the figure just as an open one would. The alternative is a limit on how long one record may outrank work.

## Rules that must always hold
1. Each minute of each truck is in exactly one category, so a truck's categories add up exactly to the elapsed minutes.
2. Each parent category equals its children.
3. A breakdown that crosses shifts, or months, counts as one failure, and no truck fails twice without 15 minutes' work between.
4. Waiting caused by the mine never counts against the contractor, and never adds a failure.
5. Where records overlap, the best-ranked one decides, unless that would break rule 4. So the contractor is charged for all of his own downtime that the mine didn't hold up.
6. A record that can't be understood stops the report. It's never skipped or guessed at.
7. No report is given over an open record that later work contradicts, or over a silence that's too long.

## Other rules
- The mine's downtime stays in the divisor of the paid figure, which is (elapsed − the contractor's downtime) ÷ elapsed.
- A blast that names no truck stops the workshop too. If the workshop carries on, list the stop once for each truck that it did hold up.
- The mine's waiting is the roles `mine_wait` and `mine_stop`. `standby` is never charged either, but it says that the truck is fit, so where it overlaps a repair the ranks decide.
- Planned service is charged, though it isn't a failure. The ranks decide between damage and the contractor's waits, so if `parts` outranks `accident`, the wait for an accident's parts is charged. A repair that's logged a minute before an accident begins is a breakdown.
- A month ends at midnight on the mine's clocks, so the last night shift is split between two months.
- A failure belongs to the shift and month of its first minute of breakdown, even if a wait or a blast takes that minute. One that began before the first shift isn't counted.
- A breakdown record that's outranked by work, standby, service or damage isn't a failure.
- A `mine_wait` makes a truck down even when no repair record covers it.
- Two leaves can't share a rank, and a record can't name a parent category.
- A record may name the `unrecorded` category, and is then ranked like any other.
- A truck or a category that isn't listed stops the report. Their names are matched exactly, apart from spaces around them.
- All six files must be there, even if one has only its header. A header that comes again, as when two files are joined, stops the report.
- Tabs or bars may separate the cells too. A quoted cell may run over several lines. A quote only stands alone beside the file's own separator, and a space beside it is text.
- A row of blasts.csv must have a category with the role `mine_stop`, and its end can't be `open`. In the other two files, a record of any category may be open. A blank end is always refused.
- Minutes that nobody recorded are waiting, available and not charged, in a category of their own, as long as the silence isn't refused. That includes a listed truck's time before it arrives on site.
- It's the file that decides whether a record breaks a silence, so a `mine_stop` in dispatch.csv does. An open record breaks it to the end of the report, and a record with no minutes doesn't break it.
- A record includes its start and not its end. Both are rounded to the nearest minute, with 30 seconds going up, and so are a shift's. So 19:59:59 is 20:00, and a record whose times round to the same minute counts for nothing. An end of 19:59 with no seconds leaves a minute's gap before 20:00.
- Elapsed minutes are real ones, so a shift in which the clocks change is an hour longer or shorter. A time that the clocks skipped is refused, apart from the midnight that they jump from.
- A time after the end of 9999 in UTC is refused. In Chile that includes 9999-12-31 23:59, which some systems write for "no end", so write `open`.
- Shifts can't overlap or be empty. Time between two shifts is reported as "no shift", and is elapsed time like any other.
- The first and last months only cover the time that's within the report.
- If records of the same category overlap, `explain` cites the one that began first. On a tie that's the workshop's, and then the earlier line.
- The row for "all trucks" is worked out from their minutes, and isn't an average of their figures. It's left out if there's only one truck.
- Figures are rounded half up to two places. One that would divide by zero is shown as "-", or is blank in CSV.
