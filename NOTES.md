# Notes

## Open questions about the spec
The brief doesn't quote the contract. Each of these moves the figure that is paid, so check them against it.

1. **What is the contract's formula?** Here it's (elapsed − the contractor's downtime) ÷ elapsed. Some contracts also take the mine's downtime out of the divisor. That lowers the figure whenever the mine keeps a truck waiting, so it would break rule 4.
2. **Does a blast stop a repair in the workshop?** Here a blasting stop that names no truck stops every truck, and any repair on it. If the workshop carries on, list the stop once for each truck that it did hold up.
3. **Which waiting is "caused by the mine"?** The roles `mine_wait` (crane, access) and `mine_stop` (blasting), which excuse the contractor whatever their rank. `standby` (a queue, no operator) is never charged either, but it says that the truck is fit, so where it overlaps a repair the ranks decide which record is believed.
4. **Does planned service count against the contractor?** Here it does, though it isn't a failure. Damage that the mine did is neither charged nor a failure.
5. **When is a breakdown over?** Here, when the truck next works. A gap in the records at a shift change doesn't make a second failure, but nor does a second fault on a truck that hasn't worked since the first.
6. **Whose are the minutes that nobody recorded?** Here they're waiting, available and not charged, in a category of their own. That includes a listed truck's time before it arrives on site.
7. **Where does a month end?** Here at midnight on the mine's clocks, so the last night shift is split between two months.

## Rules that must always hold
1. Each minute of each truck is in exactly one category, so a truck's categories add up exactly to the elapsed minutes.
2. Each parent category equals its children.
3. A breakdown that crosses shifts, or months, counts as one failure.
4. Waiting caused by the mine never counts against the contractor.
5. Where records overlap, the best-ranked one decides, unless that would break rule 4. So the contractor is charged for all of his own downtime that the mine didn't hold up.
6. A record that can't be understood stops the report. It's never skipped or guessed at.
