# Reviews

## 2027-01-07, after the handover ticket (417db06)
One bug was found, in finding contract.csv. None was found in the arithmetic or the handovers.

### What was tried
- 1,500 generated mines against a separate minute-by-minute model, comparing `explain`, `summary` and `statement`. They had shuffled ranks, gaps of 59 to 61 minutes, 14 to 16 minutes' work, blasts, records with no minutes, seconds, breaks in the contract, month ends and both clock changes. All agreed, as did the 24 given cases.
- Files that were cut short, empty, joined twice, linked, or in other encodings and line endings. Ditto marks, cells over several lines, 27 ways of writing a time, odd names and zones, and a full disk.
- A year of 100 trucks, which keeps to README.md's time and memory. Also a report from the year 0 to 9999, 50,000 records that all overlap (4 s), and the library from another project.

### Bug
1. **A contract.csv that's a broken link is taken for no contract, and the figures change with no message.**
   - Input: a copy of example/. Rename contract.csv to terms.csv, and start T01's row in it at `2026-04-01 02:10`. Run `ln -s terms.csv contract.csv` in that folder. `summary FOLDER --by all --truck T01` rightly gives 5:50 elapsed, no failures and a `contract_%` of 100.00. Now rename terms.csv to terms-old.csv, and run it again.
   - Right answer: no report, and exit 2. NOTES.md says that a contract.csv that "can't be read stops every report, and isn't taken for a missing one". A link that points to itself does get that answer.
   - What it did: exit 0, with 24:00 elapsed, 6:10 against the contractor, one failure and 74.31, all of that downtime being from before the contract. `categories` and `explain` exit 0 too. `statement` stops, but says "there's no contract.csv".

### For the owner to decide
The program does these as README.md or NOTES.md describes, but each can give a believable wrong figure with no message. The worst are first. Times are in one shift of 08:00–20:00, with the example's categories.

1. **A wait with a mistyped year clears the contractor.** With engine 10:00–16:00 and crane 11:00–12:00, `contract_%` is 58.33. End the crane a year later and it's 91.67, though dispatch has the truck hauling from 16:00. Should later work contradict a written end, as it does an open one?
2. **A stray quote can swallow rows.** In example/workshop.csv, make line 2's work order `"urgent` and line 4's `hose 2"`. The crane wait is lost, so T01 is charged 8:40 and not 6:10. A ditto mark with a space after it loses rows too. Should a cell be refused if a line of it looks like a record?
3. **Lost records count as available, for up to 72 hours in a row.** A truck with one minute of hauling and nothing else gets 100.00. The summary has an `unrecorded` column, but the statement, which is what's paid on, has none.
4. **The library refuses slips only in `Site`.** A `Truck` that's built from a caller's own records gets 100.00 for a month with no records. It gets the same for a six-hour repair under an open crane wait that later work contradicts. The two searches for slips aren't offered to callers.
5. **A wait for the mine can undo a handover, so a truck with its engine out shows as available.** That's what the ticket set out to stop. With engine 10:00–12:00 and 13:00–16:00, `physical_%` is 50.00. Add a blast at 12:50–13:00 and it's 58.33, since the whole hour is then available. NOTES.md's open question is like it: after engine to 11:00 and crane to 14:00, a gap before engine at 14:30 stays unrecorded. Should such minutes at least be downtime?
6. **A gap in a job with no `repair` record is never a handover.** Service logged as 10:00–12:00 and 12:30–16:00 shows the half hour as available, and so does `parts` alone. That's the ticket's rule, but the auditor may object in the same way.
7. **Planned service is a failure if dispatch is a minute ahead.** `undiagnosed` from 10:00 with service from 10:01 counts one. With both from 10:00 the whole of it can be excused, even if it was a real repair, as the ticket settled.
8. **Records that stop at the report's edges change it.** A repair that was under way before the first shift counts as a new failure, and a handover at 19:45–20:15 is missed (18.75, and not 16.67). README.md says which records to include, but nothing checks for them.
9. **Two real faults with 14 minutes' work between are one failure,** which doubles `mtbf_h` for that shift.
