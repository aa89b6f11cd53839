# Reviews
Each review describes the code as it was then. Both reviews' bugs have since been fixed. So have the second's first three items for the owner, within the limits that README.md gives: an accident or a service doesn't run through a gap, and a record that's open for 24 hours or less is believed.

## 2027-01-07, after the handover ticket (417db06)
One bug was found, in finding contract.csv. None was found in the arithmetic or the handovers.

### What was tried
- 1,500 generated mines against a separate minute-by-minute model, comparing `explain`, `summary` and `statement`. They had shuffled ranks, gaps of 59 to 61 minutes, 14 to 16 minutes' work, blasts, records with no minutes, seconds, breaks in the contract, month ends and both clock changes. All agreed, as did the 24 given cases.
- Files that were cut short, empty, joined twice, linked, or in other encodings and line endings. Ditto marks, cells over several lines, 27 ways of writing a time, odd names and zones, and a full disk.
- A year of 100 trucks, which keeps to README.md's time and memory. Also a report from the year 0 to 9999, 50,000 records that all overlap (4 s), and the library from another project.

### Bug
1. **A contract.csv that's a broken link is taken for no contract, and the figures change with no message.**
   - Input: a copy of example/. Rename contract.csv to terms.csv, and start T01's row in it at `2026-04-01 02:10`. Run `ln -s terms.csv contract.csv` in that folder. `summary FOLDER --by all --truck T01` rightly gives 5:50 elapsed, no failures and a `contract_%` of 100.00. Now rename terms.csv to terms-old.csv, and run it again.
   - Right answer: no report, and exit 2. NOTES.md says that a contract.csv that "can't be read stops every report, and isn't taken for a missing one". A link that points to itself does get that answer.
   - What it did: exit 0, with 24:00 elapsed, 6:10 against the contractor, one failure and 74.31, all of that downtime being from before the contract. `categories` and `explain` exit 0 too. `statement` stops, but says "there's no contract.csv".

### For the owner to decide
The program does these as README.md or NOTES.md describes, but each can give a believable wrong figure with no message. The worst are first. Times are in one shift of 08:00–20:00, with the example's categories.

1. **A wait with a mistyped year clears the contractor.** With engine 10:00–16:00 and crane 11:00–12:00, `contract_%` is 58.33. End the crane a year later and it's 91.67, though dispatch has the truck hauling from 16:00. Should later work contradict a written end, as it does an open one?
2. **A stray quote can swallow rows.** In example/workshop.csv, make line 2's work order `"urgent` and line 4's `hose 2"`. The crane wait is lost, so T01 is charged 8:40 and not 6:10. A ditto mark with a space after it loses rows too. Should a cell be refused if a line of it looks like a record?
3. **Lost records count as available, for up to 72 hours in a row.** A truck with one minute of hauling and nothing else gets 100.00. The summary has an `unrecorded` column, but the statement, which is what's paid on, has none.
4. **The library refuses slips only in `Site`.** A `Truck` that's built from a caller's own records gets 100.00 for a month with no records. It gets the same for a six-hour repair under an open crane wait that later work contradicts. The two searches for slips aren't offered to callers.
5. **A wait for the mine can undo a handover, so a truck with its engine out shows as available.** That's what the ticket set out to stop. With engine 10:00–12:00 and 13:00–16:00, `physical_%` is 50.00. Add a blast at 12:50–13:00 and it's 58.33, since the whole hour is then available. NOTES.md's open question is like it: after engine to 11:00 and crane to 14:00, a gap before engine at 14:30 stays unrecorded. Should such minutes at least be downtime?
6. **A gap in a job with no `repair` record is never a handover.** Service logged as 10:00–12:00 and 12:30–16:00 shows the half hour as available, and so does `parts` alone. That's the ticket's rule, but the auditor may object in the same way.
7. **Planned service is a failure if dispatch is a minute ahead.** `undiagnosed` from 10:00 with service from 10:01 counts one. With both from 10:00 the whole of it can be excused, even if it was a real repair, as the ticket settled.
8. **Records that stop at the report's edges change it.** A repair that was under way before the first shift counts as a new failure, and a handover at 19:45–20:15 is missed (18.75, and not 16.67). README.md says which records to include, but nothing checks for them.
9. **Two real faults with 14 minutes' work between are one failure,** which doubles `mtbf_h` for that shift.

## 2027-01-07, a second review of the same code (8366330)
This one looked where the first didn't. It found one narrow bug, in reading a file, and none in the figures. The first review's bug is still there.

### What was tried
- 420 generated mines against a separate minute-by-minute model, comparing `categories`, the file and line that `explain` cites, each month's edges and the allowance. They had random nested trees, duplicate and tied records, shuffled columns, blank lines and notes over several lines. They were in ten zones, with clock changes at a month's first midnight, a skipped day and a leap day. For all four reports, the text was compared with the CSV, and `--truck` with the fleet's rows. All agreed.
- 6,000 copies of the example with extreme values put in their cells. None panicked, or printed a report and then refused.
- Odd folder names, repeated options, names that look like formulas, a named pipe as a file, and `explain --csv` fed back in as dispatch.csv.
- Ten years of 10 trucks that fail every shift (16 s at worst), and a month of 3,000 trucks (8 s). A year of 100 trucks with 1,000 categories and a contract row a day takes 2 s, or 72 s for the 75 million rows of `categories --by shift`.
- The library with no trucks, a span with no minutes, and 1,000 trucks over the years 0 to 9999.

### Bug
1. **Records that end up on the header's line are dropped with no message.** It takes a file of just one line whose last heading is an ignored one, like the example's `work_order`.
   - Input: a copy of example/ in which workshop.csv has lost its line breaks, as after a bad paste or `echo $(cat example/workshop.csv) > FOLDER/workshop.csv`. Run `statement FOLDER`. The same happens if one row is appended to a header that has no line break after it.
   - Right answer: no report, and exit 1. NOTES.md's rule 6 says that a record that can't be understood stops the report, and is never skipped. The same file without the `work_order` column does get that answer.
   - What it did: exit 0, with all five workshop records lost. In March, T01 is charged for the crane wait, so its `paid_%` is 59.38 and not 75.00. T02's is 100.00 and not 90.63.

### For the owner to decide
None of these breaks a rule that README.md or NOTES.md gives, but each can give a believable wrong figure with no message. The worst are first. They use the example's categories, and one truck in June 2026 with a target of 90, unless they name the example.

1. **Closing the work orders at the shift change charges the mine's wait to the contractor.** Dispatch says `undiagnosed` for 17:00–23:00, and the workshop logs crane as 17:00–19:45 and 20:15–23:00, the habit that the ticket describes. The half hour is charged, so the day's `paid_%` is 97.92 and not 100.00. An accident that's logged so is charged too, and gains a failure. Service gains a failure. With no dispatch record, the half hour is still charged if engine and crane both close and reopen, and engine has the better rank. Should a wait, an accident or a service carry over such a gap?
2. **An open crane wait clears the contractor until the truck next works within the report.** Engine runs from 20 June, with a crane wait left `open` from 01:00, and tyres follow from the 25th. The month is `met` at 99.86. With the wait ended at 02:00, it's `missed` at 63.47. Neither the later repair nor hauling on 2 July stops the report. Should they?
3. **An open record fills the days after the export.** The files are exported at the end of 7 June, with a two-day repair in them and hauling still `open`. If shifts.csv has that week, it's `missed` at 71.43. If it has the whole month's roster, it's `met` at 93.33, and nothing shows as unrecorded. Should open work have a limit, as a silence does?
4. **A month's roster leaves out the month's first night.** With shifts from 1 June 08:00 to 1 July 08:00, and engine from 1 June 00:00 to 4 June 04:00, "2026-06" is `met` at 90.45. The whole month is `missed` at 89.44. Only the heading's times and `elapsed` show it. Should a statement say that its month is partial?
5. **Last year's workshop.csv is accepted.** With no workshop record within the report, the example gives the same figures as in the bug above, since dispatch breaks every silence. Should a file whose records are all outside the report be refused?
6. **A dispatch record in the gap undoes the ticket's own case.** With engine 17:00–19:45 and 20:15–23:00, dispatch's `no_operator` for the shift change leaves the half hour available with the engine out (77.08 for the day, and not 75.00). If dispatch was left on `hauling`, it's also two failures.
7. **Three easy slips in the contract pass.** An end of `2026-06-30 00:00`, meant as "through the 30th", turns `missed` at 88.33 into `met` at 91.38 for a truck that's down that day. A target of `0.9`, a spreadsheet's 90%, is read as 0.90%. A file named `Contract.csv` or `contract.csv.csv` is no contract, to all but `statement`.
8. **Smaller ones.** `--truck T01 --truck T02` reports on T02 alone. In the library, `is_open: true` on a `Record` doesn't lengthen its span, so an open repair that's given with its end equal to its start counts for nothing.
