# Haul Truck Hours Accounted

Sorts every minute of a mine fleet's time into working, waiting and broken, and decides which downtime counts against the maintenance contractor. It's a library, with a small command that drives it. [NOTES.md](NOTES.md) has the open questions, and the rules that aren't given here.

## The command

    stet build
    tmp/main summary example --by shift       # availability, use and time between failures
    tmp/main categories example --truck T01   # the time in each category of the tree
    tmp/main explain example                  # each stretch of time, and the record that decided it
    tmp/main statement example                # each month's paid figure and margin, by the contract

Each takes `--truck NAME`, `--csv` and `--zone NAME` (America/Santiago by default). The first three take `--by shift`, `month` (the default) or `all`. A statement is always by month, and needs contract.csv. Times are hours:minutes, or minutes in CSV. It exits with 1 for a mistake in the records, 2 for a wrong option or a file that's missing or can't be read, and 3 if output was lost.

| In the summary | Meaning |
|-|-|
| `working`, `waiting`, `broken` | These add up to `elapsed`. `unrecorded` is a part of `waiting` |
| `contractor` | Downtime that counts against the contractor, with all service and handovers |
| `held_up` | Downtime spent waiting for the mine's crane, access or blasting |
| `damage` | Downtime for damage that the mine did |
| `contract_%` | (elapsed − contractor) ÷ elapsed |
| `physical_%` | available ÷ elapsed, where available is elapsed less all three kinds of downtime |
| `use_%` | working ÷ available |
| `mtbf_h` | working hours ÷ failures |

| In the statement | Meaning |
|-|-|
| `elapsed`, `contractor` | As in the summary |
| `service` | The minutes that end up in categories with that role |
| `allowance` | Each row of the contract gives `service_hours` × 60 × its elapsed minutes ÷ the whole calendar month's real minutes. A truck's rows are added, and then rounded down |
| `excused` | The lesser of `service` and `allowance` |
| `charged` | contractor − excused |
| `paid_%` | (elapsed − charged) ÷ elapsed |
| `target_%` | The rows' targets, weighted by their elapsed minutes |
| `margin` | The downtime that the unrounded target permits, rounded down to a minute, less `charged`. It may be negative |
| `result` | `met` if the margin is zero or more, or else `missed`. It's blank if nothing elapsed |

"All trucks" adds up its trucks' columns as far as `charged`, and works out the last four from the fleet's minutes, rounding once.

A year of 100 trucks, with five million records, takes about 4 seconds and 1 GB for a summary or a statement. To `explain` all of it with `--by all` takes about 4.5 GB, or 6 GB in CSV.

## The files
The folder has six CSV files, and may have contract.csv too. They're in UTF-8, with commas or semicolons. See [example/](example). Rows may come in any order, and other columns are ignored.

| File | Columns | |
|-|-|-|
| categories.csv | category, parent, rank, role | Only a leaf has a rank and a role. Where records overlap, the lowest rank wins |
| trucks.csv | truck | |
| shifts.csv | shift, start, end | The report runs from the first shift to the last |
| dispatch.csv, workshop.csv | truck, start, end, category | An end may be `open` |
| blasts.csv | truck, start, end, category | A blank truck means all of them |
| contract.csv | truck, start, end, target, service_hours | An end may be `open` |

Write times as `2026-03-31 20:00`. Any seconds are rounded to the nearest minute. In the hour that happens twice when the clocks go back, add the offset, as in `2026-04-04 23:30-04:00`. Include each truck's records back to its last 15 minutes of work before the first shift, or a breakdown that was already under way will count as a new failure. Include those of the hour before the first shift and after the last too, or a handover or a wait's gap at the report's edge will be missed.

| Role | For | Time is | Downtime is |
|-|-|-|-|
| `working` | hauling | working | |
| `standby` | a queue, no operator | waiting | |
| `unrecorded` | minutes that no record covers, apart from handovers and the gaps that a wait runs through. Exactly one leaf has this role | waiting | |
| `mine_stop` | blasting | waiting | the mine's, if the truck was down anyway |
| `mine_wait` | the mine's crane or access | waiting | the mine's |
| `contractor_wait` | parts or a mechanic | waiting | the contractor's |
| `repair` | a breakdown, which counts as a failure | broken | the contractor's |
| `service` | planned maintenance | broken | the contractor's |
| `damage` | an accident or misuse | broken | the mine's |

A `mine_stop` or a `mine_wait` takes a minute from any of the contractor's categories, even one with a better rank.

A breakdown is over only once the truck has had 15 minutes that count as working since its last minute of breakdown. They needn't be in a row, and may come before the first shift. So a repair that's closed at 19:59 and reopened at 20:00 is one failure, but two real faults with less than 15 minutes' work between them also count as one.

## Gaps in a wait
A wait runs through a gap of 60 real minutes or less between two records of one truck in the same `mine_wait` category. It doesn't if any minute of the gap has a `working` record, or a workshop record whose role isn't `mine_wait` or `mine_stop`. Otherwise the gap counts as if a record of that category covered it, so it's no handover. A crane wait that's logged as 17:00–19:45 and 20:15–23:00 is six hours of `crane`, even if dispatch says `undiagnosed` throughout.

- The gap is measured whole, as a handover's is.
- Where the wait takes those minutes, `explain` gives them rows of their own, and cites the record that reopens it, as in `before workshop.csv:3`. In the library, their `Verdict` has `is_carried` set, and that record as its `evidence`. Give the workshop's records `source: :workshop` there, since a `Record` is dispatch's by default.
- To stop a wait at a gap, cover the gap with a workshop record, such as one in the `unrecorded` category.
- Failures, and the slips that stop a report, go by the written records alone.
- **No other role runs through a gap in this way.** If an accident or a service is closed and reopened while dispatch says `undiagnosed`, the gap is a repair. It's charged, it can't be excused, and it can count as a failure. With no dispatch record, it's unrecorded. So log an accident or a service without a gap.

## Handovers
A handover is a gap of 60 real minutes or less in a truck's records that comes while a breakdown is under way, and ends where the job is taken up again: the best-ranked record of the next minute has the role `repair` or `contractor_wait`. Its minutes count in that record's category, as the contractor's downtime. So an engine repair that's logged as 17:00–19:45 and 20:15–23:00 is six hours of `engine`. A longer gap stays unrecorded, all of it, and a gap that a wait runs through is the wait's.

- A gap is measured whole, even where it runs past the edge of a shift, a month, the contract or the report. Only its minutes under contract are counted.
- Waiting for the mine never costs the contractor, so a gap is a handover only if it would be one without the `mine_wait` and `mine_stop` records too. A blast doesn't make a handover of a longer gap.
- To leave a gap as it is, cover it with a record in the `unrecorded` category.
- `explain` gives a handover rows of its own. Their evidence is the record that's cited for the next minute, as in `before workshop.csv:3`. In the library, its `Verdict` has `is_handover` set, and that record as its `evidence`.
- Failures, and the slips that stop a report, go by the written records alone.

## The contract
Each row of contract.csv puts a truck under contract from its start to its end, and a truck may have several. `target` is a percentage from 0 to 100. `service_hours`, from 0 to 744, is the free service for a whole calendar month. Both have at most two decimals, after a point or a comma.

Every report then counts only each truck's minutes under contract. In a period with none, a truck has no rows in `explain`, and zeros in the other reports. Records outside the contract still tell whether a breakdown is under way and whether a gap is a handover or part of a wait, and a failure counts only if its first minute is under contract. Without contract.csv, every minute counts.

Minutes that end up as service can be excused, even if a worse-ranked repair covers them. That's because dispatch often logs planned service as `undiagnosed`. So rank `service` below the diagnosed repairs and the wait for parts, and above `undiagnosed`, as the example does. Otherwise a service that's logged over a real repair is free, up to the allowance.

## Slips that stop the report
These are mistakes in the records, so no report is given, even for another truck. If there are several, the message gives one.

- **An open record that work contradicts.** A record of any category can't be `open` if the same truck has a `working` record that starts after it starts, and before the report ends. That goes by rounded times, whatever the ranks, and ignores a record with no minutes. Write the open record's end. Only the word `open` makes a record open: a written end is believed, so a crane wait that ends in the wrong year moves the figures with no message.
- **A record that was left open.** A dispatch or workshop record can't be `open` if it starts more than 24 real hours before the report ends, by rounded times, whatever the contract. Write its end. The contractor's own downtime (`repair`, `service` and `contractor_wait`) may stay open for any length, as may a row of the contract. **A shorter one is believed,** so a wait that's forgotten in the report's last 24 hours still clears them, and open hauling still fills them.
- **A long silence.** Only minutes under contract, within the report, can be silent. A listed truck can't be without a dispatch or workshop record for more than 72 real hours of them in a row, even across rows of the contract that touch, or for all of them if it has any. Time between shifts is included, and blasts don't break a silence. A record of any category does, so own up to a shutdown or lost data with one that's `unrecorded`. That time, and any shorter silence that isn't a handover or a wait's gap, is elapsed and available.
- **A mistake in the contract.** That's a bad number, an unlisted truck, a row with no minutes, two rows of one truck that overlap, or a listed truck with no row.
- **Records on the header's line.** Any of the files is refused if it has no rows and a heading contains a date written like `2026-03-31`, as when it has lost its line breaks. Any other header alone is accepted, so records on that line whose dates are written another way are lost with no message. A header with a date is accepted too if rows follow that have as many cells as it does.
- **Ditto marks.** In any of the files, a `"` that stands alone, with a separator or a line's edge on each side, can't open a cell that another such quote closes on a later line. The rows in between would be lost. Other quoted cells may run over several lines. Only a pair of lone quotes is refused: a ditto mark that has a space after it, or that's closed by an inch mark as in `hose 2"`, is an ordinary quoted cell, and the rows up to its closing quote are lost with no message.

## The library
Add it to another Stet project with `stet add THIS_FOLDER mine/haul_hours`. [haul_hours.stet](haul_hours.stet) lists what you can use, none of which touches files.

```stet
import mine/haul_hours { Account, Definition, Record, Span, Tree, Truck }

test "half an hour of a two-hour repair was spent waiting for the crane" {
  tree = Tree([
    Definition { code: "crane", rank: 1, role: :mine_wait },
    Definition { code: "engine", rank: 2, role: :repair },
    Definition { code: "gaps", rank: 3, role: :unrecorded },
  ])
  crane = tree.leaf("crane") else panic("it's defined above")
  engine = tree.leaf("engine") else panic("it's defined above")
  records = [
    Record { span: Span { start: 60, end: 180 }, category: engine },
    Record { span: Span { start: 90, end: 120 }, category: crane },
  ]

  account = Account(tree, [Truck("T01", records, tree)], Span { start: 0, end: 720 })
  expect account.contractor_downtime == 90 and account.mine_waiting == 30
  expect account.contract_availability() == 87.50
}
```

To put a truck under contract, pass `Contract(terms)` as `Truck`'s last argument. `Statement(tree, trucks, month)` then gives the statement's figures for one of a `Calendar`'s `months`. `Site` reads the text of the files into a tree, a calendar and trucks, and `write_report` lays out the reports.

## What's proved, and what's tested
The proofs start from the categories, records and contract, in whole minutes, and end at the figures of a summary or a statement. They hold for any tree and contract that are accepted, any records and any span of time. Reading the files and printing the figures are only tested. [src/rules.stet](src/rules.stet) says what each minute counts as and what a slip is, and [src/guarantees.stet](src/guarantees.stet) has the promises that follow.

Proved:
- **The time adds up.** The elapsed minutes are exactly those under contract, or all of them if there's no contract. The top categories add up exactly to those, and so do working, waiting and broken. Each parent equals its children.
- **Each minute is in the right place.** It takes the best-ranked record's category. If that's the contractor's, and a wait for the mine (a `mine_wait` or `mine_stop`) covers the minute too, the best-ranked such wait takes it instead. A wait that runs through a gap counts as a record of it. A minute with no record is unrecorded, unless it's in a handover. Each leaf's time, working, waiting, broken and the three kinds of downtime are exact counts of the trucks' minutes under contract.
- **A wait runs through just the gaps described above,** and none of such a gap is charged. It never takes a minute of work, and never adds, removes or moves a failure.
- **The handovers are just the gaps described above,** and count as the contractor's downtime, in the category of the next minute's best-ranked record. A minute that has a record, or that a wait runs through, is never one. The failures in any span go by the written records, so no handover adds, removes or moves one.
- **Waiting for the mine never counts against the contractor.** A minute whose best-ranked record is a repair, a service or his own wait is his downtime, unless a wait for the mine covers it or runs through it. Then it's waiting and `held_up`, and never repair time. His only other downtime is the handovers. Adding waits for the mine, at any time and of any rank, never lowers `contract_%` or adds a failure.
- **A breakdown is one failure.** A minute is a breakdown if its best-ranked record, leaving out blasts and both parties' waits, is a repair. Such a minute is a new failure if it's the truck's first, or if the truck has done 15 minutes' work since its last. `failures` counts all of those that are under contract, and no others. So a truck can't fail twice without 15 minutes' work between.
- **The summary's four figures** follow the formulas above, rounded half up. They're `contract_%`, `physical_%`, `use_%` and `mtbf_h`, and each is absent only if it would divide by zero.
- **The statement's columns** follow the formulas above, given the whole month's length. A month is `met` exactly if some time elapsed and the unrounded paid figure reaches the unrounded target. The margin is the most that could be added to `charged` with that figure still reaching it.
- **The allowance excuses only that truck's service in that month.** Every minute under contract that a repair, a handover or the contractor's own wait takes is charged. A fleet is excused just what its trucks are, each on its own. A record that's wholly in another month can change a statement only by making or unmaking a handover or a wait's gap. It never changes the allowance, and only a wait's gap can change the service or what's excused.
- **Waiting for the mine never costs the statement.** Adding waits for the mine, at any time and of any rank, leaves the allowance as it was, never uses more of it, and never lowers `paid_%` or the margin.
- **The contract is as it was given.** It has just the rows that it was given, each has some minutes, and no two overlap.
- **The periods add up.** The shifts with the gaps between them divide up the time from the first shift to the last, and so do the months. Their minutes and failures add up to the whole report's, so a breakdown that crosses them is counted once.
- **The tree is as it was defined.** Each category has its own rank, role and parent, none is left out, and no two leaves share a rank.
- **A contradicted open record, one that was left open, or a long silence stops the report.** Files that have any of them are refused, and the checks find none unless it's there. In the library only `Site` makes these checks, so a `Truck` that you build from your own records gets its figures even with those slips.

The proofs don't say that a valid tree, contract, list of shifts or set of files is accepted, or that a call doesn't panic. Nor can they say that the records are true, or that the rules are your contract's. [REVIEWS.md](REVIEWS.md) lists mistakes in the records that change a figure with no message.

Only tested:
- Finding and reading the files, seeing which rows are open, rounding their times to minutes, giving every listed truck all of its records and contract rows, `--truck`, and printing the reports. Every report in CSV is compared with a minute-by-minute model on generated mines, and test/year.py checks a year of a fleet against a separate count.
- Refusing ditto marks, records on the header's line, and a contract with a bad number, an unlisted truck or a truck left out.
- That a slip's message names the right records or the whole silence, and that the command then prints no report.
- Which record `explain` cites, when several of the winning category cover a minute or reopen its wait, and that it gives a handover or a wait's gap rows of its own.
- By examples: that a doubtful row, a missing file or a broken link stops the report, that a breakdown from before the first shift isn't a new failure, clock changes, where a month begins and how long the whole of it is, the text layout, the exit codes, and that another project can use the library.

Checked on every call, with a panic if it's false: that a truck's records and the categories being added up belong to the tree, that a statement is for a month and for trucks that have a contract, and that no sum overflows.
