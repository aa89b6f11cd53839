# Haul Truck Hours Accounted

A mine pays its maintenance contractor by how much of the time its haul trucks are available. This program works that figure out from the overlapping records of dispatch and the workshop, and shows which record decided each minute, so that the figure can be defended. It sorts every minute into working, waiting or broken, and never charges the contractor for time spent waiting for the mine. It's a library, with a small command that drives it.

## Getting a statement, and tracing a figure
Run `stet build` in this folder, which writes the command to tmp/main. The folder [example/](example) has the records of two trucks, for a day and a night at the end of March. Ask for its statement, which gives each month's figures on the contract's terms:

```console
$ tmp/main statement example
2026-03: 2026-03-31 08:00-03:00 to 2026-04-01 00:00-03:00
truck       elapsed  contractor  service  allowance  excused  charged  paid_%  target_%  margin  result
T01           16:00        4:00     0:00       0:30     0:00     4:00   75.00     90.00   -2:24  missed
T02           16:00        2:00     2:00       0:30     0:30     1:30   90.63     88.00    0:25  met
all trucks    32:00        6:00     2:00       1:00     0:30     5:30   82.81     89.00   -1:59  missed

2026-04: 2026-04-01 00:00-03:00 to 2026-04-01 08:00-03:00
truck       elapsed  contractor  service  allowance  excused  charged  paid_%  target_%  margin  result
T01            8:00        2:10     0:00       0:15     0:00     2:10   72.92     90.00   -1:22  missed
T02            8:00        0:00     0:00       0:13     0:00     0:00  100.00     89.50    0:50  met
all trucks    16:00        2:10     0:00       0:28     0:00     2:10   86.46     89.75   -0:32  missed
```

Times are in hours and minutes. `elapsed` is the truck's time under contract, and `contractor` is the downtime that counts against the contractor. Planned `service` is `excused` up to the contract's `allowance`, and the rest of that downtime is `charged`. The contract is paid on `paid_%`, the share of the elapsed time that isn't charged. The `margin` is how much more could have been charged without missing `target_%`, so a month is `met` if its margin is zero or more.

Suppose that the four hours charged for T01 in March are disputed. `explain` lists each stretch of that truck's time, with the file and line of the record that decided it:

```console
$ tmp/main explain example --truck T01
2026-03: 2026-03-31 08:00-03:00 to 2026-04-01 00:00-03:00
truck  start                   end                     time  category     downtime    failures  evidence
T01    2026-03-31 08:00-03:00  2026-03-31 17:00-03:00  9:00  hauling                         0  dispatch.csv:2
T01    2026-03-31 17:00-03:00  2026-03-31 17:20-03:00  0:20  undiagnosed  contractor         1  dispatch.csv:3
T01    2026-03-31 17:20-03:00  2026-03-31 18:00-03:00  0:40  engine       contractor         0  workshop.csv:2
T01    2026-03-31 18:00-03:00  2026-03-31 18:30-03:00  0:30  blasting     mine               0  blasts.csv:2
T01    2026-03-31 18:30-03:00  2026-03-31 19:00-03:00  0:30  engine       contractor         0  workshop.csv:2
T01    2026-03-31 19:00-03:00  2026-03-31 21:30-03:00  2:30  crane        mine               0  workshop.csv:3
T01    2026-03-31 21:30-03:00  2026-03-31 23:30-03:00  2:00  engine       contractor         0  workshop.csv:2
T01    2026-03-31 23:30-03:00  2026-04-01 00:00-03:00  0:30  parts        contractor         0  workshop.csv:4

2026-04: 2026-04-01 00:00-03:00 to 2026-04-01 08:00-03:00
truck  start                   end                     time  category  downtime    failures  evidence
T01    2026-04-01 00:00-03:00  2026-04-01 00:30-03:00  0:30  parts     contractor         0  workshop.csv:4
T01    2026-04-01 00:30-03:00  2026-04-01 02:10-03:00  1:40  engine    contractor         0  workshop.csv:2
T01    2026-04-01 02:10-03:00  2026-04-01 08:00-03:00  5:50  hauling                      0  dispatch.csv:5
```

March's five rows that say `contractor` add up to the four hours. Four of them cite the workshop's file:

```console
$ grep -n T01 example/workshop.csv
2:T01,2026-03-31 17:20,2026-04-01 02:10,engine,OT-4411
3:T01,2026-03-31 19:00,2026-03-31 21:30,crane,OT-4411
4:T01,2026-03-31 23:30,2026-04-01 00:30,parts,OT-4411
```

The engine repair on line 2 ran past midnight, but not all of it was charged. The wait for the crane on line 3 took two and a half hours of it, and a blast took another half hour.

## The other reports, and the options
`tmp/main categories example` gives the time in each category. `tmp/main summary example` gives availability, use and time between failures, in these columns:

| Column | Meaning |
|-|-|
| `working`, `waiting`, `broken` | These add up to `elapsed`. Time that nobody recorded is a part of `waiting`, and is also shown as `unrecorded`. |
| `contractor` | This is the contractor's downtime, with no service excused. |
| `held_up`, `damage` | These are the mine's downtime, for its waits and for the damage that it did. |
| `contract_%` | This is (elapsed − contractor) ÷ elapsed. |
| `physical_%` | This is available ÷ elapsed. A truck is available when it's in none of those three kinds of downtime. |
| `use_%` | This is working ÷ available. |
| `failures`, `mtbf_h` | These are the number of new breakdowns, and the working hours for each. |

Every report takes `--truck NAME`, `--zone NAME` (America/Santiago by default) and `--csv`, which gives times in minutes. Reports are by month, and all but the statement also take `--by shift` or `--by all`. The command exits with 1 for a mistake in the records, 2 for a wrong option or a file that's missing or can't be read, and 3 if output was lost.

A year of 100 trucks, with five million records, takes about 4 seconds and 1 GB for a summary or a statement. To `explain` all of it with `--by all` takes about 4.5 GB, or 6 GB in CSV.

## Your own files
Put these CSV files in a folder, in UTF-8 with commas or semicolons. Rows may come in any order, and other columns are ignored.

| File | Columns | What to know |
|-|-|-|
| categories.csv | category, parent, rank, role | The categories form a tree. Only a leaf, which has no children, has a rank and a role. |
| trucks.csv | truck | It lists the fleet. |
| shifts.csv | shift, start, end | The report runs from the first shift to the last. |
| dispatch.csv, workshop.csv | truck, start, end, category | A record that hasn't ended has `open` as its end. |
| blasts.csv | truck, start, end, category | A blank truck means all of them. |
| contract.csv | truck, start, end, target, service_hours | Each row puts a truck under contract, with a target in percent and the hours of free service for a whole month. Its end may be `open`. |

Every report counts only the minutes under contract. Only the statement needs contract.csv, and without it the other reports count every minute.

Write times as `2026-03-31 20:00`. In the hour that happens twice when the clocks go back, add the offset, as in `2026-04-04 23:30-04:00`.

A category's role says what its time means. The two roles `mine_stop` and `mine_wait` are the **waits for the mine**.

| Role | It's for | Its time is | Its downtime is |
|-|-|-|-|
| `working` | hauling | working | |
| `standby` | a queue, or no operator | waiting | |
| `unrecorded` | minutes with no record (exactly one leaf has this role) | waiting | |
| `mine_stop` | blasting | waiting | the mine's, if the truck was down anyway |
| `mine_wait` | the mine's crane or access | waiting | the mine's |
| `contractor_wait` | parts or a mechanic | waiting | the contractor's |
| `repair` | a breakdown | broken | the contractor's |
| `service` | planned maintenance | broken | the contractor's |
| `damage` | an accident or misuse | broken | the mine's |

## How the time is counted
These are the main rules, and [NOTES.md](NOTES.md) has the finer ones.

- **Where records overlap, the best rank wins,** which is the lowest number. But a wait for the mine takes a minute from any of the contractor's categories, whatever the ranks.
- **A failure** is the start of a breakdown. The breakdown lasts until the truck has worked for 15 minutes, which needn't be in a row. So a repair that's closed at 19:59 and reopened at 20:00 is one failure.
- **A wait is carried** over a gap of 60 minutes or less between two records of the same `mine_wait` category. A crane wait that's logged as 17:00–19:45 and 20:15–23:00 is six hours of `crane`. It isn't carried if the gap has a `working` record, or a workshop record other than a wait for the mine.
- **A handover** is a gap of 60 minutes or less in the middle of a breakdown, with no record and no carried wait. It has to end where the job is taken up again, with a `repair` or a `contractor_wait` as the best-ranked record, and it's charged in that record's category. An engine repair that's logged as 17:00–19:45 and 20:15–23:00 is six hours of `engine`.

`explain` gives a carried wait or a handover rows of its own, and cites the record after the gap, as in `before workshop.csv:3`.

## Mistakes that stop the report
A row that can't be understood stops the whole report, with a message that says where it is. So does a **slip**, which is a mistake in rows that can be read but would give a wrong figure. These are the slips:

- A record is open, though the truck starts work after it and before the report ends.
- A record is open, and starts more than 24 hours before the report ends. Only the contractor's own downtime may stay open for longer.
- A truck has a **long silence**, with no dispatch or workshop record for more than 72 hours in a row under contract, or for all of its time under contract in the report. Cover a shutdown or lost data with a record in the `unrecorded` category.
- A listed truck has no row in contract.csv, or two rows that overlap.
- A file has no rows, and a date in its header, as when it has lost its line breaks.
- Two ditto marks (`"`) would join the rows between them into one cell.

## Mistakes that change a figure with no message
- **The shifts don't cover the month.** A statement leaves out any of its month that is before the first shift or after the last.
- **The contract doesn't say what was meant.** A row's end isn't included, a target of `0.9` is 0.90%, and a misnamed contract.csv is no contract.
- **Records are missing.** Last year's workshop.csv is accepted. Unrecorded time counts as available, and a statement doesn't show it.
- **Records stop at the report's edges.** Include each truck's records back to its last 15 minutes of work, or an old breakdown counts as a new failure. Include the hour before and after the report too, or a handover or a carried wait is missed.
- **An end is wrong.** A written end is believed, even in the wrong year. So is a wait or hauling that's left open in the report's last 24 hours.
- **Something is logged in a handover's gap.** A blast or a dispatch record there can leave the truck available.
- **An accident or a service has a gap.** Neither is carried. If dispatch logs a repair, the gap is charged and can be a failure, and with no record it's unrecorded.
- **Service overlaps a repair.** It counts as a failure if dispatch logs the repair a minute before it. It can be excused wherever it outranks the repair, so rank it as the example does: after diagnosed repairs and `parts`, and ahead of `undiagnosed`.
- **Two faults come close together.** With less than 15 minutes' work between them, they count as one failure.
- **A stray quote or a lost line break swallows rows.** A ditto mark isn't caught if it has a space after it, or is closed by an inch mark as in `hose 2"`. Records on the header's line aren't caught if their dates aren't written like `2026-03-31`, or if rows of the same width follow.
- **In the library, `is_open` doesn't lengthen a record's span,** and a `Truck` that you build from your own records isn't checked for slips.

## The library
Add it to another Stet project with `stet add THIS_FOLDER mine/haul_hours`. [haul_hours.stet](haul_hours.stet) lists what you can use, none of which touches files.

```stet
import mine/haul_hours { Account, Definition, Record, Span, Tree, Truck }

test "half an hour of a two-hour repair was spent waiting for the crane" {
  tree = Tree([
    Definition { code: "crane", rank: 1, role: :mine_wait },
    Definition { code: "engine", rank: 2, role: :repair },
    Definition { code: "gaps", rank: 3, role: :unrecorded },
  ])
  crane = tree.leaf("crane") else panic("it's defined above")
  engine = tree.leaf("engine") else panic("it's defined above")
  records = [
    Record { span: Span { start: 60, end: 180 }, category: engine },
    Record { span: Span { start: 90, end: 120 }, category: crane },
  ]

  account = Account(tree, [Truck("T01", records, tree)], Span { start: 0, end: 720 })
  expect account.contractor_downtime == 90 and account.mine_waiting == 30
  expect account.contract_availability() == 87.50
}
```

A `Record` is dispatch's by default, so give the workshop's `source: :workshop`. To put a truck under contract, pass `Contract(terms)` as `Truck`'s last argument. `Statement(tree, trucks, month)` then gives the statement's figures for one of a `Calendar`'s `months`. `Site` reads the text of the files and checks them for slips, and `write_report` lays out the reports.

## What's proved, and what's only tested
The proofs start from the categories, records and contract, in whole minutes, and end at the figures of a summary or a statement. They hold for any tree and contract that are accepted, any records and any span of time. [src/rules.stet](src/rules.stet) is where to start reading the exact rules, and [src/guarantees.stet](src/guarantees.stet) has the promises that follow. `stet prove` proves these:

- **The time adds up.** Each minute under contract is in exactly one category, and each parent equals its children. The minutes and failures of the shifts, with any time between them, add up to the whole report's, and so do those of the months.
- **Each minute is in the category that the rules give it,** and each total is an exact count of such minutes.
- **The carried waits and the handovers are just the gaps that the rules describe.** A carried wait's gap is never charged. Neither takes a minute of work, or adds, removes or moves a failure.
- **Waiting for the mine never counts against the contractor.** Adding such waits, at any time and of any rank, never adds a failure, uses more of the allowance, or lowers `contract_%`, `paid_%` or the margin.
- **A breakdown is one failure,** however many shifts it crosses. Every one that begins under contract is counted, and no truck fails twice without 15 minutes' work between.
- **The figures follow their formulas,** given the whole month's length. A month is `met` exactly if some time elapsed and the unrounded paid figure reaches the unrounded target.
- **The allowance excuses only that truck's service in that month.** A record that's wholly in another month can change a statement only by making or unmaking a handover or a carried wait.
- **The tree and the contract are as they were given.** No two leaves share a rank, and no two of a truck's rows overlap.
- **The first three slips stop the report.** The checks for open records and long silences find one exactly if it's there.

The proofs don't say that valid files are accepted, or that a call doesn't panic. Nor can they say that the records are true, or that the rules are your contract's.

These are only tested, by `stet test --scripts`:

- Reading the files, rounding their times, giving each truck its rows, the options and printing are only tested. Every report is compared with a minute-by-minute model on generated mines, and a year of a fleet with a separate count.
- The other slips, the refusal of a doubtful row or an unreadable file, the messages and the exit codes are only tested.
- So are which of several records `explain` cites, and where it starts a new row.
- Clock changes, where a month begins and how long it is, the text layout, this page's examples and use from another project are tested by examples alone.

A few things are checked on every call, with a panic if they're false: that the categories in use belong to the tree, that a statement is for a month and for trucks that have a contract, and that no sum overflows.
