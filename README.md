# Haul Truck Hours Accounted

Sorts every minute of a mine fleet's time into working, waiting and broken, and decides which downtime counts against the maintenance contractor. It's a library, with a small command that drives it. [NOTES.md](NOTES.md) has the open questions, and the rules that aren't given here.

## The command

    stet build
    tmp/main summary example --by shift       # availability, use and time between failures
    tmp/main categories example --truck T01   # the time in each category of the tree
    tmp/main explain example                  # each stretch of time, and the record that decided it

Each takes `--by shift`, `month` (the default) or `all`, `--truck NAME`, `--csv` and `--zone NAME` (America/Santiago by default). Times are hours:minutes, or minutes in CSV. It exits with 1 for a mistake in the records, 2 for a wrong option or a file that can't be read, and 3 if output was lost.

| In the summary | Meaning |
|-|-|
| `working`, `waiting`, `broken` | These add up to `elapsed`. `unrecorded` is a part of `waiting` |
| `contractor` | Downtime that counts against the contractor |
| `held_up` | Downtime spent waiting for the mine's crane, access or blasting |
| `damage` | Downtime for damage that the mine did |
| `contract_%` | (elapsed − contractor) ÷ elapsed |
| `physical_%` | available ÷ elapsed, where available is elapsed less all three kinds of downtime |
| `use_%` | working ÷ available |
| `mtbf_h` | working hours ÷ failures |

A year of 100 trucks, with five million records, takes about 4 seconds and 1 GB to summarize. To `explain` all of it with `--by all` takes about 4.5 GB.

## The files
The folder has six CSV files in UTF-8, with commas or semicolons. See [example/](example). Rows may come in any order, and other columns are ignored.

| File | Columns | |
|-|-|-|
| categories.csv | category, parent, rank, role | Only a leaf has a rank and a role. Where records overlap, the lowest rank wins |
| trucks.csv | truck | |
| shifts.csv | shift, start, end | The report runs from the first shift to the last |
| dispatch.csv, workshop.csv | truck, start, end, category | An end may be `open` |
| blasts.csv | truck, start, end, category | A blank truck means all of them |

Write times as `2026-03-31 20:00`. Any seconds are rounded to the nearest minute. In the hour that happens twice when the clocks go back, add the offset, as in `2026-04-04 23:30-04:00`. Include each truck's records back to its last 15 minutes of work before the first shift, or a breakdown that was already under way will count as a new failure.

| Role | For | Time is | Downtime is |
|-|-|-|-|
| `working` | hauling | working | |
| `standby` | a queue, no operator | waiting | |
| `unrecorded` | minutes that no record covers. Exactly one leaf has this role | waiting | |
| `mine_stop` | blasting | waiting | the mine's, if the truck was down anyway |
| `mine_wait` | the mine's crane or access | waiting | the mine's |
| `contractor_wait` | parts or a mechanic | waiting | the contractor's |
| `repair` | a breakdown, which counts as a failure | broken | the contractor's |
| `service` | planned maintenance | broken | the contractor's |
| `damage` | an accident or misuse | broken | the mine's |

A `mine_stop` or a `mine_wait` takes a minute from any of the contractor's categories, even one with a better rank.

A breakdown is over only once the truck has had 15 minutes that count as working since its last minute of breakdown. They needn't be in a row, and may come before the first shift. So a repair that's closed at 19:59 and reopened at 20:00 is one failure, but two real faults with less than 15 minutes' work between them also count as one.

## Slips that stop the report
These are mistakes in the records, so no report is given, even for another truck. If there are several, the message gives one.

- **An open record that work contradicts.** A record of any category can't be `open` if the same truck has a `working` record that starts after it starts, and before the report ends. That goes by rounded times, whatever the ranks, and ignores a record with no minutes. Write the open record's end. Only the word `open` makes a record open: a written end is believed, so a crane wait that ends in the wrong year moves the figures with no message.
- **A long silence.** A listed truck can't be without a dispatch or workshop record for more than 72 real hours in a row within the report, or for the whole report. Time between shifts is included, and blasts don't break a silence. A record of any category does, so own up to a shutdown or lost data with one that's `unrecorded`. That time, and any shorter silence, is elapsed and available.
- **Ditto marks.** In any of the files, a `"` that stands alone, with a separator or a line's edge on each side, can't open a cell that another such quote closes on a later line. The rows in between would be lost. Other quoted cells may run over several lines. Only a pair of lone quotes is refused: a ditto mark that has a space after it, or that's closed by an inch mark as in `hose 2"`, is an ordinary quoted cell, and the rows up to its closing quote are lost with no message.

## The library
Add it to another Stet project with `stet add THIS_FOLDER mine/haul_hours`. [haul_hours.stet](haul_hours.stet) lists what you can use, none of which touches files.

```stet
import mine/haul_hours { Account, Definition, Record, Span, Tree, Truck }

test "half an hour of a two-hour repair was spent waiting for the crane" {
  tree = Tree([
    Definition { code: "crane", rank: 1, role: :mine_wait },
    Definition { code: "engine", rank: 2, role: :repair },
    Definition { code: "gaps", rank: 3, role: :unrecorded },
  ])
  crane = tree.leaf("crane") else panic("it's defined above")
  engine = tree.leaf("engine") else panic("it's defined above")
  records = [
    Record { span: Span { start: 60, end: 180 }, category: engine },
    Record { span: Span { start: 90, end: 120 }, category: crane },
  ]

  account = Account(tree, [Truck("T01", records, tree)], Span { start: 0, end: 720 })
  expect account.contractor_downtime == 90 and account.mine_waiting == 30
  expect account.contract_availability() == 87.50
}
```

`Site` reads the text of the six files into a tree, a calendar and trucks, and `write_report` lays out the reports.

## What's proved, and what's tested
The proofs begin at a tree's definitions and each truck's list of records, in whole minutes, and end at an `Account` and its figures. They hold for any tree that's accepted, any records of it and any span of time. [src/rules.stet](src/rules.stet) says what each minute counts as and what a slip is, and [src/guarantees.stet](src/guarantees.stet) has the promises that follow.

Proved:
- **The time adds up.** The top categories add up exactly to the elapsed minutes, and so do working, waiting and broken. Each parent equals its children.
- **Each minute is in the right place.** It takes the best-ranked record's category, unless that's the contractor's and a `mine_wait` or `mine_stop` covers the minute too. Then the best-ranked of those takes it. A minute with no record is unrecorded. Each leaf's time, working, waiting, broken and the three kinds of downtime are exact counts of the trucks' minutes.
- **Waiting for the mine never counts against the contractor.** He's charged for a minute exactly if its best-ranked record is a repair, a service or his own wait, and no wait for the mine covers it. If one does, that minute is waiting and `held_up`, and never repair time. Adding waits for the mine, at any time and of any rank, never lowers `contract_%` or adds a failure.
- **A breakdown is one failure.** A minute is a breakdown if its best-ranked record, leaving out blasts and both parties' waits, is a repair. `failures` counts those that are a truck's first, or that come after at least 15 minutes of work since the one before. So a truck can't fail twice without 15 minutes' work between, and one that works that long with no breakdown, and then has one, has failed.
- **The four figures** follow the formulas above, rounded half up. Each is absent only if it would divide by zero.
- **The periods add up.** The shifts with the gaps between them divide up the time from the first shift to the last, and so do the months. Their minutes and failures add up to the whole report's, so a breakdown that crosses them is counted once.
- **The tree is as it was defined.** Each category has its own rank, role and parent, none is left out, and no two leaves share a rank.
- **A slip stops the report.** No truck of a `Site` that was read from the files has an open record that later work contradicts, or a silence that's too long. The two searches for them find one only if it's there.

The proofs don't say that a valid tree, list of shifts or set of files is accepted, or that a call doesn't panic. Nor can they say that the rules are your contract's.

Only tested:
- Reading the six files, refusing ditto marks, seeing which records are open, rounding their times to minutes, giving each truck all of its records, `--truck`, and printing the reports. Every report in CSV is compared with a minute-by-minute model on generated mines, and test/year.py checks a year of a fleet against a separate count.
- That a slip's message names the right records or the whole silence, and that the command then prints no report.
- Which record `explain` cites, when several of the winning category cover a minute.
- By examples: that a doubtful row or a missing file stops the report, that a breakdown from before the first shift isn't a new failure, clock changes, where a month begins, the text layout, the exit codes, and that another project can use the library.

Checked on every call, with a panic if it's false: that a truck's records and the categories being added up belong to the tree, that the report has some minutes, and that no sum overflows.
