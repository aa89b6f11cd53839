# Haul Truck Hours Accounted

Sorts every minute of a mine fleet's time into working, waiting and broken, and decides which downtime counts against the maintenance contractor. It's a library, with a small command that drives it. [NOTES.md](NOTES.md) begins with the choices that you should check against your contract.

## The command

    stet build
    tmp/main summary example --by shift       # availability, use and time between failures
    tmp/main categories example --truck T01   # the time in each category of the tree
    tmp/main explain example                  # each stretch of time, and the record that decided it

Each takes `--by shift`, `month` (the default) or `all`, `--truck NAME`, `--csv` and `--zone NAME` (America/Santiago by default). Times are hours:minutes, or minutes in CSV. It exits with 1 for a mistake in the records, 2 for a wrong option or a file that can't be read, and 3 if output was lost.

| In the summary | Meaning |
|-|-|
| `working`, `waiting`, `broken` | These add up to `elapsed`. `unrecorded` is a part of `waiting` |
| `contractor` | Downtime that counts against the contractor |
| `held_up` | Downtime spent waiting for the mine's crane, access or blasting |
| `damage` | Downtime for damage that the mine did |
| `contract_%` | (elapsed − contractor) ÷ elapsed |
| `physical_%` | available ÷ elapsed, where available is elapsed less all three kinds of downtime |
| `use_%` | working ÷ available |
| `mtbf_h` | working hours ÷ failures |

A year of 100 trucks, with five million records, takes about 4 seconds and 1 GB to summarize.

## The files
The folder has six CSV files in UTF-8, with commas or semicolons. See [example/](example). Rows may come in any order, and other columns are ignored.

| File | Columns | |
|-|-|-|
| categories.csv | category, parent, rank, role | Only a leaf has a rank and a role. Where records overlap, the lowest rank wins |
| trucks.csv | truck | |
| shifts.csv | shift, start, end | The report runs from the first shift to the last |
| dispatch.csv, workshop.csv | truck, start, end, category | An end may be `open` |
| blasts.csv | truck, start, end, category | A blank truck means all of them |

Write times as `2026-03-31 20:00`. In the hour that happens twice when the clocks go back, add the offset, as in `2026-04-04 23:30-04:00`. Include each truck's records since it last worked before the first shift, or a breakdown that was already under way will count as a new failure.

| Role | For | Time is | Downtime is |
|-|-|-|-|
| `working` | hauling | working | |
| `standby` | a queue, no operator | waiting | |
| `unrecorded` | minutes that no record covers. Exactly one leaf has this role | waiting | |
| `mine_stop` | blasting | waiting | the mine's, if the truck was down anyway |
| `mine_wait` | the mine's crane or access | waiting | the mine's |
| `contractor_wait` | parts or a mechanic | waiting | the contractor's |
| `repair` | a breakdown, which counts as a failure | broken | the contractor's |
| `service` | planned maintenance | broken | the contractor's |
| `damage` | an accident or misuse | broken | the mine's |

A `mine_stop` or a `mine_wait` takes a minute from any of the contractor's categories, even one with a better rank.

## The library
Only src/main.stet touches files. From a module in src/:

```stet
import ./accounts { Account, Truck }
import ./categories { Definition, Tree }
import ./spans { Span }
import ./verdicts { Record }

test "half an hour of a two-hour repair was spent waiting for the crane" {
  tree = Tree([
    Definition { code: "crane", rank: 1, role: :mine_wait },
    Definition { code: "engine", rank: 2, role: :repair },
    Definition { code: "gaps", rank: 3, role: :unrecorded },
  ])
  crane = tree.leaf("crane") else panic("it's defined above")
  engine = tree.leaf("engine") else panic("it's defined above")
  records = [
    Record { span: Span { start: 60, end: 180 }, category: engine },
    Record { span: Span { start: 90, end: 120 }, category: crane },
  ]

  account = Account(tree, [Truck("T01", records, tree)], Span { start: 0, end: 720 })
  expect account.contractor_downtime == 90 and account.mine_waiting == 30
  expect account.contract_availability() == 87.50
}
```

`sites.Site` reads the text of the six files into a tree, a calendar and trucks, and `reports.write` lays out the reports.

## What's proved, and what's tested
Proved, for any records, any tree that's accepted and any span of time:
- Each minute of a truck has exactly one category. The top categories add up exactly to the elapsed minutes, and so do working, waiting and broken.
- Each parent category equals its children.
- A minute that a `mine_wait` or `mine_stop` record covers is never charged to the contractor. Any other recorded minute takes the best-ranked record's category, and is charged exactly if that's a repair, a service or his own wait. An unrecorded minute isn't charged. His downtime is the sum of the charged minutes.
- Minutes of breakdown with no work between them are one failure. Cutting a span in two never counts a failure twice, or loses one. Which minutes are a breakdown, and adding up the trucks' failures, are only tested.
- The shifts, with any gaps between them, divide up the report's time with nothing left out or counted twice, and so do the months. Where a month begins is only tested.

Tested against a minute-by-minute model, on generated records and ranks: each minute's category, which downtime is the contractor's and which the mine's, and the count of failures. Tested by examples: reading the files and the tree, clock changes, the percentages and hours between failures, and the printed reports. test/year.py checks a year of a fleet against a separate count.

Checked on every call: that the categories being added up belong to the tree, and that no sum overflows.
