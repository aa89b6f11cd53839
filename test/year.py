#!/usr/bin/env python3
"""Runs a year of a fleet through the built program, $PROGRAM, and checks its reports against
minutes that are painted one record at a time, without a contract and then with one. It writes its
files in the working folder.

usage: year.py [TRUCKS]    Each truck has about 50,000 records.
"""
import collections
import csv
import datetime
import fractions
import math
import os
import random
import re
import shutil
import subprocess
import sys
import time

TRUCKS = [f"T{n:03}" for n in range(int(sys.argv[1]) if len(sys.argv) > 1 else 10)]
MINUTES = 365 * 1440
NEW_YEAR = datetime.datetime(2026, 1, 1, 3)  # midnight in Santiago, in UTC
STAMPS = [f"{NEW_YEAR + datetime.timedelta(minutes=m):%Y-%m-%d %H:%M}Z" for m in range(MINUTES + 1)]

# The example's categories, from the worst rank to the best, each with the letter that paints it.
LETTERS = {"unrecorded": b"u", "hauling": b"h", "no_operator": b"n", "service": b"s",
           "engine": b"e", "parts": b"p", "crane": b"c", "blasting": b"b"}
BLASTS = [("blasting", day + 780, day + 810) for day in range(0, MINUTES, 1440)]

# Where each month begins. The clocks are an hour further behind UTC from April to September.
MONTHS = [(datetime.date(2026, month, 1) - NEW_YEAR.date()).days * 1440 + 60 * (5 <= month <= 9)
          for month in range(1, 13)] + [MINUTES]


def make_records(rng):
    dispatch, workshop, now = [], [], 0
    while now < MINUTES:
        end = min(now + rng.randint(1, 20), MINUTES)
        if rng.random() < 0.99:
            dispatch.append((rng.choice(["hauling"] * 5 + ["no_operator"]), now, end))
        now = end
    for _ in range(150):
        start, length = rng.randrange(MINUTES - 2000), rng.randint(30, 2000)
        workshop.append((rng.choice(["engine", "engine", "service"]), start, start + length))
        workshop.append((rng.choice(["crane", "parts"]), start + length // 3, start + length // 2))

    # Some work orders are closed, and reopened after a gap that may have work or a crane wait in it.
    gaps = [(start + 10, start + 10 + rng.randint(1, 90))
            for name, start, _ in workshop if name != "service"]
    dispatch, workshop = leave_out(gaps, dispatch), leave_out(gaps, workshop)
    for start, _ in rng.sample(gaps, len(gaps) // 2):
        dispatch.append((rng.choice(["hauling", "crane"]), start, start + rng.randint(0, 30)))
    return dispatch, workshop


def leave_out(gaps, records):
    kept = bytearray(b"k" * MINUTES)
    for start, end in gaps:
        kept[start:end] = b"-" * (end - start)
    runs = re.compile(b"k+")
    return [(name, *run.span())
            for name, start, end in records for run in runs.finditer(kept, start, end)]


def paint(records):
    minutes = bytearray(b"u" * MINUTES)
    for category, letter in LETTERS.items():
        for name, start, end in records:
            if name == category:
                minutes[start:end] = letter * (end - start)
    return minutes


def short_gaps(minutes, repairs):
    """Returns the gaps in a breakdown that end with a repair or a wait for parts, by their ends."""
    gaps = {}
    for gap in re.finditer(b"(?<!u)u{1,60}(?=[ep])", minutes):
        broke = repairs.rfind(b"e", 0, gap.start())
        if broke >= 0 and minutes.count(b"h", broke, gap.start()) < 15:
            gaps[gap.end()] = gap.start()
    return gaps


def wait_gaps(dispatch, workshop):
    """Returns a record to cover each gap that a crane wait is carried over."""
    marks = bytearray(b"-" * MINUTES)
    stops = [record for record in dispatch if record[0] == "hauling"] + workshop
    for mark, records in (b"x", stops), (b"c", [r for r in dispatch + workshop if r[0] == "crane"]):
        for _, start, end in records:
            marks[start:end] = mark * (end - start)
    gaps = [("crane", *gap.span()) for gap in re.finditer(b"(?<=c)-{1,60}(?=c)", marks)]
    assert gaps
    return gaps


def paint_with_handovers(records):
    minutes = paint(records)
    repairs = paint([record for record in records if record[0] == "engine"])
    without_waits = paint([record for record in records if record[0] not in ("crane", "blasting")])
    gaps = short_gaps(minutes, repairs)
    handovers = gaps.keys() & short_gaps(without_waits, repairs).keys()
    assert handovers
    for end in handovers:
        minutes[gaps[end]:end] = minutes[end:end + 1] * (end - gaps[end])
    return minutes


def expected_totals(dispatch, workshop):
    records = dispatch + workshop
    minutes = paint_with_handovers(records + wait_gaps(dispatch, workshop) + BLASTS)
    totals = {name: minutes.count(letter) for name, letter in LETTERS.items()}
    totals["painted"] = bytes(minutes)
    totals["contractor"] = totals["service"] + totals["engine"] + totals["parts"]
    minutes = paint(records + BLASTS)  # Failures go by the written records.
    for name, start, end in records:
        if name == "engine":
            minutes[start:end] = b"e" * (end - start)
    repairs_and_work = re.sub(b"[^eh]+", b"", minutes)
    totals["failures"] = len(re.findall(b"e+(?:h{1,14}e+)*", repairs_and_work))
    return totals


def write_site():
    rng, expected = random.Random(1), {}
    os.makedirs("site", exist_ok=True)
    shutil.copy(os.path.join(os.path.dirname(__file__), "../example/categories.csv"), "site")
    with open("site/trucks.csv", "w") as trucks, open("site/shifts.csv", "w") as shifts:
        trucks.write("truck\n" + "\n".join(TRUCKS))
        shifts.write("shift,start,end\n")
        shifts.writelines(f"s{m},{STAMPS[m]},{STAMPS[m + 720]}\n" for m in range(0, MINUTES, 720))

    def add(file, truck, records):
        file.writelines(f"{truck},{STAMPS[a]},{STAMPS[b]},{name}\n" for name, a, b in records)

    with open("site/dispatch.csv", "w") as dispatch, open("site/workshop.csv", "w") as workshop, \
            open("site/blasts.csv", "w") as blasts:
        for file in dispatch, workshop, blasts:
            file.write("truck,start,end,category\n")
        add(blasts, "", BLASTS)
        for truck in TRUCKS:
            dispatched, repaired = make_records(rng)
            add(dispatch, truck, dispatched)
            add(workshop, truck, repaired)
            expected[truck] = expected_totals(dispatched, repaired)
    return expected


def write_contract():
    """Gives each truck about two rows a day, with some gaps. The numbers are in hundredths."""
    rng, terms = random.Random(2), {}
    with open("site/contract.csv", "w") as contract:
        contract.write("truck,start,end,target,service_hours\n")
        for truck in TRUCKS:
            cuts = sorted(rng.sample(range(MINUTES), 800))
            terms[truck] = [(start, end, rng.randint(7000, 10000), rng.randint(0, 12000))
                            for start, end in zip(cuts, cuts[1:]) if rng.random() < 0.9]
            contract.writelines(f"{truck},{STAMPS[a]},{STAMPS[b]},{target / 100},{hours / 100}\n"
                                for a, b, target, hours in terms[truck])
    return terms


def expected_month(painted, terms, first, last):
    """Returns the columns from elapsed to charged, and the exact downtime that's permitted."""
    minutes, allowance, permitted = b"", 0, 0
    for start, end, target, hours in terms:
        part = painted[max(start, first):min(end, last)]
        minutes += part
        allowance += fractions.Fraction(hours * 60 * len(part), 100 * (last - first))
        permitted += fractions.Fraction((10000 - target) * len(part), 10000)
    service, allowance = minutes.count(b"s"), math.floor(allowance)
    contractor = service + minutes.count(b"e") + minutes.count(b"p")
    excused = min(service, allowance)
    return len(minutes), contractor, service, allowance, excused, contractor - excused, permitted


def report(*arguments):
    began = time.monotonic()
    with open("out.csv", "w") as out:
        subprocess.run([os.environ["PROGRAM"], *arguments, "site", "--csv"], stdout=out, check=True)
    print(*arguments, f"took {time.monotonic() - began:.1f} s")
    with open("out.csv") as out:
        yield from csv.DictReader(out)


def check(found, keys):
    for truck in TRUCKS:
        for key in keys:
            assert found[truck, key] == expected[truck][key], (truck, key, found[truck, key])


expected = write_site()

for grouping in "shift", "month", "all":
    found = collections.Counter()
    for row in report("summary", "--by", grouping):
        for key in "elapsed", "contractor", "failures":
            found[row["truck"], key] += int(row[key])
    check(found, ["contractor", "failures"])
    assert found["all trucks", "elapsed"] == len(TRUCKS) * MINUTES

for command, grouping in ("categories", "shift"), ("explain", "month"):
    found = collections.Counter()
    for row in report(command, "--by", grouping):
        found[row["truck"], row["category"]] += int(row["time"])
    check(found, LETTERS)

terms = write_contract()
statement = report("statement")
elapsed = collections.Counter()
for first, last in zip(MONTHS, MONTHS[1:]):
    months = {truck: expected_month(expected[truck]["painted"], terms[truck], first, last)
              for truck in TRUCKS}
    months["all trucks"] = [sum(column) for column in zip(*months.values())]
    for truck, (*columns, permitted) in months.items():
        row = next(statement)
        keys = "elapsed", "contractor", "service", "allowance", "excused", "charged", "margin"
        assert row["truck"] == truck, row
        assert [int(row[key]) for key in keys] == [*columns, math.floor(permitted) - columns[-1]], row
        elapsed[truck] += columns[0]
assert next(statement, None) is None

for command, grouping, key in ("summary", "shift", "elapsed"), ("explain", "month", "time"):
    found = collections.Counter()
    for row in report(command, "--by", grouping):
        found[row["truck"]] += int(row[key])
    assert all(found[truck] == elapsed[truck] for truck in TRUCKS), (command, found)
