#!/usr/bin/env python3
"""Runs the built program on a made-up trial whose loggers go round the stoves, and on the same trial
with each stove's log cut and pasted by hand. The two have to give the same tables."""
import csv
import os
import pathlib
import random
import sys
import time

sys.dont_write_bytecode = True
import program
from program import make_trial

HOUSEHOLDS, WEEKS = sys.argv[1:] or ("12", "12")
READINGS_PER_DAY = 288
TABLES = ["stoves", "households", "weeks", "household-weeks", "meals", "episodes", "days"]


def read_rows(path):
    with open(path) as file:
        return list(csv.reader(file))[1:]


def write_rows(path, header, rows):
    pathlib.Path(path).write_text("".join(",".join(row) + "\n" for row in [[header], *rows]))


def tables(folder):
    began = time.monotonic()
    found = [program.printed(folder, name) for name in TABLES]
    print(f"{folder}: {(time.monotonic() - began) / len(TABLES):.2f} s a run")
    return found


make_trial.main("pasted", HOUSEHOLDS, WEEKS)
os.mkdir("swapped")
os.link("pasted/outdoor.csv", "swapped/outdoor.csv")
stoves = read_rows("pasted/stoves.csv")
times = [row[0] for row in read_rows("pasted/" + stoves[0][3])]
rng = random.Random(1)

# Off a stove, a logger reads anything at all.
junk = ["NA", "-127", "21", "21", "21", "85", "300"]
loggers = [rng.choices(junk, k=len(times)) for _ in stoves]

# Every logger moves on to the next stove at each visit, and takes up to an hour to get there.
visits = [0, *range(700, len(times) - READINGS_PER_DAY, 3 * READINGS_PER_DAY + 37), len(times) - 1]
rows, listed = [], []
for number, (home, stove, kind, log) in enumerate(stoves):
    first = times[7 * READINGS_PER_DAY][:10] if kind == "new" else ""
    last = times[-20 * READINGS_PER_DAY][:10] if number % 3 == 0 else ""
    earliest = 7 * READINGS_PER_DAY if first else 0
    latest = len(times) - 1 - 19 * READINGS_PER_DAY if last else len(times)
    listed.append([home, stove, kind, log, first, last])
    real, pasted = dict(read_rows("pasted/" + log)), []
    for visit, (start, removed) in enumerate(zip(visits, visits[1:])):
        logger, placed = (number + visit) % len(stoves), start + rng.randrange(13)
        rows.append([home, stove, f"{logger}.csv", times[placed], times[removed]])
        for at in range(max(placed + 2, earliest), min(removed, latest) + 1):
            loggers[logger][at] = real.get(times[at], "NA")
            pasted.append([times[at], loggers[logger][at]])
    write_rows("pasted/" + log, "time,celsius", pasted)

for logger, cells in enumerate(loggers):
    write_rows(f"swapped/{logger}.csv", "time,celsius", zip(times, cells))
rng.shuffle(rows)
header = "household,stove,kind,log,first,last"
write_rows("pasted/stoves.csv", header, listed)
write_rows("swapped/stoves.csv", header, [row[:3] + [""] + row[4:] for row in listed])
write_rows("swapped/placements.csv", "household,stove,log,placed,removed", rows)

by_hand = tables("pasted")
assert all(b",%s," % status in by_hand[-1] for status in (b"used", b"unused", b"partial", b"absent"))
for name, expected, found in zip(TABLES, by_hand, tables("swapped")):
    assert found == expected, name
