#!/usr/bin/env python3
"""Runs the built program on a made-up trial, and compares what it finds with the real fires."""
import collections
import csv
import datetime
import os
import pathlib
import subprocess
import sys

MAKE_TRIAL = pathlib.Path(__file__).resolve().parent.parent / "example" / "make_trial.py"
HOUSEHOLDS, WEEKS = 24, 12


def table(name):
    command = [os.environ["PROGRAM"], "trial", "--table", name, "--csv"]
    output = subprocess.run(command, check=True, capture_output=True, text=True).stdout
    return list(csv.DictReader(output.splitlines()))


def minute(text):
    return (datetime.datetime.fromisoformat(text) - datetime.datetime.min).total_seconds() // 60


def fires_by_day(rows):
    fires = collections.defaultdict(list)
    for row in rows:
        day = row["household"], row["stove"], row["lit"][:10]
        fires[day].append((minute(row["lit"]), minute(row["ended"])))
    return fires


subprocess.run([sys.executable, MAKE_TRIAL, "trial", str(HOUSEHOLDS), str(WEEKS)], check=True)
real = fires_by_day(csv.DictReader(open("trial/truth.csv")))
found = fires_by_day(table("episodes"))
days = table("days")
assert len(days) == HOUSEHOLDS * 2 * WEEKS * 7

# A third of the households lose one logger for 16.8 days, which touch 18 dates.
complete = [row for row in days if row["status"] in ("used", "unused")]
assert len(days) - len(complete) == HOUSEHOLDS // 3 * 18

real_minutes = found_minutes = 0
for row in complete:
    day = row["household"], row["stove"], row["date"]
    assert (row["status"] == "unused") == (not real[day]), row
    assert len(found[day]) == len(real[day]), (day, found[day], real[day])
    for (lit, ended), (real_lit, real_ended) in zip(found[day], real[day]):
        assert abs(lit - real_lit) <= 10 and abs(ended - real_ended) <= 10, (day, found[day], real[day])
        real_minutes += real_ended - real_lit
        found_minutes += ended - lit

print(f"found {found_minutes:.0f} minutes of cooking, and there were {real_minutes:.0f}")
assert abs(found_minutes - real_minutes) <= 0.05 * real_minutes
