#!/usr/bin/env python3
"""Runs the built program on a made-up trial, and compares what it finds with the real fires."""
import csv
import sys

sys.dont_write_bytecode = True
import program
from program import make_trial

HOUSEHOLDS, WEEKS = 24, 12


def day_of(episode):
    return episode["household"], episode["stove"], episode["lit"][:10]


make_trial.main("trial", HOUSEHOLDS, WEEKS)
real = program.fires(csv.DictReader(open("trial/truth.csv")), day_of)
found = program.fires(program.table("trial", "episodes"), day_of)
days = program.table("trial", "days")
assert len(days) == HOUSEHOLDS * 2 * WEEKS * 7

# A third of the households lose one logger for 16.8 days, which touch 18 dates.
complete = [row for row in days if row["status"] in ("used", "unused")]
assert len(days) - len(complete) == HOUSEHOLDS // 3 * 18

real_minutes = found_minutes = 0
for row in complete:
    day = row["household"], row["stove"], row["date"]
    assert (row["status"] == "unused") == (not real[day]), row
    assert program.are_close(found[day], real[day], 10), (day, found[day], real[day])
    real_minutes += sum(ended - lit for lit, ended in real[day])
    found_minutes += sum(ended - lit for lit, ended in found[day])

print(f"found {found_minutes} minutes of cooking, and there were {real_minutes}")
assert abs(found_minutes - real_minutes) <= 0.05 * real_minutes
