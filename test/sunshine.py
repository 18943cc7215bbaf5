#!/usr/bin/env python3
"""Runs the built program on stoves that the sun takes far over the margin, under broken cloud and
with hourly outdoor readings. It has to find the real fires and nothing else."""
import os
import random
import sys

sys.dont_write_bytecode = True
import program
from program import make_trial

DAYS, MARGIN = 56, 25

rng = random.Random(1)
air, sun = make_trial.weather(rng, DAYS)
times = [program.time_of(minute) for minute in range(len(air))]
os.mkdir("trial")
make_trial.write_log("trial/outdoor.csv", rng, times, air, 60)

real = {}


def add_stove(name, fires, temperatures):
    assert max(stove - outdoors for stove, outdoors in zip(temperatures, air)) > MARGIN, name
    make_trial.write_log(f"trial/{name}.csv", rng, times, temperatures, 5)
    real[name] = fires


for gain in [3, 3.5, 4, 5, 6, 8, 10]:
    add_stove(f"idle-swing-{gain}", [], [14 + gain * (outdoors - 14) for outdoors in air])

for exposure in [30, 40]:
    for time_constant in [20, 45, 80]:
        for use, fires in [("idle", []), ("used", make_trial.plan_fires(rng, DAYS)[0])]:
            temperatures = make_trial.stove_temperatures(rng, fires, air, sun, time_constant, [exposure])
            add_stove(f"{use}-sun-{exposure}-{time_constant}", fires, temperatures)

program.list_jikos("trial", real)
found = program.fires(program.table("trial", "episodes"))
for name, fires in real.items():
    assert program.are_close(found[name], fires, 10), (name, found[name], fires)
