#!/usr/bin/env python3
"""Runs the built program on stoves that the sun takes far over the margin, under broken cloud and
with hourly outdoor readings. It has to find the real fires and nothing else."""
import collections
import csv
import datetime
import os
import pathlib
import random
import subprocess
import sys

sys.dont_write_bytecode = True
sys.path.insert(0, str(pathlib.Path(__file__).resolve().parent.parent / "example"))
import make_trial

DAYS, MARGIN = 56, 25

rng = random.Random(1)
air, sun = make_trial.weather(rng, DAYS)
times = [f"{make_trial.START + datetime.timedelta(minutes=n):%Y-%m-%d %H:%M}" for n in range(len(air))]
minute_of = {time: minute for minute, time in enumerate(times)}
os.mkdir("trial")
make_trial.write_log("trial/outdoor.csv", rng, times, air, 60)

real = {}


def add_stove(name, fires, temperatures):
    assert max(stove - outdoors for stove, outdoors in zip(temperatures, air)) > MARGIN, name
    make_trial.write_log(f"trial/{name}.csv", rng, times, temperatures, 5)
    real[name] = fires


for gain in [3, 3.5, 4, 5, 6, 8, 10]:
    add_stove(f"idle-swing-{gain}", [], [14 + gain * (outdoors - 14) for outdoors in air])

for exposure in [30, 40]:
    for time_constant in [20, 45, 80]:
        for use, fires in [("idle", []), ("used", make_trial.plan_fires(rng, DAYS)[0])]:
            temperatures = make_trial.stove_temperatures(rng, fires, air, sun, time_constant, [exposure])
            add_stove(f"{use}-sun-{exposure}-{time_constant}", fires, temperatures)

rows = [f"{name},jiko,new,{name}.csv\n" for name in real]
pathlib.Path("trial/stoves.csv").write_text("household,stove,kind,log\n" + "".join(rows))
command = [os.environ["PROGRAM"], "trial", "--table", "episodes", "--csv"]
output = subprocess.run(command, check=True, capture_output=True, text=True).stdout
found = collections.defaultdict(list)
for row in csv.DictReader(output.splitlines()):
    found[row["household"]].append((minute_of[row["lit"]], minute_of[row["ended"]]))

for name, fires in real.items():
    assert len(found[name]) == len(fires), (name, len(found[name]), len(fires))
    for (lit, ended), (real_lit, real_ended) in zip(found[name], fires):
        assert abs(lit - real_lit) <= 10 and abs(ended - real_ended) <= 10, (name, times[real_lit])
