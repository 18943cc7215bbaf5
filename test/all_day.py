#!/usr/bin/env python3
"""Runs the built program on stoves that burn through the warm hours of every day. Their
fires mustn't be learned as weather, so it has to find each one, from its lighting to its end."""
import itertools
import pathlib
import random
import sys

sys.dont_write_bytecode = True
import program
from program import make_trial

HOURS = [(6, 21), (7, 18), (8, 20), (10, 15)]

# Degrees above the air, and the stove's time constant. A weaker fire on the heaviest stove can warm
# it too slowly to be a lighting, and under 50 °C a daily fire can't be told from the sun.
STOVES = [(60, 30), (60, 80), (75, 30), (75, 80), (75, 130), (90, 130), (150, 130)]

# These warm at just the pace to pass for a steep line, above all in the sun or in a short log.
MUD_STOVES = [(70, 90), (70, 110), (80, 110), (90, 110), (110, 110)]


def stove_temperatures(air, sun, fires, power, time_constant, exposure):
    burning = {minute for start, end in fires for minute in range(start, end)}
    temperatures, body = [], air[0]
    for minute, outdoors in enumerate(air):
        temperatures.append(body)
        body += (outdoors + exposure * sun[minute] + power * (minute in burning) - body) / time_constant
    return temperatures


def wrong_stoves(seed, day_count, stoves, exposures):
    rng, folder = random.Random(seed), pathlib.Path(f"trial-{seed}")
    air, sun = make_trial.weather(rng, day_count)
    times = [program.time_of(minute) for minute in range(len(air))]
    folder.mkdir()
    make_trial.write_log(folder / "outdoor.csv", rng, times, air, 30)

    real = {}
    mixes = itertools.product(HOURS, stoves, exposures, [5, 10])
    for (first, last), (power, time_constant), exposure, interval in mixes:
        name = f"{seed}-hours-{first}-{last}-power-{power}-stove-{time_constant}-sun-{exposure}-every-{interval}"
        days = [day * make_trial.DAY + rng.randrange(30) for day in range(day_count)]
        real[name] = [(day + first * 60, day + last * 60) for day in days]
        temperatures = stove_temperatures(air, sun, real[name], power, time_constant, exposure)
        make_trial.write_log(folder / f"{name}.csv", rng, times, temperatures, interval)

    program.list_jikos(folder, real)
    found = program.fires(program.table(folder, "episodes"))
    return [name for name, fires in real.items() if not program.are_close(found[name], fires, 20)]


wrong = [name for seed in [1, 2, 3] for name in wrong_stoves(seed, 7, STOVES, [0])]
for seed in range(4, 16):
    wrong += wrong_stoves(seed, 2 + seed % 2, MUD_STOVES, [0, 10, 20])
assert not wrong, f"{len(wrong)} stoves are wrong: {wrong}"
