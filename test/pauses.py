#!/usr/bin/env python3
"""Runs the built program on a made-up trial at several pauses, and works out its meals again from the
episodes and days that it finds with none."""
import collections
import csv
import datetime
import pathlib
import sys

sys.dont_write_bytecode = True
import program
from program import make_trial

HOUSEHOLDS, WEEKS = sys.argv[1:] or ("6", "8")
MINUTE = datetime.timedelta(minutes=1)
KINDS = {"jiko": "new", "three-stone": "old"}
COUNTS = ["new only", "old only", "both"]
TALLIES = ["households", "weeks", "household-weeks"]


def without_counts(rows):
    return [{key: cell for key, cell in row.items() if key not in COUNTS} for row in rows]


def plain_meals(episodes, pause):
    meals = []
    for lit, ended, stove in sorted(episodes, key=lambda episode: episode[0]):
        if not meals or lit - max(each[1] for each in meals[-1]) >= pause * MINUTE:
            meals.append([])
        meals[-1].append((lit, ended, stove))
    return meals


def plain_row(home, meal, unknown):
    cooking = {lit + n * MINUTE for lit, ended, _ in meal for n in range((ended - lit) // MINUTE)}
    stoves = list(dict.fromkeys(stove for _, _, stove in meal))
    days = {str(minute.date()) for minute in cooking}
    if len(stoves) == 2:
        label = "both"
    elif any((home, other, day) in unknown for other in KINDS.keys() - stoves for day in days):
        label = "unsure"
    else:
        label = f"{KINDS[stoves[0]]} only"
    times = [f"{minute:%Y-%m-%d %H:%M}" for minute in (min(cooking), max(cooking) + MINUTE)]
    return [home, *times, str(len(cooking)), label, " + ".join(stoves)]


make_trial.main("trial", HOUSEHOLDS, WEEKS)

# The made-up meals are hours apart, so move the old stoves' fires an hour or two into the gaps.
for number, log in enumerate(sorted(pathlib.Path("trial/logs").glob("*-three-stone.csv"))):
    header, *lines = log.read_text().splitlines()
    late = [f"{line[:16]}+0{1 + number % 2}:00{line[16:]}" for line in lines]
    log.write_text("\n".join([header, *late]) + "\n")

usual = {name: program.table("trial", name) for name in ["stoves", "episodes", "days", *TALLIES]}
unknown = {
    (row["household"], row["stove"], row["date"])
    for row in usual["days"] if row["status"] in ("partial", "no data")
}
episodes = collections.defaultdict(list)
for row in usual["episodes"]:
    lit, ended = (datetime.datetime.fromisoformat(row[key]) for key in ("lit", "ended"))
    episodes[row["household"]].append((lit, ended, row["stove"]))

meal_counts, cooking_times = [], set()
for pause in (0, 1, 30, 31, 120):
    found = {name: program.table("trial", name, "--pause", str(pause)) for name in ["meals", *usual]}
    for name, rows in usual.items():
        assert without_counts(found[name]) == without_counts(rows), (pause, name)

    meals = [plain_row(home, meal, unknown) for home, own in episodes.items() for meal in plain_meals(own, pause)]
    assert [list(row.values()) for row in found["meals"]] == meals, pause

    counted = [row[4] for row in meals if all((row[0], stove, row[1][:10]) not in unknown for stove in KINDS)]
    for name in TALLIES:
        for label in COUNTS:
            assert sum(int(row[label] or 0) for row in found[name]) == counted.count(label), (pause, name)

    meal_counts.append(len(meals))
    cooking_times.add(sum(int(row["minutes"]) for row in found["meals"]))

print(f"meals at each pause: {meal_counts}")
assert all(more > fewer for more, fewer in zip(meal_counts, meal_counts[1:]))
assert len(cooking_times) == 1
