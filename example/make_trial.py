"""Writes a made-up trial: python3 example/make_trial.py FOLDER [HOUSEHOLDS] [WEEKS]

Households take up the new stove over the weeks. Fires are fed in bursts and leave embers, clouds
come and go, some stoves stand in the sun, and some loggers die. truth.csv lists every real fire.
"""
import datetime
import math
import pathlib
import random
import sys

START = datetime.datetime(2026, 3, 2)
DAY = 1440
NAMES = ["Akinyi", "Baraka", "Chebet", "Wanjiru"]
MEAL_TIMES = [(6 * 60, 25, 50), (12 * 60, 40, 80), (18 * 60, 60, 130)]  # start, shortest, longest


def weather(rng, days):
    """Returns the air's temperature and the sun's strength, for each minute."""
    air, sun = [], []
    temperature, clearness, sky = 15.0, 1.0, 1.0
    for minute in range(days * DAY + 1):
        if minute % 60 == 0:
            sky = rng.choice([0.2, 0.7, 1.0, 1.0])
        clearness += (sky - clearness) / 15
        strength = clearness * max(math.sin((minute % DAY - 390) * math.pi / 720), 0)
        temperature += (14 + 22 * strength - temperature) / 140
        air.append(temperature)
        sun.append(strength)
    return air, sun


def plan_fires(rng, days):
    """Returns the (start, end) of each fire on the new stove, and of each on the old."""
    new, old = [], []
    for day in range(days):
        liking = 0.3 + 0.55 * day / days
        for earliest, shortest, longest in MEAL_TIMES:
            if rng.random() < 0.15:
                continue
            start = day * DAY + earliest + rng.randrange(60)
            end = start + rng.randint(shortest, longest)
            first, second = (new, old) if rng.random() < liking else (old, new)
            first.append((start, end))
            if end - start > 70 and rng.random() < 0.4:
                second.append((start + 20, start + 20 + rng.randint(30, 70)))
    return new, old


def stove_temperatures(rng, fires, air, sun, time_constant, exposures=(3, 8, 22)):
    power = [0.0] * len(air)
    for start, end in fires:
        strength, fed = rng.uniform(110, 190), start
        for minute in range(start, end):
            if minute - fed > rng.randint(20, 60):
                fed = minute
            power[minute] = strength * (1 - (minute - fed) / 90)
        for after in range(60):
            power[end + after] += 0.2 * strength * math.exp(-after / 12)

    exposure = rng.choice(exposures)
    temperatures, body, logger = [], air[0], air[0]
    for minute, outdoors in enumerate(air):
        temperatures.append(logger)
        body += (outdoors + 2 + exposure * sun[minute] + power[minute] - body) / time_constant
        logger += (body - logger) / 2
    return temperatures


def write_log(path, rng, times, temperatures, interval, dead=range(0)):
    with open(path, "w") as log:
        log.write("time,celsius\n")
        for minute in range(0, len(temperatures), interval):
            if minute not in dead:
                reading = round((temperatures[minute] + rng.gauss(0, 0.15)) * 2) / 2
                log.write(f"{times[minute]},{reading}\n")


def main(folder, households="3", weeks="4"):
    folder, days, rng = pathlib.Path(folder), 7 * int(weeks), random.Random(1)
    (folder / "logs").mkdir(parents=True)
    air, sun = weather(rng, days)
    times = [f"{START + datetime.timedelta(minutes=n):%Y-%m-%d %H:%M}" for n in range(len(air))]
    write_log(folder / "outdoor.csv", rng, times, air, 30)

    stoves, truth = ["household,stove,kind,log"], ["household,stove,lit,ended"]
    for number in range(int(households)):
        home = NAMES[number] if number < len(NAMES) else f"H{number + 1}"
        new, old = plan_fires(rng, days)
        for stove, kind, fires, time_constant in [
            ("jiko", "new", new, rng.uniform(20, 45)),
            ("three-stone", "old", old, rng.uniform(40, 80)),
        ]:
            log = f"logs/{home.lower()}-{stove}.csv"
            dies = number % 3 == 1 and kind == "old"
            dead = range(days * DAY * 2 // 5, days * DAY * 3 // 5) if dies else range(0)
            temperatures = stove_temperatures(rng, fires, air, sun, time_constant)
            write_log(folder / log, rng, times, temperatures, 5, dead)
            stoves.append(f"{home},{stove},{kind},{log}")
            truth += [f"{home},{stove},{times[start]},{times[end]}" for start, end in fires]

    (folder / "stoves.csv").write_text("\n".join(stoves) + "\n")
    (folder / "truth.csv").write_text("\n".join(truth) + "\n")


if __name__ == "__main__":
    if not 2 <= len(sys.argv) <= 4:
        sys.exit(__doc__)
    main(*sys.argv[1:])
