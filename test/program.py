"""What the scripts here share: making a trial, running the built program and reading its tables."""
import collections
import csv
import datetime
import os
import pathlib
import subprocess
import sys

sys.path.insert(0, str(pathlib.Path(__file__).resolve().parent.parent / "example"))
import make_trial


def printed(folder, name, *options):
    """Returns the bytes that the program prints for one table, as CSV."""
    command = [os.environ["PROGRAM"], folder, "--table", name, "--csv", *options]
    return subprocess.run(command, check=True, capture_output=True).stdout


def table(folder, name, *options):
    """Returns each row of a table, as a dict by heading."""
    return list(csv.DictReader(printed(folder, name, *options).decode().splitlines()))


def minute_of(time):
    """Counts from the start of a made-up trial."""
    return (datetime.datetime.fromisoformat(time) - make_trial.START) // datetime.timedelta(minutes=1)


def time_of(minute):
    return f"{make_trial.START + datetime.timedelta(minutes=minute):%Y-%m-%d %H:%M}"


def fires(rows, key=lambda row: row["household"]):
    """Groups rows of episodes by `key`, each as the minutes at which it was lit and ended."""
    grouped = collections.defaultdict(list)
    for row in rows:
        grouped[key(row)].append((minute_of(row["lit"]), minute_of(row["ended"])))
    return grouped


def are_close(found, real, minutes):
    """Whether just the real fires were found, with each end at most this many minutes out."""
    return len(found) == len(real) and all(
        abs(lit - real_lit) <= minutes and abs(ended - real_ended) <= minutes
        for (lit, ended), (real_lit, real_ended) in zip(found, real)
    )


def list_jikos(folder, names):
    """Writes a stoves.csv in which each name is a household, with a jiko whose log has that name."""
    rows = [f"{name},jiko,new,{name}.csv\n" for name in names]
    pathlib.Path(folder, "stoves.csv").write_text("household,stove,kind,log\n" + "".join(rows))
