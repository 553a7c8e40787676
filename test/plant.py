#!/usr/bin/env python3
"""Surveys the demo plant with the built program, and expects just the faults that were planted."""
import csv
import datetime
import json
import os
import subprocess
import sys

days = sys.argv[1] if len(sys.argv) > 1 else "14"
demo = os.path.join(os.path.dirname(os.path.abspath(__file__)), "..", "demo", "plant.py")
subprocess.run([sys.executable, demo, ".", days], check=True)

sensors = ["hot_top", "hot_base", "cold_top", "cold_wall"]
masks = ["--field", "time", "--field", "seq"]


def run(exit_code, *options):
    done = subprocess.run([os.environ["PROGRAM"], *options, *sensors], stdout=subprocess.PIPE)
    assert done.returncode == exit_code, (options, done.returncode)
    return done.stdout


def survey(exit_code, *options):
    return [json.loads(line) for line in run(exit_code, "--json", *options).splitlines()]


def clock(file):
    assert file["time"].startswith("2027-01-01 "), file
    return file["time"][11:16]


def faults(reports):
    return [
        (report["folder"], period["cause"], *(clock(period[key]) for key in ("last_fresh", "first", "last")))
        for report in reports
        for period in report["periods"]
    ]


planted = [
    ("hot_top", "stuck", "03:00", "03:01", "03:29"),
    ("hot_top", "stuck", "03:00", "03:32", "03:59"),
    ("hot_top", "twin", "14:57", "14:58", "15:57"),
    ("hot_base", "cycle", "10:03", "10:04", "10:39"),
    ("hot_base", "replay", "19:59", "20:00", "20:29"),
    ("cold_top", "twin", "14:59", "15:00", "15:59"),
]

# The days after the first are good, so a baseline from them shows the same faults.
with open("plant.jsonl", "wb") as file:
    file.write(run(0, "--learn", "--since", "2027-01-02", *masks))
baseline = ["--baseline", "plant.jsonl"]

minutes = 1440 * int(days)
for options in (masks, baseline):
    reports = survey(1, *options)
    assert faults(reports) == planted, faults(reports)
    assert [report["judged"] for report in reports] == [minutes - 2, minutes, minutes, minutes]


def row(folder, first, last):
    start = datetime.datetime(2027, 1, 1)
    times = [str(start + datetime.timedelta(minutes=minute)) for minute in (first, last)]
    return [folder, *times, str(last - first + 1)]


# The usable times are all that's between the planted faults.
assert list(csv.reader(run(1, "--usable", *masks).decode().splitlines())) == [
    ["folder", "from", "to", "files"],
    row("hot_top", 0, 180),
    row("hot_top", 240, 897),
    row("hot_top", 958, minutes - 1),
    row("hot_base", 0, 603),
    row("hot_base", 640, 1199),
    row("hot_base", 1230, minutes - 1),
    row("cold_top", 0, 899),
    row("cold_top", 960, minutes - 1),
    row("cold_wall", 0, minutes - 1),
]

# This hour has only the last file of the replay, whose source is 19 hours older.
reports = survey(1, *baseline, "--since", "2027-01-01T20:29", "--until", "2027-01-01T21:29")
assert faults(reports) == [planted[4]], faults(reports)
assert [report["judged"] for report in reports] == [60] * 4
survey(0, *baseline, "--since", "2027-01-01T20:30")
