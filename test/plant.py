#!/usr/bin/env python3
"""Surveys the demo plant with the built program, and expects just the faults that were planted."""
import json
import os
import subprocess
import sys

days = sys.argv[1] if len(sys.argv) > 1 else "14"
demo = os.path.join(os.path.dirname(os.path.abspath(__file__)), "..", "demo", "plant.py")
subprocess.run([sys.executable, demo, ".", days], check=True)

sensors = ["hot_top", "hot_base", "cold_top", "cold_wall"]
command = [os.environ["PROGRAM"], "--field", "time", "--field", "seq", "--json", *sensors]
survey = subprocess.run(command, stdout=subprocess.PIPE)
assert survey.returncode == 1, survey.returncode
reports = [json.loads(line) for line in survey.stdout.splitlines()]


def clock(file):
    assert file["time"].startswith("2027-01-01 "), file
    return file["time"][11:16]


found = [
    (report["folder"], period["cause"], *(clock(period[key]) for key in ("last_fresh", "first", "last")))
    for report in reports
    for period in report["periods"]
]
assert found == [
    ("hot_top", "stuck", "03:00", "03:01", "03:29"),
    ("hot_top", "stuck", "03:00", "03:32", "03:59"),
    ("hot_top", "twin", "14:57", "14:58", "15:57"),
    ("hot_base", "cycle", "10:03", "10:04", "10:39"),
    ("hot_base", "replay", "19:59", "20:00", "20:29"),
    ("cold_top", "twin", "14:59", "15:00", "15:59"),
], found

minutes = 1440 * int(days)
assert [report["judged"] for report in reports] == [minutes - 2, minutes, minutes, minutes]
