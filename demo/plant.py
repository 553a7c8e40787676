"""Writes a made-up plant's folders: python3 plant.py FOLDER [DAYS]

Each sensor saves a file a minute from 2027-01-01. All the faults are on the first day.
"""
import math
import os
import random
import sys
import time

START = 1_798_761_600


def healthy(minutes, degrees, noise, digits, samples):
    """Returns each minute's readings from a tank whose temperature swings daily."""
    def reading(minute):
        swing = 10 * math.sin(math.tau * minute / 1440)
        return f"{degrees + swing + random.gauss(0, noise):.{digits}f}"

    return [",".join(reading(minute) for _ in range(samples)) for minute in range(minutes)]


def plant(minutes):
    hot_top = healthy(minutes, 565, 0.2, digits=2, samples=6)
    hot_base = healthy(minutes, 560, 0.2, digits=2, samples=6)
    cold_top = healthy(minutes, 290, 0.2, digits=2, samples=6)
    cold_wall = healthy(minutes, 280, 0.02, digits=1, samples=1)  # often repeats, and is healthy

    hot_top[180:240] = [hot_top[180]] * 60  # stuck from 03:00
    hot_top[210:212] = [None, None]  # two of those files never arrive
    hot_base[600:640] = hot_base[600:604] * 10  # a cycle from 10:00
    hot_base[1200:1230] = hot_base[60:90]  # a replay at 20:00
    cold_top[900:960] = hot_top[898:958]  # another sensor's data from 15:00
    return {"hot_top": hot_top, "hot_base": hot_base, "cold_top": cold_top, "cold_wall": cold_wall}


def save(folder, series):
    os.makedirs(folder)
    for minute, readings in enumerate(series):
        if readings is None:
            continue

        seconds = START + 60 * minute
        when = time.gmtime(seconds)
        path = os.path.join(folder, time.strftime("%Y%m%d_%H%M.txt", when))
        with open(path, "w") as file:
            file.write(f"time={time.strftime('%F %T', when)}\nseq={minute}\ntemp={readings}\n")

        # A file that was only just modified would count as still being written.
        os.utime(path, (0, min(seconds, time.time() - 3600)))


random.seed(1)
days = int(sys.argv[2]) if len(sys.argv) > 2 else 1
for name, series in plant(1440 * days).items():
    save(os.path.join(sys.argv[1], name), series)
