#!/usr/bin/env python3
# Runs the built program on a day far larger than a university regatta, and checks who won. A few
# finishes in each race are missed, and placed by hand.
# By hand, it takes other sizes: large.py FLEETS BOATS RACES LAPS
import os
import random
import subprocess
import sys
import time

fleets, boats, races, laps = map(int, sys.argv[1:] or (4, 75, 5, 3))
LEG_SECONDS = 200
COURSE = ["top", "wing", "bottom"] * laps + ["line"]
rng = random.Random(1)


def clock(seconds):
    seconds = int(seconds)
    return f"{seconds // 3600:02}:{seconds // 60 % 60:02}:{seconds % 60:02}"


def hurried(sail):
    return rng.choices([[], [sail, sail], [sail[-3:]], ["?"], [sail]], [10, 4, 15, 2, 69])[0]


def placed_rows(section):
    return [row for row in map(str.split, section.splitlines()) if row and row[0].isdigit()]


regatta, log, expected, places = [], [], [], {}
sails = [str(number) for number in rng.sample(range(1000, 10000), fleets * boats)]
for fleet in range(fleets):
    entries = sails[fleet * boats : (fleet + 1) * boats]
    regatta += [f"fleet F{fleet}", f"laps {laps} top wing bottom", "finish line", "discards 4"]
    regatta += [f"boat {sail}" for sail in entries]
    for race in range(races):
        gun = 600 + 300 * fleet + race * 2 * LEG_SECONDS * len(COURSE)
        regatta.append(f"start {clock(gun)}")
        finishes, missed = [], rng.sample(entries, boats // 15)
        for sail in entries:
            now, pace = gun, rng.uniform(0.9, 1.15)
            for mark in COURSE:
                now += LEG_SECONDS * pace * rng.uniform(0.93, 1.07)
                if mark == "line" and sail in missed:
                    continue
                for typed in [sail] if mark == "line" else hurried(sail):
                    log.append((now, f"{clock(now)} {mark} {typed}"))
            finishes.append((now, sail))
        position = "first"
        for place, (now, sail) in enumerate(sorted(finishes), 1):
            expected.append((sail, "-" if sail in missed else clock(now)))
            if sail in missed:
                regatta.append(f"finished {sail} {position}")
            else:
                position = f"after {sail}"
            places.setdefault(sail, []).append(place)

with open("regatta", "w") as file:
    file.write("\n".join(regatta))
with open("log", "w") as file:
    file.write("\n".join(line for _, line in sorted(log)))

began = time.monotonic()
command = [os.environ["PROGRAM"], "regatta", "log", "--show", "results", "--show", "series"]
output = subprocess.run(command, check=True, capture_output=True, text=True).stdout
print(f"{len(log)} sightings took {time.monotonic() - began:.1f} s")
results, series = output.split("PROVISIONAL SERIES")
assert [(row[1], row[2]) for row in placed_rows(results)] == expected
nets = {sail: sum(hers) - (max(hers) if races >= 4 else 0) for sail, hers in places.items()}
assert {row[1]: int(row[3 + races]) for row in placed_rows(series)} == nets
