#!/usr/bin/env python3
"""Runs the built program, $PROGRAM, with a tray growing at each of many readings of every kind.

A fake in Stet can only give what the port's types allow, so this goes through the Python library.
"""
import json
import math
import os
import random
import subprocess
from fractions import Fraction
from pathlib import Path

UNUSABLE = [None, True, False, "20", "hot", "", [20], {}, math.nan, math.inf, -math.inf]
TOO_LARGE = [2**63, 1e19, -1e300, 10**400]
HALVES = [degrees + 0.5 for degrees in (-5, -1, 0, 19, 20, 44, 45)]
rng = random.Random(1)
USABLE = [
    20, 20.0, 0, -0.0, 1e-300, 2**52 + 1, -1e18, *HALVES,
    *(math.nextafter(half, side) for half in HALVES for side in (-math.inf, math.inf)),
    *(round(rng.uniform(-30, 60), rng.choice([None, 0, 1, 2, 9])) for _ in range(50)),
]

# Each reading, with the whole degrees that it stands for.
cases = [(reading, None) for reading in UNUSABLE + TOO_LARGE]
cases += [(reading, math.floor(Fraction(reading) + Fraction(1, 2))) for reading in USABLE]
rng.shuffle(cases)
names = [f"n{number}x" for number in range(len(cases))]  # Each is both a lot and its chamber.


def write(path, value):
    Path(path).parent.mkdir(exist_ok=True)
    Path(path).write_text(json.dumps(value))


def germinate(*args):
    command = [os.environ["PROGRAM"], *args]
    return subprocess.run(command, capture_output=True, encoding="utf-8", check=True, timeout=60)


placed_at = "2027-03-01T09:00:00Z"
test = {
    "method": {"temperature": 20, "replicates": 2, "count_days": [1]},
    "stage": {"growing": {"placed_at": placed_at}},
}
write("lab/book.json", {
    "lots": {name: {"stet_version": 2, "latest": test} for name in names},
    "shelves": {f"{name}1": {"lot": name, "test_number": 1} for name in names},
})
write("robot/state.json", {"steps": 0, "moves": 0, "trays": {
    f"{name}/1": {"shelf": f"{name}1", "at": placed_at, "replicates": 2, "seeds": 100}
    for name in names
}})
write("robot/setup.json", {
    "chambers": {
        name: {"temperature": reading, "shelves": 1} for name, (reading, _) in zip(names, cases)
    },
    "clock": {"start": placed_at, "step_hours": 24},
    "counts": {f"{name}/1": [90, 90] for name in names},
})

logged = germinate("run", "--robot", "robot", "--every", "1ms", "--until-done").stderr
rows = germinate("report").stdout.splitlines()[1:]
warnings = []
for name, (reading, degrees), row in zip(names, cases, rows, strict=True):
    mark = ""
    if degrees is None:
        warnings.append(f"shelf {name}1 has no usable temperature, so it counts as unlisted")
    elif degrees != 20:
        warnings.append(f"the chamber of {name}/1 is at {degrees} °C, and not 20 °C")
        mark = f" (chamber was at {degrees} °C)"
    assert row.endswith(f"for a mean of 90%{mark}"), f"a reading of {reading!r} gave: {row}"

assert sorted(logged.splitlines()) == sorted(f"germinate: {line}" for line in warnings), logged
