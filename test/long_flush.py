#!/usr/bin/env python3
"""Flushes 2,000 nozzles for 24 hours through $PROGRAM, on a pump that's too small for that.

The audit uses schoolbook physics, and shares no code with the program.
"""
import csv
import math
import os
import re
import subprocess

NOZZLES, PUMP_L_PER_MIN, HEIGHT_M, HOLD_MS, GRAVITY = 2000, 1500, 0.3, 86_400_000, 9.81
delays = {f"n{i}": (30 * i, 60_000 - 30 * i) for i in range(NOZZLES)}  # open and close

lines = [f"pump flow={PUMP_L_PER_MIN}l/min head=3m", f"flush height={HEIGHT_M}m hold={HOLD_MS}ms"]
for name, (opens, closes) in delays.items():
    lines.append(f"nozzle {name} x=0m bore=4mm open={opens}ms close={closes}ms")
lines.append(f"jet first nozzles=n{NOZZLES - 1} at=0s height=3m")

with open("flush.show", "w") as file:
    file.write("\n".join(lines))
report = subprocess.check_output([os.environ["PROGRAM"], "flush.show", "-o", "out"], text=True)
assert report.startswith("1 cue: 1 in full, 0 lowered, 0 dropped\nlowered flush (line 2, ")
level = int(re.search(r" to (\d+)%", report)[1])


def speed_at(percent):
    return math.sqrt(2 * GRAVITY * HEIGHT_M * percent / 100)


def flow(speed):
    return math.pi * 0.002**2 * speed * 60_000


def ms(row):
    return round(float(row["time_s"]) * 1000)


assert NOZZLES * flow(speed_at(level)) <= PUMP_L_PER_MIN < NOZZLES * flow(speed_at(level + 1))

with open("out/valves.csv") as file:
    *flushes, first_order, _ = csv.DictReader(file)
assert (first_order["cue"], first_order["action"]) == ("first", "open")

shut_at = ms(first_order) - 1000
assert sorted((row["nozzle"], ms(row), row["action"], row["cue"]) for row in flushes) == sorted(
    (name, at, action, "flush")
    for name, (opens, closes) in delays.items()
    for at, action in [(shut_at - HOLD_MS - opens, "open"), (shut_at - closes, "close")]
)
for row in flushes:
    if row["action"] == "open":
        assert 0 <= speed_at(level) - float(row["speed_m_per_s"]) < 0.001, row
