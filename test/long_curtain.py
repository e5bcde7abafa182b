#!/usr/bin/env python3
"""Runs a curtain of 10,000 pieces through $PROGRAM, and audits its valve list against its report.

The audit uses schoolbook physics, and shares no code with the program.
"""
import csv
import math
import os
import random
import re
import subprocess

PUMP_L_PER_MIN, GRAVITY, BEAT_MS, PIECES = 15, 9.81, 60_000 / 90, 10_000
NOZZLES = {"a": (4, 60, 90), "b": (4, 100, 80), "crown": (6, 0, 0)}  # bore, open and close
pick = random.Random(7)

lines = ["tempo 90", f"pump flow={PUMP_L_PER_MIN}l/min head=3m"]
for i, (name, (bore, opens, closes)) in enumerate(NOZZLES.items()):
    lines.append(f"nozzle {name} x={i}m bore={bore}mm open={opens}ms close={closes}ms")
lines.append(f"jet curtain nozzles=a,b beat=1 height=2m hold={PIECES}beats split=1beat")
for beat in range(3, PIECES, 5):
    nozzle, height = pick.choice(["a", "crown", "crown"]), pick.randint(60, 150)
    lines.append(f"jet rival nozzles={nozzle} beat={beat} height={height}cm priority=1")

with open("curtain.show", "w") as file:
    file.write("\n".join(lines))
report = subprocess.check_output([os.environ["PROGRAM"], "curtain.show", "-o", "out"], text=True)
assert report.startswith("2,001 cues: 2,000 in full, 0 lowered, 0 dropped, 1 in part\n")


def ms(seconds):
    return round(float(seconds) * 1000)


# These are the pieces' levels, if the report is the whole truth.
peaks = [round(i * BEAT_MS) for i in range(PIECES)]
piece_at = {peak: i for i, peak in enumerate(peaks)} | {int(PIECES * BEAT_MS): PIECES}
levels = [100] * PIECES
for start, end, level in re.findall(r"from (\S+) s to (\S+) s\)(?: to (\d+)%)?", report):
    for i in range(piece_at[ms(start)], piece_at[ms(end)]):
        levels[i] = int(level or 0)
assert levels.count(0) > 500 and sum(0 < level < 100 for level in levels) > 500

# Each nozzle opens once wherever the level changes, unless that's to a pause.
expected = {
    (name, peaks[i]): 2 * level / 100
    for i, level in enumerate(levels)
    if level > 0 and (i == 0 or level != levels[i - 1])
    for name in "ab"
}

running, shut_at, changes = {}, {}, []
with open("out/valves.csv") as file:
    for row in csv.DictReader(file):
        at, name = ms(row["time_s"]), row["nozzle"]
        bore, opens, closes = NOZZLES[name]
        if row["action"] == "close":
            shut_at[name] = at + closes
            changes.append((shut_at[name], -running.pop(name)))
            continue

        assert name not in running and at >= shut_at.get(name, at), row
        speed, peak = float(row["speed_m_per_s"]), ms(row["peak_s"])
        assert abs(at + opens + 1000 * speed / GRAVITY - peak) < 0.7, row
        if row["cue"] == "curtain":
            assert abs(speed**2 / (2 * GRAVITY) - expected.pop((name, peak))) < 0.002, row
        running[name] = math.pi * (bore / 2000) ** 2 * speed * 60_000
        changes.append((at, running[name]))

assert not running, "a valve was left open"
assert not expected, "a stretch is missing, and wasn't reported"

load = 0
for at, change in sorted(changes):
    load += change
    assert load <= PUMP_L_PER_MIN, f"the pump is overloaded at {at} ms"
