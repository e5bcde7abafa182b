#!/usr/bin/env python3
"""Runs a crowded show of an hour through $PROGRAM, and audits what it writes.

The audit replays the valve list with schoolbook physics, and shares no code with the program.
"""
import csv
import math
import os
import random
import re
import subprocess
from xml.etree import ElementTree

PUMP_L_PER_MIN, HEAD_M, GRAVITY = 60, 3, 9.81
pick = random.Random(7)

nozzles = {
    f"n{i}": dict(
        bore=pick.randint(3, 7),
        tilt=pick.choice([0, 0, 15, -30]),
        open=pick.randint(0, 150),
        close=pick.randint(0, 150),
    )
    for i in range(24)
}
lines = ["tempo 120", f"pump flow={PUMP_L_PER_MIN}l/min head={HEAD_M}m"]
for i, (name, n) in enumerate(nozzles.items()):
    lines.append(
        f"nozzle {name} x={i * 30}cm bore={n['bore']}mm tilt={n['tilt']}deg"
        f" open={n['open']}ms close={n['close']}ms"
    )

# Each cue is a list of the jets that it asks for: a nozzle, a peak in ms and a height in m.
cues = {}
for i in range(6000):
    names = pick.sample(sorted(nozzles), pick.randint(2, 4))
    beat, step, height = pick.randint(1, 7200), pick.choice([0, 250]), pick.randint(5, 35) / 10
    cues[f"c{i}"] = [(name, (beat - 1) * 500 + k * step, height) for k, name in enumerate(names)]
    lines.append(
        f"wave c{i} nozzles={','.join(names)} beat={beat} step={step}ms height={height}m"
        f" hold={pick.randint(200, 900)}ms priority={pick.randint(0, 5)}"
    )

with open("long.show", "w") as file:
    file.write("\n".join(lines))
report = subprocess.check_output([os.environ["PROGRAM"], "long.show", "-o", "out"], text=True)
lowered = dict(re.findall(r"^lowered (\w+) .*? to (\d+)%", report, re.M))
dropped = set(re.findall(r"^dropped (\w+)", report, re.M))
assert len(lowered) > 100 and len(dropped) > 100 and len(lowered) + len(dropped) < 4000

# These are the jets that should play, if the report is the whole truth.
expected = {
    (cue, name): (peak, height * int(lowered.get(cue, 100)) / 100)
    for cue, jets in cues.items()
    if cue not in dropped
    for name, peak, height in jets
}

running, shut_at, changes, previous = {}, {}, [], -math.inf
with open("out/valves.csv") as file:
    for row in csv.DictReader(file):
        at, name = round(float(row["time_s"]) * 1000), row["nozzle"]
        nozzle = nozzles[name]
        assert at >= previous, row
        previous = at
        if row["action"] == "close":
            shut_at[name] = at + nozzle["close"]
            changes.append((shut_at[name], -running.pop(name)))
            continue

        assert name not in running and at >= shut_at.get(name, at), row
        speed = float(row["speed_m_per_s"])
        upward = speed * math.cos(math.radians(nozzle["tilt"]))
        peak, height = expected.pop((row["cue"], name))
        assert abs(at + nozzle["open"] + 1000 * upward / GRAVITY - peak) < 0.7, row
        assert abs(upward**2 / (2 * GRAVITY) - height) < 0.002, row
        assert speed**2 / (2 * GRAVITY) <= HEAD_M, row
        running[name] = math.pi * (nozzle["bore"] / 2000) ** 2 * speed * 60_000
        changes.append((at, running[name]))

assert not running, "a valve was left open"
assert not expected, "a jet is missing, and wasn't reported"

load = 0
for at, change in sorted(changes):
    load += change
    assert load <= PUMP_L_PER_MIN, f"the pump is overloaded at {at} ms"

# The picture is well-formed XML, with one lamp for each opening.
lamps = 0
for _, element in ElementTree.iterparse("out/show.svg"):
    lamps += element.get("attributeName") == "display"
    element.clear()
assert lamps == len(changes) // 2
