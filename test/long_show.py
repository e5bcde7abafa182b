#!/usr/bin/env python3
"""Runs a crowded show of an hour through $PROGRAM, and audits what it writes."""
import random
import re
from xml.etree import ElementTree

from audit import Nozzle, check_pump, replay
from command import run_show

PUMP_L_PER_MIN, HEAD_M = 60, 3
pick = random.Random(7)

nozzles = {
    f"n{i}": Nozzle(
        f"n{i}",
        x_cm=i * 30,
        bore_mm=pick.randint(3, 7),
        tilt_deg=pick.choice([0, 0, 15, -30]),
        open_delay=pick.randint(0, 150),
        close_delay=pick.randint(0, 150),
    )
    for i in range(24)
}
lines = ["tempo 120", f"pump flow={PUMP_L_PER_MIN}l/min head={HEAD_M}m"]
lines += [nozzle.line() for nozzle in nozzles.values()]

# Each cue is a list of the jets that it asks for: a nozzle, a peak in ms and a height in m.
cues = {}
for i in range(6000):
    names = pick.sample(sorted(nozzles), pick.randint(2, 4))
    beat, step, height = pick.randint(1, 7200), pick.choice([0, 250]), pick.randint(5, 35) / 10
    cues[f"c{i}"] = [(name, (beat - 1) * 500 + k * step, height) for k, name in enumerate(names)]
    lines.append(
        f"wave c{i} nozzles={','.join(names)} beat={beat} step={step}ms height={height}m"
        f" hold={pick.randint(200, 900)}ms priority={pick.randint(0, 5)}"
    )

report = run_show(lines, "-o", "out")
lowered = dict(re.findall(r"^lowered (\w+) .*? to (\d+)%", report, re.M))
dropped = set(re.findall(r"^dropped (\w+)", report, re.M))
assert len(lowered) > 100 and len(dropped) > 100 and len(lowered) + len(dropped) < 4000

# These are the jets that should play, if the report is the whole truth.
expected = {
    (cue, name): (peak, height * int(lowered.get(cue, 100)) / 100)
    for cue, jets in cues.items()
    if cue not in dropped
    for name, peak, height in jets
}

openings = replay("out/valves.csv", nozzles.values())
check_pump(openings, PUMP_L_PER_MIN, HEAD_M)
for opening in openings:
    peak, height = expected.pop((opening.cue, opening.nozzle.name))
    assert opening.peaks_at(peak) and opening.reaches(height), opening
assert not expected, "a jet is missing, and wasn't reported"

# The picture is well-formed XML, with one lamp for each opening.
lamps = 0
for _, element in ElementTree.iterparse("out/show.svg"):
    lamps += element.get("attributeName") == "display"
    element.clear()
assert lamps == len(openings)
