#!/usr/bin/env python3
"""Runs a curtain of 10,000 pieces through $PROGRAM, and audits its valve list against its report."""
import random
import re

from audit import Nozzle, check_pump, ms, replay
from command import run_show

PUMP_L_PER_MIN, HEAD_M, BEAT_MS, PIECES = 15, 3, 60_000 / 90, 10_000
NOZZLES = [
    Nozzle("a", x_cm=0, bore_mm=4, open_delay=60, close_delay=90),
    Nozzle("b", x_cm=100, bore_mm=4, open_delay=100, close_delay=80),
    Nozzle("crown", x_cm=200, bore_mm=6),
]
pick = random.Random(7)

lines = ["tempo 90", f"pump flow={PUMP_L_PER_MIN}l/min head={HEAD_M}m"]
lines += [nozzle.line() for nozzle in NOZZLES]
lines.append(f"jet curtain nozzles=a,b beat=1 height=2m hold={PIECES}beats split=1beat")
for beat in range(3, PIECES, 5):
    nozzle, height = pick.choice(["a", "crown", "crown"]), pick.randint(60, 150)
    lines.append(f"jet rival nozzles={nozzle} beat={beat} height={height}cm priority=1")

report = run_show(lines, "-o", "out")
assert report.startswith("2,001 cues: 2,000 in full, 0 lowered, 0 dropped, 1 in part\n")

# These are the pieces' levels, if the report is the whole truth.
peaks = [round(i * BEAT_MS) for i in range(PIECES)]
piece_at = {peak: i for i, peak in enumerate(peaks)} | {int(PIECES * BEAT_MS): PIECES}
levels = [100] * PIECES
for start, end, level in re.findall(r"from (\S+) s to (\S+) s\)(?: to (\d+)%)?", report):
    for i in range(piece_at[ms(start)], piece_at[ms(end)]):
        levels[i] = int(level or 0)
assert levels.count(0) > 500 and sum(0 < level < 100 for level in levels) > 500

# Each nozzle opens once wherever the level changes, unless that's to a pause.
expected = {
    (name, peaks[i]): 2 * level / 100
    for i, level in enumerate(levels)
    if level > 0 and (i == 0 or level != levels[i - 1])
    for name in "ab"
}

openings = replay("out/valves.csv", NOZZLES)
check_pump(openings, PUMP_L_PER_MIN, HEAD_M)
for opening in openings:
    assert opening.peaks_at(opening.stated_peak), opening
    if opening.cue == "curtain":
        assert opening.reaches(expected.pop((opening.nozzle.name, opening.stated_peak))), opening
assert not expected, "a stretch is missing, and wasn't reported"
