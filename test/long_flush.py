#!/usr/bin/env python3
"""Flushes 2,000 nozzles for 24 hours through $PROGRAM, on a pump that's too small for that."""
import re

from audit import Nozzle, check_pump, flow, replay, speed_for
from command import run_show

PUMP_L_PER_MIN, HEAD_M, HEIGHT_M, HOLD_MS = 1500, 3, 0.3, 86_400_000
NOZZLES = [
    Nozzle(f"n{i}", x_cm=0, bore_mm=4, open_delay=30 * i, close_delay=60_000 - 30 * i)
    for i in range(2000)
]

lines = [
    f"pump flow={PUMP_L_PER_MIN}l/min head={HEAD_M}m",
    f"flush height={HEIGHT_M}m hold={HOLD_MS}ms",
    *(nozzle.line() for nozzle in NOZZLES),
    f"jet first nozzles={NOZZLES[-1].name} at=0s height=3m",
]
report = run_show(lines, "-o", "out")
assert report.startswith("1 cue: 1 in full, 0 lowered, 0 dropped\nlowered flush (line 2, ")
level = int(re.search(r" to (\d+)%", report)[1])


def speed_at(percent):
    return speed_for(HEIGHT_M * percent / 100)


def demand_at(percent):
    return sum(flow(nozzle.bore_mm, speed_at(percent)) for nozzle in NOZZLES)


assert demand_at(level) <= PUMP_L_PER_MIN < demand_at(level + 1)

openings = replay("out/valves.csv", NOZZLES)
check_pump(openings, PUMP_L_PER_MIN, HEAD_M)
*flushes, first = openings
assert first.cue == "first"
assert sorted(flush.nozzle.name for flush in flushes) == sorted(nozzle.name for nozzle in NOZZLES)

shut_at = first.open_at - 1000
for flush in flushes:
    leaves_at = flush.open_at + flush.nozzle.open_delay
    assert (flush.cue, leaves_at, flush.shut_at()) == ("flush", shut_at - HOLD_MS, shut_at), flush
    assert 0 <= speed_at(level) - flush.speed < 0.001, flush
