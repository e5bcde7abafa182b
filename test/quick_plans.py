#!/usr/bin/env python3
"""Checks that $PROGRAM plans an hour's show in seconds, whatever its cues are like."""
import itertools
import random

from command import run_show

MOST_SECONDS = 20  # This leaves room for a slow machine.


def plan(flow, nozzles, cues):
    """Returns the report's lines."""
    lines = ["tempo 100", f"pump flow={flow}l/min head=3m"]
    lines += [f"nozzle {name} x=0m bore=4mm open=60ms close=80ms" for name in nozzles]
    return run_show(lines + cues, most_seconds=MOST_SECONDS).splitlines()


def listed(items):
    return ",".join(map(str, items))


BEATS = range(1, 6001)
BANK = [f"n{i}" for i in range(1, 17)]

# Every cue is wide, and is too much for the pump.
report = plan(56, BANK, [
    f"jet pulse nozzles={listed(BANK)} beat={listed(BEATS)} height=2m hold=0.5beats",
])
assert report[0] == "6,000 cues: 0 in full, 6,000 lowered, 0 dropped"
assert report[1:-2] == [
    f"lowered pulse (line 19, at {at / 1000:.3f} s) to 54%: any higher,"
    f" it would overload the pump at {(at - 533) / 1000:.3f} s, by itself"
    for at in range(0, 3_600_000, 600)
]

# One jet runs through the whole show, and only clashes at its very end.
for beats, clash, openings, end in [
    (2000, "1200.625", "16,009", "1201.922"),
    (6000, "3600.625", "48,009", "3601.922"),
]:
    report = plan(34, [*"abcdefgh", "mid"], [
        f"wave ripple nozzles=a,b,c,d,e,f,g,h beat={listed(BEATS[:beats])} step=0.125beats"
        " height=1m hold=0.5beats",
        f"jet finale nozzles=a,b,c,d,e,f,g,h beat={beats + 3} height=1.3m hold=2beats",
        f"jet center nozzles=mid beat=1 height=2m hold={beats + 4}beats",
    ])
    assert report[0] == f"{beats + 2:,} cues: {beats + 1:,} in full, 1 lowered, 0 dropped"
    assert report[1:] == [
        "lowered center (line 14, at 0.000 s) to 56%: any higher,"
        f" it would overload the pump at {clash} s, beside finale",
        f"valves: {openings} openings, from -0.538 s to {end} s",
        f"pump: busiest at {clash} s, with 33.998 of 34.000 l/min",
    ]

# The rest pair each shape of cue with each thing that can be in its way. They all go beside 3,000
# wide jets that are written in no order, and are tried down to a floor of 1%.
pick = random.Random(7)
ODD_BEATS = listed(pick.sample(BEATS[::2], 3000))
SPARE = [f"s{i}" for i in range(1, 17)]

SHAPES = {
    "wide jets": lambda bank: f"jet rival nozzles={listed(bank)} beat={ODD_BEATS} hold=1beat",
    "long jets": lambda bank: f"jet rival nozzles={bank[0]} beat={ODD_BEATS} hold=6100beats",
    "slow waves": lambda bank: f"wave rival nozzles={listed(bank)} beat={ODD_BEATS} step=200beats",
    "one long wave": lambda bank: f"wave rival nozzles={listed(bank * 3000)} beat=1 step=76ms",
    "a split jet": lambda bank: (
        f"jet rival nozzles={listed(bank)} beat=1 hold=6100beats split=3beats"
    ),
}

# These take nearly all of the pump.
WALLS = "jet wall nozzles=big beat=1,5995 height=3m hold=4beats priority=1"

# Each has the pump's flow, the rival's nozzles and height, any more cues, and the reason it gives.
OBSTACLES = {
    "busy valves": (9000, BANK, "2m", [], "would be busy with"),
    "a small pump": (38, SPARE, "2m", [], "would overload the pump"),
    "a low head": (9000, SPARE, "12m", [], "more than the pump's head"),
    "a wall at each end": (3653.5, SPARE, "2m", [WALLS], "beside pulse, wall"),
}

for (shape, cue), (obstacle, setting) in itertools.product(SHAPES.items(), OBSTACLES.items()):
    flow, bank, height, walls, reason = setting
    print(shape, "and", obstacle, flush=True)
    report = plan(flow, BANK + SPARE, [
        "nozzle big x=0m bore=100mm",
        f"jet pulse nozzles={listed(BANK)} beat={ODD_BEATS} height=0.5m hold=1.5beats priority=1",
        *walls,
        f"{cue(bank)} height={height} floor=1%",
    ])
    assert any(" rival " in line and reason in line for line in report), report[:3]
