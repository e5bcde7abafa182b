#!/usr/bin/env python3
"""Checks that $PROGRAM plans an hour's show in seconds."""
import os
import resource
import signal
import subprocess

# This is processor time, so a busy machine doesn't count. It leaves room for a slow one.
MOST_SECONDS = 20


def limit_time():
    resource.setrlimit(resource.RLIMIT_CPU, (MOST_SECONDS, MOST_SECONDS + 1))


def plan(flow, nozzles, cues):
    """Returns the report's lines."""
    lines = ["tempo 100", f"pump flow={flow}l/min head=3m"]
    lines += [f"nozzle {name} x=0m bore=4mm open=60ms close=80ms" for name in nozzles]
    with open("hour.show", "w") as file:
        file.write("\n".join(lines + cues))

    command = [os.environ["PROGRAM"], "hour.show"]
    ran = subprocess.run(command, stdout=subprocess.PIPE, text=True, preexec_fn=limit_time)
    assert ran.returncode != -signal.SIGXCPU, f"planning took over {MOST_SECONDS} s"
    assert ran.returncode == 0
    return ran.stdout.splitlines()


def listed(items):
    return ",".join(map(str, items))


BEATS = range(1, 6001)
BANK = [f"n{i}" for i in range(1, 17)]

# Every cue is wide, and is too much for the pump.
report = plan(56, BANK, [
    f"jet pulse nozzles={listed(BANK)} beat={listed(BEATS)} height=2m hold=0.5beats",
])
assert report[0].startswith("6,000 cues: 0 in full, ")
assert report[1:-2] == [
    f"lowered pulse (line 19, at {at / 1000:.3f} s) to 54%: any higher,"
    f" it would overload the pump at {(at - 533) / 1000:.3f} s, by itself"
    for at in range(0, 3_600_000, 600)
]

# One jet runs through the whole show, and only clashes at its very end.
for beats, clash, openings, end in [
    (2000, "1200.625", "16,009", "1201.922"),
    (6000, "3600.625", "48,009", "3601.922"),
]:
    report = plan(34, [*"abcdefgh", "mid"], [
        f"wave ripple nozzles=a,b,c,d,e,f,g,h beat={listed(BEATS[:beats])} step=0.125beats"
        " height=1m hold=0.5beats",
        f"jet finale nozzles=a,b,c,d,e,f,g,h beat={beats + 3} height=1.3m hold=2beats",
        f"jet center nozzles=mid beat=1 height=2m hold={beats + 4}beats",
    ])
    assert report[0].endswith(" in full, 1 lowered, 0 dropped")
    assert report[1:] == [
        "lowered center (line 14, at 0.000 s) to 56%: any higher,"
        f" it would overload the pump at {clash} s, beside finale",
        f"valves: {openings} openings, from -0.538 s to {end} s",
        f"pump: busiest at {clash} s, with 33.998 of 34.000 l/min",
    ]
