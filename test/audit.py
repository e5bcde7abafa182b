"""Audits a saved valve list with schoolbook physics. This shares no code with the program.

Times are in ms, heights in m, speeds in m/s and flows in l/min.
"""
import csv
import math
from dataclasses import dataclass

GRAVITY = 9.81


def ms(seconds):
    return round(float(seconds) * 1000)


def speed_for(height):
    return math.sqrt(2 * GRAVITY * height)


def height_for(speed):
    return speed**2 / (2 * GRAVITY)


def flow(bore_mm, speed):
    return math.pi * (bore_mm / 2000) ** 2 * speed * 60_000


@dataclass
class Nozzle:
    name: str
    x_cm: int
    bore_mm: int
    tilt_deg: int = 0
    open_delay: int = 0
    close_delay: int = 0

    def line(self):
        return (
            f"nozzle {self.name} x={self.x_cm}cm bore={self.bore_mm}mm tilt={self.tilt_deg}deg"
            f" open={self.open_delay}ms close={self.close_delay}ms"
        )


@dataclass
class Opening:
    nozzle: Nozzle
    cue: str
    speed: float
    stated_peak: int
    open_at: int
    close_at: int

    def shut_at(self):
        return self.close_at + self.nozzle.close_delay

    def upward(self):
        return self.speed * math.cos(math.radians(self.nozzle.tilt_deg))

    def peaks_at(self, beat):
        peak = self.open_at + self.nozzle.open_delay + 1000 * self.upward() / GRAVITY
        return abs(peak - beat) < 0.7

    def reaches(self, height):
        return abs(height_for(self.upward()) - height) < 0.002


def replay(path, nozzles):
    """Follows the valve list as a controller would, and returns its openings as they close.

    The rows have to be in order. Each valve opens only once it has shut, closes only while it's
    open, and ends closed.
    """
    by_name = {nozzle.name: nozzle for nozzle in nozzles}
    running, shut_at, openings, previous = {}, {}, [], -math.inf
    with open(path) as file:
        for row in csv.DictReader(file):
            at, name = ms(row["time_s"]), row["nozzle"]
            assert at >= previous, row
            previous = at
            if row["action"] == "open":
                assert name not in running and at >= shut_at.get(name, at), row
                speed, peak = float(row["speed_m_per_s"]), ms(row["peak_s"])
                running[name] = Opening(by_name[name], row["cue"], speed, peak, at, at)
            else:
                opening = running.pop(name)
                assert (row["action"], row["cue"]) == ("close", opening.cue), row
                opening.close_at = at
                shut_at[name] = opening.shut_at()
                openings.append(opening)

    assert not running, "a valve was left open"
    return openings


def check_pump(openings, pump_flow, head):
    changes = []
    for opening in openings:
        assert height_for(opening.speed) <= head, opening
        drawn = flow(opening.nozzle.bore_mm, opening.speed)
        changes += [(opening.open_at, drawn), (opening.shut_at(), -drawn)]

    load = 0
    for at, change in sorted(changes):
        load += change
        assert load <= pump_flow, f"the pump is overloaded at {at} ms"
