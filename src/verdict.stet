// Finds the highest level at which some jets fit beside the shots that are already booked.
import ./bookings { Bookings }
import ./clash { Clash, find_clash, would_happen }
import ./launch { Shot, launch }
import ./safety { is_safe }
import ./show { Jet, Level, Pump }
import ./trial { can_play }

// A clash is what went wrong at the last level that was tried and refused.
pub type Verdict = full | lowered(Level, Clash) | dropped(Clash)

// Returns none if nothing plays.
pub fn Verdict.level(self) -> Level? {
  // The plan's claims are about this level, and the report gives the verdict's own.
  claim (result is none) == (self is :dropped(_))
  claim if self is :lowered(level, _) { result == level }
  claim if self is :full { result == 100 }

  match self {
    :full => 100
    :lowered(level, _) => level
    :dropped(_) => none
  }
}

// The jets fit at this level, and at no higher one. With no level, nothing down to the floor fits.
pub spec fn is_highest(
  pump: Pump,
  ahead: [Shot],
  jets: [Jet],
  floor: Level,
  level: Level?,
) -> Bool {
  if level is some(found) {
    found >= floor
      and is_safe(pump, ahead + shots_at(jets, found))
      and never_fits(pump, ahead, jets, found + 1)
  } else {
    never_fits(pump, ahead, jets, floor)
  }
}

spec fn never_fits(pump: Pump, ahead: [Shot], jets: [Jet], lowest: Int) -> Bool {
  every level: Level {
    if level >= lowest { not is_safe(pump, ahead + shots_at(jets, level)) }
  }
}

// The verdict's clash is one that would happen at the lowest level that was refused.
pub spec fn has_true_reason(
  pump: Pump,
  ahead: [Shot],
  jets: [Jet],
  floor: Level,
  verdict: Verdict,
) -> Bool {
  match verdict {
    :full => true
    :lowered(level, clash) =>
      level < 100 and would_happen(clash, pump, ahead, shots_at(jets, level + 1))
    :dropped(clash) => would_happen(clash, pump, ahead, shots_at(jets, floor))
  }
}

pub spec fn shots_at(jets: [Jet], level: Level) -> [Shot] { jets.map(jet => launch(jet, level)) }

pub fn judge(pump: Pump, booked: Bookings, jets: [Jet], floor: Level) -> Verdict {
  proved require is_safe(pump, booked.shots)
  claim is_highest(pump, booked.shots, jets, floor, result.level())
  claim has_true_reason(pump, booked.shots, jets, floor, result)

  try_levels(pump, booked, floor, level => launch_all(jets, level))
}

// A lower jet leaves later, so it can meet a clash that a higher one misses. That's why this tries
// every level, and doesn't bisect.
pub fn try_levels(
  pump: Pump,
  booked: Bookings,
  floor: Level,
  shots_for: fn(Level) -> List<Shot>,
) -> Verdict {
  proved require is_safe(pump, booked.shots)

  for level in reverse floor..101 {
    if can_play(pump, booked, shots_for(level)) {
      if level == 100 { return :full }
      return :lowered(level, reason_to_refuse(pump, booked, shots_for(level + 1)))
    }
  }

  :dropped(reason_to_refuse(pump, booked, shots_for(floor)))
}

fn reason_to_refuse(pump: Pump, booked: Bookings, added: [Shot]) -> Clash {
  proved require is_safe(pump, booked.shots)
  proved require not is_safe(pump, booked.shots + added)
  claim would_happen(result, pump, booked.shots, added)

  find_clash(pump, booked, added) else panic("these shots were refused")
}

pub fn launch_all(jets: [Jet], level: Level) -> List<Shot> {
  claim result == shots_at(jets, level)

  jets.map(jet => launch(jet, level))
}
