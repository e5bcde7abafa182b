// Picks the reason why some shots can't play, which the report gives. This looks through the booked
// shots, so it's only done for the last level that trial.stet refused.
import ./bookings { Bookings }
import ./launch { Shot, gravity }
import ./load
import ./safety { demand, is_safe, rises_at_an_opening, take_turns, within_flow }
import ./show { Pump }
import ./trial { first_shot_on_busy_valve, first_shot_over_head, first_time_over_flow }
import ./usage { Instant }

// Why some shots can't play.
pub type Clash =
  | head(valve: Size)           // This jet needs more pressure than the pump has.
  | busy(valve: Size, at: Int)  // Two shots need this valve at once.
  | flow(at: Int)               // The open valves demand more than the pump supplies.

// What the clash says would really happen, at that valve and time, and to one of the added shots.
pub spec fn would_happen(clash: Clash, pump: Pump, booked: [Shot], added: [Shot]) -> Bool {
  match clash {
    :head(valve) => any shot in added {
      shot.valve == valve and shot.speed * shot.speed > 2 * gravity * pump.head
    }
    :busy(valve, at) => is_double_booked(booked, added, valve, at)
    :flow(at) => demand(booked, at) <= pump.flow < demand(booked + added, at)
  }
}

spec fn is_double_booked(booked: [Shot], added: [Shot], valve: Size, at: Int) -> Bool {
  any i in 0..added.size {
    has_valve(added[i], valve, at)
      and (is_in_use(booked, valve, at) or is_in_use(added[..i], valve, at))
  }
}

pub spec fn is_in_use(shots: [Shot], valve: Size, at: Int) -> Bool {
  any shot in shots { has_valve(shot, valve, at) }
}

spec fn has_valve(shot: Shot, valve: Size, at: Int) -> Bool {
  shot.valve == valve and shot.open_at <= at < shot.shut_at
}

// Several things can be wrong at once, so this order decides what the report says: the head, or
// else a busy valve, or else the flow.
pub fn find_clash(pump: Pump, booked: Bookings, added: [Shot]) -> Clash? {
  proved require is_safe(pump, booked.shots)
  claim (result is none) == is_safe(pump, booked.shots + added)
  claim if result is some(clash) { would_happen(clash, pump, booked.shots, added) }

  if first_shot_over_head(pump, added) is some(shot) { return :head(shot.valve) }
  if blame_valve(booked, added) is some(clash) { return clash }
  :flow(try blame_flow(pump, booked, added))
}

// The clash is that of the first added shot to find its valve busy, with the first shot to have
// been booked, or else added, of those that are in its way.
fn blame_valve(booked: Bookings, added: [Shot]) -> Clash? {
  proved require take_turns(booked.shots)
  claim (result is none) == take_turns(booked.shots + added)
  claim if result is some(clash) {
    clash is :busy(valve, at) and is_double_booked(booked.shots, added, valve, at)
  }

  i = try first_shot_on_busy_valve(booked, added)
  shot = added[i]
  rival = try (booked.shots.first_where(other => other.blocks(shot))
    else added[..i].first_where(other => other.blocks(shot)))
  :busy(shot.valve, max(rival.open_at, shot.open_at))
}

// Demand only rises when a valve opens, so an overload is blamed on an opening. It's that of the
// first shot to have been booked, or else added, of those that open while the pump is overloaded.
fn blame_flow(pump: Pump, booked: Bookings, added: [Shot]) -> Int? {
  proved require within_flow(pump, booked.shots)
  claim if result is some(at) { demand(booked.shots + added, at) > pump.flow }
  claim if result is none { within_flow(pump, booked.shots + added) }

  from = try first_time_over_flow(pump, booked, added)
  proof rises_at_an_opening(booked.shots + added, from)
  blame_opening(pump, booked, added, from, booked.shots)
    else blame_opening(pump, booked, added, from, added)
}

// Returns when the first suspect in the list opens while the pump is overloaded, which it isn't
// before `from`.
fn blame_opening(
  pump: Pump,
  booked: Bookings,
  added: [Shot],
  from: Instant,
  suspects: [Shot],
) -> Int? {
  proved require any own in added { own.open_at <= from }
  claim if result is some(at) { demand(booked.shots + added, at) > pump.flow }
  claim if result is none {
    every shot in suspects {
      if from <= shot.open_at and any own in added { shot.open_at < own.shut_at } {
        demand(booked.shots + added, shot.open_at) <= pump.flow
      }
    }
  }

  steps = load.steps(added)
  end = (try steps.last()).at

  // A search that clears one opening usually clears the next ones too.
  var clear_from = from, clear_to = from
  for done, shot in suspects {
    invariant every at in clear_from..clear_to { demand(booked.shots + added, at) <= pump.flow }
    invariant every seen in suspects[..done] {
      if from <= seen.open_at < end { demand(booked.shots + added, seen.open_at) <= pump.flow }
    }

    at = shot.open_at
    if at < from or end <= at or clear_from <= at < clear_to { continue }

    next = steps.partition_point(step => step.at <= at)
    spare = pump.flow - steps[next - 1].flow
    clear_from = at
    clear_to = booked.first_demand_over(at, steps[next].at, spare) else steps[next].at
    if clear_to == at { return at }
  }

  none
}
