// Decides whether more shots can play beside the ones that are already booked.
import ./bookings { Bookings }
import ./launch { Shot, gravity }
import ./load
import ./safety { demand, has_conflict, is_safe, rises_at_an_opening, take_turns, within_flow }
import ./show { Pump }
import ./usage { Instant }

// Why some shots can't play.
pub type Clash =
  | head(valve: Size)           // This jet needs more pressure than the pump has.
  | busy(valve: Size, at: Int)  // Two shots need this valve at once.
  | flow(at: Int)               // The open valves demand more than the pump supplies.

// What the clash says would really happen, at that valve and time, and to one of the added shots.
pub spec fn would_happen(clash: Clash, pump: Pump, booked: [Shot], added: [Shot]) -> Bool {
  match clash {
    :head(valve) => any shot in added {
      shot.valve == valve and shot.speed * shot.speed > 2 * gravity * pump.head
    }
    :busy(valve, at) => is_double_booked(booked, added, valve, at)
    :flow(at) => demand(booked, at) <= pump.flow < demand(booked + added, at)
  }
}

spec fn is_double_booked(booked: [Shot], added: [Shot], valve: Size, at: Int) -> Bool {
  any i in 0..added.size {
    has_valve(added[i], valve, at)
      and (is_in_use(booked, valve, at) or is_in_use(added[..i], valve, at))
  }
}

pub spec fn is_in_use(shots: [Shot], valve: Size, at: Int) -> Bool {
  any shot in shots { has_valve(shot, valve, at) }
}

spec fn has_valve(shot: Shot, valve: Size, at: Int) -> Bool {
  shot.valve == valve and shot.open_at <= at < shot.shut_at
}

// This is quicker than finding the clash, since it never looks through the booked shots.
pub fn can_play(pump: Pump, booked: Bookings, added: [Shot]) -> Bool {
  proved require is_safe(pump, booked.shots)
  claim result == is_safe(pump, booked.shots + added)

  first_too_fast(pump, added) is none
    and first_overload(pump, booked, added) is none
    and first_blocked(booked, added) is none
}

pub fn find_clash(pump: Pump, booked: Bookings, added: [Shot]) -> Clash? {
  proved require is_safe(pump, booked.shots)
  claim (result is none) == is_safe(pump, booked.shots + added)
  claim if result is some(clash) { would_happen(clash, pump, booked.shots, added) }

  if first_too_fast(pump, added) is some(shot) { return :head(shot.valve) }
  if find_busy_valve(booked, added) is some(clash) { return clash }
  :flow(try find_overload(pump, booked, added))
}

fn first_too_fast(pump: Pump, added: [Shot]) -> Shot? {
  added.first_where(shot => shot.speed * shot.speed > 2 * gravity * pump.head)
}

fn find_busy_valve(booked: Bookings, added: [Shot]) -> Clash? {
  proved require take_turns(booked.shots)
  claim (result is none) == take_turns(booked.shots + added)
  claim if result is some(clash) {
    clash is :busy(valve, at) and is_double_booked(booked.shots, added, valve, at)
  }

  i = try first_blocked(booked, added)
  shot = added[i]
  :busy(shot.valve, try (first_conflict(booked.shots, shot) else first_conflict(added[..i], shot)))
}

// Returns the position of the first added shot whose valve a booked or an earlier one has.
fn first_blocked(booked: Bookings, added: [Shot]) -> Size? {
  proved require take_turns(booked.shots)
  claim (result is none) == take_turns(booked.shots + added)
  claim if result is some(i) {
    i < added.size and (has_conflict(booked.shots, added[i]) or has_conflict(added[..i], added[i]))
  }

  var last_shut = Map<Size, Int>()  // This saves looking back through a long wave for every shot.
  for i, shot in added {
    invariant take_turns(booked.shots + added[..i])
    invariant every earlier in added[..i] {
      last_shut.get(earlier.valve) is some(at) and earlier.shut_at <= at
    }

    if booked.blocks(shot) { return i }
    free_at = last_shut.get(shot.valve) else shot.open_at
    if shot.open_at < free_at and first_conflict(added[..i], shot) is not none { return i }
    last_shut[shot.valve] = max(free_at, shot.shut_at)
  }

  none
}

// Returns a time when one of the others has the shot's valve.
fn first_conflict(others: [Shot], shot: Shot) -> Int? {
  other = try others.first_where(
    other => other.valve == shot.valve and other.overlaps(shot.open_at, shot.shut_at)
  )
  max(other.open_at, shot.open_at)
}

// Demand only rises when a valve opens, so an overload is blamed on an opening. It's that of the
// first shot to have been booked, or else added, of those that open while the pump is overloaded.
fn find_overload(pump: Pump, booked: Bookings, added: [Shot]) -> Int? {
  proved require within_flow(pump, booked.shots)
  claim if result is some(at) { demand(booked.shots + added, at) > pump.flow }
  claim if result is none { within_flow(pump, booked.shots + added) }

  from = try first_overload(pump, booked, added)
  proof rises_at_an_opening(booked.shots + added, from)
  overloaded_opening(pump, booked, added, from, booked.shots)
    else overloaded_opening(pump, booked, added, from, added)
}

// Returns when the first suspect in the list opens while the pump is overloaded, which it isn't
// before `from`.
fn overloaded_opening(
  pump: Pump,
  booked: Bookings,
  added: [Shot],
  from: Instant,
  suspects: [Shot],
) -> Int? {
  proved require any own in added { own.open_at <= from }
  claim if result is some(at) { demand(booked.shots + added, at) > pump.flow }
  claim if result is none {
    every shot in suspects {
      if from <= shot.open_at and any own in added { shot.open_at < own.shut_at } {
        demand(booked.shots + added, shot.open_at) <= pump.flow
      }
    }
  }

  steps = load.steps(added)
  end = (try steps.last()).at

  // A search that clears one opening usually clears the next ones too.
  var clear_from = from, clear_to = from
  for done, shot in suspects {
    invariant every at in clear_from..clear_to { demand(booked.shots + added, at) <= pump.flow }
    invariant every seen in suspects[..done] {
      if from <= seen.open_at < end { demand(booked.shots + added, seen.open_at) <= pump.flow }
    }

    at = shot.open_at
    if at < from or end <= at or clear_from <= at < clear_to { continue }

    next = steps.partition_point(step => step.at <= at)
    spare = pump.flow - steps[next - 1].flow
    clear_from = at
    clear_to = booked.first_demand_over(at, steps[next].at, spare) else steps[next].at
    if clear_to == at { return at }
  }

  none
}

// Returns the earliest time when the pump would be overloaded.
fn first_overload(pump: Pump, booked: Bookings, added: [Shot]) -> Instant? {
  proved require within_flow(pump, booked.shots)
  claim if result is some(first) { demand(booked.shots + added, first) > pump.flow }
  claim every at: Int {
    if result is none or at < (result else 0) { demand(booked.shots + added, at) <= pump.flow }
  }

  steps = load.steps(added)
  for i in 1..steps.size {
    invariant every at: Int {
      if steps.size > 0 and at < steps[i - 1].at { demand(booked.shots + added, at) <= pump.flow }
    }

    step = steps[i - 1]
    if booked.first_demand_over(step.at, steps[i].at, pump.flow - step.flow) is some(at) {
      return at
    }
  }

  none
}
