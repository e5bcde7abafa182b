// Says whether more shots can play beside the ones that are already booked. A cue is tried at up to
// 100 levels, so nothing here looks through the booked shots. clash.stet picks the reason for a no.
import ./bookings { Bookings }
import ./launch { Shot, gravity }
import ./load
import ./safety { demand, has_conflict, is_safe, take_turns, within_flow }
import ./show { Pump }
import ./usage { Instant }

// Each `first_` search below finds where one rule is first broken. Only a yes or a no is wanted
// here, so their order can change nothing but the speed.
pub fn can_play(pump: Pump, booked: Bookings, added: [Shot]) -> Bool {
  proved require is_safe(pump, booked.shots)
  claim result == is_safe(pump, booked.shots + added)

  first_shot_over_head(pump, added) is none
    and first_time_over_flow(pump, booked, added) is none
    and first_shot_on_busy_valve(booked, added) is none
}

pub fn first_shot_over_head(pump: Pump, added: [Shot]) -> Shot? {
  added.first_where(shot => shot.speed * shot.speed > 2 * gravity * pump.head)
}

// Returns the earliest time when the pump would be overloaded.
pub fn first_time_over_flow(pump: Pump, booked: Bookings, added: [Shot]) -> Instant? {
  proved require within_flow(pump, booked.shots)
  claim if result is some(first) { demand(booked.shots + added, first) > pump.flow }
  claim every at: Int {
    if result is none or at < (result else 0) { demand(booked.shots + added, at) <= pump.flow }
  }

  steps = load.steps(added)
  for i in 1..steps.size {
    invariant every at: Int {
      if steps.size > 0 and at < steps[i - 1].at { demand(booked.shots + added, at) <= pump.flow }
    }

    step = steps[i - 1]
    if booked.first_demand_over(step.at, steps[i].at, pump.flow - step.flow) is some(at) {
      return at
    }
  }

  none
}

// Returns the position of the first added shot whose valve a booked or an earlier one has.
pub fn first_shot_on_busy_valve(booked: Bookings, added: [Shot]) -> Size? {
  proved require take_turns(booked.shots)
  claim (result is none) == take_turns(booked.shots + added)
  claim if result is some(i) {
    i < added.size and (has_conflict(booked.shots, added[i]) or has_conflict(added[..i], added[i]))
  }

  var last_shut = Map<Size, Int>()  // This saves looking back through a long wave for every shot.
  for i, shot in added {
    invariant take_turns(booked.shots + added[..i])
    invariant every earlier in added[..i] {
      last_shut.get(earlier.valve) is some(at) and earlier.shut_at <= at
    }

    if booked.blocks(shot) { return i }
    free_at = last_shut.get(shot.valve) else shot.open_at
    if shot.open_at < free_at and added[..i].any(other => other.blocks(shot)) { return i }
    last_shut[shot.valve] = max(free_at, shot.shut_at)
  }

  none
}
