// Decides whether more shots can play beside the ones that are already booked.
part proofs/clash

import ./launch { Shot, gravity }
import ./show { Pump }

// Why some shots can't play.
pub type Clash =
  | head(valve: Size)           // This jet needs more pressure than the pump has.
  | busy(valve: Size, at: Int)  // Two shots need this valve at once.
  | flow(at: Int)               // The open valves demand more than the pump supplies.

pub spec fn demand(shots: [Shot], at: Int) -> Int {
  shots.sum(shot => if shot.open_at <= at < shot.shut_at { shot.flow } else { 0 })
}

pub spec fn within_flow(pump: Pump, shots: [Shot]) -> Bool {
  every at: Int { demand(shots, at) <= pump.flow }
}

pub spec fn within_head(pump: Pump, shots: [Shot]) -> Bool {
  every shot in shots { shot.speed * shot.speed <= 2 * gravity * pump.head }
}

// Of any two shots from one valve, one has shut by the time that the other opens.
pub spec fn take_turns(shots: [Shot]) -> Bool {
  every i in 0..shots.size {
    every j in 0..i {
      if shots[i].valve == shots[j].valve {
        shots[i].shut_at <= shots[j].open_at or shots[j].shut_at <= shots[i].open_at
      }
    }
  }
}

pub spec fn is_safe(pump: Pump, shots: [Shot]) -> Bool {
  within_flow(pump, shots) and within_head(pump, shots) and take_turns(shots)
}

// What the clash says would really happen, at that valve and time, and to one of the added shots.
pub spec fn would_happen(clash: Clash, pump: Pump, booked: [Shot], added: [Shot]) -> Bool {
  match clash {
    :head(valve) => any shot in added {
      shot.valve == valve and shot.speed * shot.speed > 2 * gravity * pump.head
    }
    :busy(valve, at) => is_double_booked(booked, added, valve, at)
    :flow(at) => demand(booked, at) <= pump.flow < demand(booked + added, at)
  }
}

spec fn is_double_booked(booked: [Shot], added: [Shot], valve: Size, at: Int) -> Bool {
  any i in 0..added.size {
    has_valve(added[i], valve, at)
      and (is_in_use(booked, valve, at) or is_in_use(added[..i], valve, at))
  }
}

pub spec fn is_in_use(shots: [Shot], valve: Size, at: Int) -> Bool {
  any shot in shots { has_valve(shot, valve, at) }
}

spec fn has_valve(shot: Shot, valve: Size, at: Int) -> Bool {
  shot.valve == valve and shot.open_at <= at < shot.shut_at
}

pub fn find_clash(pump: Pump, booked: [Shot], added: [Shot]) -> Clash? {
  proved require is_safe(pump, booked)
  claim (result is none) == is_safe(pump, booked + added)
  claim if result is some(clash) { would_happen(clash, pump, booked, added) }

  if added.first_where(shot => shot.speed * shot.speed > 2 * gravity * pump.head) is some(shot) {
    return :head(shot.valve)
  }

  if find_busy_valve(booked, added) is some(clash) { return clash }
  :flow(try find_overload(pump, booked, added))
}

fn find_busy_valve(booked: [Shot], added: [Shot]) -> Clash? {
  proved require take_turns(booked)
  claim (result is none) == take_turns(booked + added)
  claim if result is some(clash) {
    clash is :busy(valve, at) and is_double_booked(booked, added, valve, at)
  }

  for i, shot in added {
    if first_conflict(booked, shot) is some(at) { return :busy(shot.valve, at) }
    if first_conflict(added[..i], shot) is some(at) { return :busy(shot.valve, at) }
  }

  none
}

// Returns a time when one of the others has the shot's valve.
fn first_conflict(others: [Shot], shot: Shot) -> Int? {
  other = try others.first_where(
    other => other.valve == shot.valve and other.overlaps(shot.open_at, shot.shut_at)
  )
  max(other.open_at, shot.open_at)
}

// Demand only rises when a valve opens, so those are the only moments to try. Shots that play
// before or after all of the added ones make no difference, and are left out for speed.
fn find_overload(pump: Pump, booked: [Shot], added: [Shot]) -> Int? {
  proved require within_flow(pump, booked)
  claim if result is some(at) { demand(booked + added, at) > pump.flow }
  claim if result is none { within_flow(pump, booked + added) }

  from = (try added.min_by(shot => shot.open_at)).open_at
  to = (try added.max_by(shot => shot.shut_at)).shut_at
  near = booked.filter(shot => shot.overlaps(from, to)) + added
  for shot in near {
    if flow_at(near, shot.open_at) > pump.flow { return shot.open_at }
  }

  prove every at: Int { demand(booked + added, at) <= pump.flow } by {
    peaks_at_an_opening(near, pump.flow, at)
  }

  none
}

pub fn flow_at(shots: [Shot], at: Int) -> Int {
  claim result == demand(shots, at)

  shots.sum(shot => if shot.is_open(at) { Int(shot.flow) } else { 0 })
}

// Every valve that's open at some time was also open when the latest of them opened.
proof fn peaks_at_an_opening(shots: [Shot], limit: Int, at: Int) {
  require limit >= 0, every shot in shots { demand(shots, shot.open_at) <= limit }
  claim demand(shots, at) <= limit

  if shots.filter(shot => shot.open_at <= at).max_by(shot => shot.open_at) is some(latest) {
    sum_le(
      shots,
      shot => if shot.open_at <= at < shot.shut_at { shot.flow } else { 0 },
      shot => if shot.open_at <= latest.open_at < shot.shut_at { shot.flow } else { 0 },
    )
  }
}
