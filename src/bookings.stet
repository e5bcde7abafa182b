// The shots that are booked so far. A cue is tried at up to 100 levels, so these are indexed by
// time, and no try has to look through them.
import ./launch { Shot }
import ./safety { demand, has_conflict }
import ./usage { Instant, Usage, earliest, latest }

pub type Bookings {
  pub readonly shots: List<Shot> = [],  // in the order that they were booked
  flow: Usage = Usage(),
  valves: Map<Size, Usage> = Map(),  // Each shot uses one of its valve.
}
  claim every at in earliest..latest { @flow.amount(at) == demand(@shots, at) }
  claim every shot in @shots { @valves.has(shot.valve) }
  claim every valve, usage in @valves {
    every at in earliest..latest { usage.amount(at) == users(@shots, valve, at) }
  }

spec fn users(shots: [Shot], valve: Size, at: Int) -> Int {
  shots.count(shot => shot.valve == valve and shot.open_at <= at < shot.shut_at)
}

pub fn Bookings.new() -> Bookings {
  claim result.shots.is_empty()

  Bookings {}
}

pub fn Bookings.book(edit self, added: [Shot]) {
  claim @shots == old @shots + added

  for shot in added { @book_one(shot) }
}

fn Bookings.book_one(edit self, shot: Shot) {
  claim @shots == old @shots + [shot]

  @shots.push(shot)
  @flow.add(shot.open_at, shot.shut_at, shot.flow)
  @valves.get_or_insert(shot.valve, Usage()).add(shot.open_at, shot.shut_at, 1)
}

// Whether a booked shot has this one's valve at any time that it needs it.
pub fn Bookings.blocks(self, shot: Shot) -> Bool {
  claim result == has_conflict(@shots, shot)

  prove every other in @shots {
    if other.valve == shot.valve and other.overlaps(shot.open_at, shot.shut_at) {
      users(@shots, shot.valve, max(other.open_at, shot.open_at)) > 0
    }
  }

  @valves.get(shot.valve) is some(valve)
    and valve.first_over(shot.open_at, shot.shut_at, 0) is not none
}

// Returns the first time in the period when the booked shots demand more than the limit.
pub fn Bookings.first_demand_over(self, from: Instant, to: Instant, limit: Int) -> Instant? {
  claim if result is some(at) { from <= at < to and demand(@shots, at) > limit }
  claim every at in from..(result else to) { demand(@shots, at) <= limit }

  @flow.first_over(from, to, limit)
}
