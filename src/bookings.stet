// The shots that are booked so far. A cue is tried at up to 100 levels, so these are indexed by
// time, and no try has to look through them.
import ./launch { Shot }
import ./usage { Instant, Usage }

pub type Bookings {
  pub readonly shots: List<Shot> = [],  // in the order that they were booked
  flow: Usage = Usage(),
  valves: Map<Size, Usage> = Map(),  // Each shot uses one of its valve.
}

pub fn Bookings.new() -> Bookings { Bookings {} }

pub fn Bookings.book(edit self, added: [Shot]) {
  for shot in added {
    @shots.push(shot)
    @flow.add(shot.open_at, shot.shut_at, shot.flow)
    @valves.get_or_insert(shot.valve, Usage()).add(shot.open_at, shot.shut_at, 1)
  }
}

// Whether a booked shot has this one's valve at any time that it needs it.
pub fn Bookings.blocks(self, shot: Shot) -> Bool {
  @valves.get(shot.valve) is some(valve)
    and valve.first_over(shot.open_at, shot.shut_at, 0) is not none
}

// Returns the first time in the period when the booked shots demand more than the limit.
pub fn Bookings.first_demand_over(self, from: Instant, to: Instant, limit: Int) -> Instant? {
  @flow.first_over(from, to, limit)
}
