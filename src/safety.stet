// What it means for shots to be safe for the pump and the valves. These rules never run. The code
// that plans a show is proved against them.
part proofs/safety

import ./launch { Shot, gravity }
import ./show { Pump }

pub spec fn is_safe(pump: Pump, shots: [Shot]) -> Bool {
  within_flow(pump, shots) and within_head(pump, shots) and take_turns(shots)
}

pub spec fn within_flow(pump: Pump, shots: [Shot]) -> Bool {
  every at: Int { demand(shots, at) <= pump.flow }
}

pub spec fn demand(shots: [Shot], at: Int) -> Int {
  shots.sum(shot => if shot.open_at <= at < shot.shut_at { shot.flow } else { 0 })
}

pub spec fn within_head(pump: Pump, shots: [Shot]) -> Bool {
  every shot in shots { shot.speed * shot.speed <= 2 * gravity * pump.head }
}

// Of any two shots from one valve, one has shut by the time that the other opens.
pub spec fn take_turns(shots: [Shot]) -> Bool {
  every i in 0..shots.size {
    every j in 0..i {
      if shots[i].valve == shots[j].valve {
        shots[i].shut_at <= shots[j].open_at or shots[j].shut_at <= shots[i].open_at
      }
    }
  }
}

// One of the others has the shot's valve at some time that the shot needs it.
pub spec fn has_conflict(others: [Shot], shot: Shot) -> Bool {
  any other in others {
    other.valve == shot.valve and other.overlaps(shot.open_at, shot.shut_at)
  }
}
