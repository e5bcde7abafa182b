// Maps the pond onto the picture, and the show's time onto the animation's.
import ./launch { gravity }
import ./motion { Timing }
import ./plan { Burst, Outcome }
import ./show { Show }

pub const width = 1200
pub const waterline = 540.0

const room_across = 1000.0
const room_above = 440.0

// One scale serves both directions, so arcs keep their shape. The animation repeats the part of the
// show from `start` to `end`.
pub data Stage { middle_mm: F64, pixels_per_mm: F64, start: Int, end: Int }

pub fn Stage.new(show: Show, outcomes: [Outcome], bursts: [Burst]) -> Stage {
  flights = bursts.map(burst => flight_of(burst))
  places = show.nozzles.map(nozzle => F64(nozzle.x)) + flights.map(flight => flight.to_mm)
  left = places.min_by(x => x) else 0.0
  right = places.max_by(x => x) else 0.0
  top = flights.max_by(flight => flight.height_mm)?.height_mm else 1000.0
  last_splash = flights.map(flight => flight.stops_at + flight.lasts).max() else 0
  last_cue = outcomes.map(outcome => shown_until(outcome)).max() else 0

  Stage {
    middle_mm: (left + right) / 2.0,
    pixels_per_mm: 1.0 / max((right - left) / room_across, top / room_above),
    start: min(bursts.map(burst => burst.shot.open_at).min() else 0, 0) - 500,
    end: max(last_splash, last_cue) + 1000,
  }
}

// The strip has a dot for a whole cue, and bars for one in part, whose last may be a pause.
fn shown_until(outcome: Outcome) -> Int {
  if outcome.stretches[..] is [_, .., last] { last.span.end() } else { outcome.cue.first_peak() }
}

pub fn Stage.x(self, mm: F64) -> F64 { F64(width) / 2.0 + (mm - @middle_mm) * @pixels_per_mm }

pub fn Stage.timing(self, at: Int, lasts: Int, repeats: Int = 1) -> Timing {
  Timing { begins: at - @start, lasts, repeats }
}

// Drops leave from `starts_at` until just before `stops_at`, and each flies for `lasts` ms.
pub data Flight {
  starts_at: Int,
  stops_at: Int,
  lasts: Int,
  from_mm: F64,
  to_mm: F64,
  height_mm: F64,
}

// This works forward from the valve's orders and its speed, and never looks at the cue's beat.
pub fn flight_of(burst: Burst) -> Flight {
  nozzle = burst.jet.nozzle
  shot = burst.shot
  climb_seconds = F64(shot.upward) / F64(gravity)
  across = F64(shot.speed) * F64(nozzle.aim.right) / 1_000_000.0

  Flight {
    starts_at: shot.open_at + nozzle.open_delay,
    stops_at: shot.close_at + nozzle.close_delay,
    lasts: (2000 * shot.upward + gravity / 2) / gravity,
    from_mm: F64(nozzle.x),
    to_mm: F64(nozzle.x) + across * 2.0 * climb_seconds,
    height_mm: F64(shot.upward) * climb_seconds / 2.0,
  }
}
