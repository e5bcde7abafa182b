// Works backward from the moment that a jet should peak to its speed and its valve's timings.
import ./show { Aim, Bore, Height, Jet, Level }
import ./usage { Instant }

pub const gravity = 9810  // mm/s²

pub type Speed = Int where 0 <= it <= 300_000     // mm/s
pub type Flow = Int where 0 <= it <= 200_000_000  // ml/min

// One opening of a valve. It counts against the pump from `open_at` until just before `shut_at`.
pub data Shot {
  valve: Size,
  open_at: Instant,  // the order to open
  close_at: Int,     // the order to close
  shut_at: Instant,  // when the valve has finished closing
  upward: Speed,     // the vertical part of `speed`
  speed: Speed,
  flow: Flow,
} where open_at < close_at <= shut_at

pub fn Shot.is_open(self, at: Int) -> Bool { @open_at <= at < @shut_at }

pub fn Shot.overlaps(self, from: Int, to: Int) -> Bool { @open_at < to and from < @shut_at }

// Whether this has the other's valve at any time that the other needs it.
pub fn Shot.blocks(self, other: Shot) -> Bool {
  @valve == other.valve and @overlaps(other.open_at, other.shut_at)
}

// Gravity stops the first drop within half a millisecond of the jet's beat.
pub spec fn peaks_on_beat(shot: Shot, jet: Jet) -> Bool {
  climb = jet.peak_at - (shot.open_at + jet.nozzle.open_delay)
  (1000 * shot.upward - gravity * climb).abs() * 2 <= gravity
}

// The speed is the greatest whole one that doesn't overshoot that share of the jet's height.
pub spec fn reaches(shot: Shot, jet: Jet, level: Level) -> Bool {
  needed = 2 * gravity * jet.height * level
  100 * shot.upward * shot.upward <= needed < 100 * (shot.upward + 1) * (shot.upward + 1)
}

// The flow that's counted is no less than the bore's area times the speed, since pi is under
// 3.1415927. The 4 is from the area, and the rest turns µm² × mm/s into ml/min.
pub spec fn counts_all_its_water(shot: Shot, bore: Bore) -> Bool {
  shot.flow * 4 * 1_000_000_000 * 10_000_000 >= 31_415_927 * bore * bore * shot.speed * 60
}

// It's also no more than that, rounded up, with a pi of 3.141593. A flow that was counted too high
// would lower cues that the pump could supply.
pub spec fn counts_only_its_water(shot: Shot, bore: Bore) -> Bool {
  (shot.flow - 1) * 4 * 1_000_000_000 * 1_000_000 < 3_141_593 * bore * bore * shot.speed * 60
}

// The valve is given the least whole speed whose vertical part is `upward` or more.
pub spec fn is_just_fast_enough(shot: Shot, aim: Aim) -> Bool {
  (shot.speed - 1) * aim.up < shot.upward * 1_000_000 <= shot.speed * aim.up
}

// A controller is told `speed`, and never sees `upward`. Rounding it up makes a leaning jet climb
// up to 0.102 ms longer, so the real water peaks within 0.61 ms of the beat.
pub spec fn peaks_on_beat_as_ordered(shot: Shot, jet: Jet) -> Bool {
  climb = jet.peak_at - (shot.open_at + jet.nozzle.open_delay)
  (shot.speed * jet.nozzle.aim.up - 1000 * gravity * climb).abs() <= 610 * gravity
}

// All that's true of a jet's shot at any level: the valve, the timings and the flow are those of
// the jet's own nozzle.
pub spec fn throws(shot: Shot, jet: Jet) -> Bool {
  shot.valve == jet.nozzle.valve
    and peaks_on_beat(shot, jet)
    and peaks_on_beat_as_ordered(shot, jet)
    and is_just_fast_enough(shot, jet.nozzle.aim)
    and counts_all_its_water(shot, jet.nozzle.bore)
    and counts_only_its_water(shot, jet.nozzle.bore)
    and shot.shut_at == shot.close_at + jet.nozzle.close_delay
    and shot.shut_at - (shot.open_at + jet.nozzle.open_delay) == jet.hold
}

pub fn launch(jet: Jet, level: Level) -> Shot {
  claim throws(result, jet)
  claim reaches(result, jet, level)

  upward = upward_speed(jet.height, level)
  speed = (upward * 1_000_000).ceil_div(jet.nozzle.aim.up)
  leaves_at = jet.peak_at - climb_ms(jet.height, level)
  shut_at = leaves_at + jet.hold

  Shot {
    valve: jet.nozzle.valve,
    open_at: leaves_at - jet.nozzle.open_delay,
    close_at: shut_at - jet.nozzle.close_delay,
    shut_at,
    upward,
    speed,
    flow: flow_through(jet.nozzle.bore, speed),
  }
}

fn upward_speed(height: Height, level: Level) -> Speed {
  (2 * gravity * height * level / 100).isqrt()
}

// How long water takes from the nozzle to its peak, at this percent of the height.
pub fn climb_ms(height: Height, level: Level) -> Int {
  (1000 * upward_speed(height, level) + gravity / 2) / gravity
}

// This is the bore's area times the speed. It's rounded up, and 355/113 is a little over pi, so the
// pump's load is never underestimated.
fn flow_through(bore: Bore, speed: Speed) -> Flow {
  (355 * 3 * bore * bore * speed).ceil_div(113 * 200_000_000)
}
