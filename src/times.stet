// Adds up the times that a show file gives, and only then rounds them to milliseconds.
import ./mistake { Mistake, mistake }
import ./show { Time }

// A time of up to a day in nanoseconds, so that a cue's moment and a step add up before rounding.
// It's rounded up, so that a time on a half millisecond goes the same way whatever added up to it.
pub type Nanos = Int where 0 <= it <= nanos_per_day

pub const nanos_per_ms = 1_000_000
pub const nanos_per_day = 86_400_000_000_000

// A duration as it's written, which is `scaled / scale` nanoseconds. Even a nanosecond of rounding
// would make eight beats too short for eight pieces of one, and would build up along a wave.
pub type ExactTime { scaled: i128, scale: Int }

pub fn ExactTime.new(scaled: i128, scale: Int = 1) -> ExactTime { ExactTime { scaled, scale } }

// Returns how long this many of them take.
pub fn ExactTime.nanos(self, count: Int = 1) -> Nanos {
  total = (@scaled * count).div_round(@scale, :up) else panic("the scale isn't 0")
  Nanos.of(total) else fail past_24_hours()
}

// The gap between two peaks may be rounded down, so a hold has to be, or it could run into a jet
// that was written to follow it.
pub fn ExactTime.as_hold(self) -> Time { @nanos() / nanos_per_ms }

pub fn ExactTime.is_shorter_than(self, ms: Int) -> Bool {
  @scaled < i128(ms) * nanos_per_ms * @scale
}

// Returns how many whole ones fit in the other.
pub fn ExactTime.times_in(self, other: ExactTime) -> Int {
  Int(other.scaled * @scale / (@scaled * other.scale))
}

// Returns the millisecond that's nearest to a peak this long after a cue's moment.
pub fn peak_time(moment: Nanos, after: Nanos) -> Time {
  Time.of((moment + after + nanos_per_ms / 2) / nanos_per_ms) else fail past_24_hours()
}

fn past_24_hours() -> Mistake { mistake("the cue runs past 24 hours") }
