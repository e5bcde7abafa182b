import ./launch { launch }
import ./plan { bursts_of, plan }
import ./samples { SampleCues, cues_of, nozzle, small_pump }
import ./show { Jet, Level, Show }
import ./stage { width }

test "the first spray peaks on the beat, and none leaves a shut valve" (jet: Jet, level: Level) {
  shot = launch(jet, level)
  flight = flight_of(Burst { cue: "c", color: :white, jet, shot })
  found = sprays(flight)
  expect (2 * found[0].leaves_at + flight.lasts - 2 * jet.peak_at).abs() <= 1

  for spray in found {
    last_leaves_at = spray.leaves_at + (spray.flights - 1) * flight.lasts
    expect shot.open_at + jet.nozzle.open_delay <= spray.leaves_at <= last_leaves_at < shot.shut_at
    expect last_leaves_at + flight.lasts >= shot.shut_at
  }
}

test "all the water stays in the picture, and lands before it repeats" (samples: SampleCues) {
  outcomes = plan(small_pump, cues_of(samples))
  bursts = bursts_of(outcomes)
  stage =
    Stage(Show { pump: small_pump, tempo: none, nozzles: [nozzle(0)], cues: [] }, outcomes, bursts)
  for burst in bursts {
    flight = flight_of(burst)
    expect 0.0 < stage.x(flight.to_mm) < F64(width)
    expect flight.height_mm * stage.pixels_per_mm < waterline
    expect stage.start < flight.starts_at and flight.stops_at + flight.lasts < stage.end
  }
}
