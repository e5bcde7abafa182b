import ./plan { bursts_of, plan }
import ./show_file

fn until(end: Int) -> Stage {
  Stage { middle_mm: 0.0, pixels_per_mm: 1.0, start: -500, end }
}

test "the ticks are beats if there's a tempo, and otherwise seconds" {
  expect ticks(until(1000), 120_000).map(tick => (tick.at, tick.label))
    == [(0, "beat 1"), (500, "beat 2"), (1000, "beat 3")]
  expect ticks(until(1500), none).map(tick => tick.label) == ["0 s", "1 s"]
  expect 10 <= ticks(until(86_400_000), 1_000_000).size <= 20
}

test "a cue that's dropped after the last water is still on the timeline" {
  show = show_file.parse("""
    pump flow=11.558l/min head=5m
    nozzle a x=0m bore=5mm
    jet fits nozzles=a at=1s height=4.905m
    jet huge nozzles=a at=60s height=99m
    """)
  outcomes = plan(show.pump, show.cues)
  stage = Stage(show, bursts_of(outcomes))
  expect stage.end > 60_000
  expect draw(stage, show, outcomes).text().contains("<title>huge, line 4: dropped</title>")
  expect load_outline(stage, show, outcomes) == "M110 750H118.6V700.0H127.2V750.0Z"
}
