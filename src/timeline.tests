import ./gardens { between }
import ./plan { bursts_of }
import ./show_file
import ./shows { curtain_garden }

fn until(end: Int) -> Stage {
  Stage { middle_mm: 0.0, pixels_per_mm: 1.0, start: -500, end }
}

test "the ticks are beats if there's a tempo, and otherwise seconds" {
  expect ticks(until(1000), 120_000_000).map(tick => (tick.at, tick.label))
    == [(0, "beat 1"), (500, "beat 2"), (1000, "beat 3")]
  expect ticks(until(1500), none).map(tick => tick.label) == ["0 s", "1 s"]
  expect 10 <= ticks(until(86_400_000), 1_000_000_000).size <= 20
}

test "the ticks stay on the beat at a precise tempo" {
  expect ticks(until(3_700_000), 133_333_333).map(tick => (tick.at, tick.label)).last()
    == (3_686_400, "beat 8193")
}

// A show's strip, and the stage and the pump's load that are drawn in it.
data Strip { svg: Text, stage: Stage, outline: Text }

fn strip_of(text: Str) -> Strip {
  show = show_file.parse(text)
  schedule = Schedule(show)
  stage = Stage(show, schedule.cues, bursts_of(schedule.outcomes()))
  outline = load_outline(stage, show, schedule)
  Strip { svg: draw(stage, show, schedule).text(), stage, outline }
}

test "a cue that's dropped after the last water is still on the timeline" {
  strip = strip_of("""
    pump flow=11.558l/min head=5m
    nozzle a x=0m bore=5mm
    jet fits nozzles=a at=1s height=4.905m
    jet huge nozzles=a at=60s height=99m
    """)
  expect strip.stage.end > 60_000
  expect strip.svg.contains("<title>huge, line 4: dropped</title>")
  expect strip.outline == "M110 750H118.6V700.0H127.2V750.0Z"
}

// The strip runs from -4.5 s to 16.7 s, so a second is 50 pixels.
test "the flush is in the pump's load, and has no dot or bar" {
  strip = strip_of("""
    pump flow=11.558l/min head=5m
    nozzle a x=0m bore=5mm
    flush height=4.905m hold=3s
    jet late nozzles=a at=13.7s height=4.905m hold=1s
    """)
  expect strip.svg.contains("M110 750H135.0V700.0H285.0V750.0H970.0V700.0H1020.0V750.0Z")
  expect strip.svg.count("<title>") == 1 and not strip.svg.contains("flush")
}

test "a long flush doesn't squeeze the ticks' labels together" {
  strip = strip_of("""
    pump flow=20l/min head=5m
    nozzle a x=0m bore=5mm
    flush height=1m hold={each("2s", "60s")}
    jet late nozzles=a at=17s height=1m
    """)
  labels = strip.svg.lines().filter(line => line.ends_with(" s</text>"))
  places = labels.map(label => between(label, "x=\"", "\"").to_float() else panic("a number"))
  expect 53.0 <= places[1] - places[0] <= 106.0
}

// The curtain has to dip for the crown, and to pause for the solo in its last piece.
fn strip_with(split: Str) -> Text {
  cues = """
    jet curtain nozzles=a,b at=0s height=2m hold=19s {split}
    jet big nozzles=crown at=6s height=1m priority=1
    jet solo nozzles=a at=11s height=1m priority=1
    """
  strip_of(curtain_garden(a: "open=61ms", b: "") + cues).svg
}

// The strip runs from -1.2 s to 20 s, so a second is 50 pixels, and the music starts at 170.
test "a cue in part has a bar for each stretch, and the strip is long enough for its last pause" {
  strip = strip_with("split=5s")
  bars = strip.split_text("<rect ").filter(rect => rect.contains("<title>curtain"))
  expect bars.map(bar => "{bar.cut_text(" height=").0} {between(bar, "<title>", "<")}") == [
    `x="170.0" y="637" width="250.0" curtain, line 5, from 0.000 s to 5.000 s: in full`,
    `x="420.0" y="655" width="250.0" curtain, line 5, from 5.000 s to 10.000 s: lowered to 62%`,
    `x="670.0" y="673" width="450.0" curtain, line 5, from 10.000 s to 19.000 s: dropped`,
  ]

  expect strip.count("<circle") == 2
}

test "a split cue with one stretch is drawn as if it weren't split" {
  expect strip_with("split=10s") == strip_with("")
}
