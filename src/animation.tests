// Plays the saved picture, and checks it against the water that the saved valve list would throw.
import server/scenarios
import ./gardens { Garden, Opening, gravity, with_curtains, with_flush }
import ./main { with_tool }
import ./runs { play }
import ./viewer { Point, Stream, distance }

// How the picture maps the pond and the music. That's read from its nozzles and its timeline, and
// not from its water. Pixels are written to a tenth, so `blur` is the share by which the scale may
// be off.
data View { origin: Point, pixels_per_mm: F64, blur: F64, first_beat: Int, loops_at: Int }

fn view_of(garden: Garden, svg: Str) -> View {
  (west, east) = (garden.nozzles[0], garden.nozzles[2])
  mouth = viewer.mouth_of(svg, west.name)
  span = viewer.mouth_of(svg, east.name).x - mouth.x
  pixels_per_mm = span / (east.x - west.x)
  cue = garden.cues[0]

  View {
    origin: Point { ..mouth, x: mouth.x - west.x * pixels_per_mm },
    pixels_per_mm,
    blur: 0.1 / span,
    first_beat: viewer.beat_of(svg, cue.name) - cue.jets[0].peak_at,
    loops_at: viewer.loop_length(svg),
  }
}

// Returns where a real drop from this opening is in the picture, this long after it leaves.
fn View.place(self, opening: Opening, ms: F64) -> Point {
  seconds = ms / 1000.0
  across = opening.nozzle.x + opening.speed * opening.nozzle.angle.sin() * seconds
  height = (opening.upward() - gravity * seconds / 2.0) * seconds
  Point { x: @origin.x + across * @pixels_per_mm, y: @origin.y - height * @pixels_per_mm }
}

// Fails the test unless the drops fly where this opening's water would, and while it would.
fn check_stream(view: View, opening: Opening, stream: Stream) {
  starts = view.first_beat + opening.leaves_at()
  stops = view.first_beat + opening.shut_at()
  flight_ms = 2000.0 * opening.upward() / gravity
  mouth = view.place(opening, 0.0)
  landing = view.place(opening, flight_ms)
  rise = mouth.y - view.place(opening, flight_ms / 2.0).y

  // This allows for the rounding of pixels, and of a flight's time to the millisecond.
  slack = 0.25
    + view.blur * (distance(view.origin, landing) + distance(view.origin, mouth) + rise)
    + opening.speed * 0.001 * view.pixels_per_mm

  var departures = List<Int>()
  for spray in stream.sprays {
    timing = spray.timing
    expect (F64(timing.lasts) - flight_ms).abs() < 0.71
    expect timing.begins + timing.lasts * timing.repeats < view.loops_at
    departures.extend(List.filled_by(timing.repeats, i => timing.begins + timing.lasts * i))
    for frame in spray.track {
      expect distance(frame.place, view.place(opening, frame.share * F64(timing.lasts))) < slack
      expect 0.0 < frame.place.x < 1200.0 and frame.place.y > 0.0
    }

    expect spray.scatter < 13.0 + rise / 7.0 + distance(mouth, landing) / 30.0
  }

  // The stream is unbroken, from when the valve has opened until it has shut.
  departures.sort()
  expect departures[0] == starts and starts > 0
  for i, at in departures {
    expect at < stops and F64((departures.get(i + 1) else stops) - at) < flight_ms / 32.0 + 1.1
  }

  expect stream.lamp.lasts == stops - starts
  expect (stream.ripple_x - landing.x).abs() < slack
  expect (F64(stream.ripple.begins - starts) - flight_ms).abs() < 0.71
}

test "the saved picture's drops fly as the saved valves would throw them" (seed: u64)
    with scenarios {
  with_tool(() => {
    garden = each(Garden(seed), with_curtains(seed, ["veil", "curtain"]), with_flush(seed))
    output = play(garden)
    view = view_of(garden, output.svg)
    streams = viewer.streams(output.svg)
    expect streams.size == output.openings.size
    for opening in output.openings {
      lit = streams.filter(
        stream => stream.lamp.begins == view.first_beat + opening.leaves_at()
          and stream.lamp_x == viewer.mouth_of(output.svg, opening.nozzle.name).x
      )
      expect lit.size == 1
      check_stream(view, opening, lit[0])
    }
  })
}

test "the same show always draws the same" (seed: u64) with scenarios {
  with_tool(() => { expect play(Garden(seed)).svg == play(Garden(seed)).svg })
}
