// Animates the droplets of one burst.
import markup
import random
import ./motion { Point, appear, change, drift, pixels, toss }
import ./plan { Burst }
import ./stage { Flight, Stage, flight_of, waterline }

const sprays_in_the_air = 32
const drops_in_a_spray = 8
const ripple_ms = 900

// A small cluster of drops, which flies again each time it lands for as long as the valve is open.
// That way a long jet takes no more of the file than a short one.
data Spray { leaves_at: Int, flights: Int }

fn sprays(flight: Flight) -> List<Spray> {
  List
    .filled_by(sprays_in_the_air, i => flight.starts_at + flight.lasts * i / sprays_in_the_air)
    .filter(at => at < flight.stops_at)
    .map(at => Spray { leaves_at: at, flights: (flight.stops_at - at).ceil_div(flight.lasts) })
}

pub fn draw(stage: Stage, burst: Burst, edit scatter: random.Rng) -> Html {
  flight = flight_of(burst)
  thickness = (F64(burst.jet.nozzle.bore) / 1500.0).clamp(2.0, 6.0)
  var drops = List<Html>()
  for spray in sprays(flight) { drops.push(draw_spray(stage, flight, spray, edit scatter)) }

  """
    <g stroke="{burst.color.hex}" fill="{burst.color.hex}" stroke-width="{pixels(thickness)}">
    {draw_surface(stage, flight)}
    {drops}</g>

    """
}

// The first drop flies true, and the others drift away from it.
fn draw_spray(stage: Stage, flight: Flight, spray: Spray, edit scatter: random.Rng) -> Html {
  height = flight.height_mm * stage.pixels_per_mm
  spread = 10.0 + height / 9.0
  from = Point { x: stage.x(flight.from_mm), y: waterline }
  to = Point { x: stage.x(flight.to_mm), y: waterline }
  var leaving: List<Point> = [from], landing: List<Point> = [to]
  for _ in 1..drops_in_a_spray {
    // A head start along the stream fills the gap to the spray in front.
    lead = scatter.float() / F64(sprays_in_the_air)
    leaving.push(Point { x: from.x + (to.x - from.x) * lead, y: from.y - 4.0 * height * lead })
    landing.push(Point {
      x: to.x + (scatter.float() - scatter.float()) * spread,
      y: to.y + scatter.float() * spread * 0.7,
    })
  }

  timing = stage.timing(spray.leaves_at, flight.lasts, spray.flights)
  "<path>{drift(leaving, landing, timing)}{toss(height, timing)}</path>\n"
}

// The nozzle's lamp shines while water runs, and ripples spread from where it lands.
fn draw_surface(stage: Stage, flight: Flight) -> Html {
  runs = flight.stops_at - flight.starts_at
  lamp = appear(stage.timing(flight.starts_at, runs))
  ripple = stage.timing(flight.starts_at + flight.lasts, ripple_ms, runs.ceil_div(ripple_ms))

  """
    <ellipse cx="{pixels(stage.x(flight.from_mm))}" cy="{waterline + 4.0}" rx="34" ry="9"
      stroke="none" filter="url(#glow)" display="none">{lamp}</ellipse>
    <ellipse cx="{pixels(stage.x(flight.to_mm))}" cy="{waterline + 4.0}" fill="none" stroke-width="1.5">
    {change("rx", 4.0, 60.0, ripple)}{change("ry", 1.0, 11.0, ripple)}
    {change("opacity", 0.8, 0.0, ripple)}</ellipse>
    """
}
