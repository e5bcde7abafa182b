// Reads a saved SVG as a browser would play it. This shares no code with the program. Lengths are
// in pixels, and times are in ms from the start of the animation.
import ./gardens { between, in_thousandths, whole }

pub data Point { x: F64, y: F64 }
pub data Timing { begins: Int, lasts: Int, repeats: Int }

// Where a drop is, at this share of its flight.
pub data Frame { share: F64, place: Point }

// Some drops that fly together. `track` follows the first, and `scatter` is how far from it any of
// the others starts or ends.
pub data Spray { timing: Timing, track: List<Frame>, scatter: F64 }

// All that's drawn for one opening.
pub data Stream {
  color: Text,
  lamp_x: F64,
  lamp: Timing,
  ripple_x: F64,
  ripple: Timing,
  sprays: List<Spray>,
}

pub fn streams(svg: Str) -> List<Stream> {
  svg.split_text("<g stroke=\"#").list()[1..].map(rest => {
    group = rest.cut_text("</g>").0
    [_, lamp, ripple] = group.split_text("<ellipse ").list()[..] else panic("a lamp and a ripple")
    Stream {
      color: group.cut('"').0,
      lamp_x: number(between(lamp, "cx=\"", "\"")),
      lamp: timing_of(lamp),
      ripple_x: number(between(ripple, "cx=\"", "\"")),
      ripple: timing_of(ripple),
      sprays: group.split_text("<path>").list()[1..].map(path => spray_of(path)),
    }
  })
}

fn spray_of(path: Str) -> Spray {
  (drift, some(toss)) = path.cut_text("<animateTransform ") else panic("the drops aren't thrown")
  expect timing_of(drift) == timing_of(toss)
  expect attribute(drift, "attributeName") == "d" and not drift.contains("calcMode")
  expect attribute(toss, "type") == "translate" and attribute(toss, "calcMode") == "spline"

  [leaving, landing] = attribute(drift, "values").split(';').map(outline => dots(outline))[..]
    else panic("a start and an end")
  shifts = attribute(toss, "values").split(';').map(pair => point(pair))
  var track = List<Frame>()
  for leg, spline in attribute(toss, "keySplines").split(';').list() {
    [x1, y1, x2, y2] = spline.words().map(word => number(word))[..] else panic("two handles")
    for along in [0.0, 0.3, 0.7, 1.0] {
      share = (F64(leg) + bezier(x1, x2, along)) / F64(shifts.size - 1)
      drifted = blend(leaving[0], landing[0], share)
      shift = blend(shifts[leg], shifts[leg + 1], bezier(y1, y2, along))
      track.push(Frame { share, place: Point { x: drifted.x + shift.x, y: drifted.y + shift.y } })
    }
  }

  strays =
    leaving.map(dot => distance(dot, leaving[0])) + landing.map(dot => distance(dot, landing[0]))
  Spray { timing: timing_of(drift), track, scatter: strays.max_by(stray => stray) else 0.0 }
}

// Returns where the water leaves the nozzle that has this label.
pub fn mouth_of(svg: Str, nozzle: Str) -> Point {
  lines = svg.lines()
  label = lines.find_where(line => line.ends_with(">{nozzle}</text>")) else panic("no such nozzle")
  point(between(lines[label - 1], "d=\"M", "L"))
}

// Returns when a cue's dot swells on the timeline, which marks its beat.
pub fn beat_of(svg: Str, cue: Str) -> Int {
  timing_of(between(svg, "<title>{cue}, line ", "</circle>")).begins
}

pub fn loop_length(svg: Str) -> Int { in_thousandths(between(svg, "show.end' dur='", "s'")) }

// Reads the first animation element in this text.
fn timing_of(text: Str) -> Timing {
  tail = between(text, " begin='show.begin+", "/>")
  Timing {
    begins: in_thousandths(tail.cut('s').0),
    lasts: in_thousandths(between(tail, " dur='", "s'")),
    repeats: if tail.contains("repeatCount") { whole(attribute(tail, "repeatCount")) } else { 1 },
  }
}

fn attribute(element: Str, name: Str) -> Text { between(element, "{name}='", "'") }

fn dots(outline: Str) -> List<Point> {
  outline.split('M').list()[1..].map(dot => point(dot.cut('h').0))
}

fn point(pair: Str) -> Point {
  (x, some(y)) = pair.cut(' ') else panic("expected two numbers")
  Point { x: number(x), y: number(y) }
}

fn number(text: Str) -> F64 { text.to_float() else panic("expected a number") }

// One coordinate of a cubic Bézier curve from 0 to 1.
fn bezier(first: F64, second: F64, along: F64) -> F64 {
  left = 1.0 - along
  3.0 * left * along * (left * first + along * second) + along.powi(3)
}

fn blend(from: Point, to: Point, share: F64) -> Point {
  Point { x: from.x + (to.x - from.x) * share, y: from.y + (to.y - from.y) * share }
}

pub fn distance(a: Point, b: Point) -> F64 { (a.x - b.x).hypot(a.y - b.y) }
