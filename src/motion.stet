// SVG's animation elements. Html accepts no data in their timing or their values, so they're built
// as raw markup. That's safe because these functions take only numbers and literals.
import markup { any_html }
import ./show { thousandths }

// `begins` is in milliseconds from the start of the animation.
pub data Timing { begins: Int, lasts: Int, repeats: Int = 1 }

pub data Point { x: F64, y: F64 }

pub fn pixels(length: F64) -> Text { length.to_fixed(1) }

// Every other animation is timed from this one, so they all start again when it does.
pub fn clock(lasts: Int) -> Html {
  any_html(
    "<set id='show' attributeName='x' to='0' begin='0s;show.end' dur='{thousandths(lasts)}s'/>"
  )
}

// Shows an element that has display="none".
pub fn appear(timing: Timing) -> Html {
  any_html("<set attributeName='display' to='inline' {timing.attributes()}/>")
}

pub fn change(attribute: Literal, from: F64, to: F64, timing: Timing) -> Html {
  values = "{pixels(from)};{pixels(to)}"
  any_html("<animate attributeName='{attribute}' values='{values}' {timing.attributes()}/>")
}

// Makes a path into dots that each move in a straight line, at a steady speed.
pub fn drift(from: [Point], to: [Point], timing: Timing) -> Html {
  any_html("<animate attributeName='d' values='{dots(from)};{dots(to)}' {timing.attributes()}/>")
}

// Throws an element up and lets it fall. The splines are the two halves of a parabola.
pub fn toss(height: F64, timing: Timing) -> Html {
  path = "type='translate' values='0 0;0 -{pixels(height)};0 0'"
  pace = "calcMode='spline' keySplines='.3333 .6667 .6667 1;.3333 0 .6667 .3333'"
  any_html("<animateTransform attributeName='transform' {path} {pace} {timing.attributes()}/>")
}

fn dots(points: [Point]) -> Text {
  points.map(point => "M{pixels(point.x)} {pixels(point.y)}h.1").join("")
}

fn Timing.attributes(self) -> Text {
  repeats = if @repeats > 1 { " repeatCount='{@repeats}'" } else { "" }
  "begin='show.begin+{thousandths(@begins)}s' dur='{thousandths(@lasts)}s'{repeats}"
}
