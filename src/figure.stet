// The shapes that a cue can make, and what each asks of its nozzles.
import ./mistake { mistake }
import ./show { Height, Nozzle }
import ./times { ExactTime, Nanos }

pub type Figure =
  | jet(Height)                                         // The nozzles all peak together.
  | wave(step: ExactTime, first: Height, last: Height)  // They peak one after another.
  | meet                                                // Two arcs peak at the same point.

// One nozzle's part in a figure. It peaks this long after the cue's moment.
pub data Part { nozzle: Nozzle, after: Nanos, height: Height }

pub fn Figure.parts(self, nozzles: [Nozzle]) -> List<Part> {
  claim if succeeds { result.map(part => part.nozzle) == nozzles }

  claim if succeeds and self is :meet {
    result[..] is [a, b]
      and a.after == 0
      and b.after == 0
      and a.height == b.height
      and meet_at(a.nozzle, b.nozzle, a.height)
  }

  claim if fails and self is :meet and nozzles is [a, b] and a.valve != b.valve {
    every height: Height { not meet_at(a, b, height) }
  }

  match self {
    :jet(height) => together(nozzles, height)
    :wave(step, first, last) => {
      if nozzles.size < 2 { fail mistake("a wave needs at least two nozzles") }
      List.filled_by(nozzles.size, i => Part {
        nozzle: nozzles[i],
        after: step.nanos(i),
        height: first + (last - first) * i / (nozzles.size - 1),
      })
    }
    :meet => {
      [a, b] = nozzles else fail mistake("a meet needs exactly two nozzles")
      together(nozzles, meeting_height(a, b))
    }
  }
}

fn together(nozzles: [Nozzle], height: Height) -> List<Part> {
  if Set.of(nozzles.map(nozzle => nozzle.valve)).size < nozzles.size {
    fail mistake("a nozzle can't throw two jets at once")
  }

  nozzles.map(nozzle => Part { nozzle, after: 0, height })
}

// An arc of height h peaks 2h·tan(tilt) to the side of its nozzle. This is how far a's peak is to
// the right of b's when h is that many half millimeters, times both upward shares to keep it whole.
spec fn overshoot(a: Nozzle, b: Nozzle, halves: Int) -> Int {
  (a.x * a.aim.up + halves * a.aim.right) * b.aim.up
    - (b.x * b.aim.up + halves * b.aim.right) * a.aim.up
}

// The two peaks pass each other within half a millimeter of this height.
spec fn meet_at(a: Nozzle, b: Nozzle, height: Int) -> Bool {
  below = overshoot(a, b, 2 * height - 1)
  above = overshoot(a, b, 2 * height + 1)
  below <= 0 < above or above < 0 <= below
}

// The tilts and the gap leave only one height at which both arcs peak at the same point.
fn meeting_height(a: Nozzle, b: Nozzle) -> Height {
  claim if succeeds { meet_at(a, b, result) }
  claim if fails {
    every height: Height { not meet_at(a, b, height) }
  }

  gap = b.x - a.x
  closing = a.aim.right * b.aim.up - b.aim.right * a.aim.up

  // The overshoot is a straight line in the height, so it crosses zero only once.
  prove every halves: Int {
    overshoot(a, b, halves) == halves * closing - gap * a.aim.up * b.aim.up
  }

  if gap.sign() * closing.sign() <= 0 {
    fail mistake("{a.name} and {b.name} don't lean toward each other, so their arcs can't meet")
  }

  height = gap.mul_div(a.aim.up * b.aim.up, 2 * closing, :half_up) else panic("it's at most 10^18")
  prove every other: Height {
    if meet_at(a, b, other) { other == height }
  }

  Height.of(height) else fail mistake(
    "{a.name} and {b.name} would meet at {height}mm, and a height must be from 1cm to 100m"
  )
}
