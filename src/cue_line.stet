// Reads a jet's, a wave's or a meet's line of a show file, and makes the cues that it asks for.
import ./fields { Field, Fields }
import ./figure { Figure, Part }
import ./mistake { mistake }
import ./pieces { cut }
import ./show { Color, Cue, Jet, Level, Nozzle, Priority, Tempo, Time }
import ./times { ExactTime, Nanos, nanos_per_ms, peak_time }

const default_hold = 500 * nanos_per_ms

pub type CueKind = jet | wave | meet

// All that the line says, but for its name and its nozzles.
pub type CueLine {
  moments: List<Nanos>,
  hold: ExactTime,
  figure: Figure,
  priority: Priority,
  color: Color,
  floor: Level,
  split: ExactTime?,
}

// If a line has several mistakes, this order decides which one is reported.
pub fn CueLine.new(kind: CueKind, take fields: Fields, tempo: Tempo?) -> CueLine {
  moments = read_moments(edit fields, tempo)
  hold = fields.optional("hold")?.duration(tempo) else ExactTime(default_hold)
  own = kind.own_fields(edit fields, tempo)
  priority = fields.optional("priority")?.priority() else 0
  color = fields.optional("color")?.color() else :white
  floor = own.floor?.level() else own.default_floor
  split = own.split?.duration(tempo)
  fields.finish()

  CueLine { moments, hold, figure: own.figure, priority, color, floor, split }
}

data OwnFields {
  figure: Figure,
  floor: Field? = none,
  default_floor: Level = 50,
  split: Field? = none,
}

// Takes all that this kind of cue accepts, besides the fields that every cue has.
fn CueKind.own_fields(self, edit fields: Fields, tempo: Tempo?) -> OwnFields {
  match self {
    :jet => OwnFields {
      figure: :jet(fields.required("height").height()),
      floor: fields.optional("floor"),
      split: fields.optional("split"),
    }
    :wave => {
      (first, last) = fields.required("height").ends()
      OwnFields {
        figure: :wave(fields.required("step").duration(tempo), first.height(), last.height()),
        floor: fields.optional("floor"),
      }
    }

    // Lower arcs would peak apart, so a meet plays in full or not at all.
    :meet => OwnFields { figure: :meet, default_floor: 100, split: fields.optional("split") }
  }
}

fn read_moments(edit fields: Fields, tempo: Tempo?) -> List<Nanos> {
  match (fields.optional("beat"), fields.optional("at")) {
    (some(beats), none) => beats.items().map(item => item.beat(tempo))
    (none, some(times)) => times.items().map(item => item.time())
    else => fail mistake("give either beat= or at=")
  }
}

// A line that lists several moments makes a cue for each, and each one competes by itself.
pub fn CueLine.cues(self, name: Str, line: Size, nozzles: [Nozzle]) -> List<Cue> {
  claim if succeeds {
    every cue in result {
      every each in cue.jets { nozzles.has(each.nozzle) }
    }
  }

  parts = @figure.parts(nozzles)
  hold = @hold.as_hold()
  var cues = List<Cue>()
  for moment in @moments {
    jets = parts.map(part => jet(part, moment, hold))
    prove every each in jets { nozzles.has(each.nozzle) }
    pieces = if @split is some(split) { cut(jets, @floor, moment, @hold, split) } else { [] }
    cues.push(Cue { name, line, priority: @priority, floor: @floor, color: @color, jets, pieces })
  }

  cues
}

fn jet(part: Part, moment: Nanos, hold: Time) -> Jet {
  claim if succeeds { result.nozzle == part.nozzle }

  peak_at = peak_time(moment, part.after)
  check_hold(hold, part.nozzle)
  Jet { nozzle: part.nozzle, peak_at, height: part.height, hold }
}

pub fn check_hold(hold: Time, nozzle: Nozzle) {
  if hold <= nozzle.close_delay {
    fail mistake(
      "a hold of {hold}ms is too short, since {nozzle.name} takes {nozzle.close_delay}ms to close"
    )
  }
}
