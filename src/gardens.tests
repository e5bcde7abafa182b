// Generated show files, and the schoolbook physics to judge what the command saves for them. This
// shares no code with the program. Lengths are in mm, times in ms and flows in ml/min.
import math { pi }
import random

pub const gravity = 9810.0

pub data Nozzle { name: Text, x: F64, bore: F64, angle: F64, open_delay: Int, close_delay: Int }
pub data Jet { nozzle: Nozzle, peak_at: Int, height: F64, hold: Int }
pub data Cue { name: Text, line: Int, priority: Int, floor: Int, jets: List<Jet> }

// `text` is the show file, and the rest is what it means.
pub data Garden { text: Text, flow: F64, head: F64, nozzles: List<Nozzle>, cues: List<Cue> }

// Makes a few seconds of crowded cues, for three nozzles that differ in every way.
pub fn Garden.new(seed: u64) -> Garden {
  var pick = random.new(seed)
  flow = pick.between(4000, 25_000)
  head = pick.between(1500, 5000)
  var garden = Garden { text: "", flow: F64(flow), head: F64(head), nozzles: [], cues: [] }
  garden.text = "pump flow={F64(flow) / 1000.0}l/min head={head}mm\n"
  for i in 0..3 {
    garden.add_nozzle("n{i}", 1000 * i + pick.between(-1400, -900), edit pick)
  }

  for i in 0..pick.between(1, 7) { garden.add_cue("c{i}", edit pick) }

  garden
}

fn Garden.add_nozzle(edit self, name: Str, x: Int, edit pick: random.Rng) {
  bore = F64(pick.between(20, 70)) / 10.0
  tilt = if pick.chance(0.3) { 0.0 } else { F64(pick.between(-600, 600)) / 10.0 }
  open_delay = pick.between(0, 200)
  close_delay = pick.between(0, 200)
  @nozzles.push(Nozzle { name, x: F64(x), bore, angle: tilt.to_radians(), open_delay, close_delay })
  @text.add("nozzle {name} x={x}mm bore={bore}mm tilt={tilt}deg")
  @text.add(" open={open_delay}ms close={close_delay}ms\n")
}

// One nozzle makes a jet and more make a wave, which may come back to a nozzle that's still busy.
fn Garden.add_cue(edit self, name: Str, edit pick: random.Rng) {
  at = 250 * pick.below(12)
  step = 200 * pick.below(5)
  height = pick.between(300, 3000)
  hold = pick.between(201, 1400)
  priority = pick.below(3)
  floor = [1, 50, 100][pick.below(3)]
  var jets = List<Jet>()
  for i in 0..pick.between(1, 3) {
    nozzle = @nozzles[pick.below(3)]
    jets.push(Jet { nozzle, peak_at: at + step * i, height: F64(height), hold })
  }

  figure = if jets.size == 1 { "jet {name}" } else { "wave {name} step={step}ms" }
  @cues.push(Cue { name, line: @text.count("\n") + 1, priority, floor, jets })
  @text.add("{figure} nozzles={jets.map(jet => jet.nozzle.name).join(",")} at={at}ms")
  @text.add(" height={height}mm hold={hold}ms priority={priority} floor={floor}%\n")
}

// A split jet. `start` is its line of the show file, without its times.
pub data Curtain { start: Text, nozzles: List<Nozzle>, at: Int, hold: Int, split: Int }

// It often has nozzles of its own, which are added here, so that it can dip and not only pause. Its
// split is often the shortest that's allowed, give or take the rounding of its climb.
pub fn Garden.new_curtain(edit self, name: Str, edit pick: random.Rng) -> Curtain {
  count = pick.between(1, 2)
  if pick.chance(0.7) {
    for i in 0..count {
      @add_nozzle("{name}{i}", 500 * @nozzles.size + 100, edit pick)
    }
  }

  nozzles = copy @nozzles.last_items(count)
  height = pick.between(300, 2000)
  floor = [1, 1, 50, 100][pick.below(4)]
  climb = 1000.0 * (2.0 * F64(height) / gravity).sqrt() * (1.0 - (F64(floor) / 100.0).sqrt())
  least = climb.to_int_clamped(0, 1000)
    + 3
    + (nozzles.map(nozzle => nozzle.open_delay).max() else 0)
    + (nozzles.map(nozzle => nozzle.close_delay).max() else 0)
  split = least + pick.below(2) * pick.below(500)
  names = nozzles.map(nozzle => nozzle.name).join(",")

  Curtain {
    start: "jet {name} nozzles={names} height={height}mm floor={floor}% priority={pick.below(4) / 3}",
    nozzles,
    at: pick.below(1500),
    hold: pick.between(201, 201 + 9 * split),
    split,
  }
}

pub fn Curtain.line(self) -> Text { "{@start} at={@at}ms hold={@hold}ms split={@split}ms\n" }

// The line for an ordinary cue that's like the curtain, but holds between these times.
pub fn Curtain.between(self, from: Int, to: Int) -> Text {
  "{@start} at={from}ms hold={to - from}ms\n"
}

pub data Flush { height: Int, hold: Int }

// It's often too much for a garden's pump, and now and then even at 1%.
pub fn Flush.new(seed: u64) -> Flush {
  var pick = random.new(seed +% 3)
  height = pick.between(10, [300, 3000, 100_000][pick.below(3)])
  Flush { height, hold: pick.between(201, 3000) }
}

pub fn Flush.line(self) -> Text { "flush height={@height}mm hold={@hold}ms\n" }

pub fn Garden.with_line(self, line: Str) -> Garden { Garden { ..self, text: @text + line } }

pub fn with_curtains(seed: u64, names: [Str]) -> Garden {
  var garden = Garden(seed), pick = random.new(seed +% 1)
  for name in names {
    curtain = garden.new_curtain(name, edit pick)
    garden.text.add(curtain.line())
  }

  garden
}

pub fn with_flush(seed: u64) -> Garden {
  with_curtains(seed, ["veil"]).with_line(Flush(seed).line())
}

pub fn Nozzle.flow(self, speed: F64) -> F64 { pi / 4.0 * @bore * @bore * speed * 0.06 }

// The speed that leaves the nozzle, if the jet is to reach this percent of its height.
pub fn Jet.speed(self, level: Int) -> F64 {
  (2.0 * gravity * @height * F64(level) / 100.0).sqrt() / @nozzle.angle.cos()
}

// Whether the jet's valve would be open then, give or take the millisecond that times are rounded
// to.
pub fn Jet.may_be_open(self, level: Int, at: Int) -> Bool {
  leaves_at = F64(@peak_at) - 1000.0 * @speed(level) * @nozzle.angle.cos() / gravity
  leaves_at - F64(@nozzle.open_delay) - 1.0 < F64(at) < leaves_at + F64(@hold)
}

pub fn Cue.is_ahead_of(self, other: Cue) -> Bool {
  @priority > other.priority or (@priority == other.priority and @line < other.line)
}

// An opening in the valve list, with its closing.
pub data Opening {
  nozzle: Nozzle,
  cue: Text,
  open_at: Int,
  close_at: Int,
  speed: F64,
  stated_flow: F64,
  stated_peak: Int,
}

pub fn Opening.leaves_at(self) -> Int { @open_at + @nozzle.open_delay }
pub fn Opening.shut_at(self) -> Int { @close_at + @nozzle.close_delay }
pub fn Opening.is_open(self, at: Int) -> Bool { @open_at <= at < @shut_at() }
pub fn Opening.upward(self) -> F64 { @speed * @nozzle.angle.cos() }
pub fn Opening.flow(self) -> F64 { @nozzle.flow(@speed) }

// Follows the valve list as a controller would. It fails the test unless the rows are in order, and
// each valve opens only once it has shut, closes only while it's open, and ends closed.
pub fn Garden.openings(self, csv: Str) -> List<Opening> {
  var running = Map<Text, Opening>(), done = List<Opening>(), previous = Int.min_value()
  for row in csv.lines()[1..] {
    [time, name, action, speed, flow, cue, peak] = row.split(',').list()[..] else panic("7 columns")
    at = in_thousandths(time)
    expect at >= previous
    previous = at
    if running.swap_remove(name) is some(opening) {
      expect (action, speed, flow) == ("close", "0.000", "0.000")
      expect cue == opening.cue and in_thousandths(peak) == opening.stated_peak
      done.push(Opening { ..opening, close_at: at })
    } else {
      expect action == "open"
      expect done.all(earlier => earlier.nozzle.name != name or earlier.shut_at() <= at)
      running[name] = Opening {
        nozzle: @nozzles.first_where(nozzle => nozzle.name == name) else panic("an unknown nozzle"),
        cue,
        open_at: at,
        close_at: at,
        speed: F64(in_thousandths(speed)),
        stated_flow: F64(in_thousandths(flow)),
        stated_peak: in_thousandths(peak),
      }
    }
  }

  expect running.size == 0
  done
}

// Returns the percent of its height at which the report says that a cue plays, or 0 if it doesn't.
pub fn Cue.level_in(self, report: Str) -> Int { level_of(@line_in(report)) }

pub fn level_of(setback: Text?) -> Int {
  line = setback else return 100
  if line.starts_with("dropped") { 0 } else { whole(between(line, ") to ", "%")) }
}

pub fn Cue.line_in(self, report: Str) -> Text? {
  report.lines().first_where(line => line.contains(" {@name} (line {@line}, "))
}

pub fn between(text: Str, before: Str, after: Str) -> Text {
  (_, some(rest)) = text.cut_text(before) else panic("the text before is missing")
  (inside, some(_)) = rest.cut_text(after) else panic("the text after is missing")
  inside
}

pub fn whole(text: Str) -> Int { text.to_int() else panic("expected a whole number") }

// Reads a number that has three decimal places.
pub fn in_thousandths(text: Str) -> Int {
  expect text.cut('.').1?.size == 3
  whole(text.replace(".", ""))
}
