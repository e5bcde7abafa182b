// The rules on rounding, which reach from reading a number to the report and the valve list.
import random
import server/scenarios { run_command, write_file }
import ./main { with_tool }
import ./plan { plan }
import ./runs { saved_in }
import ./show { Cue, thousandths }
import ./show_file { parse }
import ./shows { report_on }

// Writes a count of millionths with all six places that a show file allows.
fn fine(millionths: Int) -> Text {
  "{millionths / 1_000_000}.{(millionths % 1_000_000).zero_pad(6)}"
}

// Rounding never spares the pump or a valve.

// The plan is proved safe for the numbers as they're read. This makes it safe for those that were
// written. An opening delay has no safe side, since a valve counts from the order to open.
test "no number is read in a way that would spare the pump or a valve" (seed: u64) {
  var pick = random.new(seed)
  flow = pick.between(1000, 900_000_000)
  head = pick.between(10_000, 100_000_000)
  bore = pick.between(100_000, 100_000_000)
  delay = pick.between(0, 60_000_000)
  show = parse("""
    pump flow={fine(flow)}l/min head={fine(head)}m
    nozzle a x=0m bore={fine(bore)}mm {each("close", "open", "open=1s close")}={fine(delay)}s
    """)

  expect flow - 1000 < 1000 * show.pump.flow <= flow
  expect head - 1000 < 1000 * show.pump.head <= head
  expect bore <= 1000 * show.nozzles[0].bore < bore + 1000
  expect delay <= 1000 * show.nozzles[0].close_delay < delay + 1000
}

test "a pump that's short by less than a unit of rounding is still too weak" {
  jet = "jet j nozzles=a at=9s"
  expect report_on("pump flow=9l/min head=0.9996m\nnozzle a x=0m bore=5mm\n{jet} height=1m")
    .contains("to 99%: any higher, nozzle a would need more than the pump's head")

  // A bore of 3/32 of an inch takes 8.369 l/min at this height.
  expect report_on("pump flow=8.368l/min head=50m\nnozzle a x=0m bore=2.38125mm\n{jet} height=50m")
    .contains("to 99%: any higher, it would overload the pump")
}

test "a valve that takes a fraction of a millisecond longer has still shut before the next opens" {
  show = parse("""
    pump flow=6l/min head=3m  # enough for one of these jets
    nozzle a x=0m bore=5mm {each("close", "open")}=12.4ms
    nozzle b x=1m bore=5mm
    wave w nozzles=a,b at=1s step=500ms hold=500ms height=1m
    """)
  shots = plan(show.pump, show.cues)[0].shots()
  expect F64(shots[0].close_at) + 12.4 <= F64(shots[1].open_at)
}

test "a jet that's written as high as the pump's head plays in full" {
  expect report_on("""
    pump flow=9l/min head=2.1336m
    nozzle a x=0m bore=5mm
    jet j nozzles=a at=9s height=2.1336m
    """)
    .starts_with("1 cue: 1 in full")
}

// It doesn't make equal jets clash when one follows another.

test "a jet that ends just as the next begins isn't in its way" {
  (tempo, flow, cue) = each(
    (90, 6, "wave w nozzles=a,b,c beat=1 step=1beat hold=1beat"),
    (90, 6, "jet j nozzles=a beat=1,2,3,4 hold=1beat"),
    (144, 16, "wave w nozzles=a,b,c,a,b beat=1.25 step=0.5beats hold=1.5beats"),
  )

  // The pump has just enough for the jets that run together.
  expect report_on("""
    tempo {tempo}
    pump flow={flow}l/min head=3m
    nozzle a x=0m bore=5mm
    nozzle b x=1m bore=5mm
    nozzle c x=2m bore=5mm
    {cue} height=1m
    """)
    .contains(" 0 lowered, 0 dropped")
}

test "jets that follow one another on the beat fit a pump that can supply only one" {
  show = """
    tempo 90
    pump flow=6l/min head=3m
    nozzle a x=0m bore=5mm
    nozzle b x=1m bore=5mm
    wave relay nozzles=a,b,a,b beat=1 step=1beat hold=1beat height=1m
    jet tail nozzles=a beat=5,6,7 hold=1beat height=1m
    flush height=10cm hold=1beat
    """
  expect report_on(show) == """
    4 cues: 4 in full, 0 lowered, 0 dropped
    valves: 9 openings, from -2.117 s to 4.215 s
    pump: busiest at -0.451 s, with 5.218 of 6.000 l/min

    """
}

test "a hold has to leave room for the next jet's opening delay, as README.md says" {
  show = """
    tempo 120
    pump flow=40l/min head=3m
    nozzle a x=0m bore=4mm open=100ms
    jet j nozzles=a beat=1,2,3,4 height=1m
    """
  expect report_on("{show} hold=400ms").starts_with("4 cues: 4 in full")
  expect report_on("{show} hold=401ms").starts_with("4 cues: 1 in full, 3 lowered")
}

// Some nozzles take turns, and each jet runs until its nozzle's next one, which uses all the pump.
// A wave throws the first jets, and cues of their own the rest. The counts are in eighths of a
// beat.
fn relay(tempo: Int, nozzles: Int, start: Int, step: Int, in_wave: Int) -> Text {
  var text = "tempo {thousandths(tempo)}\npump flow={thousandths(5218 * nozzles)}l/min head=1m\n"
  for i in 0..nozzles { text.add("nozzle n{i} x={i}m bore=5mm close=5ms\n") }

  shape = "height=1m hold={beats(step * nozzles)}beats"
  turns = List.filled_by(in_wave, i => "n{i % nozzles}").join(",")
  text.add("wave w nozzles={turns} beat={beats(8 + start)} step={beats(step)}beats {shape}\n")
  for i in in_wave..in_wave + 4 {
    text.add("jet j nozzles=n{i % nozzles} beat={beats(8 + start + step * i)} {shape}\n")
  }

  text
}

fn beats(eighths: Int) -> Text { thousandths(125 * eighths) }

test "a show that fits as it's written plays in full and on its beats, at any tempo" (seed: u64) {
  var pick = random.new(seed)
  for tempo in List.filled_by(160, i => 1000 * (40 + i)) + [pick.between(1000, 1_000_000)] {
    (nozzles, start, step) = (pick.between(1, 4), pick.below(4000), pick.between(1, 16))
    show = parse(relay(tempo, nozzles, start, step, in_wave: pick.between(2, 20)))
    expect plan(show.pump, show.cues).all(outcome => outcome.verdict() is some(:full))

    eighth_ms = 7_500_000.0 / F64(tempo)
    for i, jet in show.cues.flat_map(cue => cue.jets) {
      expect (F64(jet.peak_at) - F64(start + step * i) * eighth_ms).abs() < 0.501
      expect (F64(jet.hold) - F64(step * nozzles) * eighth_ms).abs() < 1.0
    }
  }
}

// It never builds up.

test "jets stay on the beat for an hour at a tempo with six decimals" with scenarios {
  with_tool(() => {
    write_file(
      "precise",
      """
        tempo 133.333333
        pump flow=40l/min head=3m
        nozzle a x=0m bore=4mm
        jet j nozzles=a beat=1,801,8001 height=1m
        """,
    )
    expect run_command("precise --out out").stdout == """
      3 cues: 3 in full, 0 lowered, 0 dropped
      valves: 3 openings, from -0.451 s to 3600.049 s
      pump: busiest at -0.451 s, with 3.340 of 40.000 l/min

      """

    expect saved_in("out").0.lines().filter(row => row.contains(",open,")).join("\n") == """
      -0.451,a,open,4.429,3.340,j,0.000
      359.549,a,open,4.429,3.340,j,360.000
      3599.549,a,open,4.429,3.340,j,3600.000
      """
  })
}

test "a hold, a split and a step count a tempo's fourth decimal" with scenarios {
  with_tool(() => {
    write_file(
      "precise",
      """
        tempo 119.9996
        pump flow=40l/min head=3m
        nozzle a x=0m bore=4mm
        nozzle b x=1m bore=4mm
        jet long nozzles=a beat=1 height=1m hold=7200beats split=600beats floor=100%
        jet solo nozzles=a beat=6401 height=2m priority=1
        wave echo nozzles=b,b beat=1 step=3600beats height=2m
        """,
    )
    expect run_command("precise").stdout == """
      3 cues: 2 in full, 0 lowered, 0 dropped, 1 in part
      paused long (line 5, from 3000.010 s to 3300.011 s): nozzle a would be busy with solo at 3199.372 s
      valves: 5 openings, from -0.639 s to 3599.561 s
      pump: busiest at -0.451 s, with 8.063 of 40.000 l/min

      """
  })
}

// Returns how many nanoseconds later this time is than so many beats. The beats and the tempo are
// in millionths.
fn nanos_late(ms: Int, beats: Int, tempo: Int) -> Int {
  Int((i128(ms) * tempo - i128(beats) * 60_000) * 1_000_000 / tempo)
}

// Returns a tempo from 1 to 1000, and the beats in half a day of it.
fn any_tempo(edit pick: random.Rng) -> (Int, Int) {
  tempo = pick.between(1_000_000, [2_000_000, 200_000_000, 1_000_000_000][pick.below(3)])
  (tempo, 720 * tempo)
}

fn cue_at(tempo: Int, line: Str) -> Cue {
  parse("tempo {fine(tempo)}\npump flow=9l/min head=1m\nnozzle a x=0m bore=5mm\n{line}").cues[0]
}

// A time goes up to a whole nanosecond before it's rounded, and a peak is the sum of two.
test "every jet of a long wave peaks at the millisecond nearest its beat" (seed: u64) {
  var pick = random.new(seed)
  (tempo, half_day) = any_tempo(edit pick)
  (start, step) = (pick.below(half_day), pick.below(half_day / 1000))
  times = "beat={fine(1_000_000 + start)} step={fine(step)}beats"
  for i, each in cue_at(tempo, "wave w nozzles={"a,".repeat(999)}a height=1m {times}").jets {
    expect -500_000 <= nanos_late(each.peak_at, start + i * step, tempo) <= 500_002
  }
}

test "a long hold and all its pieces are timed by the tempo as it's written" (seed: u64) {
  var pick = random.new(seed)
  (tempo, half_day) = any_tempo(edit pick)
  (start, split) = (pick.below(half_day), pick.between(half_day / 9000, half_day / 100))
  hold = pick.between(split, half_day)
  times = "beat={fine(1_000_000 + start)} hold={fine(hold)}beats split={fine(split)}beats"
  cue = cue_at(tempo, "jet j nozzles=a height=1m {times}")
  expect -1_000_000 < nanos_late(cue.jets[0].hold, hold, tempo) <= 1
  expect cue.pieces.size == hold / split
  for i, piece in cue.pieces {
    expect -500_000 <= nanos_late(piece.peak_at, start + i * split, tempo) <= 500_002
  }
}
