import server/scenarios { run_command, write_file }
import ./main { with_tool }
import ./plan { Outcome, plan }
import ./runs { saved_in }
import ./show_file
import ./shows { curtain_and_crown, curtain_garden, report_on }

const curtain = "jet curtain nozzles=a,b at=0s height=2m hold=10s"
const big = "jet big nozzles=crown at=4s height=1m hold=1500ms priority=1"

fn outcome_of(name: Str, lines: Str) -> Outcome {
  show = show_file.parse(curtain_garden() + lines)
  plan(show.pump, show.cues).first_where(outcome => outcome.cue.name == name) else panic("no cue")
}

// Returns each stretch's start, end and level, which is 0 for a pause.
fn levels(outcome: Outcome) -> List<(Int, Int, Int)> {
  outcome.stretches.map(
    each => (Int(each.span.peak_at), each.span.end(), Int(each.verdict.level() else 0))
  )
}

fn times(outcome: Outcome, valve: Size) -> List<(Int, Int)> {
  outcome.shots().filter(shot => shot.valve == valve).map(shot => (shot.open_at, shot.close_at))
}

// Dips.

test "a split cue dips only where it has to, and shuts just as its next stretch opens" {
  outcome = outcome_of("curtain", "{curtain} split=1s\n{big}")
  expect levels(outcome) == [(0, 4000, 100), (4000, 6000, 62), (6000, 10_000, 100)]
  expect times(outcome, 0) == [(-699, 3281), (3437, 5181), (5301, 9281)]
  expect times(outcome, 1) == [(-739, 3281), (3397, 5181), (5261, 9281)]
}

test "a split cue dips, and is counted as in part" {
  expect report_on("tempo 60\n{curtain_garden()}{curtain_and_crown}") == """
    2 cues: 1 in full, 0 lowered, 0 dropped, 1 in part
    dipped curtain (line 6, from 4.000 s to 6.000 s) to 62%: any higher, it would overload the pump at 3.549 s, beside big
    valves: 7 openings, from -0.739 s to 9.361 s
    pump: busiest at 3.549 s, with 14.952 of 15.000 l/min

    """
}

test "each stretch is one opening and one closing, with a peak of its own" with scenarios {
  with_tool(() => {
    write_file("dip", "tempo 60\n{curtain_garden()}{curtain_and_crown}")
    expect run_command("dip --out out").exit_code == 0
    expect saved_in("out").0.lines().filter(row => row.contains(",a,")).join("\n") == """
      -0.699,a,open,6.264,4.723,curtain,0.000
      3.281,a,close,0.000,0.000,curtain,0.000
      3.437,a,open,4.932,3.719,curtain,4.000
      5.181,a,close,0.000,0.000,curtain,4.000
      5.301,a,open,6.264,4.723,curtain,6.000
      9.281,a,close,0.000,0.000,curtain,6.000
      """
  })
}

test "the shortest split leaves a piece at its floor a millisecond to be open" {
  // The crown leaves the curtain just enough for half its height, until 491 ms.
  outcome = outcome_of(
    "curtain",
    """
      jet curtain nozzles=a,b at=1s height=3m hold=820ms split=410ms
      jet big nozzles=crown at=0s height=0.82m hold=900ms priority=1
      """,
  )
  expect levels(outcome) == [(1000, 1410, 50), (1410, 1820, 100)]
  expect times(outcome, 0) == [(387, 448), (568, 958)]  // Its water leaves at 447 ms.
}

// Pauses.

test "a stretch before a pause runs to its end" {
  outcome = outcome_of("curtain", "{curtain} split=1s floor=63%\n{big}")
  expect levels(outcome) == [(0, 4000, 100), (4000, 6000, 0), (6000, 10_000, 100)]
  expect times(outcome, 0) == [(-699, 3281), (5301, 9281)]
}

test "a less important cue can use a pause, or the time that a stretch gave up" {
  filler = "jet filler nozzles=a at=4.5s height=1m hold=1s floor=100% priority=-1"
  expect outcome_of("filler", "{curtain} split=1s floor=63%\n{big}\n{filler}").verdict() == :full

  // The dip shuts at 5,261 ms, and only b draws on the pump until a is ordered open at 5,301 ms.
  blip = "jet blip nozzles=wide at=5.362s height=5cm hold=40ms floor=100% priority=-1"
  wide = "nozzle wide x=2m bore=14mm\n{blip}"
  expect outcome_of("blip", "{curtain} split=1s\n{big}\n{wide}").verdict() == :full
}

test "a split meet only pauses" {
  show = """
    tempo 100
    pump flow=20l/min head=3m
    nozzle west x=-2m bore=5mm tilt=25deg open=90ms close=120ms
    nozzle mid x=0m bore=6mm
    nozzle east x=2m bore=5mm tilt=-25deg open=90ms close=120ms
    meet arch nozzles=west,east beat=1 hold=16beats split=2beats
    jet crown nozzles=mid beat=7.5 height=2m hold=1beat priority=1
    """
  expect report_on(show) == """
    2 cues: 1 in full, 0 lowered, 0 dropped, 1 in part
    paused arch (line 6, from 3.600 s to 4.800 s): it would overload the pump at 3.261 s, beside crown
    valves: 5 openings, from -0.751 s to 8.939 s
    pump: busiest at -0.751 s, with 16.866 of 20.000 l/min

    """
}

test "the last pause lasts until the end of the hold" {
  show = """
    tempo 90
    pump flow=40l/min head=3m
    nozzle a x=-1m bore=4mm open=60ms close=80ms
    nozzle b x=1m bore=4mm open=100ms close=80ms
    jet eight nozzles=a beat=1 height=1m hold=8beats split=1beat floor=100%
    jet rest nozzles=b at=0s height=1m hold=7500ms split=2s floor=100%
    jet one nozzles=a at=5s height=1m hold=200ms priority=1
    jet two nozzles=b at=7s height=1m hold=200ms priority=1
    """
  expect report_on(show) == """
    4 cues: 2 in full, 0 lowered, 0 dropped, 2 in part
    paused rest (line 6, from 4.000 s to 7.500 s): nozzle b would be busy with two at 6.449 s
    paused eight (line 5, from 4.667 s to 5.333 s): nozzle a would be busy with one at 4.489 s
    valves: 4 openings, from -0.551 s to 6.749 s
    pump: busiest at -0.511 s, with 6.680 of 40.000 l/min

    """
}

// A cue with one stretch.

test "a cue with one stretch is the same as without a split, even in its reason" {
  // The first piece would overload the pump, but a busy valve is found first in the whole cue.
  others = """
    jet early nozzles=crown at=0s height=2m hold=20s priority=1
    jet late nozzles=a at=8s height=1cm priority=1
    """
  rivals = each("", others)
  height = each("2m", "4m", "9m")
  cue = curtain.replace("2m", height)
  split = outcome_of("curtain", "{cue} split={each("1s", "20s")}\n{rivals}")
  expect split.stretches == outcome_of("curtain", "{cue}\n{rivals}").stretches
}

test "a split cue with one stretch is reported as if it weren't split" {
  show = """
    pump flow=40l/min head=1.5m
    nozzle a x=-1m bore=4mm open=60ms close=80ms
    nozzle b x=1m bore=4mm open=100ms close=80ms
    jet tall nozzles=a at=0s height=2m hold=6s split=1s
    jet low nozzles=b at=0s height=1m hold=6s split=1s
    jet huge nozzles=a at=10s height=4m hold=6s split=1s
    """
  expect report_on(show) == """
    3 cues: 1 in full, 1 lowered, 1 dropped
    lowered tall (line 4, at 0.000 s) to 75%: any higher, nozzle a would need more than the pump's head
    dropped huge (line 6, at 10.000 s): even at 50%, nozzle a would need more than the pump's head
    valves: 2 openings, from -0.613 s to 5.549 s
    pump: busiest at -0.551 s, with 7.430 of 40.000 l/min

    """
}
