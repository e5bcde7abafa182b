import ./plan { Outcome, plan }
import ./show_file
import ./shows { curtain_garden }

const curtain = "jet curtain nozzles=a,b at=0s height=2m hold=10s"
const big = "jet big nozzles=crown at=4s height=1m hold=1500ms priority=1"

fn outcome_of(name: Str, lines: Str) -> Outcome {
  show = show_file.parse(curtain_garden() + lines)
  plan(show.pump, show.cues).first_where(outcome => outcome.cue.name == name) else panic("no cue")
}

// Returns each stretch's start, end and level, which is 0 for a pause.
fn levels(outcome: Outcome) -> List<(Int, Int, Int)> {
  outcome.stretches.map(
    each => (Int(each.span.peak_at), each.span.end(), Int(each.verdict.level() else 0))
  )
}

fn times(outcome: Outcome, valve: Size) -> List<(Int, Int)> {
  outcome.shots().filter(shot => shot.valve == valve).map(shot => (shot.open_at, shot.close_at))
}

test "a split cue dips only where it has to, and shuts just as its next stretch opens" {
  outcome = outcome_of("curtain", "{curtain} split=1s\n{big}")
  expect levels(outcome) == [(0, 4000, 100), (4000, 6000, 62), (6000, 10_000, 100)]
  expect times(outcome, 0) == [(-699, 3281), (3437, 5181), (5301, 9281)]
  expect times(outcome, 1) == [(-739, 3281), (3397, 5181), (5261, 9281)]
}

test "a stretch before a pause runs to its end" {
  outcome = outcome_of("curtain", "{curtain} split=1s floor=63%\n{big}")
  expect levels(outcome) == [(0, 4000, 100), (4000, 6000, 0), (6000, 10_000, 100)]
  expect times(outcome, 0) == [(-699, 3281), (5301, 9281)]
}

test "a less important cue can use a pause, or the time that a stretch gave up" {
  filler = "jet filler nozzles=a at=4.5s height=1m hold=1s floor=100% priority=-1"
  expect outcome_of("filler", "{curtain} split=1s floor=63%\n{big}\n{filler}").verdict() == :full

  // The dip shuts at 5,261 ms, and only b draws on the pump until a is ordered open at 5,301 ms.
  blip = "jet blip nozzles=wide at=5.362s height=5cm hold=40ms floor=100% priority=-1"
  wide = "nozzle wide x=2m bore=14mm\n{blip}"
  expect outcome_of("blip", "{curtain} split=1s\n{big}\n{wide}").verdict() == :full
}

test "a cue with one stretch is the same as without a split, even in its reason" {
  // The first piece would overload the pump, but a busy valve is found first in the whole cue.
  others = """
    jet early nozzles=crown at=0s height=2m hold=20s priority=1
    jet late nozzles=a at=8s height=1cm priority=1
    """
  rivals = each("", others)
  height = each("2m", "4m", "9m")
  cue = curtain.replace("2m", height)
  split = outcome_of("curtain", "{cue} split={each("1s", "20s")}\n{rivals}")
  expect split.stretches == outcome_of("curtain", "{cue}\n{rivals}").stretches
}

test "the shortest split leaves a piece at its floor a millisecond to be open" {
  // The crown leaves the curtain just enough for half its height, until 491 ms.
  outcome = outcome_of(
    "curtain",
    """
      jet curtain nozzles=a,b at=1s height=3m hold=820ms split=410ms
      jet big nozzles=crown at=0s height=0.82m hold=900ms priority=1
      """,
  )
  expect levels(outcome) == [(1000, 1410, 50), (1410, 1820, 100)]
  expect times(outcome, 0) == [(387, 448), (568, 958)]  // Its water leaves at 447 ms.
}
