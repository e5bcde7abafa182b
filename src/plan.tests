import ./samples { SampleCues, cues_of, nozzle, small_pump }
import ./show { Jet }

// At full height, this takes 11,558 ml/min from 4,000 ms (less the valve's delay) to 6,000 ms.
fn tall(name: Str, valve: Size, priority: Int = 0) -> Cue {
  jet = Jet { nozzle: nozzle(valve), peak_at: 5000, height: 4905, hold: 2000 }
  Cue { name, priority, floor: 20, jets: [jet] }
}

fn verdicts(flow: Int, cues: [Cue]) -> List<(Text, Verdict?)> {
  plan(Pump { flow, head: 5000 }, cues).map(outcome => (outcome.cue.name, outcome.verdict()))
}

test "cues that the pump can supply all play in full" {
  expect verdicts(2 * 11_558, [tall("a", 0), tall("b", 1)]) == [("a", :full), ("b", :full)]
}

test "the less important cue is lowered to what's left, wherever it's written" {
  expect verdicts(11_558 + 5779, [tall("minor", 0), tall("major", 1, priority: 1)])
    == [("major", :full), ("minor", :lowered(25, :flow(4490)))]
}

test "a cue that doesn't fit at its floor is dropped, and the first of two equals wins" {
  expect verdicts(12_000, [tall("a", 1), tall("b", 0)])
    == [("a", :full), ("b", :dropped(:flow(4553)))]
}

test "a dropped cue leaves its water to the ones behind it" {
  greedy = Cue { ..tall("greedy", 1), floor: 100 }
  expect verdicts(11_558 + 5779, [tall("a", 2), greedy, tall("c", 0)])[2].1 is some(:lowered(25, _))
}

test "a cue above the pump's head is lowered to it" {
  expect plan(Pump { flow: 99_000, head: 2453 }, [tall("a", 0)])[0].verdict()
    == :lowered(50, :head(0))
}

test "a lowered jet leaves later, which can be enough to free its valve" {
  before = Cue {
    name: "a",
    jets: [Jet { nozzle: nozzle(0), peak_at: 5000, height: 4905, hold: 100 }],
  }

  expect verdicts(99_000, [before, tall("b", 0)])[1].1 is some(:lowered(81, :busy(0, _)))
}

test "a show with no cues has an empty plan" { expect plan(small_pump, []).is_empty() }

test "a plan is safe in every millisecond" (samples: SampleCues) {
  shots = plan(small_pump, cues_of(samples)).flat_map(outcome => outcome.shots())
  for at in -1000..2000 {
    open = shots.filter(shot => shot.open_at <= at < shot.shut_at)
    expect open.sum(shot => Int(shot.flow)) <= small_pump.flow
    expect Set.of(open.map(shot => shot.valve)).size == open.size
  }
}

test "removing the least important cues changes nothing for the others" (samples: SampleCues) {
  cues = cues_of(samples)
  expect plan(small_pump, cues).filter(outcome => outcome.cue.priority > 0)
    == plan(small_pump, cues.filter(cue => cue.priority > 0))
}
