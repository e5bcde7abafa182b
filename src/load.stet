// The pump's load over the course of a show.
import ./launch { Shot }
import ./usage { Instant }

// The open valves demand `flow` from `at` until the next step.
pub data Step { at: Instant, flow: Int }

pub fn steps(shots: [Shot]) -> List<Step> {
  var changes = List<(Instant, Int)>()
  for shot in shots {
    changes.extend([(shot.open_at, Int(shot.flow)), (shot.shut_at, -shot.flow)])
  }

  changes.sort()

  var found = List<Step>(), flow = 0
  for i, (at, change) in changes {
    flow += change
    if i + 1 == changes.size or changes[i + 1].0 > at { found.push(Step { at, flow }) }
  }

  found
}
