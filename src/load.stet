// The pump's load over the course of a show.
import ./launch { Shot }
import ./safety { demand }
import ./usage { Instant }

// The open valves demand `flow` from `at` until the next step.
pub data Step { at: Instant, flow: Int }

pub fn steps(shots: [Shot]) -> List<Step> {
  claim every j in 0..result.size {
    every i in 0..j { result[i].at < result[j].at }
  }

  claim every i in 1..result.size {
    every at in result[i - 1].at..result[i].at { demand(shots, at) == result[i - 1].flow }
  }

  claim every shot in shots {
    result.size > 0 and result[0].at <= shot.open_at and shot.shut_at <= result[result.size - 1].at
  }

  changes = changes_by_time(shots)
  var found = List<Step>(), flow = 0
  for i, (at, change) in changes {
    invariant flow == changes[..i].sum(each => each.1)

    // The last step so far holds until the next change.
    invariant if found.last() is some(last) {
      found[0].at == changes[0].0
        and if i < changes.size {
          last.at < changes[i].0
            and every t in last.at..changes[i].0 { demand(shots, t) == last.flow }
        } else {
          last.at == changes[i - 1].0
        }
    } else {
      i == 0 or (i < changes.size and changes[i].0 == changes[0].0)
    }

    flow += change
    if i + 1 == changes.size or changes[i + 1].0 > at {
      prove if i + 1 < changes.size {
        every t in at..changes[i + 1].0 { net_change(changes, t) == flow }
      }

      found.push(Step { at, flow })
    }
  }

  found
}

// Returns when each shot starts and stops drawing on the pump, and the change that makes.
fn changes_by_time(shots: [Shot]) -> List<(Instant, Int)> {
  claim every j in 0..result.size {
    every i in 0..j { result[i].0 <= result[j].0 }
  }

  claim every at: Int { net_change(result, at) == demand(shots, at) }
  claim every shot in shots {
    result.any(each => each.0 == shot.open_at) and result.any(each => each.0 == shot.shut_at)
  }

  var changes = List<(Instant, Int)>()
  for shot in shots {
    changes.extend([(shot.open_at, Int(shot.flow)), (shot.shut_at, -shot.flow)])
  }

  changes.sort()
  changes
}

spec fn net_change(changes: [(Instant, Int)], at: Int) -> Int {
  changes.sum(each => if each.0 <= at { each.1 } else { 0 })
}
