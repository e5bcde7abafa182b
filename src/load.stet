// The pump's load over the course of a show.
import ./clash { demand }
import ./launch { Shot }
import ./usage { Instant }

// The open valves demand `flow` from `at` until the next step.
pub data Step { at: Instant, flow: Int }

pub fn steps(shots: [Shot]) -> List<Step> {
  claim every j in 0..result.size {
    every i in 0..j { result[i].at < result[j].at }
  }

  claim every i in 1..result.size {
    every at in result[i - 1].at..result[i].at { demand(shots, at) == result[i - 1].flow }
  }

  claim every shot in shots {
    result.size > 0 and result[0].at <= shot.open_at and shot.shut_at <= result[result.size - 1].at
  }

  changes = changes_by_time(shots)
  var found = List<Step>(), flow = 0
  for i, (at, change) in changes {
    invariant flow == changes[..i].sum(each => each.1)
    invariant every b in 0..found.size {
      every a in 0..b { found[a].at < found[b].at }
    }

    invariant every j in 1..found.size {
      every t in found[j - 1].at..found[j].at { demand(shots, t) == found[j - 1].flow }
    }

    invariant if found.last() is some(last) {
      found[0].at == changes[0].0
        and if i < changes.size {
          last.at < changes[i].0
            and every t in last.at..changes[i].0 { demand(shots, t) == last.flow }
        } else {
          last.at == changes[i - 1].0
        }
    } else {
      i == 0 or (i < changes.size and changes[i].0 == changes[0].0)
    }

    flow += change
    if i + 1 == changes.size or changes[i + 1].0 > at {
      prove if i + 1 < changes.size {
        every t in at..changes[i + 1].0 { net_change(changes, t) == flow }
      } by {
        prefix_is_net(changes, i + 1)
      }

      found.push(Step { at, flow })
    }
  }

  found
}

// Returns when each shot starts and stops drawing on the pump, and the change that makes.
fn changes_by_time(shots: [Shot]) -> List<(Instant, Int)> {
  claim every j in 0..result.size {
    every i in 0..j { result[i].0 <= result[j].0 }
  }

  claim every at: Int { net_change(result, at) == demand(shots, at) }
  claim every shot in shots {
    result.any(each => each.0 == shot.open_at) and result.any(each => each.0 == shot.shut_at)
  }

  var changes = List<(Instant, Int)>()
  for done, shot in shots {
    invariant every at: Int { net_change(changes, at) == demand(shots[..done], at) }
    invariant every seen in shots[..done] {
      changes.any(each => each.0 == seen.open_at) and changes.any(each => each.0 == seen.shut_at)
    }

    changes.extend([(shot.open_at, Int(shot.flow)), (shot.shut_at, -shot.flow)])
  }

  changes.sort()
  changes
}

spec fn net_change(changes: [(Instant, Int)], at: Int) -> Int {
  changes.sum(each => if each.0 <= at { each.1 } else { 0 })
}

// Between two changes, just those before them have been made.
proof fn prefix_is_net(changes: [(Instant, Int)], count: Int) {
  require 0 < count < changes.size
  require every j in 0..changes.size {
    every i in 0..j { changes[i].0 <= changes[j].0 }
  }

  claim every at in changes[count - 1].0..changes[count].0 {
    net_change(changes, at) == changes[..count].sum(each => each.1)
  } by {
    prove changes == changes[..count] + changes[count..]
    prove net_change(changes[..count], at) == changes[..count].sum(each => each.1)
    prove net_change(changes[count..], at) == 0
  }
}
