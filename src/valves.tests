import ./plan { plan }
import ./samples { SampleCues, cues_of, small_pump }

fn shot(from: Int, to: Int) -> Shot {
  Shot { valve: 0, open_at: from, close_at: to, shut_at: to, upward: 1, speed: 1, flow: 1 }
}

test "a valve that closes and opens in the same millisecond closes first" {
  expect orders_for([shot(10, 20), shot(-5, 10)]) == [
    Order { at: -5, action: :open, shot: 1 },
    Order { at: 10, action: :close, shot: 1 },
    Order { at: 10, action: :open, shot: 0 },
    Order { at: 20, action: :close, shot: 0 },
  ]
}

test "each valve opens and closes by turns, and ends closed" (samples: SampleCues) {
  shots = plan(small_pump, cues_of(samples)).flat_map(outcome => outcome.shots())
  var is_open = [false; 3]
  for order in orders_for(shots) {
    valve = shots[order.shot].valve
    expect is_open[valve] == (order.action == :close)
    is_open[valve] = not is_open[valve]
  }

  expect is_open == [false; 3]
}
