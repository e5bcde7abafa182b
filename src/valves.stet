// Turns shots into the timed list of orders that a valve controller follows.
import ./launch { Shot, throws }
import ./plan { Burst }
import ./safety { take_turns }
import ./show { thousandths }

pub type Action = close | open

// `shot` is a position in the list that the orders were made from.
pub data Order { at: Int, action: Action, shot: Size }

spec fn is_on_time(order: Order, shots: [Shot]) -> Bool {
  order.shot < shots.size
    and order.at == match order.action {
      :open => shots[order.shot].open_at
      :close => shots[order.shot].close_at
    }
}

spec fn times_given(orders: [Order], shot: Int, action: Action) -> Int {
  orders.count(order => order.shot == shot and order.action == action)
}

// Returns the orders by time. In a tie, closing comes first, which frees the flow and the valve.
pub fn orders_for(shots: [Shot]) -> List<Order> {
  proved require take_turns(shots)
  claim every order in result { is_on_time(order, shots) }
  claim every shot in 0..shots.size {
    times_given(result, shot, :open) == 1 and times_given(result, shot, :close) == 1
  }

  claim every later in 0..result.size {
    every earlier in 0..later { result[earlier].at <= result[later].at }
  }

  claim every later in 0..result.size {
    every earlier in 0..later {
      if result[earlier].action is :open and result[later].action is :close {
        result[earlier].at < result[later].at
      }
    }
  }

  // A valve is told nothing else between an opening and its closing.
  claim every last in 0..result.size {
    every between in 0..last {
      every first in 0..between {
        if result[first].shot == result[last].shot and result[between].shot != result[last].shot {
          shots[result[between].shot].valve != shots[result[last].shot].valve
        }
      }
    }
  }

  var orders = List<Order>()
  for i, shot in shots {
    invariant every order in orders { is_on_time(order, shots) and order.shot < i }

    orders.push(Order { at: shot.open_at, action: :open, shot: i })
    orders.push(Order { at: shot.close_at, action: :close, shot: i })
  }

  orders.sort_by(order => (order.at, Int(order.action)))
  orders
}

const header = "time_s,nozzle,action,speed_m_per_s,flow_l_per_min,cue,peak_s\n"

// Writes the orders as CSV. Names are plain words, so nothing needs quoting.
pub fn valve_list(bursts: [Burst]) -> Text {
  proved require take_turns(bursts.map(burst => burst.shot))
  proved require every burst in bursts { throws(burst.shot, burst.jet) }
  proved require names_match_valves(bursts)
  claim if orders_for(bursts.map(burst => burst.shot)) returns given {
    result.bytes == header.bytes + rows(bursts, given) and waits_until_shut(bursts, given)
  }

  var csv: Text = header
  orders = orders_for(bursts.map(burst => burst.shot))
  for done, order in orders {
    invariant csv.bytes == header.bytes + rows(bursts, orders[..done])

    burst = bursts[order.shot]
    (speed, flow) = if order.action is :open { (burst.shot.speed, burst.shot.flow) } else { (0, 0) }
    csv.add("{thousandths(order.at)},{burst.jet.nozzle.name},{order.action.name},")
    csv.add(
      "{thousandths(speed)},{thousandths(flow)},{burst.cue},{thousandths(burst.jet.peak_at)}\n"
    )
  }

  csv
}

spec fn names_match_valves(bursts: [Burst]) -> Bool {
  every a in bursts {
    every b in bursts {
      (a.jet.nozzle.name == b.jet.nozzle.name) == (a.shot.valve == b.shot.valve)
    }
  }
}

// A controller knows a valve only by its name. Whenever two rows name one nozzle for different
// bursts, the first burst's valve has had its whole delay to close before the second one opens.
spec fn waits_until_shut(bursts: [Burst], orders: [Order]) -> Bool {
  every later in 0..orders.size {
    every earlier in 0..later {
      bursts.get(orders[earlier].shot) is some(first)
        and bursts.get(orders[later].shot) is some(second)
        and if orders[earlier].shot != orders[later].shot
            and first.jet.nozzle.name == second.jet.nozzle.name {
              first.shot.close_at + first.jet.nozzle.close_delay <= second.shot.open_at
            }
    }
  }
}

spec fn rows(bursts: [Burst], orders: [Order]) -> [u8] {
  orders.flat_map(order => if bursts.get(order.shot) is some(burst) {
    row(burst, order.action)
  } else {
    []
  })
}

// Every column comes from the one burst. A closing gives no speed and no flow.
spec fn row(burst: Burst, action: Action) -> [u8] {
  shot = burst.shot
  (at, word, speed, flow) = match action {
    :open => (shot.open_at, "open", Int(shot.speed), Int(shot.flow))
    :close => (shot.close_at, "close", 0, 0)
  }

  fixed_point_text(at, 3)
    + ",{burst.jet.nozzle.name},{word},".bytes
    + fixed_point_text(speed, 3)
    + [',']
    + fixed_point_text(flow, 3)
    + ",{burst.cue},".bytes
    + fixed_point_text(burst.jet.peak_at, 3)
    + ['\n']
}
