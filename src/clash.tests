const pump = Pump { flow: 10, head: 4905 }  // It can throw water at 9,810 mm/s.

fn shot(valve: Size, from: Int, to: Int, flow: Int, speed: Int = 100) -> Shot {
  Shot { valve, open_at: from, close_at: from + 1, shut_at: to, upward: speed, speed, flow }
}

test "the pump's whole flow can be used, and no more" {
  expect find_clash(pump, [shot(0, 0, 10, 6)], [shot(1, 5, 15, 4)]) is none
  expect find_clash(pump, [shot(0, 0, 10, 6)], [shot(1, 5, 15, 5)]) == :flow(5)
}

test "a booked valve that opens in the middle of a new shot counts" {
  expect find_clash(pump, [shot(0, 7, 8, 6)], [shot(1, 5, 15, 5)]) == :flow(7)
}

test "a valve holds its flow until it has shut, and then frees it" {
  expect find_clash(pump, [shot(0, 0, 10, 6)], [shot(1, 9, 15, 6)]) == :flow(9)
  expect find_clash(pump, [shot(0, 0, 10, 6)], [shot(1, 10, 15, 6)]) is none
}

test "a valve can't open again until it has shut" {
  expect find_clash(pump, [shot(2, 0, 10, 1)], [shot(2, 9, 15, 1)]) == :busy(2, 9)
  expect find_clash(pump, [], [shot(2, 9, 15, 1), shot(2, 0, 10, 1)]) == :busy(2, 9)
  expect find_clash(pump, [shot(2, 0, 10, 1)], [shot(2, 10, 15, 1)]) is none
}

test "no jet is faster than the pump's head allows" {
  expect find_clash(pump, [], [shot(1, 0, 10, 1, speed: 9810)]) is none
  expect find_clash(pump, [], [shot(1, 0, 10, 1, speed: 9811)]) == :head(1)
}
