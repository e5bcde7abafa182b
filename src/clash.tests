import random
import ./samples { flow_at }
import ./trial { can_play }

const pump = Pump { flow: 10, head: 4905 }  // It can throw water at 9,810 mm/s.

fn shot(valve: Size, from: Int, to: Int, flow: Int, speed: Int = 100) -> Shot {
  Shot { valve, open_at: from, close_at: from + 1, shut_at: to, upward: speed, speed, flow }
}

fn clash_of(booked: [Shot], added: [Shot]) -> Clash? {
  var bookings = Bookings()
  bookings.book(booked)
  find_clash(pump, bookings, added)
}

test "the pump's whole flow can be used, and no more" {
  expect clash_of([shot(0, 0, 10, 6)], [shot(1, 5, 15, 4)]) is none
  expect clash_of([shot(0, 0, 10, 6)], [shot(1, 5, 15, 5)]) == :flow(5)
}

test "a booked valve that opens in the middle of a new shot counts" {
  expect clash_of([shot(0, 7, 8, 6)], [shot(1, 5, 15, 5)]) == :flow(7)
}

test "a valve holds its flow until it has shut, and then frees it" {
  expect clash_of([shot(0, 0, 10, 6)], [shot(1, 9, 15, 6)]) == :flow(9)
  expect clash_of([shot(0, 0, 10, 6)], [shot(1, 10, 15, 6)]) is none
}

test "a valve can't open again until it has shut" {
  expect clash_of([shot(2, 0, 10, 1)], [shot(2, 9, 15, 1)]) == :busy(2, 9)
  expect clash_of([], [shot(2, 9, 15, 1), shot(2, 0, 10, 1)]) == :busy(2, 9)
  expect clash_of([shot(2, 0, 10, 1)], [shot(2, 10, 15, 1)]) is none
}

test "no jet is faster than the pump's head allows" {
  expect clash_of([], [shot(1, 0, 10, 1, speed: 9810)]) is none
  expect clash_of([], [shot(1, 0, 10, 1, speed: 9811)]) == :head(1)
}

// A slow model, which looks at every shot. Several things can be wrong at once, and the one that's
// reported is the head, or else a valve, or else the flow, at the first shot that has that trouble.
fn plain_clash(booked: [Shot], added: [Shot]) -> Clash? {
  if added.first_where(each => each.speed > 9810) is some(fast) { return :head(fast.valve) }
  shots = booked + added
  for i, later in shots {
    for earlier in shots[..i] {
      at = max(earlier.open_at, later.open_at)
      if earlier.valve == later.valve and at < min(earlier.shut_at, later.shut_at) {
        return :busy(later.valve, at)
      }
    }
  }

  :flow((try shots.first_where(each => flow_at(shots, each.open_at) > pump.flow)).open_at)
}

fn any_shot(edit pick: random.Rng) -> Shot {
  from = pick.between(-60, 60)
  to = from + pick.between(1, [3, 10, 100][pick.below(3)])
  shot(pick.below(12), from, to, pick.below(7), speed: if pick.chance(0.02) { 9811 } else { 9810 })
}

test "of several clashes, the one that's found is the slow model's" (seed: u64) {
  var pick = random.new(seed), bookings = Bookings()
  for _ in 0..100 {
    added = List.filled_by(pick.below(5), _ => any_shot(edit pick))
    expected = plain_clash(bookings.shots, added)
    expect find_clash(pump, bookings, added) == expected
    expect can_play(pump, bookings, added) == (expected is none)
    if expected is none { bookings.book(added) }
  }
}
