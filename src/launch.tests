import math { pi }
import ./show { Nozzle, Tilt, aim_for }

const upright = Nozzle { name: "a", valve: 3, bore: 5000, open_delay: 80, close_delay: 120 }

test "a jet of 4.905 m leaves one second early, and its valve is told sooner still" {
  jet = Jet { nozzle: upright, peak_at: 5000, height: 4905, hold: 500 }
  expect launch(jet, 100) == Shot {
    valve: 3,
    open_at: 3920,
    close_at: 4380,
    shut_at: 4500,
    upward: 9810,
    speed: 9810,
    flow: 11_558,
  }
}

test "a quarter of the height takes half the speed, half the time and half the flow" {
  shot = launch(Jet { nozzle: upright, peak_at: 5000, height: 4905, hold: 500 }, 25)
  expect (shot.speed, shot.open_at, shot.flow) == (4905, 4420, 5779)
}

test "a tilted nozzle needs more speed for the same height, but no more time" {
  nozzle = Nozzle { ..upright, aim: aim_for(each(60_000, -60_000)) }
  shot = launch(Jet { nozzle, peak_at: 5000, height: 4905, hold: 500 }, 100)
  expect (shot.upward, shot.speed, shot.open_at) == (9810, 19_620, 3920)
}

test "a jet on the first beat opens before the music starts" {
  expect launch(Jet { nozzle: upright, peak_at: 0, height: 4905, hold: 500 }, 100).open_at == -1080
}

test "the largest jet fits the arithmetic" {
  nozzle = Nozzle { ..upright, bore: 100_000, aim: aim_for(80_000) }
  shot = launch(Jet { nozzle, peak_at: 86_400_000, height: 100_000, hold: 86_400_000 }, 100)
  expect shot.speed == 255_080
}

test "speed and flow agree with the textbook's formulas" (jet: Jet, tilt: Tilt, level: Level) {
  shot = launch(Jet { ..jet, nozzle: Nozzle { ..jet.nozzle, aim: aim_for(tilt) } }, level)
  meters = F64(jet.height) / 1000.0 * F64(level) / 100.0
  speed = (2.0 * 9.81 * meters).sqrt() / (F64(tilt) * pi / 180_000.0).cos()
  expect (F64(shot.speed) / 1000.0 - speed).abs() < 0.007

  radius = F64(jet.nozzle.bore) / 2_000_000.0
  flow = pi * radius * radius * F64(shot.speed) / 1000.0 * 60_000_000.0
  expect flow <= F64(shot.flow) <= flow * 1.000001 + 1.0
}
