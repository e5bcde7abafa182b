import random
import ./launch { Shot, launch }
import ./mistake { Mistake }
import ./show { Jet, Position, aim_for }

fn leaning(valve: Size, x: Position, degrees: Int) -> Nozzle {
  Nozzle { name: "n{valve}", valve, x, aim: aim_for(degrees * 1000), bore: 5000 }
}

test "a wave steps evenly in time and in height, up or down" {
  nozzles = [leaning(0, 0, 0), leaning(1, 500, 0), leaning(0, 0, 0)]
  expect Figure.wave(ExactTime(250), 1000, 2000)
      .parts(nozzles)
      .map(part => (Int(part.after), Int(part.height)))
    == [(0, 1000), (250, 1500), (500, 2000)]
  expect Figure.wave(ExactTime(0), 2000, 10).parts(nozzles).map(part => Int(part.height))
    == [2000, 1005, 10]
}

test "arcs at 45 degrees meet at a quarter of their gap, in either order" {
  expect meeting_height(leaning(0, -2000, 45), leaning(1, 2000, -45)) == 1000
  expect meeting_height(leaning(1, 2000, -45), leaning(0, -2000, 45)) == 1000
}

test "arcs that part, run side by side or share a spot can't meet" {
  (x, degrees) = each((1000, 30), (1000, 20), (0, -20))
  expect meeting_height(leaning(0, 0, 20), leaning(1, x, degrees)) fails Mistake { .. }
}

// Flies the first drop until the beat, and returns where it is, in millimeters.
fn place_on_beat(nozzle: Nozzle, shot: Shot, degrees: Int) -> (F64, F64) {
  seconds = F64(0 - shot.open_at) / 1000.0
  angle = F64(degrees).to_radians()
  path = F64(shot.speed) * seconds
  (F64(nozzle.x) + path * angle.sin(), path * angle.cos() - 4905.0 * seconds * seconds)
}

test "the first drops of two arcs are within a centimeter of each other on the beat" {
  tilts = [each(5, 20, 33, 60), each(0, -10, -47)]
  nozzles = [leaning(0, -1300, tilts[0]), leaning(1, 2100, tilts[1])]
  places = Figure.meet.parts(nozzles).map(part => {
    shot = launch(Jet { nozzle: part.nozzle, peak_at: 0, height: part.height, hold: 100 }, 100)
    place_on_beat(part.nozzle, shot, tilts[part.nozzle.valve])
  })

  expect (places[0].0 - places[1].0).hypot(places[0].1 - places[1].1) < 10.0
}

// The nozzles have any tilts and delays, and stand up to `reach` mm from the middle. They may lean
// the same way, or apart.
test "two arcs meet on the beat wherever they can, and are refused where they can't" (seed: u64) {
  var pick = random.new(seed)
  for reach in [100, 3000, 30_000, 1_000_000] {
    tilts = [pick.between(-80_000, 80_000), pick.between(-80_000, 80_000)]
    var nozzles = List<Nozzle>()
    for valve, tilt in tilts {
      nozzles.push(Nozzle {
        ..leaning(valve, pick.between(-reach, reach), 0),
        aim: aim_for(tilt),
        open_delay: pick.between(0, 2000),
        close_delay: pick.between(0, 2000),
      })
    }

    angles = tilts.map(tilt => (F64(tilt) / 1000.0).to_radians())
    exact = F64(nozzles[1].x - nozzles[0].x) / (2.0 * (angles[0].tan() - angles[1].tan()))
    parts = Figure.meet.parts(nozzles) catch _ {
      expect not (10.0 <= exact <= 99_000.0)  // The aims' rounding can tip one that's near 100 m.
      continue
    }

    beat = pick.between(0, 86_400_000)
    var places = List<(F64, F64)>(), slack = 1.0
    for i, part in parts {
      jet = Jet { nozzle: part.nozzle, peak_at: beat, height: part.height, hold: 2001 }
      shot = launch(jet, 100)
      seconds = F64(beat - shot.open_at - nozzles[i].open_delay) / 1000.0
      across = F64(shot.speed) * angles[i].sin()
      upward = F64(shot.speed) * angles[i].cos()
      expect (upward / 9810.0 - seconds).abs() < 0.00063
      places.push((F64(nozzles[i].x) + across * seconds, (upward - 4905.0 * seconds) * seconds))

      // Rounding costs half a millimeter of height, 1 mm/s of speed and half a millisecond.
      height_error = 0.5 + upward / 9810.0
      slack += height_error * (1.0 + 2.0 * angles[i].tan().abs()) + across.abs() * 0.00063
    }

    expect (places[0].0 - places[1].0).hypot(places[0].1 - places[1].1) < slack
  }
}
