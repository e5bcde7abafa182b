import random
import server/scenarios { CommandResult, run_command, write_file }
import ./main { with_tool }
import ./show { thousandths }
import ./show_file
import ./shows { refusal }

const garden = """
  pump flow=40l/min head=3m
  nozzle a x=-1m bore=4mm tilt=20deg open=60ms close=90ms
  nozzle b x=1m bore=4mm tilt=-20deg open=100ms close=80ms
  nozzle quick x=0m bore=4mm

  """

// Returns the peak and the hold of each piece of each cue.
fn pieces_of(lines: Str) -> List<List<(Int, Int)>> {
  show_file.parse(garden + lines).cues
    .map(cue => cue.pieces.map(piece => (Int(piece.peak_at), Int(piece.hold))))
}

test "a hold is cut into whole pieces, at least one, and the last takes what's left over" {
  jet = "jet j nozzles=a height=1m"
  expect pieces_of("{jet} at=1s hold=7500ms split=2s")
    == [[(1000, 2000), (3000, 2000), (5000, 3500)]]
  expect pieces_of("{jet} at=1s,9s split=2s") == [[(1000, 500)], [(9000, 500)]]
  expect pieces_of("{jet} at=1s hold=9s") == [[]]
  expect pieces_of("meet m nozzles=a,b at=0s hold=2s split=1s") == [[(0, 1000), (1000, 1000)]]
}

test "beats and times can be mixed, and are counted before they're rounded" {
  jet = "tempo 90\njet j nozzles=a height=1m beat=1"
  expect pieces_of("{jet} hold=2s split=1beat") == [[(0, 667), (667, 666), (1333, 667)]]
  expect pieces_of("{jet} hold=3beats split=1s") == [[(0, 1000), (1000, 1000)]]
  expect pieces_of("{jet} hold=1999.999999ms split=1beat") == [[(0, 667), (667, 1332)]]
}

test "beats split by one make as many pieces, each on its beat, at any tempo" (seed: u64) {
  var pick = random.new(seed)
  tempo = pick.between(10_000, 1_000_000)
  (beat, count) = (pick.between(1, 100), [8, 10_000][pick.below(2)])
  jet = "jet j nozzles=quick height=1m floor=100% beat={beat} hold={count}beats split=1beat"
  cue = show_file.parse("{garden}tempo {thousandths(tempo)}\n{jet}").cues[0]
  expect cue.pieces.size == count and cue.pieces[count - 1].end() == cue.span().end()
  for i, piece in cue.pieces {
    expect (F64(piece.peak_at) - F64(beat - 1 + i) * 60_000_000.0 / F64(tempo)).abs() < 0.500003
  }
}

test "a last piece that rounding leaves no time to close runs a millisecond more" {
  jet = "jet j nozzles=c height=1m floor=100% at=0.4ms hold=162.6ms split=81.3ms"
  expect pieces_of("nozzle c x=0m bore=4mm close=80ms\n{jet}") == [[(0, 82), (82, 81)]]
}

// A cue is checked as it's made, so pieces that were badly cut would crash this.
test "splits near the least are cut well, however their times round" (seed: u64) {
  var pick = random.new(seed)
  for close in [0, 1, 80] {
    split = 1000 * (close + 1) + pick.below(2000)
    hold = 1000 * (close + 1) + pick.below(4 * split)
    times =
      "at={thousandths(pick.below(1000))}ms hold={thousandths(hold)}ms split={thousandths(split)}ms"
    cues = pieces_of(
      "nozzle c x=0m bore=4mm close={close}ms\njet j nozzles=c height=1m floor=100% {times}"
    )
    expect cues[0].size == max(hold / split, 1)
    expect 0 <= cues[0].sum(piece => piece.1) - hold / 1000 <= 1
  }
}

// Water climbs for 782 ms to 3 m, and for 553 ms to half of that.
test refusal {
  garden, "jet j nozzles=a,b at=0s height=3m hold=3s split=420ms"                => "accepted"
  garden, "jet j nozzles=a,b at=0s height=3m hold=3s split=419.9ms"              => "the split is too short to change level: it must be at least 420ms"
  garden, "jet j nozzles=a,b at=0s height=3m hold=0.2s split=419ms"              => "the split is too short to change level: it must be at least 420ms"
  garden, "jet j nozzles=a at=0s height=3m floor=100% split=150ms"               => "the split is too short to change level: it must be at least 151ms"
  garden, "meet m nozzles=a,b at=0s split=190ms"                                 => "the split is too short to change level: it must be at least 191ms"
  garden, "jet j nozzles=quick at=0s height=1m floor=100% split=0s"              => "the split is too short to change level: it must be at least 1ms"
  garden, "jet j nozzles=a at=0s height=1m hold=10000.9s split=1s"               => "accepted"
  garden, "jet j nozzles=a at=0s height=1m hold=10001s split=1s"                 => "the cue has 10,001 pieces, and the most is 10,000"
  garden, "jet j nozzles=quick at=0s height=1m floor=100% hold=86400s split=1ms" => "the cue has 86,400,000 pieces, and the most is 10,000"
  garden, "jet j nozzles=a at=86399s height=1m hold=2.9s split=1s"               => "accepted"
  garden, "jet j nozzles=a at=0s,86399s height=1m hold=3s split=1s"              => "the cue runs past 24 hours"
  garden, "jet j nozzles=a at=0s height=1m split=-1s"                            => "split=-1s must be from 0s to 24 hours"
  garden, "jet j nozzles=a at=0s height=1m split=1beat"                          => "split=1beat needs a tempo line above it"
  garden, "wave w nozzles=a,b at=0s step=1s height=2m hold=6s split=1s"          => "split=1s doesn't belong on this line"
}

test "a split that's too short, or on a wave, exits with 1" with scenarios {
  with_tool(() => {
    upright = """
      pump flow=40l/min head=3m
      nozzle a x=-1m bore=4mm open=60ms close=80ms
      nozzle b x=1m bore=4mm open=100ms close=80ms

      """
    curtain = "jet curtain nozzles=a,b at=0s height=3m hold=3s"
    write_file("least", "{upright}{curtain} split=410ms")
    expect run_command("least").stdout == """
      1 cue: 1 in full, 0 lowered, 0 dropped
      valves: 2 openings, from -0.882 s to 2.218 s
      pump: busiest at -0.842 s, with 11.570 of 40.000 l/min

      """

    write_file("short", "{upright}{curtain} split=409ms")
    expect run_command("short") == CommandResult {
      exit_code: 1,
      stderr: "fountain: line 4: the split is too short to change level: it must be at least 410ms\n",
    }

    write_file("wave", "{upright}wave run nozzles=a,b at=0s step=1s height=2m hold=6s split=1s")
    expect run_command("wave") == CommandResult {
      exit_code: 1,
      stderr: "fountain: line 4: split=1s doesn't belong on this line\n",
    }
  })
}
