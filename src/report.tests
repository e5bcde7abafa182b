import ./plan { plan }
import ./show_file
import ./shows { report_on, setback_of, star_garden }

// The counts and the totals.

test "a report counts the cues, lists the setbacks by time, and sums up" {
  late = "jet late nozzles=a at=6s height=4.905m floor=100% priority=1\n"
  expect report_on(star_garden + late + "jet extra nozzles=b at=5s height=4.905m floor=10%") == """
    3 cues: 1 in full, 1 lowered, 1 dropped
    lowered extra (line 6, at 5.000 s) to 25%: any higher, it would overload the pump at 4.490 s, beside star
    dropped late (line 5, at 6.000 s): nozzle a would be busy with star at 5.000 s
    valves: 2 openings, from 4.000 s to 6.000 s
    pump: busiest at 4.500 s, with 17.337 of 17.337 l/min

    """
}

test "every count on the first line has commas" {
  split = "jet part nozzles=b at=0s height=4.905m hold=9s split=1s floor=100%"
  show = show_file.parse(
    "{star_garden}jet low nozzles=b at=20s height=10m\njet gone nozzles=b at=30s height=99m\n{split}"
  )
  kinds = plan(show.pump, show.cues)
  expect tally(kinds.flat_map(outcome => List.filled(1001, outcome)))
    == "4,004 cues: 1,001 in full, 1,001 lowered, 1,001 dropped, 1,001 in part"
}

test "an empty show has a report too" {
  expect report_on("pump flow=1l/min head=1m")
    == "0 cues: 0 in full, 0 lowered, 0 dropped\nvalves: none opens\n"
}

// The reasons.

test "a wave is lowered as a whole, for a clash that only its later jets have" {
  show = """
    tempo 96
    pump flow=780l/h head=3m
    nozzle a x=-1m bore=4mm open=60ms close=80ms
    nozzle b x=0m bore=4mm open=60ms close=80ms
    nozzle c x=1m bore=4mm open=60ms close=80ms
    nozzle crown x=2m bore=6mm
    jet first nozzles=crown beat=2 height=1.5m hold=4beats
    wave second nozzles=a,b,c beat=2 step=1beat height=50cm..2m hold=0.5beats
    """
  expect report_on(show) == """
    2 cues: 1 in full, 1 lowered, 0 dropped
    lowered second (line 8, at 0.625 s) to 64%: any higher, it would overload the pump at 1.300 s, beside first
    valves: 4 openings, from 0.072 s to 2.572 s
    pump: busiest at 1.304 s, with 12.981 of 13.000 l/min

    """
}

test "a dropped cue's reason names the nozzle that's busy, or that needs too much head" {
  show = """
    pump flow=8l/min head=2m
    nozzle a x=0m bore=5mm open=50ms
    nozzle b x=1m bore=5mm
    jet star nozzles=a at=5s height=1m hold=3s priority=1
    jet both nozzles=b,a at=6s height=1m floor=80%
    jet all nozzles=a at=7s height=5m
    """
  expect report_on(show) == """
    3 cues: 1 in full, 0 lowered, 2 dropped
    dropped both (line 5, at 6.000 s): even at 80%, nozzle a would be busy with star at 5.546 s
    dropped all (line 6, at 7.000 s): even at 50%, nozzle a would need more than the pump's head
    valves: 1 opening, from 4.499 s to 7.549 s
    pump: busiest at 4.499 s, with 5.218 of 8.000 l/min

    """
}

test "a cue that's in nobody's way but its own is told so" {
  expect setback_of("jet x nozzles=b at=20s height=10m")
    == "lowered x (line 5, at 20.000 s) to 50%: any higher, nozzle b would need more than the pump's head"
  expect setback_of("jet x nozzles=a,b at=20s height=4.905m floor=81%")
    == "dropped x (line 5, at 20.000 s): even at 81%, it would overload the pump at 19.100 s, by itself"
  expect setback_of("wave x nozzles=b,b at=20s step=0.1s height=4.905m floor=100%")
    == "dropped x (line 5, at 20.000 s): nozzle b would be busy with another of its own jets at 19.100 s"
}

test "a meet or a wave that's in its own way is dropped, and no valve opens" {
  show = """
    pump flow=16l/min head=3m
    nozzle west x=-2m bore=5mm tilt=25deg open=90ms close=120ms
    nozzle east x=2m bore=5mm tilt=-25deg open=90ms close=120ms
    meet kiss nozzles=west,east at=2s
    wave stutter nozzles=west,west at=8s step=300ms height=1m
    """
  expect report_on(show) == """
    2 cues: 0 in full, 0 lowered, 2 dropped
    dropped kiss (line 4, at 2.000 s): it would overload the pump at 1.249 s, by itself
    dropped stutter (line 5, at 8.000 s): even at 50%, nozzle west would be busy with another of its own jets at 7.891 s
    valves: none opens

    """
}

// The order of the lines.

test "pauses are listed among the other lines by their starts" {
  show = """
    tempo 120
    pump flow=40l/min head=3m
    nozzle a x=-1m bore=4mm open=60ms close=80ms
    nozzle b x=1m bore=4mm open=100ms close=80ms
    jet curtain nozzles=a,b beat=1 height=1m hold=32beats split=2beats floor=100%
    jet solo nozzles=a beat=9,21 height=2m hold=1beat priority=1
    jet filler nozzles=b beat=9.25,15 height=1m hold=1beat priority=-1
    """
  expect report_on(show) == """
    5 cues: 3 in full, 0 lowered, 1 dropped, 1 in part
    paused curtain (line 5, from 3.000 s to 5.000 s): nozzle a would be busy with solo at 3.301 s
    dropped filler (line 7, at 7.000 s): even at 50%, nozzle b would be busy with curtain at 6.581 s
    paused curtain (line 5, from 9.000 s to 11.000 s): nozzle a would be busy with solo at 9.301 s
    valves: 9 openings, from -0.551 s to 15.549 s
    pump: busiest at 3.574 s, with 8.063 of 40.000 l/min

    """
}

test "a pause says that the floor was tried, and lines that start together go by the show's" {
  show = """
    pump flow=40l/min head=3m
    nozzle a x=0m bore=4mm
    jet curtain nozzles=a at=0s height=1m hold=6s split=2s
    jet solo nozzles=a at=3s height=4m priority=1
    jet huge nozzles=a at=2s height=9m priority=2
    """
  expect report_on(show).lines()[..4].join("\n") == """
    3 cues: 0 in full, 1 lowered, 1 dropped, 1 in part
    paused curtain (line 3, from 2.000 s to 4.000 s): even at 50%, nozzle a would be busy with solo at 2.218 s
    dropped huge (line 5, at 2.000 s): even at 50%, nozzle a would need more than the pump's head
    lowered solo (line 4, at 3.000 s) to 75%: any higher, nozzle a would need more than the pump's head
    """
}
