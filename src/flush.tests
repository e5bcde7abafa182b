import server/scenarios { run_command, write_file }
import ./gardens { with_curtains, with_flush }
import ./main { with_tool }
import ./plan { plan }
import ./runs { play, saved_in }
import ./show_file
import ./shows { curtain_and_crown, curtain_garden, pair, report_on, setback_of, star_garden }
import ./viewer

// At 4.905 m, a nozzle takes 11.558 l/min, and its water climbs for a second.
const nozzles = """
  nozzle a x=0m bore=5mm open=60ms close=80ms
  nozzle b x=1m bore=5mm open=100ms close=120ms

  """

const ample = "flow=23.116l/min head=4.905m"

fn flush_of(text: Str) -> Outcome? {
  show = show_file.parse(text)
  flush_before(show, plan(show.pump, show.cues).flat_map(outcome => outcome.shots()))
}

fn flushed(pump: Str, cues: Str = "") -> Outcome {
  flush_of("pump {pump}\nflush height=4.905m hold=2s\n{nozzles}{cues}") else panic("it has a flush")
}

fn times(outcome: Outcome) -> List<(Int, Int, Int)> {
  outcome.shots().map(shot => (shot.open_at, shot.close_at, shot.shut_at))
}

// Which nozzles are flushed.

test "a flush covers the nozzles below it, and those that no cue uses" {
  text = """
    pump flow=40l/min head=3m
    flush height=50cm hold=1500ms
    nozzle west x=-2m bore=5mm tilt=25deg open=90ms close=120ms
    nozzle mid x=0m bore=6mm
    nozzle spare x=2m bore=3mm open=40ms
    jet late nozzles=mid at=10s height=1m
    """
  expect report_on(text) == """
    1 cue: 1 in full, 0 lowered, 0 dropped
    valves: 4 openings, from -2.590 s to 10.049 s
    pump: busiest at -2.500 s, with 10.715 of 40.000 l/min

    """
}

test "a flush plays in a show with no cues" {
  text = """
    pump flow=40l/min head=3m
    nozzle a x=0m bore=4mm open=60ms close=80ms
    flush height=30cm hold=81ms
    """
  expect report_on(text) == """
    0 cues: 0 in full, 0 lowered, 0 dropped
    valves: 1 opening, from -1.141 s to -1.000 s
    pump: busiest at -1.141 s, with 1.830 of 40.000 l/min

    """
}

test "a flush with no nozzles does nothing" {
  text = """
    pump flow=40l/min head=3m
    flush height=30cm hold=2s
    """
  expect report_on(text) == """
    0 cues: 0 in full, 0 lowered, 0 dropped
    valves: none opens

    """
}

test "there's nothing to flush without the line, or without a nozzle" {
  expect flush_of("pump {ample}\n{each(nozzles, "flush height=1m hold=0s")}") is none
}

// When it plays.

test "every nozzle's water leaves at one moment, and stops a second before the music" {
  outcome = flushed(ample)
  expect outcome.verdict() == :full
  expect times(outcome) == [(-3060, -1080, -1000), (-3100, -1120, -1000)]
  expect outcome.cue.jets.map(jet => Int(jet.peak_at)) == [-2000, -2000]
}

fn shuts_before(cues: Str) -> Int { flushed(ample, cues).shots()[0].shut_at }

test shuts_before {
  "jet early nozzles=a at=0s height=4.905m"                           => -2060
  "jet just_early nozzles=a at=1059ms height=4.905m"                  => -1001
  "jet just_late nozzles=a at=1061ms height=4.905m"                   => -1000
  "jet dropped nozzles=a at=0s height=50m"                            => -1000
  "jet lowered nozzles=a at=0s height=9.81m"                          => -2060
  "wave second_opens_first nozzles=a,b at=0s step=10ms height=4.905m" => -2090
  "jet star nozzles=a at=9s height=1m priority=1\njet minor nozzles=b at=0s height=4.905m" => -2100
}

test "a flush opens and closes each nozzle before the first cue" with scenarios {
  with_tool(() => {
    cue = "jet hello nozzles=a at=0s height=2m"
    write_file("flushed", "pump flow=40l/min head=3m\n{pair}flush height=30cm hold=2s\n{cue}")
    expect run_command("flushed --out out").stdout == """
      1 cue: 1 in full, 0 lowered, 0 dropped
      valves: 3 openings, from -3.799 s to -0.139 s
      pump: busiest at -0.699 s, with 4.723 of 40.000 l/min

      """

    expect saved_in("out").0 == """
      time_s,nozzle,action,speed_m_per_s,flow_l_per_min,cue,peak_s
      -3.799,b,open,2.426,1.830,flush,-3.452
      -3.759,a,open,2.426,1.830,flush,-3.452
      -1.819,b,close,0.000,0.000,flush,-3.452
      -1.779,a,close,0.000,0.000,flush,-3.452
      -0.699,a,open,6.264,4.723,hello,0.000
      -0.219,a,close,0.000,0.000,hello,0.000

      """
  })
}

// When it's too much for the pump.

test "a flush that's too much for the pump is lowered, and still runs and shuts on time" {
  outcome = flushed("flow=11.558l/min head=5m")
  expect outcome.verdict() == :lowered(25, :flow(-3060))
  expect times(outcome) == times(flushed(ample))
  expect outcome.cue.first_peak() == -2500
}

fn verdict_with(pump: Str) -> Verdict? { flushed(pump).verdict() }

test verdict_with {
  "flow=23.115l/min head=5m" => :lowered(99, :flow(-3060))
  "flow=99l/min head=4.904m" => :lowered(99, :head(0))
  "flow=2.312l/min head=5m"  => :lowered(1, :flow(-3060))
  "flow=2.311l/min head=5m"  => :dropped(:flow(-3060))
  "flow=99l/min head=4cm"    => :dropped(:head(0))
}

test "a flush that's too much for the pump is reported first, and isn't counted as a cue" {
  namesake = "jet flush nozzles=b at=0s height=10m\n"
  expect report_on(star_garden + namesake + "flush height=4.905m hold=2s") == """
    2 cues: 1 in full, 1 lowered, 0 dropped
    lowered flush (line 6, at -3.262 s) to 56%: any higher, it would overload the pump at -4.010 s, by itself
    lowered flush (line 5, at 0.000 s) to 50%: any higher, nozzle b would need more than the pump's head
    valves: 4 openings, from -4.010 s to 6.000 s
    pump: busiest at -4.010 s, with 17.298 of 17.337 l/min

    """
}

test "a lowered flush still shuts a second before the first cue opens" {
  show = """
    pump flow=7l/min head=3m
    nozzle a x=-1m bore=4mm open=60ms close=80ms
    nozzle b x=1m bore=6mm open=100ms close=120ms
    flush height=1m hold=2s
    jet hello nozzles=a at=0s height=2m
    """
  expect report_on(show) == """
    1 cue: 1 in full, 0 lowered, 0 dropped
    lowered flush (line 4, at -3.410 s) to 41%: any higher, it would overload the pump at -3.759 s, by itself
    valves: 3 openings, from -3.799 s to -0.139 s
    pump: busiest at -3.759 s, with 6.951 of 7.000 l/min

    """
}

test "a flush is lowered or dropped for a nozzle that leans too far to reach its height" {
  expect setback_of("nozzle c x=2m bore=1mm tilt=60deg\nflush height=2m hold=2s")
    == "lowered flush (line 6, at -2.497 s) to 62%: any higher, nozzle c would need more than the pump's head"
  expect setback_of("nozzle c x=2m bore=1mm tilt=80deg\nflush height=20m hold=2s")
    == "dropped flush (line 6, at -2.798 s): even at 1%, nozzle c would need more than the pump's head"
}

test "the cues still play when the flush is dropped" {
  show = """
    pump flow=40l/min head=1m
    nozzle a x=0m bore=4mm
    nozzle skim x=1m bore=4mm tilt=80deg
    flush height=4m hold=2s
    jet hello nozzles=a at=1s height=1m
    """
  expect report_on(show) == """
    1 cue: 1 in full, 0 lowered, 0 dropped
    dropped flush (line 4, at -2.910 s): even at 1%, nozzle skim would need more than the pump's head
    valves: 1 opening, from 0.549 s to 1.049 s
    pump: busiest at 0.549 s, with 3.340 of 40.000 l/min

    """
}

// It changes no cue.

test "a flush leaves the lines on dropped and split cues as they were" {
  text = "tempo 90\n"
    + curtain_garden(b: "open=100ms close=120ms")
    + "jet huge nozzles=crown beat=1 height=8m\n"
    + curtain_and_crown
    + "flush height=20cm hold=4beats"
  expect report_on(text) == """
    3 cues: 1 in full, 0 lowered, 1 dropped, 1 in part
    dropped huge (line 6, at 0.000 s): even at 50%, nozzle crown would need more than the pump's head
    dipped curtain (line 7, from 2.667 s to 4.667 s) to 62%: any higher, it would overload the pump at 2.216 s, beside big
    valves: 10 openings, from -4.505 s to 6.027 s
    pump: busiest at 2.216 s, with 14.952 of 15.000 l/min

    """
}

// The report's first line, and its lines on the cues that gave way.
fn cue_lines(report: Str) -> List<Text> {
  report.lines()
    .filter(line => not line.contains(" flush (line "))
    .filter(line => not line.starts_with("valves: ") and not line.starts_with("pump: "))
    .map(line => "{line}")
}

test "a flush changes no cue" (seed: u64) with scenarios {
  with_tool(() => {
    plain = play(with_curtains(seed, ["veil"]))
    flushed = play(with_flush(seed))
    expect flushed.openings.filter(opening => opening.cue != "flush") == plain.openings
    expect cue_lines(flushed.report) == cue_lines(plain.report)
  })
}

test "the flush is drawn in white, and the cues keep their color" with scenarios {
  with_tool(() => {
    cue = "jet hello nozzles=a at=0s height=2m color=red"
    write_file("flushed", "pump flow=40l/min head=3m\n{pair}flush height=30cm hold=2s\n{cue}")
    expect run_command("flushed --out out").exit_code == 0
    expect viewer.streams(saved_in("out").1).map(stream => (stream.color, stream.lamp.begins))
      == [("ff7f70", 3660), ("d5efff", 600), ("d5efff", 600)]
  })
}
