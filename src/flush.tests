import ./plan { plan }
import ./show_file

// At 4.905 m, a nozzle takes 11.558 l/min, and its water climbs for a second.
const nozzles = """
  nozzle a x=0m bore=5mm open=60ms close=80ms
  nozzle b x=1m bore=5mm open=100ms close=120ms

  """

const ample = "flow=23.116l/min head=4.905m"

fn flush_of(text: Str) -> Outcome? {
  show = show_file.parse(text)
  flush_before(show, plan(show.pump, show.cues).flat_map(outcome => outcome.shots()))
}

fn flushed(pump: Str, cues: Str = "") -> Outcome {
  flush_of("pump {pump}\nflush height=4.905m hold=2s\n{nozzles}{cues}") else panic("it has a flush")
}

fn times(outcome: Outcome) -> List<(Int, Int, Int)> {
  outcome.shots().map(shot => (shot.open_at, shot.close_at, shot.shut_at))
}

test "every nozzle's water leaves at one moment, and stops a second before the music" {
  outcome = flushed(ample)
  expect outcome.verdict() == :full
  expect times(outcome) == [(-3060, -1080, -1000), (-3100, -1120, -1000)]
  expect outcome.cue.jets.map(jet => Int(jet.peak_at)) == [-2000, -2000]
}

fn shuts_before(cues: Str) -> Int { flushed(ample, cues).shots()[0].shut_at }

test shuts_before {
  "jet early nozzles=a at=0s height=4.905m"                           => -2060
  "jet just_early nozzles=a at=1059ms height=4.905m"                  => -1001
  "jet just_late nozzles=a at=1061ms height=4.905m"                   => -1000
  "jet dropped nozzles=a at=0s height=50m"                            => -1000
  "jet lowered nozzles=a at=0s height=9.81m"                          => -2060
  "wave second_opens_first nozzles=a,b at=0s step=10ms height=4.905m" => -2090
  "jet star nozzles=a at=9s height=1m priority=1\njet minor nozzles=b at=0s height=4.905m" => -2100
}

test "a flush that's too much for the pump is lowered, and still runs and shuts on time" {
  outcome = flushed("flow=11.558l/min head=5m")
  expect outcome.verdict() == :lowered(25, :flow(-3060))
  expect times(outcome) == times(flushed(ample))
  expect outcome.cue.first_peak() == -2500
}

fn verdict_with(pump: Str) -> Verdict? { flushed(pump).verdict() }

test verdict_with {
  "flow=23.115l/min head=5m" => :lowered(99, :flow(-3060))
  "flow=99l/min head=4.904m" => :lowered(99, :head(0))
  "flow=2.312l/min head=5m"  => :lowered(1, :flow(-3060))
  "flow=2.311l/min head=5m"  => :dropped(:flow(-3060))
  "flow=99l/min head=4cm"    => :dropped(:head(0))
}

test "there's nothing to flush without the line, or without a nozzle" {
  expect flush_of("pump {ample}\n{each(nozzles, "flush height=1m hold=0s")}") is none
}
