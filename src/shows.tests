// Show files that are written by hand, and ways to read them, which several modules' tests share.
import ./report { report }
import ./schedule { Schedule }
import ./show_file

pub fn report_on(text: Str) -> Text {
  show = show_file.parse(text)
  report(show, Schedule(show))
}

// Returns the message for a line that's added below the garden, or "accepted".
pub fn refusal(garden: Str, line: Str) -> Text {
  mistake_in(garden + line, garden.count("\n") + 1) else "accepted"
}

// Returns none if the show is accepted. It fails the test if the mistake is on another line.
pub fn mistake_in(text: Str, line: Int) -> Text? {
  _ = show_file.parse(text) catch e {
    expect e.line == line
    return e.message
  }

  none
}

// At 4.905 m, a nozzle takes 11.558 l/min, and leaves a second before its peak.
pub const star_garden = """
  pump flow=17.337l/min head=5m
  nozzle a x=0m bore=5mm
  nozzle b x=1m bore=5mm
  jet star nozzles=a at=5s height=4.905m hold=2s priority=1

  """

// Returns the report's second line, once the cue has been added to that garden.
pub fn setback_of(cue: Str) -> Text { report_on(star_garden + cue).lines()[1] }

// The pump can supply a curtain from a and b, or the crown, but not both in full. The parameters
// are those two valves' delays.
pub fn curtain_garden(a: Str = "open=60ms close=80ms", b: Str = "open=100ms close=80ms") -> Text {
  """
    pump flow=15l/min head=3m
    nozzle a x=-1m bore=4mm {a}
    nozzle b x=1m bore=4mm {b}
    nozzle crown x=0m bore=6mm

    """
}

// In that garden, the curtain dips while the crown plays.
pub const curtain_and_crown = """
  jet curtain nozzles=a,b beat=1 height=2m hold=10beats split=1beat
  jet big nozzles=crown beat=5 height=1m hold=1500ms priority=1

  """

// Two nozzles to flush, whose delays differ.
pub const pair = """
  nozzle a x=-1m bore=4mm open=60ms close=80ms
  nozzle b x=1m bore=4mm open=100ms close=120ms

  """
