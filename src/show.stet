// What a show asks for. Lengths are in millimeters, times in milliseconds from the first beat, and
// flows in milliliters a minute. The ranges are far beyond any garden, and keep the arithmetic
// exact.
import ./pieces { are_well_cut }

pub type Height = Int where 10 <= it <= 100_000
pub type Position = Int where -1_000_000 <= it <= 1_000_000
pub type Bore = Int where 100 <= it <= 100_000     // This one is in micrometers.
pub type Tilt = Int where -80_000 <= it <= 80_000  // Thousandths of a degree, right of upright.
pub type Delay = Int where 0 <= it <= 60_000
pub type Time = Int where 0 <= it <= 86_400_000
pub type Capacity = Int where 1 <= it <= 1_000_000_000
pub type Priority = Int where -1_000_000 <= it <= 1_000_000
pub type Tempo = Int where 1_000_000 <= it <= 1_000_000_000  // Millionths of a beat a minute.

// When a jet peaks. The flush can be a whole hold before the music, and so before any cue.
pub type PeakTime = Int where -172_800_000 <= it <= 86_400_000

// A percentage of the height that a cue asks for.
pub type Level = Int where 1 <= it <= 100

// The head is how high the pump's pressure can throw an upright jet.
pub data Pump { flow: Capacity, head: Height }

// Which way a nozzle points, as the millionths of its water's speed that go up and to the right.
pub data Aim { up: UpwardShare, right: Int }

type UpwardShare = Int where 173_648 <= it <= 1_000_000  // The least is at the steepest tilt.

pub fn aim_for(tilt: Tilt) -> Aim {
  angle = (F64(tilt) / 1000.0).to_radians()
  Aim { up: millionths(angle.cos()), right: millionths(angle.sin()) }
}

fn millionths(share: F64) -> Int {
  (share * 1_000_000.0).round().to_int() else panic("a sine or a cosine is from -1 to 1")
}

pub data Nozzle {
  name: Text,
  valve: Size,  // its position among the show's nozzles
  x: Position = 0,
  aim: Aim = Aim { up: 1_000_000, right: 0 },
  bore: Bore,
  open_delay: Delay = 0,
  close_delay: Delay = 0,
}

// One burst of water, whose first drop should peak at `peak_at`. It runs for longer than its valve
// takes to close, so that the order to close comes after the valve has opened.
pub data Jet { nozzle: Nozzle, peak_at: PeakTime, height: Height, hold: Time }
  where hold > nozzle.close_delay

// The light that a cue's water is drawn in.
pub table Color | hex: Str {
  white         | "#d5efff"
  blue          | "#6fb7ff"
  teal          | "#5ff0dc"
  green         | "#a2f07f"
  gold          | "#ffd878"
  red           | "#ff7f70"
  pink          | "#ff9fd6"
  violet        | "#c0a0ff"
}

// A part of a cue's hold, which begins with a peak.
pub data Span { peak_at: PeakTime, hold: Time }

pub fn Span.end(self) -> Int { @peak_at + @hold }

// Jets that play together, or not at all. If they have to be lowered, they all go to one level.
pub data Cue {
  name: Text,
  line: Size = 1,          // where it's written in the show file
  priority: Priority = 0,  // A higher one is more important.
  floor: Level = 100,      // the lowest level at which it's still worth playing
  color: Color = :white,
  jets: List<Jet>,
  pieces: List<Span> = [],  // If it's split, each of these takes a level of its own.
} where jets.size > 0 and (pieces.is_empty() or are_well_cut(jets, floor, pieces))

pub fn Cue.is_split(self) -> Bool { not @pieces.is_empty() }

pub fn Cue.first_peak(self) -> PeakTime { @jets[0].peak_at }

pub fn Cue.span(self) -> Span { Span { peak_at: @first_peak(), hold: @jets[0].hold } }

// Every nozzle throws this jet before the music starts, to clear the air from its pipe.
pub data Flush { line: Size, height: Height, hold: Time }

pub data Show {
  pump: Pump,
  tempo: Tempo?,
  nozzles: List<Nozzle>,
  cues: List<Cue>,
  flush: Flush? = none,
}

// The plan knows a valve by its number, and the valve list and the report by its nozzle's name.
// This says that they agree.
pub spec fn is_wired(show: Show) -> Bool {
  are_distinct(show.nozzles) and every cue in show.cues {
    every jet in cue.jets { is_listed(jet.nozzle, show.nozzles) }
  }
}

// Each nozzle has a number and a name of its own.
pub spec fn are_distinct(nozzles: [Nozzle]) -> Bool {
  every i, nozzle in nozzles {
    nozzle.valve == i and every j in 0..i { nozzles[j].name != nozzle.name }
  }
}

pub spec fn is_listed(nozzle: Nozzle, nozzles: [Nozzle]) -> Bool {
  nozzle.valve < nozzles.size and nozzles[nozzle.valve] == nozzle
}

// Writes milliseconds as seconds, millimeters as meters, or milliliters as liters.
pub fn thousandths(count: Int) -> Text {
  claim result == fixed_point_text(count, 3)

  Thousandths.units(count).text()
}

type Thousandths = Decimal(3)
