// Small, crowded shows for tests with generated inputs.
import ./launch { Shot }
import ./show { Cue, Jet, Nozzle, Pump }

type Three = Int where 0 <= it <= 2
type Tick = Int where 0 <= it <= 15
pub data SampleJet { valve: Three, peak: Tick, height: Tick, hold: Tick }
type SampleJets = List<SampleJet> where 1 <= it.size <= 3
pub data SampleCue { priority: Three, floor: Three, jets: SampleJets }
pub type SampleCues = List<SampleCue> where it.size <= 7

// It can't supply two tall jets at once, or reach the tallest.
pub const small_pump = Pump { flow: 12_000, head: 3000 }

pub fn nozzle(valve: Size) -> Nozzle {
  Nozzle { name: "n{valve}", valve, bore: 5000, open_delay: 40 * valve, close_delay: 50 }
}

pub fn flow_at(shots: [Shot], at: Int) -> Int {
  shots.sum(shot => if shot.is_open(at) { Int(shot.flow) } else { 0 })
}

pub fn cues_of(samples: SampleCues) -> List<Cue> {
  var cues = List<Cue>()
  for i, sample in samples {
    cues.push(Cue {
      name: "cue{i}",
      line: i + 1,
      priority: sample.priority,
      floor: [10, 60, 100][sample.floor],
      jets: sample.jets.map(jet => Jet {
        nozzle: nozzle(jet.valve),
        peak_at: 100 * jet.peak,
        height: 500 + 200 * jet.height,
        hold: 100 + 20 * jet.hold,
      }),
    })
  }

  cues
}
