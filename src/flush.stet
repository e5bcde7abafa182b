// Times the flush, which clears the air from every pipe before the cues begin.
import ./clash { find_clash }
import ./launch { Shot, climb_ms }
import ./plan { Outcome }
import ./show { Cue, Flush, Jet, Level, Nozzle, PeakTime, Pump, Show }
import ./stretch { Stretch }
import ./verdict { Verdict, launch_all }

const quiet_ms = 1000
const floor = 1  // A weak flush is better than none.

// Returns none if there's nothing to flush. It isn't one of the show's cues, but takes the form of
// one, so that its water is listed and drawn as theirs is.
pub fn flush_before(show: Show, booked: [Shot]) -> Outcome? {
  flush = try show.flush
  if show.nozzles.is_empty() { return none }

  first_order = booked.min_by(shot => shot.open_at)?.open_at else 0
  leaves_at = min(first_order, 0) - quiet_ms - flush.hold
  verdict = judge_flush(show.pump, show.nozzles, flush, leaves_at)
  jets = jets_at(show.nozzles, flush, leaves_at, verdict.level() else floor)
  cue = Cue { name: "flush", line: flush.line, floor, color: :white, jets }
  Outcome { cue, stretches: [Stretch(cue.span(), verdict, cue.jets)] }
}

// A lowered cue keeps its peak and leaves later. A lowered flush has to shut on time, so it leaves
// at the same moment and peaks sooner.
fn jets_at(nozzles: [Nozzle], flush: Flush, leaves_at: Int, level: Level) -> List<Jet> {
  peak_at = leaves_at + climb_ms(flush.height, level)
  nozzles.map(nozzle => Jet { nozzle, peak_at, height: flush.height, hold: flush.hold })
}

// The flush has the pump to itself, but all the nozzles together may still be too much for it.
fn judge_flush(pump: Pump, nozzles: [Nozzle], flush: Flush, leaves_at: Int) -> Verdict {
  var clash = find_clash(pump, [], shots_for(nozzles, flush, leaves_at, 100)) else return :full
  for level in reverse floor..100 {
    clash = find_clash(pump, [], shots_for(nozzles, flush, leaves_at, level))
      else return :lowered(level, clash)
  }

  :dropped(clash)
}

fn shots_for(nozzles: [Nozzle], flush: Flush, leaves_at: Int, level: Level) -> List<Shot> {
  launch_all(jets_at(nozzles, flush, leaves_at, level), level)
}
