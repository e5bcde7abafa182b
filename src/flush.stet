// Times the flush, which clears the air from every pipe before the cues begin.
import ./bookings { Bookings }
import ./launch { Shot, climb_ms }
import ./plan { Outcome, is_traceable }
import ./safety { is_safe }
import ./show { Cue, Flush, Jet, Level, Nozzle, Pump, Show }
import ./stretch { Stretch, follows_verdict, shots_of }
import ./verdict { Verdict, launch_all, try_levels }

const quiet_ms = 1000
const floor = 1  // A weak flush is better than none.

// It's a second before the music and before all the others open, and no sooner than that takes.
pub spec fn is_time_to_shut(at: Int, others: [Shot]) -> Bool {
  at <= -1000
    and every other in others { at + 1000 <= other.open_at }
    and (at == -1000 or any other in others { at + 1000 == other.open_at })
}

// Each nozzle has one jet with the flush's height and hold, and they play as the verdict says.
pub spec fn flushes(outcome: Outcome, flush: Flush, nozzles: [Nozzle]) -> Bool {
  outcome.stretches[..] is [only]
    and outcome.cue.name == "flush"
    and only.jets == outcome.cue.jets
    and only.jets.map(jet => jet.nozzle) == nozzles
    and every jet in only.jets { jet.height == flush.height and jet.hold == flush.hold }
    and follows_verdict(only)
}

// Returns none if there's nothing to flush. It isn't one of the show's cues, but takes the form of
// one, so that its water is listed and drawn as theirs is.
pub fn flush_before(show: Show, booked: [Shot]) -> Outcome? {
  claim (result is none) == (show.flush is none or show.nozzles.is_empty())
  claim if result is some(outcome) {
    show.flush is some(asked) and flushes(outcome, asked, show.nozzles) and is_traceable(outcome)
  }

  claim if result is some(outcome) {
    every shot in shots_of(outcome.stretches) { is_time_to_shut(shot.shut_at, booked) }
  }

  claim if result is some(outcome) { is_safe(show.pump, shots_of(outcome.stretches)) }

  // No higher level would have been safe, even with the pump to itself.
  claim if result is some(outcome)
      and outcome.stretches[..] is [only]
      and show.flush is some(asked) {
    every level: Level {
      if level > (only.verdict.level() else 0)
          and shots_for(show.nozzles, asked, leaving_time(asked, booked), level) returns shots {
        not is_safe(show.pump, shots)
      }
    }
  }

  flush = try show.flush
  if show.nozzles.is_empty() { return none }

  leaves_at = leaving_time(flush, booked)
  verdict = judge_flush(show.pump, show.nozzles, flush, leaves_at)
  jets = jets_at(show.nozzles, flush, leaves_at, verdict.level() else floor)
  cue = Cue { name: "flush", line: flush.line, floor, color: :white, jets }
  Outcome { cue, stretches: [Stretch(cue.span(), verdict, cue.jets)] }
}

// Returns when all the nozzles' water leaves, at any level.
fn leaving_time(flush: Flush, booked: [Shot]) -> Int {
  claim is_time_to_shut(result + flush.hold, booked)

  first_order = booked.min_by(shot => shot.open_at)?.open_at else 0
  min(first_order, 0) - quiet_ms - flush.hold
}

// A lowered cue keeps its peak and leaves later. A lowered flush has to shut on time, so it leaves
// at the same moment and peaks sooner.
fn jets_at(nozzles: [Nozzle], flush: Flush, leaves_at: Int, level: Level) -> List<Jet> {
  peak_at = leaves_at + climb_ms(flush.height, level)
  nozzles.map(nozzle => Jet { nozzle, peak_at, height: flush.height, hold: flush.hold })
}

// The flush has the pump to itself, but all the nozzles together may still be too much for it.
fn judge_flush(pump: Pump, nozzles: [Nozzle], flush: Flush, leaves_at: Int) -> Verdict {
  claim if result.level() is some(found) {
    if shots_for(nozzles, flush, leaves_at, found) returns shots { is_safe(pump, shots) }
  }

  claim every level: Level {
    if level > (result.level() else 0)
        and shots_for(nozzles, flush, leaves_at, level) returns shots {
      not is_safe(pump, shots)
    }
  }

  try_levels(pump, Bookings(), floor, level => shots_for(nozzles, flush, leaves_at, level))
}

fn shots_for(nozzles: [Nozzle], flush: Flush, leaves_at: Int, level: Level) -> List<Shot> {
  claim result.size == nozzles.size
  claim every i, shot in result {
    shot.valve == nozzles[i].valve
      and shot.open_at + nozzles[i].open_delay == leaves_at
      and shot.shut_at == leaves_at + flush.hold
  }

  launch_all(jets_at(nozzles, flush, leaves_at, level), level)
}
