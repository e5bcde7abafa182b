// All that the valves do: the plan for the cues, and the flush that goes before them.
import ./flush { flush_before }
import ./launch { Shot }
import ./plan { Outcome, plan, played }
import ./show { Show }

pub data Schedule { cues: List<Outcome>, flush: Outcome? }

// The cues are planned first, and the flush is timed from them, so it can't change any.
pub fn Schedule.new(show: Show) -> Schedule {
  claim result.cues == plan(show.pump, show.cues)

  cues = plan(show.pump, show.cues)
  Schedule { cues, flush: flush_before(show, cues.flat_map(outcome => outcome.shots())) }
}

// The flush is last, so that the cues' drops scatter as they would without it.
pub fn Schedule.outcomes(self) -> List<Outcome> {
  if @flush is some(flush) { @cues + [flush] } else { @cues }
}

pub fn Schedule.shots(self) -> List<Shot> {
  claim result == played(@outcomes())

  @outcomes().flat_map(outcome => outcome.shots())
}
