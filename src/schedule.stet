// All that the valves do: the plan for the cues, and the flush that goes before them.
import ./flush { flush_before, flushes, is_time_to_shut }
import ./launch { Shot }
import ./plan { Outcome, is_traceable, plan, played }
import ./safety { adding_earlier_is_safe, is_safe }
import ./show { Show }
import ./stretch { shots_of }

pub data Schedule { cues: List<Outcome>, flush: Outcome? }

// The cues are planned first, and the flush is timed from them, so it can't change any.
pub fn Schedule.new(show: Show) -> Schedule {
  claim result.cues == plan(show.pump, show.cues)
  claim result.flush == flush_before(show, result.cues.flat_map(outcome => outcome.shots()))
  claim is_safe(show.pump, played(result.outcomes()))
  claim every outcome in result.outcomes() { is_traceable(outcome) }
  claim (result.flush is none) == (show.flush is none or show.nozzles.is_empty())
  claim if result.flush is some(outcome) {
    show.flush is some(asked)
      and flushes(outcome, asked, show.nozzles)
      and every shot in shots_of(outcome.stretches) {
        is_time_to_shut(shot.shut_at, played(result.cues))
      }
  }

  cues = plan(show.pump, show.cues)
  flush = flush_before(show, cues.flat_map(outcome => outcome.shots()))
  proof if flush is some(outcome) {
    adding_earlier_is_safe(show.pump, played(cues), shots_of(outcome.stretches))
  }

  Schedule { cues, flush }
}

// The flush is last, so that the cues' drops scatter as they would without it.
pub fn Schedule.outcomes(self) -> List<Outcome> {
  claim result.size == @cues.size + (if @flush is none { 0 } else { 1 })
  claim result[..@cues.size] == @cues and result.get(@cues.size) == @flush

  if @flush is some(flush) { @cues + [flush] } else { @cues }
}

pub fn Schedule.shots(self) -> List<Shot> {
  claim result == played(@outcomes())

  @outcomes().flat_map(outcome => outcome.shots())
}
