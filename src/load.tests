import ./launch { launch }
import ./samples { SampleCues, cues_of, flow_at }

test "the steps give the demand in every millisecond" (samples: SampleCues) {
  shots = cues_of(samples).flat_map(cue => cue.jets.map(jet => launch(jet, 100)))
  found = steps(shots)
  for at in -1000..2000 {
    expect (found.last_where(step => step.at <= at)?.flow else 0) == flow_at(shots, at)
  }
}
