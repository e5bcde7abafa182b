// A cue plays as one or more stretches, each at a level of its own.
import ./launch { Shot, throws }
import ./show { Jet, Span }
import ./verdict { Verdict, launch_all, shots_at }

pub data Stretch { span: Span, verdict: Verdict, jets: List<Jet>, shots: List<Shot> }

pub fn Stretch.new(span: Span, verdict: Verdict, take jets: List<Jet>) -> Stretch {
  claim result.span == span and result.verdict == verdict and result.jets == jets
  claim follows_verdict(result) and is_paired(result)

  shots = if verdict.level() is some(level) { launch_all(jets, level) } else { [] }
  Stretch { span, verdict, jets, shots }
}

// The verdict tells the truth about what plays.
pub spec fn follows_verdict(stretch: Stretch) -> Bool {
  if stretch.verdict.level() is some(level) {
    stretch.shots == shots_at(stretch.jets, level)
  } else {
    stretch.shots.size == 0
  }
}

// There's a shot for each of the jets, in the same order, unless they were dropped.
pub spec fn is_paired(stretch: Stretch) -> Bool {
  stretch.shots.size == (if stretch.verdict is :dropped(_) { 0 } else { stretch.jets.size })
    and every i, shot in stretch.shots { throws(shot, stretch.jets[i]) }
}

pub spec fn shots_of(stretches: [Stretch]) -> [Shot] {
  stretches.flat_map(stretch => stretch.shots)
}
