// Shares the pump and the valves among the cues. Each cue, from the most important down, takes the
// highest level that fits beside those ahead of it, and is never changed afterward.
import ./bookings { Bookings }
import ./launch { Shot, throws }
import ./safety { is_safe }
import ./show { Color, Cue, Jet, Pump }
import ./split { is_split_fairly, piece_jets, stretches_for }
import ./stretch { Stretch, follows_verdict, is_paired, shots_of }
import ./verdict { Verdict, has_true_reason, is_highest, judge }

pub data Outcome { cue: Cue, stretches: List<Stretch> }

// Returns the verdict on the whole cue, or none if it plays in part.
pub fn Outcome.verdict(self) -> Verdict? {
  if @stretches[..] is [only] { only.verdict } else { none }
}

pub fn Outcome.shots(self) -> List<Shot> {
  claim result == shots_of(@stretches)

  @stretches.flat_map(stretch => stretch.shots)
}

pub spec fn played(outcomes: [Outcome]) -> [Shot] {
  outcomes.flat_map(outcome => shots_of(outcome.stretches))
}

// Every shot throws a jet of its own, from one of the cue's nozzles.
pub spec fn is_traceable(outcome: Outcome) -> Bool {
  every stretch in outcome.stretches {
    is_paired(stretch) and every jet in stretch.jets {
      any asked in outcome.cue.jets { asked.nozzle == jet.nozzle }
    }
  }
}

// No higher level would have been safe, for the cue or for any of its pieces, and each reason is
// true.
pub spec fn is_fair(pump: Pump, ahead: [Shot], outcome: Outcome) -> Bool {
  cue = outcome.cue
  if outcome.stretches[..] is [only] {
    only.span == cue.span()
      and only.jets == cue.jets
      and follows_verdict(only)
      and is_highest(pump, ahead, cue.jets, cue.floor, only.verdict.level())
      and has_true_reason(pump, ahead, cue.jets, cue.floor, only.verdict)
      and every piece in cue.pieces {
        is_highest(pump, ahead, piece_jets(cue, piece), cue.floor, only.verdict.level())
      }
  } else {
    outcome.stretches.size > 1 and is_split_fairly(pump, ahead, cue, outcome.stretches)
  }
}

// Returns an outcome for each cue, the most important first.
pub fn plan(pump: Pump, cues: [Cue]) -> List<Outcome> {
  claim is_safe(pump, played(result))
  claim is_permutation(result.map(outcome => outcome.cue), cues)
  claim every i in 0..result.size {
    every j in 0..i { result[j].cue.priority >= result[i].cue.priority }
  }

  // Of two equally important cues, the one that's written first is ahead, and so it wins.
  claim keeps_ties(result.map(outcome => outcome.cue), cues, (a, b) => a.priority > b.priority)

  claim every i, outcome in result { is_fair(pump, played(result[..i]), outcome) }
  claim every outcome in result { is_traceable(outcome) }

  ranked = cues.sorted_by(cue => -cue.priority)
  var outcomes = List<Outcome>(), booked = Bookings()
  for done, cue in ranked {
    invariant booked.shots == played(outcomes) and is_safe(pump, booked.shots)
    invariant outcomes.map(outcome => outcome.cue) == ranked[..done]

    // A cue is judged only against those ahead of it, so a later one can't change its verdict.
    invariant every i, outcome in outcomes { is_fair(pump, played(outcomes[..i]), outcome) }

    outcome = fit(pump, booked, cue)
    booked.book(outcome.shots())
    outcomes.push(outcome)
  }

  outcomes
}

fn fit(pump: Pump, booked: Bookings, cue: Cue) -> Outcome {
  proved require is_safe(pump, booked.shots)
  claim result.cue == cue
  claim is_safe(pump, booked.shots + shots_of(result.stretches))
  claim is_fair(pump, booked.shots, result)
  claim is_traceable(result)

  if cue.is_split() { fit_in_pieces(pump, booked, cue) } else { fit_whole(pump, booked, cue) }
}

fn fit_whole(pump: Pump, booked: Bookings, cue: Cue) -> Outcome {
  proved require is_safe(pump, booked.shots)

  verdict = judge(pump, booked, cue.jets, cue.floor)
  Outcome { cue, stretches: [Stretch(cue.span(), verdict, cue.jets)] }
}

fn fit_in_pieces(pump: Pump, booked: Bookings, cue: Cue) -> Outcome {
  proved require is_safe(pump, booked.shots), cue.is_split()

  stretches = stretches_for(pump, booked, cue)

  // A lone stretch has the whole cue's level, but its first piece's reason may be another.
  if stretches.size == 1 { fit_whole(pump, booked, cue) } else { Outcome { cue, stretches } }
}

// A shot that plays, with the cue and the jet that it came from.
pub data Burst { cue: Text, color: Color, jet: Jet, shot: Shot }

spec fn jets_played(cue: Cue, stretch: Stretch) -> [(Text, Color, Jet)] {
  if stretch.verdict is :dropped(_) {
    []
  } else {
    stretch.jets.map(jet => (cue.name, cue.color, jet))
  }
}

spec fn jets_of_cue(outcome: Outcome) -> [(Text, Color, Jet)] {
  outcome.stretches.flat_map(each => jets_played(outcome.cue, each))
}

// Lists all that plays. The valve list and the picture are both made from this.
pub fn bursts_of(outcomes: [Outcome]) -> List<Burst> {
  proved require every outcome in outcomes { is_traceable(outcome) }
  claim result.map(burst => burst.shot) == played(outcomes)
  claim result.map(burst => (burst.cue, burst.color, burst.jet)) == outcomes.flat_map(jets_of_cue)
  claim every burst in result { throws(burst.shot, burst.jet) }
  claim every burst in result {
    any outcome in outcomes {
      any asked in outcome.cue.jets { asked.nozzle == burst.jet.nozzle }
    }
  }

  var bursts = List<Burst>()
  for done, outcome in outcomes {
    cue = outcome.cue
    for at, stretch in outcome.stretches {
      invariant bursts.map(burst => burst.shot)
        == played(outcomes[..done]) + shots_of(outcome.stretches[..at])
      invariant bursts.map(burst => (burst.cue, burst.color, burst.jet))
        == outcomes[..done].flat_map(jets_of_cue)
          + outcome.stretches[..at].flat_map(each => jets_played(cue, each))

      bursts.extend(bursts_in(cue, stretch))
    }
  }

  bursts
}

fn bursts_in(cue: Cue, stretch: Stretch) -> List<Burst> {
  proved require is_paired(stretch)
  claim result.map(burst => burst.shot) == stretch.shots
  claim result.map(burst => (burst.cue, burst.color, burst.jet)) == jets_played(cue, stretch)

  List.filled_by(stretch.shots.size, i => Burst {
    cue: cue.name,
    color: cue.color,
    jet: stretch.jets[i],
    shot: stretch.shots[i],
  })
}
