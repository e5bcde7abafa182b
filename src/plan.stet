// Shares the pump and the valves among the cues. Each cue, from the most important down, takes the
// highest level that fits beside those ahead of it, and is never changed afterward.
import ./clash { Clash, find_clash, is_safe, would_happen }
import ./launch { Shot, launch, throws }
import ./show { Color, Cue, Jet, Level, Pump }

// A clash is what went wrong at the last level that was tried and refused.
pub type Verdict = full | lowered(Level, Clash) | dropped(Clash)

pub data Outcome { cue: Cue, verdict: Verdict, shots: List<Shot> }

// There's a shot for each of the cue's jets, in the same order, unless it was dropped.
pub spec fn is_paired(outcome: Outcome) -> Bool {
  jets = outcome.cue.jets
  outcome.shots.size == (if outcome.verdict is :dropped(_) { 0 } else { jets.size })
    and every i, shot in outcome.shots { throws(shot, jets[i]) }
}

pub spec fn played(outcomes: [Outcome]) -> [Shot] { outcomes.flat_map(outcome => outcome.shots) }

// The verdict tells the truth about what plays, and no higher level would have been safe. Its clash
// is one that would happen at the lowest level that was refused.
pub spec fn is_fair(pump: Pump, ahead: [Shot], outcome: Outcome) -> Bool {
  cue = outcome.cue
  match outcome.verdict {
    :full => outcome.shots == shots_at(cue, 100)
    :lowered(level, clash) => cue.floor <= level < 100
      and outcome.shots == shots_at(cue, level)
      and never_fits(pump, ahead, cue, level + 1)
      and would_happen(clash, pump, ahead, shots_at(cue, level + 1))
    :dropped(clash) => outcome.shots.size == 0
      and never_fits(pump, ahead, cue, cue.floor)
      and would_happen(clash, pump, ahead, shots_at(cue, cue.floor))
  }
}

spec fn never_fits(pump: Pump, ahead: [Shot], cue: Cue, lowest: Int) -> Bool {
  every level: Level {
    if level >= lowest { not is_safe(pump, ahead + shots_at(cue, level)) }
  }
}

spec fn shots_at(cue: Cue, level: Level) -> [Shot] { cue.jets.map(jet => launch(jet, level)) }

// Returns an outcome for each cue, the most important first.
pub fn plan(pump: Pump, cues: [Cue]) -> List<Outcome> {
  claim is_safe(pump, played(result))
  claim is_permutation(result.map(outcome => outcome.cue), cues)
  claim every i in 0..result.size {
    every j in 0..i { result[j].cue.priority >= result[i].cue.priority }
  }

  // Of two equally important cues, the one that's written first is ahead, and so it wins.
  claim keeps_ties(result.map(outcome => outcome.cue), cues, (a, b) => a.priority > b.priority)

  claim every i, outcome in result { is_fair(pump, played(result[..i]), outcome) }
  claim every outcome in result { is_paired(outcome) }

  ranked = cues.sorted_by(cue => -cue.priority)
  var outcomes = List<Outcome>(), booked = List<Shot>()
  for done, cue in ranked {
    invariant booked == played(outcomes) and is_safe(pump, booked)
    invariant outcomes.map(outcome => outcome.cue) == ranked[..done]

    // A cue is judged only against those ahead of it, so a later one can't change its verdict.
    invariant every i, outcome in outcomes { is_fair(pump, played(outcomes[..i]), outcome) }

    outcome = fit(pump, booked, cue)
    booked.extend(outcome.shots)
    outcomes.push(outcome)
  }

  outcomes
}

// A lower jet leaves later, so it can meet a clash that a higher one misses. That's why this tries
// every level, and doesn't bisect.
fn fit(pump: Pump, booked: [Shot], cue: Cue) -> Outcome {
  proved require is_safe(pump, booked)
  claim result.cue == cue
  claim is_safe(pump, booked + result.shots)
  claim is_fair(pump, booked, result)
  claim is_paired(result)

  full = launch_all(cue, 100)
  var clash = find_clash(pump, booked, full)
    else return Outcome { cue, verdict: :full, shots: full }
  for level in reverse cue.floor..100 {
    // The clash in hand is always that of the last level that was refused.
    invariant would_happen(clash, pump, booked, shots_at(cue, level))

    shots = launch_all(cue, level)
    clash = find_clash(pump, booked, shots)
      else return Outcome { cue, verdict: :lowered(level, clash), shots }
  }

  Outcome { cue, verdict: :dropped(clash), shots: [] }
}

fn launch_all(cue: Cue, level: Level) -> List<Shot> {
  claim result == shots_at(cue, level)

  cue.jets.map(jet => launch(jet, level))
}

// A shot that plays, with the cue and the jet that it came from.
pub data Burst { cue: Text, color: Color, jet: Jet, shot: Shot }

spec fn jets_played(outcome: Outcome) -> [(Text, Color, Jet)] {
  cue = outcome.cue
  if outcome.verdict is :dropped(_) { [] } else { cue.jets.map(jet => (cue.name, cue.color, jet)) }
}

// Lists all that plays. The valve list and the picture are both made from this.
pub fn bursts_of(outcomes: [Outcome]) -> List<Burst> {
  proved require every outcome in outcomes { is_paired(outcome) }
  claim result.map(burst => burst.shot) == played(outcomes)
  claim result.map(burst => (burst.cue, burst.color, burst.jet)) == outcomes.flat_map(jets_played)
  claim every burst in result { throws(burst.shot, burst.jet) }
  claim every burst in result {
    any outcome in outcomes { outcome.cue.jets.has(burst.jet) }
  }

  var bursts = List<Burst>()
  for done, outcome in outcomes {
    cue = outcome.cue
    for i, shot in outcome.shots {
      invariant bursts.map(burst => burst.shot) == played(outcomes[..done]) + outcome.shots[..i]
      invariant bursts.map(burst => (burst.cue, burst.color, burst.jet))
        == outcomes[..done].flat_map(jets_played) + jets_played(outcome)[..i]

      bursts.push(Burst { cue: cue.name, color: cue.color, jet: cue.jets[i], shot })
    }
  }

  bursts
}
