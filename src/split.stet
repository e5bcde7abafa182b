// Plays a split cue, which gives way only in the pieces that don't fit.
part proofs/split

import ./bookings { Bookings }
import ./launch { Shot, climb_ms, launch }
import ./pieces { least_split, longest_close, longest_open }
import ./safety { are_alike, is_safe, joined_is_safe, one_after_another_is_safe, shorter_is_safe }
import ./show { Cue, Jet, Level, Pump, Span }
import ./stretch { Stretch, follows_verdict, is_paired, shots_of }
import ./verdict { Verdict, has_true_reason, is_highest, judge, shots_at }

// The jets of an ordinary cue that's like this one, but for its peak and its hold. Every piece
// outlasts its valves' closing, so the `else` is only there to give all spans a value.
pub spec fn piece_jets(cue: Cue, span: Span) -> [Jet] {
  cue.jets.map(jet => if span.hold > jet.nozzle.close_delay {
    Jet { nozzle: jet.nozzle, peak_at: span.peak_at, height: jet.height, hold: span.hold }
  } else {
    jet
  })
}

// The stretches follow one another through all the pieces, and neighbors differ in level. Each
// piece has the highest level that fits it, and a stretch's reason is true of its first piece.
pub spec fn is_split_fairly(pump: Pump, ahead: [Shot], cue: Cue, stretches: [Stretch]) -> Bool {
  cue.pieces.size > 0
    and stretches.size > 0
    and stretches[0].span.peak_at == cue.first_peak()
    and stretches[stretches.size - 1].span.end() == cue.pieces[cue.pieces.size - 1].end()
    and every i in 1..stretches.size {
      stretches[i - 1].span.end() == stretches[i].span.peak_at
        and stretches[i - 1].verdict.level() != stretches[i].verdict.level()
    }
    and every piece in cue.pieces {
      any stretch in stretches {
        suits(pump, ahead, cue, piece, stretch.span, stretch.verdict)
      }
    }
    and every stretch in stretches {
      starts_fairly(pump, ahead, cue, stretch.span, stretch.verdict)
    }
    and every i, stretch in stretches {
      follows_verdict(stretch)
        and runs_its_time(
          cue,
          stretch,
          if i + 1 < stretches.size { stretches[i + 1].shots } else { [] },
        )
    }
}

// The piece is inside the span, and the verdict gives it the highest level that fits.
spec fn suits(
  pump: Pump,
  ahead: [Shot],
  cue: Cue,
  piece: Span,
  span: Span,
  verdict: Verdict,
) -> Bool {
  span.peak_at <= piece.peak_at
    and piece.end() <= span.end()
    and is_highest(pump, ahead, piece_jets(cue, piece), cue.floor, verdict.level())
}

spec fn starts_fairly(pump: Pump, ahead: [Shot], cue: Cue, span: Span, verdict: Verdict) -> Bool {
  any piece in cue.pieces {
    piece.peak_at == span.peak_at
      and has_true_reason(pump, ahead, piece_jets(cue, piece), cue.floor, verdict)
  }
}

// Each of the cue's nozzles peaks at the stretch's start, and has shut before any of the next shots
// opens. It ends early only if it then shuts just as one of those opens.
spec fn runs_its_time(cue: Cue, stretch: Stretch, next: [Shot]) -> Bool {
  stretch.jets.size == cue.jets.size
    and stretch.shots.size <= stretch.jets.size
    and every i, jet in stretch.jets {
      jet.nozzle == cue.jets[i].nozzle
        and jet.height == cue.jets[i].height
        and jet.peak_at == stretch.span.peak_at
        and jet.hold <= stretch.span.hold
    }
    and every i, shot in stretch.shots {
      every later in next { shot.shut_at <= later.open_at }
        and (stretch.jets[i].hold == stretch.span.hold
          or any later in next { shot.shut_at == later.open_at })
    }
}

// Neighboring pieces with one level, and the verdict on the first of them.
data Run { span: Span, verdict: Verdict }

// Returns the stretches in order.
pub fn stretches_for(pump: Pump, booked: Bookings, cue: Cue) -> List<Stretch> {
  proved require is_safe(pump, booked.shots), cue.is_split()
  claim is_safe(pump, booked.shots + shots_of(result))
  claim is_split_fairly(pump, booked.shots, cue, result)
  claim every stretch in result {
    is_paired(stretch) and every jet in stretch.jets {
      any asked in cue.jets { asked.nozzle == jet.nozzle }
    }
  }

  // A level that's right for every piece is right for the whole cue.
  claim if result[..] is [only] {
    is_highest(pump, booked.shots, cue.jets, cue.floor, only.verdict.level())
  }

  runs = find_runs(pump, booked, cue)
  var stretches = List<Stretch>()
  for i, run in runs {
    invariant stretches.size == i

    // This is all that the lemmas below know of a stretch.
    invariant every j in 0..i { plays(cue, runs, j, stretches[j]) }

    proof least_split_is_enough(pump, booked.shots, cue, runs, i)
    hold = run.span.hold - overlap(cue, run.verdict.level(), level_after(runs, i))
    stretches.push(Stretch(run.span, run.verdict, jets_over(cue, Span { ..run.span, hold })))
  }

  proof played_fairly(pump, booked.shots, cue, runs, stretches)
  proof played_safely(pump, booked.shots, cue, runs, stretches, runs.size)
  proof if runs.size == 1 { lone_run_is_the_whole(pump, booked.shots, cue, runs) }
  stretches
}

fn find_runs(pump: Pump, booked: Bookings, cue: Cue) -> List<Run> {
  proved require is_safe(pump, booked.shots), cue.is_split()
  claim are_runs(pump, booked.shots, cue, cue.pieces.size, result)

  var runs = List<Run>()
  for done, piece in cue.pieces {
    invariant if done == 0 {
      runs.is_empty()
    } else {
      are_runs(pump, booked.shots, cue, done, runs)
    }

    spec before = runs
    verdict = judge(pump, booked, jets_over(cue, piece), cue.floor)
    if runs.last() is some(last) and last.verdict.level() == verdict.level() {
      runs[runs.size - 1].span.hold += piece.hold
      proof last_run_grows(pump, booked.shots, cue, done, before, runs)
    } else {
      runs.push(Run { span: piece, verdict })
      proof new_run_starts(pump, booked.shots, cue, done, before, verdict)
    }
  }

  runs
}

fn level_after(runs: [Run], i: Size) -> Level? { runs.get(i + 1)?.verdict.level() }

// Returns how long a stretch would still be running after the next one's first valve is ordered
// open. Each is timed from the same peak, less the climb at its own level.
fn overlap(cue: Cue, level: Level?, next_level: Level?) -> Int {
  (some(this), some(next)) = (level, next_level) else return 0
  height = cue.jets[0].height
  max(longest_open(cue.jets) + climb_ms(height, next) - climb_ms(height, this), 0)
}

fn jets_over(cue: Cue, span: Span) -> List<Jet> {
  proved require outlasts_closing(cue, span)
  claim result == piece_jets(cue, span)

  cue.jets.map(jet => Jet { ..jet, peak_at: span.peak_at, hold: span.hold })
}
