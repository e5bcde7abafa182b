// Plays a split cue, which gives way only in the pieces that don't fit.
import ./clash { is_safe }
import ./launch { Shot, climb_ms }
import ./pieces { longest_open }
import ./show { Cue, Jet, Level, Pump, Span }
import ./stretch { Stretch }
import ./verdict { Verdict, judge }

// Neighboring pieces with one level, and the verdict on the first of them.
data Run { span: Span, verdict: Verdict }

// Returns the stretches in order. A cue that isn't split has none.
pub fn stretches_for(pump: Pump, booked: [Shot], cue: Cue) -> List<Stretch> {
  proved require is_safe(pump, booked)

  runs = find_runs(pump, booked, cue)
  List.filled_by(runs.size, i => {
    run = runs[i]
    next_level = runs.get(i + 1)?.verdict.level()
    hold = run.span.hold - overlap(cue, run.verdict.level(), next_level)
    Stretch(run.span, run.verdict, jets_over(cue, Span { ..run.span, hold }))
  })
}

fn find_runs(pump: Pump, booked: [Shot], cue: Cue) -> List<Run> {
  proved require is_safe(pump, booked)

  var runs = List<Run>()
  for piece in cue.pieces {
    verdict = judge(pump, booked, jets_over(cue, piece), cue.floor)
    if runs.last() is some(last) and last.verdict.level() == verdict.level() {
      runs[runs.size - 1].span.hold += piece.hold
    } else {
      runs.push(Run { span: piece, verdict })
    }
  }

  runs
}

// Returns how long a stretch would still be running after the next one's first valve is ordered
// open. Each is timed from the same peak, less the climb at its own level.
fn overlap(cue: Cue, level: Level?, next_level: Level?) -> Int {
  (some(this), some(next)) = (level, next_level) else return 0
  height = cue.jets[0].height
  max(longest_open(cue.jets) + climb_ms(height, next) - climb_ms(height, this), 0)
}

fn jets_over(cue: Cue, span: Span) -> List<Jet> {
  cue.jets.map(jet => Jet { ..jet, peak_at: span.peak_at, hold: span.hold })
}
