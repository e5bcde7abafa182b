// Cuts a cue's hold into the pieces that can each take a level of their own.
import ./launch { climb_ms }
import ./mistake { mistake }
import ./show { Delay, Jet, Level, Span }
import ./times { ExactTime, Nanos, peak_time }

const most_pieces = 10_000

// The jets are those of the whole cue, which was written for this moment and with this hold.
pub fn cut(
  jets: [Jet],
  floor: Level,
  moment: Nanos,
  hold: ExactTime,
  split: ExactTime,
) -> List<Span> {
  least = least_split(jets, floor)
  if split.is_shorter_than(least) {
    fail mistake("the split is too short to change level: it must be at least {least}ms")
  }

  count = max(split.times_in(hold), 1)
  if count > most_pieces {
    fail mistake(
      "the cue has {count.with_commas()} pieces, and the most is {most_pieces.with_commas()}"
    )
  }

  peaks = List.filled_by(count, i => peak_time(moment, split.nanos(i)))

  // Rounding can take a millisecond from the last piece, which still has to outlast its closing.
  end = max(jets[0].peak_at + jets[0].hold, peaks[count - 1] + longest_close(jets) + 1)
  List.filled_by(count, i => Span {
    peak_at: peaks[i],
    hold: (peaks.get(i + 1) else end) - peaks[i],
  })
}

// The jets go together, and the pieces follow one another through their hold, each with time to
// close. All but the last have time to change level too.
pub fn are_well_cut(jets: [Jet], floor: Level, pieces: [Span]) -> Bool {
  [first, ..] = jets else return false
  [opening, ..] = pieces else return false
  least = least_split(jets, floor)
  close = longest_close(jets)

  jets.all(jet => (jet.peak_at, jet.height, jet.hold) == (first.peak_at, first.height, first.hold))
    and opening.peak_at == first.peak_at
    and opening.end() <= first.peak_at + first.hold <= pieces[pieces.size - 1].end()
    and pieces.all(piece => piece.hold > close)
    and every i in 1..pieces.size {
      pieces[i - 1].end() == pieces[i].peak_at and pieces[i - 1].hold >= least
    }
}

// A piece at its floor has to open and shut before the next one, in full, is ordered open.
pub fn least_split(jets: [Jet], floor: Level) -> Int {
  require jets.size > 0

  height = jets[0].height
  longest_open(jets) + longest_close(jets) + climb_ms(height, 100) - climb_ms(height, floor) + 1
}

pub fn longest_open(jets: [Jet]) -> Delay {
  claim every jet in jets { jet.nozzle.open_delay <= result }
  claim jets.is_empty() or any jet in jets { jet.nozzle.open_delay == result }

  jets.max_by(jet => jet.nozzle.open_delay)?.nozzle.open_delay else 0
}

pub fn longest_close(jets: [Jet]) -> Delay {
  claim every jet in jets { jet.nozzle.close_delay <= result }

  jets.max_by(jet => jet.nozzle.close_delay)?.nozzle.close_delay else 0
}
