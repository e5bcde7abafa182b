// Why stretches are safe and fair, when only their pieces were ever judged.
part of split

spec fn outlasts_closing(cue: Cue, span: Span) -> Bool {
  every jet in cue.jets { span.hold > jet.nozzle.close_delay }
}

spec fn shots_over(cue: Cue, span: Span, level: Level) -> [Shot] {
  shots_at(piece_jets(cue, span), level)
}

spec fn climb(cue: Cue, level: Level) -> Int { climb_ms(cue.jets[0].height, level) }

// A span only sets its shots' times, and they all shut together.
proof fn shape_of_shots(cue: Cue, span: Span, level: Level) {
  require cue.pieces.size > 0, outlasts_closing(cue, span)
  claim are_alike(shots_over(cue, span, level), shots_at(cue.jets, level))
  claim every i, shot in shots_over(cue, span, level) {
    shot.open_at == span.peak_at - climb(cue, level) - cue.jets[i].nozzle.open_delay
      and shot.shut_at == span.end() - climb(cue, level)
  }
}

proof fn higher_climbs_longer(cue: Cue, low: Level, high: Level) {
  require low <= high
  claim climb(cue, low) <= climb(cue, high)
}

spec fn fits(pump: Pump, booked: [Shot], cue: Cue, span: Span, level: Level) -> Bool {
  outlasts_closing(cue, span) and is_safe(pump, booked + shots_over(cue, span, level))
}

proof fn shorter_fits(pump: Pump, booked: [Shot], cue: Cue, long: Span, short: Span, level: Level) {
  require cue.pieces.size > 0, fits(pump, booked, cue, long, level), outlasts_closing(cue, short)
  require short.peak_at == long.peak_at, short.hold <= long.hold
  claim fits(pump, booked, cue, short, level)

  shape_of_shots(cue, long, level)
  shape_of_shots(cue, short, level)
  shorter_is_safe(pump, booked, shots_over(cue, long, level), shots_over(cue, short, level))
}

proof fn joined_fits(
  pump: Pump,
  booked: [Shot],
  cue: Cue,
  first: Span,
  second: Span,
  joined: Span,
  level: Level,
) {
  require cue.pieces.size > 0
  require fits(pump, booked, cue, first, level), fits(pump, booked, cue, second, level)
  require joined.peak_at == first.peak_at,
    first.end() == second.peak_at,
    joined.end() == second.end()
  claim fits(pump, booked, cue, joined, level)

  shape_of_shots(cue, first, level)
  shape_of_shots(cue, second, level)
  shape_of_shots(cue, joined, level)
  joined_is_safe(
    pump,
    booked,
    shots_over(cue, first, level),
    shots_over(cue, second, level),
    shots_over(cue, joined, level),
    first.end() - climb(cue, level),
  )
}

// The run is safe for its whole span, and has its first piece's reason.
spec fn is_sound(pump: Pump, booked: [Shot], cue: Cue, run: Run) -> Bool {
  starts_fairly(pump, booked, cue, run.span, run.verdict)
    and if run.verdict.level() is some(level) {
      level >= cue.floor and fits(pump, booked, cue, run.span, level)
    }
}

// These are the runs of the cue's first pieces.
spec fn are_runs(pump: Pump, booked: [Shot], cue: Cue, done: Int, runs: [Run]) -> Bool {
  0 < done <= cue.pieces.size
    and runs.size > 0
    and runs[0].span.peak_at == cue.first_peak()
    and runs[runs.size - 1].span.end() == cue.pieces[done - 1].end()
    and runs[runs.size - 1].span.hold >= cue.pieces[done - 1].hold
    and every i in 1..runs.size {
      runs[i - 1].span.end() == runs[i].span.peak_at
        and runs[i - 1].span.hold >= least_split(cue.jets, cue.floor)
        and runs[i - 1].verdict.level() != runs[i].verdict.level()
    }
    and every i in 0..done {
      any run in runs {
        suits(pump, booked, cue, cue.pieces[i], run.span, run.verdict)
      }
    }
    and every run in runs { is_sound(pump, booked, cue, run) }
}

proof fn new_run_starts(
  pump: Pump,
  booked: [Shot],
  cue: Cue,
  done: Size,
  runs: [Run],
  verdict: Verdict,
) {
  require done < cue.pieces.size
  require if done == 0 {
    runs.size == 0
  } else {
    are_runs(pump, booked, cue, done, runs)
      and runs[runs.size - 1].verdict.level() != verdict.level()
  }

  require is_highest(pump, booked, piece_jets(cue, cue.pieces[done]), cue.floor, verdict.level())
  require has_true_reason(pump, booked, piece_jets(cue, cue.pieces[done]), cue.floor, verdict)
  claim are_runs(pump, booked, cue, done + 1, runs + [Run { span: cue.pieces[done], verdict }])
}

proof fn last_run_grows(
  pump: Pump,
  booked: [Shot],
  cue: Cue,
  done: Size,
  runs: [Run],
  grown: [Run],
) {
  require done < cue.pieces.size, are_runs(pump, booked, cue, done, runs), grown.size == runs.size
  require every i in 0..runs.size {
    grown[i].verdict == runs[i].verdict
      and grown[i].span.peak_at == runs[i].span.peak_at
      and grown[i].span.hold
        == runs[i].span.hold + if i + 1 == runs.size { cue.pieces[done].hold } else { 0 }
  }

  require is_highest(
    pump,
    booked,
    piece_jets(cue, cue.pieces[done]),
    cue.floor,
    runs[runs.size - 1].verdict.level(),
  )
  claim are_runs(pump, booked, cue, done + 1, grown)

  piece = cue.pieces[done]
  last = grown[runs.size - 1]
  prove outlasts_closing(cue, piece)
  prove is_sound(pump, booked, cue, runs[runs.size - 1])
  if last.verdict.level() is some(level) {
    joined_fits(pump, booked, cue, runs[runs.size - 1].span, piece, last.span, level)
  }

  prove is_sound(pump, booked, cue, last)
  prove every i in 0..runs.size - 1 { grown[i] == runs[i] }
  prove suits(pump, booked, cue, piece, last.span, last.verdict)
  prove every i in 0..done {
    every j in 0..runs.size {
      if suits(pump, booked, cue, cue.pieces[i], runs[j].span, runs[j].verdict) {
        suits(pump, booked, cue, cue.pieces[i], grown[j].span, grown[j].verdict)
      }
    }
  }
}

spec fn next_level(runs: [Run], i: Int) -> Level? {
  if 0 <= i + 1 < runs.size { runs[i + 1].verdict.level() } else { none }
}

// However early a run has to end, its valves still have time to close.
proof fn least_split_is_enough(pump: Pump, booked: [Shot], cue: Cue, runs: [Run], i: Size) {
  require are_runs(pump, booked, cue, cue.pieces.size, runs), i < runs.size
  claim runs[i].span.hold - overlap(cue, runs[i].verdict.level(), next_level(runs, i))
    > longest_close(cue.jets)

  higher_climbs_longer(cue, cue.floor, 100)
  if runs[i].verdict.level() is some(level) { higher_climbs_longer(cue, cue.floor, level) }
  if next_level(runs, i) is some(next) { higher_climbs_longer(cue, next, 100) }
}

// The stretch plays this run, less its overlap with the next.
spec fn plays(cue: Cue, runs: [Run], i: Int, stretch: Stretch) -> Bool {
  0 <= i < runs.size
    and stretch.span == runs[i].span
    and stretch.verdict == runs[i].verdict
    and follows_verdict(stretch)
    and is_paired(stretch)
    and stretch.jets.size == cue.jets.size
    and stretch.jets[0].hold
      == stretch.span.hold - overlap(cue, stretch.verdict.level(), next_level(runs, i))
    and outlasts_closing(cue, time_played(stretch))
    and stretch.jets == piece_jets(cue, time_played(stretch))
}

spec fn time_played(stretch: Stretch) -> Span {
  Span { peak_at: stretch.span.peak_at, hold: stretch.jets.first()?.hold else 0 }
}

proof fn played_fairly(pump: Pump, booked: [Shot], cue: Cue, runs: [Run], stretches: [Stretch]) {
  require are_runs(pump, booked, cue, cue.pieces.size, runs), stretches.size == runs.size
  require every i in 0..runs.size { plays(cue, runs, i, stretches[i]) }
  claim is_split_fairly(pump, booked, cue, stretches)

  prove every i in 0..runs.size {
    stretches[i].span == runs[i].span and stretches[i].verdict == runs[i].verdict
  }

  prove every i in 1..runs.size { runs_its_time(cue, stretches[i - 1], stretches[i].shots) } by {
    hands_over(cue, runs, i, stretches[i - 1], stretches[i])
  }

  prove runs_its_time(cue, stretches[runs.size - 1], [])
}

proof fn hands_over(cue: Cue, runs: [Run], i: Int, earlier: Stretch, later: Stretch) {
  require cue.pieces.size > 0, plays(cue, runs, i - 1, earlier), plays(cue, runs, i, later)
  require earlier.span.end() == later.span.peak_at
  claim runs_its_time(cue, earlier, later.shots)

  if earlier.verdict.level() is some(level) { shape_of_shots(cue, time_played(earlier), level) }
  if later.verdict.level() is some(level) {
    shape_of_shots(cue, time_played(later), level)
    prove any shot in later.shots { shot.open_at == seam_before(cue, runs[i]) }
  }
}

// All the runs before this one have shut by then, and none from it on has opened.
spec fn seam_before(cue: Cue, run: Run) -> Int {
  if run.verdict.level() is some(level) {
    run.span.peak_at - climb(cue, level) - longest_open(cue.jets)
  } else {
    run.span.peak_at - climb(cue, cue.floor)
  }
}

proof fn stays_between_seams(
  pump: Pump,
  booked: [Shot],
  cue: Cue,
  runs: [Run],
  i: Int,
  stretch: Stretch,
) {
  require is_safe(pump, booked),
    are_runs(pump, booked, cue, cue.pieces.size, runs),
    plays(cue, runs, i, stretch)
  claim is_safe(pump, booked + stretch.shots)
  claim every shot in stretch.shots { seam_before(cue, runs[i]) <= shot.open_at }
  claim if i + 1 < runs.size {
    seam_before(cue, runs[i]) <= seam_before(cue, runs[i + 1])
      and every shot in stretch.shots { shot.shut_at <= seam_before(cue, runs[i + 1]) }
  }

  if next_level(runs, i) is some(next) { higher_climbs_longer(cue, next, 100) }
  if stretch.verdict.level() is some(level) {
    higher_climbs_longer(cue, cue.floor, level)
    shape_of_shots(cue, time_played(stretch), level)
    shorter_fits(pump, booked, cue, stretch.span, time_played(stretch), level)
  }
}

proof fn played_safely(
  pump: Pump,
  booked: [Shot],
  cue: Cue,
  runs: [Run],
  stretches: [Stretch],
  count: Int,
) {
  require is_safe(pump, booked), are_runs(pump, booked, cue, cue.pieces.size, runs)
  require stretches.size == runs.size, 0 <= count <= runs.size
  require every i in 0..runs.size { plays(cue, runs, i, stretches[i]) }
  claim is_safe(pump, booked + shots_of(stretches[..count]))
  claim if count < runs.size {
    every shot in shots_of(stretches[..count]) { shot.shut_at <= seam_before(cue, runs[count]) }
  }

  if count > 0 {
    last = count - 1
    played_safely(pump, booked, cue, runs, stretches, last)
    stays_between_seams(pump, booked, cue, runs, last, stretches[last])
    earlier = shots_of(stretches[..last])
    one_after_another_is_safe(
      pump,
      booked,
      earlier,
      stretches[last].shots,
      seam_before(cue, runs[last]),
    )
  }
}

// The whole cue fits wherever the run does, and no higher than its first piece does.
proof fn lone_run_is_the_whole(pump: Pump, booked: [Shot], cue: Cue, runs: [Run]) {
  require are_runs(pump, booked, cue, cue.pieces.size, runs), runs.size == 1
  claim is_highest(pump, booked, cue.jets, cue.floor, runs[0].verdict.level())

  first = cue.pieces[0]
  prove piece_jets(cue, cue.span()) == cue.jets
  prove is_highest(pump, booked, piece_jets(cue, first), cue.floor, runs[0].verdict.level())
  if runs[0].verdict.level() is some(level) {
    shorter_fits(pump, booked, cue, runs[0].span, cue.span(), level)
  }

  prove every level: Level {
    if is_safe(pump, booked + shots_at(cue.jets, level)) {
      is_safe(pump, booked + shots_at(piece_jets(cue, first), level))
    }
  } by {
    shorter_fits(pump, booked, cue, cue.span(), first, level)
  }
}
