// Tells the show's author which cues gave way, why, and how hard the pump works.
import ./clash { Clash, is_in_use, would_happen }
import ./launch { Shot }
import ./load
import ./plan { Outcome, played }
import ./schedule { Schedule }
import ./show { PeakTime, Pump, Show, thousandths }
import ./stretch { Stretch, shots_of }

pub fn report(show: Show, schedule: Schedule) -> Text {
  claim result
    == (
      [tally(schedule.cues)]
        + (if schedule.flush is some(flush) { setbacks(show, [flush]) } else { [] })
        + setbacks(show, schedule.cues)
        + summary(show, schedule.shots())
    ).join("\n") + "\n"

  var lines: List<Text> = [tally(schedule.cues)]
  if schedule.flush is some(flush) { lines.extend(setbacks(show, [flush])) }
  lines.extend(setbacks(show, schedule.cues))
  lines.extend(summary(show, schedule.shots()))

  lines.join("\n") + "\n"
}

fn tally(outcomes: [Outcome]) -> Text {
  full = outcomes.count(outcome => outcome.verdict() is some(:full))
  lowered = outcomes.count(outcome => outcome.verdict() is some(:lowered(_, _)))
  dropped = outcomes.count(outcome => outcome.verdict() is some(:dropped(_)))
  in_part = outcomes.count(outcome => outcome.verdict() is none)
  counts =
    "{full.with_commas()} in full, {lowered.with_commas()} lowered, {dropped.with_commas()} dropped"
  more = if in_part > 0 { ", {in_part.with_commas()} in part" } else { "" }
  "{outcomes.size.with_noun("cue", "cues")}: {counts}{more}"
}

// A line of the report, and the time and the line of the show file that it's sorted by.
data Setback { at: PeakTime, line: Size, text: Text }

// Returns a line for each stretch that gave way, by time.
fn setbacks(show: Show, outcomes: [Outcome]) -> List<Text> {
  claim result.size
    == outcomes.sum(outcome => outcome.stretches.count(stretch => stretch.verdict is not :full))
  claim every rank, outcome in outcomes {
    every stretch in outcome.stretches {
      if setback(show, outcomes[..rank], outcome, stretch) returns some(line) { result.has(line) }
    }
  }

  var found = List<Setback>()
  for rank, outcome in outcomes {
    invariant every done in 0..rank {
      every stretch in outcomes[done].stretches {
        if setback(show, outcomes[..done], outcomes[done], stretch) returns some(line) {
          found.any(each => each.text == line)
        }
      }
    }

    found.extend(setbacks_of(show, outcomes[..rank], outcome))
  }

  found.sort_by(each => (each.at, each.line))
  found.map(each => each.text)
}

fn setbacks_of(show: Show, ahead: [Outcome], outcome: Outcome) -> List<Setback> {
  claim result.size == outcome.stretches.count(stretch => stretch.verdict is not :full)
  claim every stretch in outcome.stretches {
    if setback(show, ahead, outcome, stretch) returns some(line) {
      result.any(each => each.text == line)
    }
  }

  outcome.stretches.filter_map(stretch => Setback {
    at: stretch.span.peak_at,
    line: outcome.cue.line,
    text: try setback(show, ahead, outcome, stretch),
  })
}

fn setback(show: Show, ahead: [Outcome], outcome: Outcome, stretch: Stretch) -> Text? {
  claim (result is none) == (stretch.verdict is :full)
  claim if result is some(line) {
    name = outcome.cue.name
    is_whole = outcome.stretches.size == 1
    match stretch.verdict {
      :full => false
      :lowered(level, clash) => line.starts_with(
        if is_whole { "lowered {name} " } else { "dipped {name} " }
      ) and line.ends_with(" to {level}%: any higher, {reason(show, ahead, clash)}")
      :dropped(clash) => line.starts_with(
        if is_whole { "dropped {name} " } else { "paused {name} " }
      ) and line.ends_with(reason(show, ahead, clash))
    }
  }

  cue = outcome.cue
  from = thousandths(stretch.span.peak_at)
  (lowered, dropped, time) = if outcome.verdict() is none {
    ("dipped", "paused", "from {from} s to {thousandths(stretch.span.end())} s")
  } else {
    ("lowered", "dropped", "at {from} s")
  }

  label = "{cue.name} (line {cue.line}, {time})"
  match stretch.verdict {
    :full => none
    :lowered(level, clash) =>
      "{lowered} {label} to {level}%: any higher, {reason(show, ahead, clash)}"
    :dropped(clash) => {
      attempt = if cue.floor < 100 { "even at {cue.floor}%, " } else { "" }
      "{dropped} {label}: {attempt}{reason(show, ahead, clash)}"
    }
  }
}

fn reason(show: Show, ahead: [Outcome], clash: Clash) -> Text {
  names = rivals(ahead, clash)
  match clash {
    :head(valve) => "nozzle {show.nozzles[valve].name} would need more than the pump's head"
    :busy(valve, at) => {
      rival = if names.is_empty() { "another of its own jets" } else { names.join(", ") }
      "nozzle {show.nozzles[valve].name} would be busy with {rival} at {thousandths(at)} s"
    }
    :flow(at) => {
      beside = if names.is_empty() { "by itself" } else { "beside {names.join(", ")}" }
      "it would overload the pump at {thousandths(at)} s, {beside}"
    }
  }
}

// Names the cues that have a part in the clash, each one once.
fn rivals(ahead: [Outcome], clash: Clash) -> List<Text> {
  claim every name in result {
    any outcome in ahead {
      outcome.cue.name == name and is_in_the_way(shots_of(outcome.stretches), clash)
    }
  }

  claim every outcome in ahead {
    if is_in_the_way(shots_of(outcome.stretches), clash) { result.has(outcome.cue.name) }
  }

  var names = Set<Text>()
  for done, outcome in ahead {
    invariant every name in names {
      any seen in ahead[..done] {
        seen.cue.name == name and is_in_the_way(shots_of(seen.stretches), clash)
      }
    }

    invariant every seen in ahead[..done] {
      if is_in_the_way(shots_of(seen.stretches), clash) { names.has(seen.cue.name) }
    }

    if outcome.stretches.any(stretch => stretch.shots.any(shot => has_part_in(shot, clash))) {
      names.add(outcome.cue.name)
    }
  }

  names.keys()
}

fn has_part_in(shot: Shot, clash: Clash) -> Bool {
  match clash {
    :head(_) => false
    :busy(valve, at) => shot.valve == valve and shot.is_open(at)
    :flow(at) => shot.is_open(at)
  }
}

// Some of these shots have the clash's valve at its time, or are drawing on the pump then.
spec fn is_in_the_way(shots: [Shot], clash: Clash) -> Bool {
  match clash {
    :head(_) => false
    :busy(valve, at) => is_in_use(shots, valve, at)
    :flow(at) => any shot in shots { shot.open_at <= at < shot.shut_at }
  }
}

// A reason that names no rival blames the cue itself, and rightly: it would have had the same clash
// in a show of its own.
pub proof fn no_rival_means_its_own_fault(
  pump: Pump,
  ahead: [Outcome],
  added: [Shot],
  clash: Clash,
) {
  require would_happen(clash, pump, played(ahead), added)
  claim if rivals(ahead, clash).is_empty() { would_happen(clash, pump, [], added) }
}

fn summary(show: Show, shots: [Shot]) -> List<Text> {
  steps = load.steps(shots)
  peak = steps.min_by(step => -step.flow) else return ["valves: none opens"]
  span = "from {thousandths(steps[0].at)} s to {thousandths(steps[steps.size - 1].at)} s"
  used = "{thousandths(peak.flow)} of {thousandths(show.pump.flow)} l/min"

  [
    "valves: {shots.size.with_noun("opening", "openings")}, {span}",
    "pump: busiest at {thousandths(peak.at)} s, with {used}",
  ]
}
