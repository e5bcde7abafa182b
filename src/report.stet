// Tells the show's author which cues gave way, why, and how hard the pump works.
import ./clash { Clash }
import ./launch { Shot }
import ./load
import ./plan { Outcome }
import ./show { Show, thousandths }

pub fn report(show: Show, outcomes: [Outcome]) -> Text {
  claim result
    == ([tally(outcomes)] + setbacks(show, outcomes) + summary(show, outcomes)).join("\n") + "\n"

  var lines: List<Text> = [tally(outcomes)]
  lines.extend(setbacks(show, outcomes))
  lines.extend(summary(show, outcomes))

  lines.join("\n") + "\n"
}

fn tally(outcomes: [Outcome]) -> Text {
  full = outcomes.count(outcome => outcome.verdict is :full)
  lowered = outcomes.count(outcome => outcome.verdict is :lowered(_, _))
  dropped = outcomes.count(outcome => outcome.verdict is :dropped(_))
  "{outcomes.size.with_noun("cue", "cues")}: {full} in full, {lowered} lowered, {dropped} dropped"
}

// Returns a line for each cue that gave way, by time.
fn setbacks(show: Show, outcomes: [Outcome]) -> List<Text> {
  claim result.size == outcomes.count(outcome => outcome.verdict is not :full)
  claim every rank, outcome in outcomes {
    if setback(show, outcomes[..rank], outcome) returns some(line) { result.has(line) }
  }

  var ranks = List.filled_by(outcomes.size, rank => rank)
  ranks.sort_by(rank => (outcomes[rank].cue.first_peak(), outcomes[rank].cue.line))
  ranks.filter_map(rank => setback(show, outcomes[..rank], outcomes[rank]))
}

fn setback(show: Show, ahead: [Outcome], outcome: Outcome) -> Text? {
  claim (result is none) == (outcome.verdict is :full)

  cue = outcome.cue
  label = "{cue.name} (line {cue.line}, at {thousandths(cue.first_peak())} s)"
  match outcome.verdict {
    :full => none
    :lowered(level, clash) =>
      "lowered {label} to {level}%: any higher, {reason(show, ahead, clash)}"
    :dropped(clash) => {
      attempt = if cue.floor < 100 { "even at {cue.floor}%, " } else { "" }
      "dropped {label}: {attempt}{reason(show, ahead, clash)}"
    }
  }
}

fn reason(show: Show, ahead: [Outcome], clash: Clash) -> Text {
  match clash {
    :head(valve) => "nozzle {show.nozzles[valve].name} would need more than the pump's head"
    :busy(valve, at) => {
      rival = rivals(ahead, shot => shot.valve == valve and shot.is_open(at))
        else "another of its own jets"
      "nozzle {show.nozzles[valve].name} would be busy with {rival} at {thousandths(at)} s"
    }
    :flow(at) => {
      beside =
        rivals(ahead, shot => shot.is_open(at)).map(names => "beside {names}") else "by itself"
      "it would overload the pump at {thousandths(at)} s, {beside}"
    }
  }
}

// Names the cues that have such a shot, or returns none if there aren't any.
fn rivals(ahead: [Outcome], is_in_the_way: fn(Shot) -> Bool) -> Text? {
  var names = Set<Text>()
  for outcome in ahead {
    if outcome.shots.any(is_in_the_way) { names.add(outcome.cue.name) }
  }

  if names.size == 0 { none } else { names.keys().join(", ") }
}

fn summary(show: Show, outcomes: [Outcome]) -> List<Text> {
  shots = outcomes.flat_map(outcome => outcome.shots)
  steps = load.steps(shots)
  peak = steps.min_by(step => -step.flow) else return ["valves: none opens"]
  span = "from {thousandths(steps[0].at)} s to {thousandths(steps[steps.size - 1].at)} s"
  used = "{thousandths(peak.flow)} of {thousandths(show.pump.flow)} l/min"

  [
    "valves: {shots.size.with_noun("opening", "openings")}, {span}",
    "pump: busiest at {thousandths(peak.at)} s, with {used}",
  ]
}
