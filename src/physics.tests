// Runs generated shows through the command, and checks the valve list and the report against the
// schoolbook physics in gardens.tests.
import server/scenarios
import ./gardens {
  Cue, Flush, Garden, Opening, between, gravity, in_thousandths, with_curtains, with_flush,
}
import ./main { with_tool }
import ./runs { play }

test "the saved valves never ask the pump for more than it has" (seed: u64) with scenarios {
  with_tool(() => {
    garden = each(Garden(seed), with_curtains(seed, ["veil", "curtain"]), with_flush(seed))
    openings = play(garden).openings
    for opening in openings {
      beside = openings.filter(other => other.is_open(opening.open_at))
      expect beside.sum(other => other.flow()) <= garden.flow
      expect opening.speed * opening.speed / (2.0 * gravity) <= garden.head
      expect opening.flow() <= opening.stated_flow < opening.flow() + 1.01
    }
  })
}

test "the saved valves throw each jet on its beat, as high as is reported" (seed: u64)
    with scenarios {
  with_tool(() => {
    garden = Garden(seed)
    output = play(garden)
    var unclaimed = copy output.openings
    for cue in garden.cues {
      level = cue.level_in(output.report)
      if level == 0 { continue }
      expect level >= cue.floor
      for jet in cue.jets {
        opening = unclaimed.remove(
          unclaimed.find_where(
            each => (each.cue, each.nozzle.name, each.stated_peak)
              == (cue.name, jet.nozzle.name, jet.peak_at)
          ) else panic("a jet is missing, and wasn't reported")
        )
        peak_at = F64(opening.leaves_at()) + 1000.0 * opening.upward() / gravity
        expect (peak_at - F64(jet.peak_at)).abs() < 0.61
        expect (opening.upward() - (2.0 * gravity * jet.height * F64(level) / 100.0).sqrt()).abs()
          < 1.01
        expect opening.shut_at() - opening.leaves_at() == jet.hold
      }
    }

    expect unclaimed.is_empty()
  })
}

// Fails the test unless the real water of this cue, at this level, would do what the reason says.
// `ahead` is all that plays for the cues that it has to give way to.
fn check_reason(garden: Garden, ahead: [Opening], cue: Cue, level: Int, reason: Str) {
  if reason.ends_with(" would need more than the pump's head") {
    nozzle = between(reason, "nozzle ", " ")
    most = (2.0 * gravity * garden.head).sqrt()
    expect cue.jets.any(jet => jet.nozzle.name == nozzle and jet.speed(level) + 1.01 > most)
    return
  }

  at = in_thousandths(between(reason, " at ", " s"))
  own = cue.jets.filter(jet => jet.may_be_open(level, at))
  others = ahead.filter(opening => opening.is_open(at))
  if reason.starts_with("nozzle ") {
    nozzle = between(reason, "nozzle ", " would be busy with ")
    needs = own.count(jet => jet.nozzle.name == nozzle)
    if others.first_where(opening => opening.nozzle.name == nozzle) is some(rival) {
      expect needs >= 1 and between(reason, " with ", " at ") == rival.cue
    } else {
      expect needs >= 2 and between(reason, " with ", " at ") == "another of its own jets"
    }

    return
  }

  // Each speed and each flow may have been rounded up by one unit.
  demand = own.sum(jet => jet.nozzle.flow(jet.speed(level) + 1.01) + 1.01)
    + others.sum(opening => opening.flow() + 1.01)
  expect reason.starts_with("it would overload the pump at ")
  expect own.size > 0 and demand > garden.flow
  if others.is_empty() {
    expect reason.ends_with(" s, by itself")
  } else {
    named = (reason.cut_text(" s, beside ").1 else "").split_text(", ").map(name => "{name}")
    expect named.sorted() == Set.of(others.map(opening => opening.cue)).keys().sorted()
  }
}

test "each reason in the report is true of the real water" (seed: u64) with scenarios {
  with_tool(() => {
    garden = Garden(seed)
    output = play(garden)
    for cue in garden.cues {
      line = cue.line_in(output.report) else continue
      level = cue.level_in(output.report)
      (refused, attempt) = if level > 0 {
        (level + 1, " to {level}%: any higher, ")
      } else {
        (cue.floor, if cue.floor < 100 { ": even at {cue.floor}%, " } else { ": " })
      }

      (label, some(reason)) = line.cut_text(" s){attempt}") else panic("the level is wrong")
      expect in_thousandths(label.cut_text(", at ").1 else "") == cue.jets[0].peak_at

      winners = garden.cues.filter(other => other.is_ahead_of(cue)).map(other => other.name)
      ahead = output.openings.filter(opening => winners.has(opening.cue))
      check_reason(garden, ahead, cue, refused, reason)
    }
  })
}

test "the report counts the cues, and then lists those that gave way by time" (seed: u64)
    with scenarios {
  with_tool(() => {
    garden = Garden(seed)
    report = play(garden).report
    levels = garden.cues.map(cue => cue.level_in(report))
    full = levels.count(level => level == 100)
    lowered = levels.count(level => 0 < level < 100)
    dropped = levels.count(level => level == 0)
    lines = report.lines()
    expect lines[0].ends_with(": {full} in full, {lowered} lowered, {dropped} dropped")

    by_time =
      garden.cues.sorted_by(cue => cue.jets[0].peak_at).filter_map(cue => cue.line_in(report))
    expect lines[1..=by_time.size].map(line => "{line}") == by_time
    expect lines[by_time.size + 1].starts_with("valves: ")
  })
}

test "every nozzle is flushed together, as high as is reported, until a second before the show" (
  seed: u64,
) with scenarios {
  with_tool(() => {
    (garden, flush) = (with_flush(seed), Flush(seed))
    output = play(garden)
    line: Text? = output.report.lines().first_where(line => line.contains(" flush (line "))
    level = gardens.level_of(line)
    flushes = output.openings.filter(opening => opening.cue == "flush")
    expect flushes.map(opening => opening.nozzle.name).sorted()
      == if level > 0 { garden.nozzles.map(nozzle => nozzle.name).sorted() } else { [] }

    orders = output.openings.filter(opening => opening.cue != "flush").map(each => each.open_at)
    shut_at = min((orders.min() else 0) - 1000, -1000)
    for opening in flushes {
      expect (opening.leaves_at(), opening.shut_at()) == (shut_at - flush.hold, shut_at)
      peak_at = F64(opening.leaves_at()) + 1000.0 * opening.upward() / gravity
      expect (peak_at - F64(opening.stated_peak)).abs() < 0.61
      expect (opening.upward() - (2.0 * gravity * F64(flush.height * level) / 100.0).sqrt()).abs()
        < 1.01
    }

    if line is some(setback) {
      upward = (2.0 * gravity * F64(flush.height * (level + 1)) / 100.0).sqrt()
      jets = garden.nozzles.map(nozzle => gardens.Jet {
        nozzle,
        peak_at: shut_at - flush.hold + (1000.0 * upward / gravity).round().to_int_clamped(0, 5000),
        height: F64(flush.height),
        hold: flush.hold,
      })

      attempt = if level > 0 { "any higher, " } else { "even at 1%, " }
      reason = setback.cut_text(attempt).1 else panic("the line has no reason")
      refused = Cue { name: "flush", line: 0, priority: 0, floor: 1, jets }
      check_reason(garden, [], refused, level + 1, reason)
    }
  })
}
