// Compares a split cue with a slow model, which runs each of its pieces as an ordinary cue.
import random
import server/scenarios
import ./gardens { Curtain, Garden, Opening, with_curtains }
import ./main { with_tool }
import ./runs { play }
import ./show { thousandths }

// The report's lines about the cue named curtain.
fn curtain_lines(report: Str) -> List<Text> {
  report.lines().filter(line => line.contains(" curtain (line ")).map(line => "{line}")
}

// A stretch, with the report's line and the openings that its first piece gets as an ordinary cue.
data Modeled { from: Int, to: Int, level: Int, line: Text?, openings: List<Opening> }

// A slow model of splitting, which runs the command for each piece with no fellow pieces.
fn model(garden: Garden, curtain: Curtain) -> List<Modeled> {
  count = max(curtain.hold / curtain.split, 1)
  var stretches = List<Modeled>()
  for i in 0..count {
    from = curtain.at + i * curtain.split
    to = if i + 1 < count { from + curtain.split } else { curtain.at + curtain.hold }
    alone = play(garden.with_line(curtain.between(from, to)))
    line: Text? = curtain_lines(alone.report).first()
    level = gardens.level_of(line)
    if stretches.last()?.level == level {
      stretches[stretches.size - 1].to = to
    } else {
      openings = alone.openings.filter(opening => opening.cue == "curtain")
      stretches.push(Modeled { from, to, level, line, openings })
    }
  }

  stretches
}

fn Modeled.report_line(self) -> Text? {
  (start, some(rest)) = (try @line).cut_text(", at ") else panic("the line has no time")
  (_, some(reason)) = rest.cut(')') else panic("the line has no reason")
  label = start.replace("lowered", "dipped").replace("dropped", "paused")
  "{label}, from {thousandths(@from)} s to {thousandths(@to)} s){reason}"
}

// The first piece's openings run on to the stretch's end, or until the next one's first order.
fn Modeled.openings_before(self, next: [Opening]) -> List<Opening> {
  limit = next.map(opening => opening.open_at).min() else Int.max_value()
  @openings.map(opening => Opening {
    ..opening,
    close_at: min(opening.leaves_at() + @to - @from, limit) - opening.nozzle.close_delay,
  })
}

test "a split cue plays and is reported as its pieces would be by themselves" (seed: u64)
    with scenarios {
  set_time_limit(120s)
  with_tool(() => {
    var garden = with_curtains(seed, ["veil"]), pick = random.new(seed +% 2)
    curtain = garden.new_curtain("curtain", edit pick)
    output = play(garden.with_line(curtain.line()))
    stretches = model(garden, curtain)
    if stretches.size == 1 {
      expect output
        == play(garden.with_line(curtain.between(curtain.at, curtain.at + curtain.hold)))
      return
    }

    expect output.report.lines()[0].ends_with(" in part")
    expect curtain_lines(output.report) == stretches.filter_map(stretch => stretch.report_line())

    var expected = List<Opening>()
    for i, stretch in stretches {
      expected.extend(stretch.openings_before(stretches.get(i + 1)?.openings else []))
    }

    played = output.openings.filter(opening => opening.cue == "curtain")
    expect played.size == expected.size and expected.all(opening => played.has(opening))
  })
}
