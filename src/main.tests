// These tests run the real main on a simulated machine.
import random
import server/scenarios { CommandResult, read_file, run_command, write_file }
import ./gardens { Cue, Curtain, Flush, Garden, Opening, between, gravity, in_thousandths }
import ./show { thousandths }
import ./shows { curtain_and_crown, curtain_garden }
import ./viewer { Point, Stream, distance }

const duet = """
  tempo 60
  pump flow=17.337l/min head=5m
  nozzle a x=0m bore=5mm open=80ms close=120ms
  nozzle b x=1m bore=5mm
  jet extra nozzles=b beat=1 height=4.905m floor=10%
  jet star nozzles=a beat=1 height=4.905m hold=2beats priority=1
  """

const solo = duet.replace("jet extra", "# jet extra")

const duet_report = """
  2 cues: 1 in full, 1 lowered, 0 dropped
  lowered extra (line 5, at 0.000 s) to 25%: any higher, it would overload the pump at -0.510 s, beside star
  valves: 2 openings, from -1.080 s to 1.000 s
  pump: busiest at -0.500 s, with 17.337 of 17.337 l/min

  """

fn with_tool(scene: fn()) {
  scenarios.run(main, autostart: false, files: [("duet", duet)], scene)
}

test "a show's report is printed" with scenarios {
  with_tool(() => {
    expect run_command("duet") == CommandResult { stdout: duet_report }
  })
}

test "a mistake in a show exits with 1, and a show that can't be read with 2" with scenarios {
  with_tool(() => {
    write_file("bad", "\npump flow=9l/min")
    expect run_command("bad")
      == CommandResult { exit_code: 1, stderr: "fountain: line 2: head= is missing\n" }
    expect run_command("x")
      == CommandResult { exit_code: 2, stderr: "fountain: \"x\": no such file or folder\n" }
    expect run_command("--help").stdout.contains("usage")
  })
}

test "the valve list is saved in the folder that's named" with scenarios {
  with_tool(() => {
    expect run_command("duet --out new/folder") == CommandResult { stdout: duet_report }
    expect read_file("new/folder/valves.csv") == """
      time_s,nozzle,action,speed_m_per_s,flow_l_per_min,cue,peak_s
      -1.080,a,open,9.810,11.558,star,0.000
      -0.500,b,open,4.905,5.779,extra,0.000
      0.000,b,close,0.000,0.000,extra,0.000
      0.880,a,close,0.000,0.000,star,0.000

      """
  })
}

test "the show file is never overwritten" with scenarios {
  with_tool(() => {
    name = each("valves.csv", "show.svg")
    write_file(name, duet)
    expect run_command("{name} --out .") == CommandResult {
      exit_code: 3,
      stderr: "fountain: saving there would overwrite the show file\n",
    }

    expect read_file(name) == duet
  })
}

test "a folder that can't be made exits with 3" with scenarios {
  with_tool(() => { expect run_command("duet --out duet").exit_code == 3 })
}

test "whatever fails, each file is whole, and no picture shows another valve list" with scenarios {
  with_tool(() => {
    write_file("solo", solo)
    expect run_command("duet --out clean").exit_code == 0
    expect run_command("solo --out out").exit_code == 0
    (old_valves, old_picture) = saved_in("out")
    (new_valves, new_picture) = saved_in("clean")
    var ran = CommandResult {}
    simulate(() => { ran = run_command("duet --out out") })

    saved = saved_in("out")
    if ran.exit_code == 0 {
      expect saved == (new_valves, new_picture) and ran.stdout == duet_report
    } else {
      expect saved.0 == old_valves or saved.0 == new_valves
      expect [(old_valves, old_picture), (new_valves, new_picture)].has(saved) or is_notice(saved.1)
    }
  })
}

test "a disk with no room for the picture doesn't leave the last show's" with scenarios {
  with_tool(() => {
    write_file("solo", solo)
    expect run_command("solo --out out").exit_code == 0
    (old_valves, old_picture) = saved_in("out")
    scenarios.main_host().edit_disk(disk => { disk.free_bytes = 2000 })
    expect run_command("duet --out out").exit_code == 3

    (valves, svg) = saved_in("out")
    expect valves == old_valves or svg != old_picture
  })
}

test "two runs that save in one folder leave both files from the same show" with scenarios {
  with_tool(() => {
    write_file("solo", solo)
    scenarios.check_concurrent("duet --out out", "solo --out out")
  })
}

// Whether this is a whole picture that shows no water, and says why.
fn is_notice(svg: Str) -> Bool {
  svg.starts_with("<svg xmlns=")
    and svg.ends_with("</svg>\n")
    and svg.contains("hasn't finished")
    and not svg.contains("<animate")
}

fn saved_in(folder: Str) -> (Text, Text) {
  (read_file("{folder}/valves.csv") else "", read_file("{folder}/show.svg") else "")
}

test "the animation is saved, and starts each jet when its water leaves" with scenarios {
  with_tool(() => {
    expect run_command("duet -o out").exit_code == 0
    svg = read_file("out/show.svg") else ""
    expect svg.starts_with("<svg xmlns=") and svg.ends_with("</svg>\n")

    // The animation starts at -1.58 s, so both of these first drops peak 1.58 s into it.
    expect svg.contains("begin='show.begin+0.580s' dur='2.000s'")
    expect svg.contains("begin='show.begin+1.080s' dur='1.000s'")
  })
}

test "a show with no water still saves both files" with scenarios {
  with_tool(() => {
    write_file("dry", "pump flow=1l/min head=1m")
    expect run_command("dry --out out").exit_code == 0
    (valves, svg) = saved_in("out")
    expect valves == "time_s,nozzle,action,speed_m_per_s,flow_l_per_min,cue,peak_s\n"
    expect viewer.streams(svg).is_empty() and viewer.loop_length(svg) == 1500
  })
}

test "a show at the ends of every range is saved" with scenarios {
  with_tool(() => {
    write_file(
      "extreme",
      """
        tempo 1000
        pump flow=1000000l/min head=100m
        nozzle wide x=1000m bore=100mm tilt=80deg open=60s
        nozzle fine x=-1000m bore=0.1mm
        jet last nozzles=wide at=86400s height=100m hold=86400s floor=1% priority=-1000000
        jet first nozzles=fine at=0s height=1cm hold=1ms priority=1000000
        """,
    )
    expect run_command("extreme --out out").exit_code == 0
    (valves, svg) = saved_in("out")
    expect valves == """
      time_s,nozzle,action,speed_m_per_s,flow_l_per_min,cue,peak_s
      -0.045,fine,open,0.442,0.001,first,0.000
      -0.044,fine,close,0.000,0.000,first,0.000
      86339.218,wide,open,44.182,20820.279,last,86400.000
      172739.218,wide,close,0.000,0.000,last,86400.000

      """
    expect viewer.streams(svg).size == 2
  })
}

test "each stretch is one opening and one closing, with a peak of its own" with scenarios {
  with_tool(() => {
    write_file("dip", "tempo 60\n{curtain_garden()}{curtain_and_crown}")
    expect run_command("dip --out out").exit_code == 0
    expect saved_in("out").0.lines().filter(row => row.contains(",a,")).join("\n") == """
      -0.699,a,open,6.264,4.723,curtain,0.000
      3.281,a,close,0.000,0.000,curtain,0.000
      3.437,a,open,4.932,3.719,curtain,4.000
      5.181,a,close,0.000,0.000,curtain,4.000
      5.301,a,open,6.264,4.723,curtain,6.000
      9.281,a,close,0.000,0.000,curtain,6.000
      """
  })
}

test "a split that's too short, or on a wave, exits with 1" with scenarios {
  with_tool(() => {
    garden = """
      pump flow=40l/min head=3m
      nozzle a x=-1m bore=4mm open=60ms close=80ms
      nozzle b x=1m bore=4mm open=100ms close=80ms

      """
    curtain = "jet curtain nozzles=a,b at=0s height=3m hold=3s"
    write_file("least", "{garden}{curtain} split=410ms")
    expect run_command("least").stdout == """
      1 cue: 1 in full, 0 lowered, 0 dropped
      valves: 2 openings, from -0.882 s to 2.218 s
      pump: busiest at -0.842 s, with 11.570 of 40.000 l/min

      """

    write_file("short", "{garden}{curtain} split=409ms")
    expect run_command("short") == CommandResult {
      exit_code: 1,
      stderr: "fountain: line 4: the split is too short to change level: it must be at least 410ms\n",
    }

    write_file("wave", "{garden}wave run nozzles=a,b at=0s step=1s height=2m hold=6s split=1s")
    expect run_command("wave") == CommandResult {
      exit_code: 1,
      stderr: "fountain: line 4: split=1s doesn't belong on this line\n",
    }
  })
}

const pair = """
  nozzle a x=-1m bore=4mm open=60ms close=80ms
  nozzle b x=1m bore=4mm open=100ms close=120ms

  """

test "a flush opens and closes each nozzle before the first cue" with scenarios {
  with_tool(() => {
    cue = "jet hello nozzles=a at=0s height=2m"
    write_file("flushed", "pump flow=40l/min head=3m\n{pair}flush height=30cm hold=2s\n{cue}")
    expect run_command("flushed --out out").stdout == """
      1 cue: 1 in full, 0 lowered, 0 dropped
      valves: 3 openings, from -3.799 s to -0.139 s
      pump: busiest at -0.699 s, with 4.723 of 40.000 l/min

      """

    expect saved_in("out").0 == """
      time_s,nozzle,action,speed_m_per_s,flow_l_per_min,cue,peak_s
      -3.799,b,open,2.426,1.830,flush,-3.452
      -3.759,a,open,2.426,1.830,flush,-3.452
      -1.819,b,close,0.000,0.000,flush,-3.452
      -1.779,a,close,0.000,0.000,flush,-3.452
      -0.699,a,open,6.264,4.723,hello,0.000
      -0.219,a,close,0.000,0.000,hello,0.000

      """
  })
}

test "a mistake in a flush exits with 1, and names its line" with scenarios {
  with_tool(() => {
    (lines, message) = each(
      (
        "{pair}flush height=30cm hold=2s\nflush height=30cm hold=1s",
        "line 5: the show already has a flush",
      ),
      (
        "flush height=30cm hold=120ms\n{pair}",
        "line 2: a hold of 120ms is too short, since b takes 120ms to close",
      ),
      ("{pair}flush height=30cm", "line 4: hold= is missing"),
    )
    write_file("bad", "pump flow=40l/min head=3m\n{lines}")
    expect run_command("bad") == CommandResult { exit_code: 1, stderr: "fountain: {message}\n" }
  })
}

test "a lone CR ends a comment, and counts as a line's end in the report" with scenarios {
  with_tool(() => {
    write_file(
      "old",
      "pump flow=40l/min head=3m # my pump\rnozzle a x=0m bore=5mm\rjet j nozzles=a at=1s height=1m\r",
    )
    expect run_command("old").stdout == """
      1 cue: 1 in full, 0 lowered, 0 dropped
      valves: 1 opening, from 0.549 s to 1.049 s
      pump: busiest at 0.549 s, with 5.218 of 40.000 l/min

      """

    write_file(
      "mixed",
      "pump flow=40l/min head=1.5m\r\nnozzle a x=0m bore=5mm\n\r# the opening\r"
        + "jet j nozzles=a at=1s height=2m\r\njet k nozzles=a at=3s height=1m\n",
    )
    expect run_command("mixed").stdout == """
      2 cues: 1 in full, 1 lowered, 0 dropped
      lowered j (line 5, at 1.000 s) to 75%: any higher, nozzle a would need more than the pump's head
      valves: 2 openings, from 0.447 s to 3.049 s
      pump: busiest at 0.447 s, with 6.390 of 40.000 l/min

      """
  })
}

test "jets stay on the beat for an hour at a tempo with six decimals" with scenarios {
  with_tool(() => {
    write_file(
      "precise",
      """
        tempo 133.333333
        pump flow=40l/min head=3m
        nozzle a x=0m bore=4mm
        jet j nozzles=a beat=1,801,8001 height=1m
        """,
    )
    expect run_command("precise --out out").stdout == """
      3 cues: 3 in full, 0 lowered, 0 dropped
      valves: 3 openings, from -0.451 s to 3600.049 s
      pump: busiest at -0.451 s, with 3.340 of 40.000 l/min

      """

    expect saved_in("out").0.lines().filter(row => row.contains(",open,")).join("\n") == """
      -0.451,a,open,4.429,3.340,j,0.000
      359.549,a,open,4.429,3.340,j,360.000
      3599.549,a,open,4.429,3.340,j,3600.000
      """
  })
}

test "a hold, a split and a step count a tempo's fourth decimal" with scenarios {
  with_tool(() => {
    write_file(
      "precise",
      """
        tempo 119.9996
        pump flow=40l/min head=3m
        nozzle a x=0m bore=4mm
        nozzle b x=1m bore=4mm
        jet long nozzles=a beat=1 height=1m hold=7200beats split=600beats floor=100%
        jet solo nozzles=a beat=6401 height=2m priority=1
        wave echo nozzles=b,b beat=1 step=3600beats height=2m
        """,
    )
    expect run_command("precise").stdout == """
      3 cues: 2 in full, 0 lowered, 0 dropped, 1 in part
      paused long (line 5, from 3000.010 s to 3300.011 s): nozzle a would be busy with solo at 3199.372 s
      valves: 5 openings, from -0.639 s to 3599.561 s
      pump: busiest at -0.451 s, with 8.063 of 40.000 l/min

      """
  })
}

test "a hold with no unit is offered beats, and a jet's range is told of waves" with scenarios {
  with_tool(() => {
    (fields, message) = each(
      ("at=1s height=1m hold=2", "hold=2 needs a unit: s or ms or beats"),
      (
        "at=1s height=30cm..1m",
        "height=30cm..1m is a range, and only a wave's height takes a range",
      ),
      ("at=1s..2s height=1m", "at=1s..2s is a range, and only a wave's height takes a range"),
    )
    garden = "tempo 100\npump flow=40l/min head=3m\nnozzle a x=0m bore=5mm"
    write_file("bad", "{garden}\njet j nozzles=a {fields}\n")
    expect run_command("bad")
      == CommandResult { exit_code: 1, stderr: "fountain: line 4: {message}\n" }
  })
}

const evening: Str = embed "../examples/evening.show"

// A thorough run also damages this show, which has every kind of line.
test "the example plays as README.md says" with scenarios {
  with_tool(() => {
    write_file("evening.show", evening)
    expect run_command("evening.show --out evening").stdout == """
      14 cues: 12 in full, 1 lowered, 1 dropped
      lowered chorus (line 22, at 14.400 s) to 93%: any higher, it would overload the pump at 13.721 s, beside finale, kiss
      dropped frills (line 23, at 15.000 s): even at 50%, it would overload the pump at 14.549 s, beside finale, kiss, chorus
      valves: 47 openings, from -0.464 s to 15.992 s
      pump: busiest at 13.724 s, with 54.989 of 55.000 l/min

      """
  })
}

const curtain_show: Str = embed "../examples/curtain.show"

test "the example's curtain gives way and comes back, but is dropped without its split"
    with scenarios {
  with_tool(() => {
    write_file("curtain.show", curtain_show)
    expect run_command("curtain.show --out curtain").stdout == """
      6 cues: 5 in full, 0 lowered, 0 dropped, 1 in part
      paused curtain (line 14, from 9.600 s to 11.400 s): even at 40%, nozzle a would be busy with ripple at 9.179 s
      dipped curtain (line 14, from 11.400 s to 12.000 s) to 41%: any higher, nozzle f would be busy with ripple at 10.970 s
      dipped curtain (line 14, from 37.800 s to 48.000 s) to 52%: any higher, it would overload the pump at 37.551 s, beside crown
      paused curtain (line 14, from 67.200 s to 69.000 s): even at 40%, nozzle a would be busy with ripple at 66.779 s
      dipped curtain (line 14, from 69.000 s to 69.600 s) to 41%: any higher, nozzle f would be busy with ripple at 68.570 s
      paused curtain (line 14, from 124.800 s to 126.600 s): even at 40%, nozzle a would be busy with ripple at 124.379 s
      dipped curtain (line 14, from 126.600 s to 127.200 s) to 41%: any higher, nozzle f would be busy with ripple at 126.170 s
      dipped curtain (line 14, from 153.000 s to 163.200 s) to 52%: any higher, it would overload the pump at 152.751 s, beside crown
      valves: 86 openings, from -0.631 s to 179.429 s
      pump: busiest at 37.551 s, with 29.924 of 30.000 l/min

      """

    write_file("whole.show", curtain_show.replace("split=1beat", ""))
    expect run_command("whole.show").stdout.contains("\ndropped curtain ")
  })
}

// All that the command prints and saves for a show.
data Output { report: Text, openings: List<Opening>, svg: Text }

fn play(garden: Garden) -> Output {
  write_file("garden", garden.text)
  ran = run_command("garden --out out")
  expect ran.exit_code == 0
  Output {
    report: ran.stdout,
    openings: garden.openings(read_file("out/valves.csv") else ""),
    svg: read_file("out/show.svg") else "",
  }
}

fn with_curtains(seed: u64, names: [Str]) -> Garden {
  var garden = Garden(seed), pick = random.new(seed +% 1)
  for name in names {
    curtain = garden.new_curtain(name, edit pick)
    garden.text.add(curtain.line())
  }

  garden
}

fn with_flush(seed: u64) -> Garden { with_curtains(seed, ["veil"]).with_line(Flush(seed).line()) }

test "the saved valves never ask the pump for more than it has" (seed: u64) with scenarios {
  with_tool(() => {
    garden = each(Garden(seed), with_curtains(seed, ["veil", "curtain"]), with_flush(seed))
    openings = play(garden).openings
    for opening in openings {
      beside = openings.filter(other => other.is_open(opening.open_at))
      expect beside.sum(other => other.flow()) <= garden.flow
      expect opening.speed * opening.speed / (2.0 * gravity) <= garden.head
      expect opening.flow() <= opening.stated_flow < opening.flow() + 1.01
    }
  })
}

test "the saved valves throw each jet on its beat, as high as is reported" (seed: u64)
    with scenarios {
  with_tool(() => {
    garden = Garden(seed)
    output = play(garden)
    var unclaimed = copy output.openings
    for cue in garden.cues {
      level = cue.level_in(output.report)
      if level == 0 { continue }
      expect level >= cue.floor
      for jet in cue.jets {
        opening = unclaimed.remove(
          unclaimed.find_where(
            each => (each.cue, each.nozzle.name, each.stated_peak)
              == (cue.name, jet.nozzle.name, jet.peak_at)
          ) else panic("a jet is missing, and wasn't reported")
        )
        peak_at = F64(opening.leaves_at()) + 1000.0 * opening.upward() / gravity
        expect (peak_at - F64(jet.peak_at)).abs() < 0.61
        expect (opening.upward() - (2.0 * gravity * jet.height * F64(level) / 100.0).sqrt()).abs()
          < 1.01
        expect opening.shut_at() - opening.leaves_at() == jet.hold
      }
    }

    expect unclaimed.is_empty()
  })
}

// Fails the test unless the real water of this cue, at this level, would do what the reason says.
// `ahead` is all that plays for the cues that it has to give way to.
fn check_reason(garden: Garden, ahead: [Opening], cue: Cue, level: Int, reason: Str) {
  if reason.ends_with(" would need more than the pump's head") {
    nozzle = between(reason, "nozzle ", " ")
    most = (2.0 * gravity * garden.head).sqrt()
    expect cue.jets.any(jet => jet.nozzle.name == nozzle and jet.speed(level) + 1.01 > most)
    return
  }

  at = in_thousandths(between(reason, " at ", " s"))
  own = cue.jets.filter(jet => jet.may_be_open(level, at))
  others = ahead.filter(opening => opening.is_open(at))
  if reason.starts_with("nozzle ") {
    nozzle = between(reason, "nozzle ", " would be busy with ")
    needs = own.count(jet => jet.nozzle.name == nozzle)
    if others.first_where(opening => opening.nozzle.name == nozzle) is some(rival) {
      expect needs >= 1 and between(reason, " with ", " at ") == rival.cue
    } else {
      expect needs >= 2 and between(reason, " with ", " at ") == "another of its own jets"
    }

    return
  }

  // Each speed and each flow may have been rounded up by one unit.
  demand = own.sum(jet => jet.nozzle.flow(jet.speed(level) + 1.01) + 1.01)
    + others.sum(opening => opening.flow() + 1.01)
  expect reason.starts_with("it would overload the pump at ")
  expect own.size > 0 and demand > garden.flow
  if others.is_empty() {
    expect reason.ends_with(" s, by itself")
  } else {
    named = (reason.cut_text(" s, beside ").1 else "").split_text(", ").map(name => "{name}")
    expect named.sorted() == Set.of(others.map(opening => opening.cue)).keys().sorted()
  }
}

test "each reason in the report is true of the real water" (seed: u64) with scenarios {
  with_tool(() => {
    garden = Garden(seed)
    output = play(garden)
    for cue in garden.cues {
      line = cue.line_in(output.report) else continue
      level = cue.level_in(output.report)
      (refused, attempt) = if level > 0 {
        (level + 1, " to {level}%: any higher, ")
      } else {
        (cue.floor, if cue.floor < 100 { ": even at {cue.floor}%, " } else { ": " })
      }

      (label, some(reason)) = line.cut_text(" s){attempt}") else panic("the level is wrong")
      expect in_thousandths(label.cut_text(", at ").1 else "") == cue.jets[0].peak_at

      winners = garden.cues.filter(other => other.is_ahead_of(cue)).map(other => other.name)
      ahead = output.openings.filter(opening => winners.has(opening.cue))
      check_reason(garden, ahead, cue, refused, reason)
    }
  })
}

test "the report counts the cues, and then lists those that gave way by time" (seed: u64)
    with scenarios {
  with_tool(() => {
    garden = Garden(seed)
    report = play(garden).report
    levels = garden.cues.map(cue => cue.level_in(report))
    full = levels.count(level => level == 100)
    lowered = levels.count(level => 0 < level < 100)
    dropped = levels.count(level => level == 0)
    lines = report.lines()
    expect lines[0].ends_with(": {full} in full, {lowered} lowered, {dropped} dropped")

    by_time =
      garden.cues.sorted_by(cue => cue.jets[0].peak_at).filter_map(cue => cue.line_in(report))
    expect lines[1..=by_time.size].map(line => "{line}") == by_time
    expect lines[by_time.size + 1].starts_with("valves: ")
  })
}

// The report's lines about the cue named curtain.
fn curtain_lines(report: Str) -> List<Text> {
  report.lines().filter(line => line.contains(" curtain (line ")).map(line => "{line}")
}

// A stretch, with the report's line and the openings that its first piece gets as an ordinary cue.
data Modeled { from: Int, to: Int, level: Int, line: Text?, openings: List<Opening> }

// A slow model of splitting, which runs the command for each piece with no fellow pieces.
fn model(garden: Garden, curtain: Curtain) -> List<Modeled> {
  count = max(curtain.hold / curtain.split, 1)
  var stretches = List<Modeled>()
  for i in 0..count {
    from = curtain.at + i * curtain.split
    to = if i + 1 < count { from + curtain.split } else { curtain.at + curtain.hold }
    alone = play(garden.with_line(curtain.between(from, to)))
    line: Text? = curtain_lines(alone.report).first()
    level = gardens.level_of(line)
    if stretches.last()?.level == level {
      stretches[stretches.size - 1].to = to
    } else {
      openings = alone.openings.filter(opening => opening.cue == "curtain")
      stretches.push(Modeled { from, to, level, line, openings })
    }
  }

  stretches
}

fn Modeled.report_line(self) -> Text? {
  (start, some(rest)) = (try @line).cut_text(", at ") else panic("the line has no time")
  (_, some(reason)) = rest.cut(')') else panic("the line has no reason")
  label = start.replace("lowered", "dipped").replace("dropped", "paused")
  "{label}, from {thousandths(@from)} s to {thousandths(@to)} s){reason}"
}

// The first piece's openings run on to the stretch's end, or until the next one's first order.
fn Modeled.openings_before(self, next: [Opening]) -> List<Opening> {
  limit = next.map(opening => opening.open_at).min() else Int.max_value()
  @openings.map(opening => Opening {
    ..opening,
    close_at: min(opening.leaves_at() + @to - @from, limit) - opening.nozzle.close_delay,
  })
}

test "a split cue plays and is reported as its pieces would be by themselves" (seed: u64)
    with scenarios {
  set_time_limit(120s)
  with_tool(() => {
    var garden = with_curtains(seed, ["veil"]), pick = random.new(seed +% 2)
    curtain = garden.new_curtain("curtain", edit pick)
    output = play(garden.with_line(curtain.line()))
    stretches = model(garden, curtain)
    if stretches.size == 1 {
      expect output
        == play(garden.with_line(curtain.between(curtain.at, curtain.at + curtain.hold)))
      return
    }

    expect output.report.lines()[0].ends_with(" in part")
    expect curtain_lines(output.report) == stretches.filter_map(stretch => stretch.report_line())

    var expected = List<Opening>()
    for i, stretch in stretches {
      expected.extend(stretch.openings_before(stretches.get(i + 1)?.openings else []))
    }

    played = output.openings.filter(opening => opening.cue == "curtain")
    expect played.size == expected.size and expected.all(opening => played.has(opening))
  })
}

// The report's first line, and its lines on the cues that gave way.
fn cue_lines(report: Str) -> List<Text> {
  report.lines()
    .filter(line => not line.contains(" flush (line "))
    .filter(line => not line.starts_with("valves: ") and not line.starts_with("pump: "))
    .map(line => "{line}")
}

test "a flush changes no cue" (seed: u64) with scenarios {
  with_tool(() => {
    plain = play(with_curtains(seed, ["veil"]))
    flushed = play(with_flush(seed))
    expect flushed.openings.filter(opening => opening.cue != "flush") == plain.openings
    expect cue_lines(flushed.report) == cue_lines(plain.report)
  })
}

test "every nozzle is flushed together, as high as is reported, until a second before the show" (
  seed: u64,
) with scenarios {
  with_tool(() => {
    (garden, flush) = (with_flush(seed), Flush(seed))
    output = play(garden)
    line: Text? = output.report.lines().first_where(line => line.contains(" flush (line "))
    level = gardens.level_of(line)
    flushes = output.openings.filter(opening => opening.cue == "flush")
    expect flushes.map(opening => opening.nozzle.name).sorted()
      == if level > 0 { garden.nozzles.map(nozzle => nozzle.name).sorted() } else { [] }

    orders = output.openings.filter(opening => opening.cue != "flush").map(each => each.open_at)
    shut_at = min((orders.min() else 0) - 1000, -1000)
    for opening in flushes {
      expect (opening.leaves_at(), opening.shut_at()) == (shut_at - flush.hold, shut_at)
      peak_at = F64(opening.leaves_at()) + 1000.0 * opening.upward() / gravity
      expect (peak_at - F64(opening.stated_peak)).abs() < 0.61
      expect (opening.upward() - (2.0 * gravity * F64(flush.height * level) / 100.0).sqrt()).abs()
        < 1.01
    }

    if line is some(setback) {
      upward = (2.0 * gravity * F64(flush.height * (level + 1)) / 100.0).sqrt()
      jets = garden.nozzles.map(nozzle => gardens.Jet {
        nozzle,
        peak_at: shut_at - flush.hold + (1000.0 * upward / gravity).round().to_int_clamped(0, 5000),
        height: F64(flush.height),
        hold: flush.hold,
      })

      attempt = if level > 0 { "any higher, " } else { "even at 1%, " }
      reason = setback.cut_text(attempt).1 else panic("the line has no reason")
      refused = Cue { name: "flush", line: 0, priority: 0, floor: 1, jets }
      check_reason(garden, [], refused, level + 1, reason)
    }
  })
}

// How the picture maps the pond and the music. That's read from its nozzles and its timeline, and
// not from its water. Pixels are written to a tenth, so `blur` is the share by which the scale may
// be off.
data View { origin: Point, pixels_per_mm: F64, blur: F64, first_beat: Int, loops_at: Int }

fn view_of(garden: Garden, svg: Str) -> View {
  (west, east) = (garden.nozzles[0], garden.nozzles[2])
  mouth = viewer.mouth_of(svg, west.name)
  span = viewer.mouth_of(svg, east.name).x - mouth.x
  pixels_per_mm = span / (east.x - west.x)
  cue = garden.cues[0]

  View {
    origin: Point { ..mouth, x: mouth.x - west.x * pixels_per_mm },
    pixels_per_mm,
    blur: 0.1 / span,
    first_beat: viewer.beat_of(svg, cue.name) - cue.jets[0].peak_at,
    loops_at: viewer.loop_length(svg),
  }
}

// Returns where a real drop from this opening is in the picture, this long after it leaves.
fn View.place(self, opening: Opening, ms: F64) -> Point {
  seconds = ms / 1000.0
  across = opening.nozzle.x + opening.speed * opening.nozzle.angle.sin() * seconds
  height = (opening.upward() - gravity * seconds / 2.0) * seconds
  Point { x: @origin.x + across * @pixels_per_mm, y: @origin.y - height * @pixels_per_mm }
}

// Fails the test unless the drops fly where this opening's water would, and while it would.
fn check_stream(view: View, opening: Opening, stream: Stream) {
  starts = view.first_beat + opening.leaves_at()
  stops = view.first_beat + opening.shut_at()
  flight_ms = 2000.0 * opening.upward() / gravity
  mouth = view.place(opening, 0.0)
  landing = view.place(opening, flight_ms)
  rise = mouth.y - view.place(opening, flight_ms / 2.0).y

  // This allows for the rounding of pixels, and of a flight's time to the millisecond.
  slack = 0.25
    + view.blur * (distance(view.origin, landing) + distance(view.origin, mouth) + rise)
    + opening.speed * 0.001 * view.pixels_per_mm

  var departures = List<Int>()
  for spray in stream.sprays {
    timing = spray.timing
    expect (F64(timing.lasts) - flight_ms).abs() < 0.71
    expect timing.begins + timing.lasts * timing.repeats < view.loops_at
    departures.extend(List.filled_by(timing.repeats, i => timing.begins + timing.lasts * i))
    for frame in spray.track {
      expect distance(frame.place, view.place(opening, frame.share * F64(timing.lasts))) < slack
      expect 0.0 < frame.place.x < 1200.0 and frame.place.y > 0.0
    }

    expect spray.scatter < 13.0 + rise / 7.0 + distance(mouth, landing) / 30.0
  }

  // The stream is unbroken, from when the valve has opened until it has shut.
  departures.sort()
  expect departures[0] == starts and starts > 0
  for i, at in departures {
    expect at < stops and F64((departures.get(i + 1) else stops) - at) < flight_ms / 32.0 + 1.1
  }

  expect stream.lamp.lasts == stops - starts
  expect (stream.ripple_x - landing.x).abs() < slack
  expect (F64(stream.ripple.begins - starts) - flight_ms).abs() < 0.71
}

test "the saved picture's drops fly as the saved valves would throw them" (seed: u64)
    with scenarios {
  with_tool(() => {
    garden = each(Garden(seed), with_curtains(seed, ["veil", "curtain"]), with_flush(seed))
    output = play(garden)
    view = view_of(garden, output.svg)
    streams = viewer.streams(output.svg)
    expect streams.size == output.openings.size
    for opening in output.openings {
      lit = streams.filter(
        stream => stream.lamp.begins == view.first_beat + opening.leaves_at()
          and stream.lamp_x == viewer.mouth_of(output.svg, opening.nozzle.name).x
      )
      expect lit.size == 1
      check_stream(view, opening, lit[0])
    }
  })
}

test "the flush is drawn in white, and the cues keep their color" with scenarios {
  with_tool(() => {
    cue = "jet hello nozzles=a at=0s height=2m color=red"
    write_file("flushed", "pump flow=40l/min head=3m\n{pair}flush height=30cm hold=2s\n{cue}")
    expect run_command("flushed --out out").exit_code == 0
    expect viewer.streams(saved_in("out").1).map(stream => (stream.color, stream.lamp.begins))
      == [("ff7f70", 3660), ("d5efff", 600), ("d5efff", 600)]
  })
}

test "the same show always draws the same" (seed: u64) with scenarios {
  with_tool(() => { expect play(Garden(seed)).svg == play(Garden(seed)).svg })
}
