import random
import server/scenarios { CommandResult, run_command, write_file }
import ./main { with_tool }
import ./shows { mistake_in, pair, refusal }

const garden = """
  tempo 120
  pump flow=40l/min head=3m  # from the label
  nozzle a x=-1m bore=5mm open=80ms close=120ms
  nozzle b x=1m bore=4mm open=60ms

  """

fn cues(lines: Str) -> List<Cue> { parse(garden + lines).cues }

fn peaks(cue: Cue) -> List<(Text, Int, Int)> {
  cue.jets.map(jet => (jet.nozzle.name, Int(jet.peak_at), Int(jet.height)))
}

// The pump, the nozzles and the tempo.

test "the pump and the nozzles are read, and a valve closes as fast as it opens by default" {
  show = parse(garden)
  expect show.pump == Pump { flow: 40_000, head: 3000 }
  expect show.nozzles == [
    Nozzle { name: "a", valve: 0, x: -1000, bore: 5000, open_delay: 80, close_delay: 120 },
    Nozzle { name: "b", valve: 1, x: 1000, bore: 4000, open_delay: 60, close_delay: 60 },
  ]
}

test "a show needs a pump" {
  expect parse("") fails InvalidShow { line: none, message: "the show has no pump line" }
}

test "a tempo has to be from 1 to 1000 as it's written" {
  pump = "\npump flow=9l/min head=1m"
  expect parse("tempo {each("1", "1000")}{pump}").tempo is not none
  outside = each("0.999999", "1000.000001")
  expect parse("tempo {outside}{pump}") fails InvalidShow { line: some(1), .. }
}

// Cues.

test "a jet cue throws all of its nozzles together" {
  cue = cues("jet été nozzles=b,a beat=3 height=2m hold=2beats priority=4 floor=80%")[0]
  expect peaks(cue) == [("b", 1000, 2000), ("a", 1000, 2000)]
  expect (cue.name, cue.line, cue.priority, cue.floor, cue.jets[0].hold) == ("été", 5, 4, 80, 1000)
}

test "a cue is lit in white unless it names a color" {
  line = "jet j nozzles=a beat=1 height=1m"
  expect cues("{line}\n{line} color=gold").map(cue => cue.color.name) == ["white", "gold"]
  expect refusal(garden, "{line} color=mud")
    == "color=mud must be one of white, blue, teal, green, gold, red, pink, violet"
}

test "each moment on a line is a cue of its own" {
  expect cues("jet j nozzles=a {each("beat=1,2.5", "at=0s,750ms")} height=1m")
      .map(cue => peaks(cue))
    == [[("a", 0, 1000)], [("a", 750, 1000)]]
}

test "a wave's steps add up without drifting off the beat" {
  text = garden.replace("120\n", "90\n") + "wave w nozzles=a,b,a,b beat=1 step=1beat height=1m..4m"
  expect peaks(parse(text).cues[0])
    == [("a", 0, 1000), ("b", 667, 2000), ("a", 1333, 3000), ("b", 2000, 4000)]
}

test "a wave that starts within 24 hours and ends after them is refused" {
  expect parse("""
    pump flow=40l/min head=3m
    nozzle a x=0m bore=4mm
    nozzle b x=1m bore=4mm
    wave late nozzles=a,b at=86399.5s step=1s height=1m
    """) fails InvalidShow { line: some(4), message: "the cue runs past 24 hours" }
}

test "a wave whose steps are too long to add up is refused" {
  expect refusal(garden, "wave w nozzles={"a,".repeat(110_000)}b at=0s step=86400s height=1m")
    == "the cue runs past 24 hours"
}

test "a meet finds its own height, and is never lowered" {
  cue = cues("nozzle c x=-3m bore=5mm tilt=45deg\nmeet m nozzles=c,b beat=2")[0]
  expect peaks(cue) == [("c", 500, 2000), ("b", 500, 2000)]
  expect cue.floor == 100
}

// The flush.

test "a flush's height and hold are read as a jet's are" {
  fields = "height={each("30cm", "0.3009m")} hold={each("2s", "121.9ms", "1.333333beats")}"
  show = parse("{garden}flush {fields}\njet j nozzles=a at=0s {fields}")
  thrown = show.cues[0].jets[0]
  expect show.flush == Flush { line: 5, height: thrown.height, hold: thrown.hold }
}

test "a second flush is refused at its own line" {
  expect parse("{garden}flush height=30cm hold=2s\nflush height=30cm hold=1s") fails InvalidShow {
    line: some(6),
    message: "the show already has a flush",
  }
}

test "a flush that's too short for a nozzle below it is refused at its own line" {
  below = "nozzle c x=0m bore=4mm close=200ms\nnozzle d x=2m bore=4mm close=300ms"
  expect refusal(garden, "flush height=30cm hold={each("300ms", "300.9ms")}\n{below}")
    == "a hold of 300ms is too short, since d takes 300ms to close"
  expect refusal(garden, "flush height=30cm hold=301ms\n{below}") == "accepted"
}

test "a mistake in a flush exits with 1, and names its line" with scenarios {
  with_tool(() => {
    (lines, message) = each(
      (
        "{pair}flush height=30cm hold=2s\nflush height=30cm hold=1s",
        "line 5: the show already has a flush",
      ),
      (
        "flush height=30cm hold=120ms\n{pair}",
        "line 2: a hold of 120ms is too short, since b takes 120ms to close",
      ),
      ("{pair}flush height=30cm", "line 4: hold= is missing"),
    )
    write_file("bad", "pump flow=40l/min head=3m\n{lines}")
    expect run_command("bad") == CommandResult { exit_code: 1, stderr: "fountain: {message}\n" }
  })
}

// Line endings.

test "a file from Windows reads the same" {
  expect parse("\u{feff}" + garden.replace("\n", "\r\n")) == parse(garden)
}

// Ends each line in any of the three ways, but never lets a CR and the next line's LF pair up.
fn with_any_endings(lines: [Str], edit pick: random.Rng) -> Text {
  var text = ""
  for line in lines {
    text.add(line)
    text.add(["\r", "\r\n", "\n"][pick.below(if text.ends_with("\r") { 2 } else { 3 })])
  }

  text
}

test "a show reads the same, with the same line numbers, however its lines end" (seed: u64) {
  var pick = random.new(seed)
  jet = "jet j nozzles=a beat=1 height=1m"
  choices = ["", " ", "#", "# a note", jet, "{jet} # a note"]
  lines = garden.lines() + List.filled_by(pick.below(9), _ => choices[pick.below(choices.size)])
  text = with_any_endings(lines, edit pick)
  expect parse(text) == parse(lines.join("\n"))

  _ = parse("{text}geyser{each("", "\r", "\n", "\r\n")}") catch e {
    expect e.line == lines.size + 1
    return
  }

  panic("the last line was lost")
}

test "a lone CR ends a comment, and counts as a line's end in the report" with scenarios {
  with_tool(() => {
    write_file(
      "old",
      "pump flow=40l/min head=3m # my pump\rnozzle a x=0m bore=5mm\rjet j nozzles=a at=1s height=1m\r",
    )
    expect run_command("old").stdout == """
      1 cue: 1 in full, 0 lowered, 0 dropped
      valves: 1 opening, from 0.549 s to 1.049 s
      pump: busiest at 0.549 s, with 5.218 of 40.000 l/min

      """

    write_file(
      "mixed",
      "pump flow=40l/min head=1.5m\r\nnozzle a x=0m bore=5mm\n\r# the opening\r"
        + "jet j nozzles=a at=1s height=2m\r\njet k nozzles=a at=3s height=1m\n",
    )
    expect run_command("mixed").stdout == """
      2 cues: 1 in full, 1 lowered, 0 dropped
      lowered j (line 5, at 1.000 s) to 75%: any higher, nozzle a would need more than the pump's head
      valves: 2 openings, from 0.447 s to 3.049 s
      pump: busiest at 0.447 s, with 6.390 of 40.000 l/min

      """
  })
}

// Units and ranges.

// This has every number that a show can have, on every kind of line.
const every_number = """
  tempo 120
  pump flow=40l/min head=3m
  nozzle a x=-1m bore=5mm tilt=20deg open=80ms close=120ms
  nozzle b x=1m bore=4mm tilt=-20deg
  flush height=30cm hold=2s
  jet j nozzles=a beat=3 height=1m hold=2s split=1s floor=40% priority=1
  wave w nozzles=a,b at=9s step=1s height=1m hold=2s floor=40% priority=1
  meet m nozzles=a,b at=20s hold=2s split=1s priority=1
  """

// One of those numbers, and the text on either side of it.
data Slot { line: Int, kind: Text, key: Text, value: Text, before: Text, after: Text }

fn slots() -> List<Slot> {
  var found = List<Slot>(), line_start = 0
  for index, line in every_number.lines() {
    kind = line.cut(' ').0
    var end = line_start - 1
    for word in line.split(' ') {
      end += 1 + word.size
      (key, written) = word.cut('=')
      value = written else word
      if not value.bytes.any(byte => byte.is_digit()) { continue }
      (before, after) = (every_number[..end - value.size], every_number[end..])
      found.push(Slot { line: index + 1, kind, key, value, before, after })
    }

    line_start += line.size + 1
  }

  found
}

// Returns the message for the show with this value in the slot, or none if it's accepted.
fn Slot.refusal(self, value: Str) -> Text? { mistake_in("{@before}{value}{@after}", @line) }

test "a number with a wrong unit or none is offered beats just where they'd be accepted" {
  expect slots().size == 29
  slot = each(slots())
  message = slot.refusal(each("2", "2sec")) else return
  expect message.contains("beats") == (slot.refusal("2beats") is none)
}

test "a range is accepted as a wave's height, and anywhere else is told just that" {
  slot = each(slots())
  message = slot.refusal("{each(slot.value, "1")}..{slot.value}")
  if (slot.kind, slot.key) == ("wave", "height") {
    expect slot.refusal("{slot.value}..2m") is none
    expect slot.refusal("1m..2m..3m")?.contains("write a range as 1m..2m") == true
  } else {
    expect message?.ends_with("only a wave's height takes a range") == true
  }
}

test "however a range is mistyped, it's never read as other heights" {
  heights = [("1m", 1000), ("2.5m", 2500), ("0.5m", 500), ("80cm", 800), ("25m", 25_000)]
  (first, last) = (each(heights), each(heights))
  wave = "wave w nozzles=a,b at=0s step=1s height="
  expect peaks(cues("{wave}{first.0}..{last.0}")[0]) == [("a", 0, first.1), ("b", 1000, last.1)]

  for slip in ["", ".", "...", "....", "…", "-", ",", "..-", ".. ", " ..", "..1m.."] {
    expect cues("{wave}{first.0}{slip}{last.0}") fails InvalidShow { .. }
  }
}

test "a range of beats is called a range, even with no tempo" {
  expect parse("""
    pump flow=40l/min head=3m
    nozzle a x=0m bore=4mm
    jet pulse nozzles=a beat=1..16 height=1m
    """) fails InvalidShow {
    line: some(3),
    message: "beat=1..16 is a range, and only a wave's height takes a range",
  }
}

test "a hold with no unit is offered beats, and a jet's range is told of waves" with scenarios {
  with_tool(() => {
    (fields, message) = each(
      ("at=1s height=1m hold=2", "hold=2 needs a unit: s or ms or beats"),
      (
        "at=1s height=30cm..1m",
        "height=30cm..1m is a range, and only a wave's height takes a range",
      ),
      ("at=1s..2s height=1m", "at=1s..2s is a range, and only a wave's height takes a range"),
    )
    start = "tempo 100\npump flow=40l/min head=3m\nnozzle a x=0m bore=5mm"
    write_file("bad", "{start}\njet j nozzles=a {fields}\n")
    expect run_command("bad")
      == CommandResult { exit_code: 1, stderr: "fountain: line 4: {message}\n" }
  })
}

// Other mistakes.

test refusal {
  garden, "tempo 90"                                    => "the tempo is already set"
  garden, "tempo"                                       => "expected one number of beats a minute, as in: tempo 96"
  garden, "pump flow=1l/min head=1m"                    => "the show already has a pump"
  garden, "nozzle"                                      => "expected a name after nozzle"
  garden, "nozzle x=0m bore=5mm"                        => "expected a name after nozzle"
  garden, "nozzle a x=0m bore=5mm"                      => "there's already a nozzle named a"
  garden, "nozzle c,d"                                  => "c,d isn't a name: use letters, digits, _ and -, and don't start with -"
  garden, "nozzle c x=0m bore=5mm tilt=90deg"           => "tilt=90deg must be from -80deg to 80deg"
  garden, "geyser g"                                    => "expected tempo, pump, nozzle, flush, jet, wave or meet, but found geyser"
  garden, "jet j nozzles=c beat=1 height=1m"            => "no nozzle named c is listed above"
  garden, "jet j nozzles=a,a beat=1 height=1m"          => "a nozzle can't throw two jets at once"
  garden, "jet j nozzles=a height=1m"                   => "give either beat= or at="
  garden, "jet j nozzles=a beat=1 at=1s height=1m"      => "give either beat= or at="
  garden, "jet j nozzles=a at=2beats height=1m"         => "at=2beats needs a unit: s or ms"
  garden, "jet j nozzles=a beat=1 height=1m hue=red"    => "hue=red doesn't belong on this line"
  garden, "jet j nozzles=a beat=1 height=1m hold=120ms" => "a hold of 120ms is too short, since a takes 120ms to close"
  garden, "wave w nozzles=a beat=1 step=1s height=1m"   => "a wave needs at least two nozzles"
  garden, "wave w nozzles=a,b beat=2 step=86400s height=1m" => "the cue runs past 24 hours"
  garden, "wave w nozzles=a,b at=1s step=1s height=1m...2m" => "height=1m...2m has too many dots: write a range as 1m..2m or 1m..0.2m"
  garden, "flush height=30cm"                           => "hold= is missing"
  garden, "flush hold=2s"                               => "height= is missing"
  garden, "flush height=30cm hold=120ms"                => "a hold of 120ms is too short, since a takes 120ms to close"
  garden, "flush height=30cm hold=2s color=red"         => "color=red doesn't belong on this line"
  garden, "meet m nozzles=a beat=1"                     => "a meet needs exactly two nozzles"
  garden, "meet m nozzles=a,b beat=1"                   => "a and b don't lean toward each other, so their arcs can't meet"
  garden, "meet m nozzles=a,b beat=1 floor=50%"         => "floor=50% doesn't belong on this line"
}

test "a cue's mistakes are found in one order, wherever they're written" {
  mends = [
    ("nozzles=c", "nozzles=a,b", "no nozzle named c is listed above"),
    ("at=-1s", "at=86400s", "at=-1s must be from 0s to 24 hours"),
    ("hold=999999999999s", "hold=1ms", "hold=999999999999s is too large"),
    ("0m...1m", "0m..1m", "height=0m...1m has too many dots: write a range as 1m..2m or 1m..0.2m"),
    ("step=1", "step=86400s", "step=1 needs a unit: s or ms or beats"),
    ("0m..1m", "2m..1m", "height=0m must be from 1cm to 100m"),
    ("priority=top", "", "priority=top must be a whole number"),
    ("color=mud", "", "color=mud must be one of white, blue, teal, green, gold, red, pink, violet"),
    ("floor=0%", "", "floor=0% must be from 1% to 100%"),
    ("split=1", "", "split=1 doesn't belong on this line"),
    ("hold=1ms", "", "a hold of 1ms is too short, since a takes 120ms to close"),
    ("at=86400s", "at=0s", "the cue runs past 24 hours"),
  ]

  var line = "wave w split=1 floor=0% color=mud priority=top step=1 height=0m...1m"
    + " hold=999999999999s at=-1s nozzles=c"
  for (wrong, right, message) in mends {
    expect refusal(garden, line) == message
    line = line.replace(wrong, right)
  }

  expect refusal(garden, line) == "accepted"
}
