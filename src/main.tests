// These tests run the real main on a simulated machine.
import server/scenarios { CommandResult, read_file, run_command, write_file }
import ./runs { saved_in }
import ./viewer

pub const duet = """
  tempo 60
  pump flow=17.337l/min head=5m
  nozzle a x=0m bore=5mm open=80ms close=120ms
  nozzle b x=1m bore=5mm
  jet extra nozzles=b beat=1 height=4.905m floor=10%
  jet star nozzles=a beat=1 height=4.905m hold=2beats priority=1
  """

pub const duet_report = """
  2 cues: 1 in full, 1 lowered, 0 dropped
  lowered extra (line 5, at 0.000 s) to 25%: any higher, it would overload the pump at -0.510 s, beside star
  valves: 2 openings, from -1.080 s to 1.000 s
  pump: busiest at -0.500 s, with 17.337 of 17.337 l/min

  """

// The machine starts with the duet in a file of that name. Other modules' tests use this too.
pub fn with_tool(scene: fn()) {
  scenarios.run(main, autostart: false, files: [("duet", duet)], scene)
}

test "a show's report is printed" with scenarios {
  with_tool(() => {
    expect run_command("duet") == CommandResult { stdout: duet_report }
  })
}

test "a mistake in a show exits with 1, and a show that can't be read with 2" with scenarios {
  with_tool(() => {
    write_file("bad", "\npump flow=9l/min")
    expect run_command("bad")
      == CommandResult { exit_code: 1, stderr: "fountain: line 2: head= is missing\n" }
    expect run_command("x")
      == CommandResult { exit_code: 2, stderr: "fountain: \"x\": no such file or folder\n" }
    expect run_command("--help").stdout.contains("usage")
  })
}

test "the valve list is saved in the folder that's named" with scenarios {
  with_tool(() => {
    expect run_command("duet --out new/folder") == CommandResult { stdout: duet_report }
    expect read_file("new/folder/valves.csv") == """
      time_s,nozzle,action,speed_m_per_s,flow_l_per_min,cue,peak_s
      -1.080,a,open,9.810,11.558,star,0.000
      -0.500,b,open,4.905,5.779,extra,0.000
      0.000,b,close,0.000,0.000,extra,0.000
      0.880,a,close,0.000,0.000,star,0.000

      """
  })
}

test "the animation is saved, and starts each jet when its water leaves" with scenarios {
  with_tool(() => {
    expect run_command("duet -o out").exit_code == 0
    svg = read_file("out/show.svg") else ""
    expect svg.starts_with("<svg xmlns=") and svg.ends_with("</svg>\n")

    // The animation starts at -1.58 s, so both of these first drops peak 1.58 s into it.
    expect svg.contains("begin='show.begin+0.580s' dur='2.000s'")
    expect svg.contains("begin='show.begin+1.080s' dur='1.000s'")
  })
}

test "a show with no water still saves both files" with scenarios {
  with_tool(() => {
    write_file("dry", "pump flow=1l/min head=1m")
    expect run_command("dry --out out").exit_code == 0
    (valves, svg) = saved_in("out")
    expect valves == "time_s,nozzle,action,speed_m_per_s,flow_l_per_min,cue,peak_s\n"
    expect viewer.streams(svg).is_empty() and viewer.loop_length(svg) == 1500
  })
}

test "a show at the ends of every range is saved" with scenarios {
  with_tool(() => {
    write_file(
      "extreme",
      """
        tempo 1000
        pump flow=1000000l/min head=100m
        nozzle wide x=1000m bore=100mm tilt=80deg open=60s
        nozzle fine x=-1000m bore=0.1mm
        jet last nozzles=wide at=86400s height=100m hold=86400s floor=1% priority=-1000000
        jet first nozzles=fine at=0s height=1cm hold=1ms priority=1000000
        """,
    )
    expect run_command("extreme --out out").exit_code == 0
    (valves, svg) = saved_in("out")
    expect valves == """
      time_s,nozzle,action,speed_m_per_s,flow_l_per_min,cue,peak_s
      -0.045,fine,open,0.442,0.001,first,0.000
      -0.044,fine,close,0.000,0.000,first,0.000
      86339.218,wide,open,44.182,20820.279,last,86400.000
      172739.218,wide,close,0.000,0.000,last,86400.000

      """
    expect viewer.streams(svg).size == 2
  })
}

test "a lone CR ends a comment, and counts as a line's end in the report" with scenarios {
  with_tool(() => {
    write_file(
      "old",
      "pump flow=40l/min head=3m # my pump\rnozzle a x=0m bore=5mm\rjet j nozzles=a at=1s height=1m\r",
    )
    expect run_command("old").stdout == """
      1 cue: 1 in full, 0 lowered, 0 dropped
      valves: 1 opening, from 0.549 s to 1.049 s
      pump: busiest at 0.549 s, with 5.218 of 40.000 l/min

      """

    write_file(
      "mixed",
      "pump flow=40l/min head=1.5m\r\nnozzle a x=0m bore=5mm\n\r# the opening\r"
        + "jet j nozzles=a at=1s height=2m\r\njet k nozzles=a at=3s height=1m\n",
    )
    expect run_command("mixed").stdout == """
      2 cues: 1 in full, 1 lowered, 0 dropped
      lowered j (line 5, at 1.000 s) to 75%: any higher, nozzle a would need more than the pump's head
      valves: 2 openings, from 0.447 s to 3.049 s
      pump: busiest at 0.447 s, with 6.390 of 40.000 l/min

      """
  })
}

test "jets stay on the beat for an hour at a tempo with six decimals" with scenarios {
  with_tool(() => {
    write_file(
      "precise",
      """
        tempo 133.333333
        pump flow=40l/min head=3m
        nozzle a x=0m bore=4mm
        jet j nozzles=a beat=1,801,8001 height=1m
        """,
    )
    expect run_command("precise --out out").stdout == """
      3 cues: 3 in full, 0 lowered, 0 dropped
      valves: 3 openings, from -0.451 s to 3600.049 s
      pump: busiest at -0.451 s, with 3.340 of 40.000 l/min

      """

    expect saved_in("out").0.lines().filter(row => row.contains(",open,")).join("\n") == """
      -0.451,a,open,4.429,3.340,j,0.000
      359.549,a,open,4.429,3.340,j,360.000
      3599.549,a,open,4.429,3.340,j,3600.000
      """
  })
}

test "a hold, a split and a step count a tempo's fourth decimal" with scenarios {
  with_tool(() => {
    write_file(
      "precise",
      """
        tempo 119.9996
        pump flow=40l/min head=3m
        nozzle a x=0m bore=4mm
        nozzle b x=1m bore=4mm
        jet long nozzles=a beat=1 height=1m hold=7200beats split=600beats floor=100%
        jet solo nozzles=a beat=6401 height=2m priority=1
        wave echo nozzles=b,b beat=1 step=3600beats height=2m
        """,
    )
    expect run_command("precise").stdout == """
      3 cues: 2 in full, 0 lowered, 0 dropped, 1 in part
      paused long (line 5, from 3000.010 s to 3300.011 s): nozzle a would be busy with solo at 3199.372 s
      valves: 5 openings, from -0.639 s to 3599.561 s
      pump: busiest at -0.451 s, with 8.063 of 40.000 l/min

      """
  })
}

test "a hold with no unit is offered beats, and a jet's range is told of waves" with scenarios {
  with_tool(() => {
    (fields, message) = each(
      ("at=1s height=1m hold=2", "hold=2 needs a unit: s or ms or beats"),
      (
        "at=1s height=30cm..1m",
        "height=30cm..1m is a range, and only a wave's height takes a range",
      ),
      ("at=1s..2s height=1m", "at=1s..2s is a range, and only a wave's height takes a range"),
    )
    garden = "tempo 100\npump flow=40l/min head=3m\nnozzle a x=0m bore=5mm"
    write_file("bad", "{garden}\njet j nozzles=a {fields}\n")
    expect run_command("bad")
      == CommandResult { exit_code: 1, stderr: "fountain: line 4: {message}\n" }
  })
}

const evening: Str = embed "../examples/evening.show"

// A thorough run also damages this show, which has every kind of line.
test "the example plays as README.md says" with scenarios {
  with_tool(() => {
    write_file("evening.show", evening)
    expect run_command("evening.show --out evening").stdout == """
      14 cues: 12 in full, 1 lowered, 1 dropped
      lowered chorus (line 22, at 14.400 s) to 93%: any higher, it would overload the pump at 13.721 s, beside finale, kiss
      dropped frills (line 23, at 15.000 s): even at 50%, it would overload the pump at 14.549 s, beside finale, kiss, chorus
      valves: 47 openings, from -0.464 s to 15.992 s
      pump: busiest at 13.724 s, with 54.989 of 55.000 l/min

      """
  })
}

const curtain_show: Str = embed "../examples/curtain.show"

test "the example's curtain gives way and comes back, but is dropped without its split"
    with scenarios {
  with_tool(() => {
    write_file("curtain.show", curtain_show)
    expect run_command("curtain.show --out curtain").stdout == """
      6 cues: 5 in full, 0 lowered, 0 dropped, 1 in part
      paused curtain (line 14, from 9.600 s to 11.400 s): even at 40%, nozzle a would be busy with ripple at 9.179 s
      dipped curtain (line 14, from 11.400 s to 12.000 s) to 41%: any higher, nozzle f would be busy with ripple at 10.970 s
      dipped curtain (line 14, from 37.800 s to 48.000 s) to 52%: any higher, it would overload the pump at 37.551 s, beside crown
      paused curtain (line 14, from 67.200 s to 69.000 s): even at 40%, nozzle a would be busy with ripple at 66.779 s
      dipped curtain (line 14, from 69.000 s to 69.600 s) to 41%: any higher, nozzle f would be busy with ripple at 68.570 s
      paused curtain (line 14, from 124.800 s to 126.600 s): even at 40%, nozzle a would be busy with ripple at 124.379 s
      dipped curtain (line 14, from 126.600 s to 127.200 s) to 41%: any higher, nozzle f would be busy with ripple at 126.170 s
      dipped curtain (line 14, from 153.000 s to 163.200 s) to 52%: any higher, it would overload the pump at 152.751 s, beside crown
      valves: 86 openings, from -0.631 s to 179.429 s
      pump: busiest at 37.551 s, with 29.924 of 30.000 l/min

      """

    write_file("whole.show", curtain_show.replace("split=1beat", ""))
    expect run_command("whole.show").stdout.contains("\ndropped curtain ")
  })
}
