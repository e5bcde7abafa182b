// Fixed runs of the real main on a simulated machine. A run that's about one rule is with that
// rule's other tests.
import server/scenarios { CommandResult, read_file, run_command, write_file }
import ./runs { saved_in }
import ./viewer

pub const duet = """
  tempo 60
  pump flow=17.337l/min head=5m
  nozzle a x=0m bore=5mm open=80ms close=120ms
  nozzle b x=1m bore=5mm
  jet extra nozzles=b beat=1 height=4.905m floor=10%
  jet star nozzles=a beat=1 height=4.905m hold=2beats priority=1
  """

pub const duet_report = """
  2 cues: 1 in full, 1 lowered, 0 dropped
  lowered extra (line 5, at 0.000 s) to 25%: any higher, it would overload the pump at -0.510 s, beside star
  valves: 2 openings, from -1.080 s to 1.000 s
  pump: busiest at -0.500 s, with 17.337 of 17.337 l/min

  """

// The machine starts with the duet in a file of that name. Other modules' tests use this too.
pub fn with_tool(scene: fn()) {
  scenarios.run(main, autostart: false, files: [("duet", duet)], scene)
}

test "a show's report is printed" with scenarios {
  with_tool(() => {
    expect run_command("duet") == CommandResult { stdout: duet_report }
  })
}

test "a mistake in a show exits with 1, and a show that can't be read with 2" with scenarios {
  with_tool(() => {
    write_file("bad", "\npump flow=9l/min")
    expect run_command("bad")
      == CommandResult { exit_code: 1, stderr: "fountain: line 2: head= is missing\n" }
    expect run_command("x")
      == CommandResult { exit_code: 2, stderr: "fountain: \"x\": no such file or folder\n" }
    expect run_command("--help").stdout.contains("usage")
  })
}

test "the valve list is saved in the folder that's named" with scenarios {
  with_tool(() => {
    expect run_command("duet --out new/folder") == CommandResult { stdout: duet_report }
    expect read_file("new/folder/valves.csv") == """
      time_s,nozzle,action,speed_m_per_s,flow_l_per_min,cue,peak_s
      -1.080,a,open,9.810,11.558,star,0.000
      -0.500,b,open,4.905,5.779,extra,0.000
      0.000,b,close,0.000,0.000,extra,0.000
      0.880,a,close,0.000,0.000,star,0.000

      """
  })
}

test "the animation is saved, and starts each jet when its water leaves" with scenarios {
  with_tool(() => {
    expect run_command("duet -o out").exit_code == 0
    svg = read_file("out/show.svg") else ""
    expect svg.starts_with("<svg xmlns=") and svg.ends_with("</svg>\n")

    // The animation starts at -1.58 s, so both of these first drops peak 1.58 s into it.
    expect svg.contains("begin='show.begin+0.580s' dur='2.000s'")
    expect svg.contains("begin='show.begin+1.080s' dur='1.000s'")
  })
}

test "a show with no water still saves both files" with scenarios {
  with_tool(() => {
    write_file("dry", "pump flow=1l/min head=1m")
    expect run_command("dry --out out").exit_code == 0
    (valves, svg) = saved_in("out")
    expect valves == "time_s,nozzle,action,speed_m_per_s,flow_l_per_min,cue,peak_s\n"
    expect viewer.streams(svg).is_empty() and viewer.loop_length(svg) == 1500
  })
}

test "a show at the ends of every range is saved" with scenarios {
  with_tool(() => {
    write_file(
      "extreme",
      """
        tempo 1000
        pump flow=1000000l/min head=100m
        nozzle wide x=1000m bore=100mm tilt=80deg open=60s
        nozzle fine x=-1000m bore=0.1mm
        jet last nozzles=wide at=86400s height=100m hold=86400s floor=1% priority=-1000000
        jet first nozzles=fine at=0s height=1cm hold=1ms priority=1000000
        """,
    )
    expect run_command("extreme --out out").exit_code == 0
    (valves, svg) = saved_in("out")
    expect valves == """
      time_s,nozzle,action,speed_m_per_s,flow_l_per_min,cue,peak_s
      -0.045,fine,open,0.442,0.001,first,0.000
      -0.044,fine,close,0.000,0.000,first,0.000
      86339.218,wide,open,44.182,20820.279,last,86400.000
      172739.218,wide,close,0.000,0.000,last,86400.000

      """
    expect viewer.streams(svg).size == 2
  })
}

const evening: Str = embed "../examples/evening.show"

// A thorough run also damages this show, which has every kind of line.
test "the example plays as README.md says" with scenarios {
  with_tool(() => {
    write_file("evening.show", evening)
    expect run_command("evening.show --out evening").stdout == """
      14 cues: 12 in full, 1 lowered, 1 dropped
      lowered chorus (line 22, at 14.400 s) to 93%: any higher, it would overload the pump at 13.721 s, beside finale, kiss
      dropped frills (line 23, at 15.000 s): even at 50%, it would overload the pump at 14.549 s, beside finale, kiss, chorus
      valves: 47 openings, from -0.464 s to 15.992 s
      pump: busiest at 13.724 s, with 54.989 of 55.000 l/min

      """
  })
}

const curtain_show: Str = embed "../examples/curtain.show"

test "the example's curtain gives way and comes back, but is dropped without its split"
    with scenarios {
  with_tool(() => {
    write_file("curtain.show", curtain_show)
    expect run_command("curtain.show --out curtain").stdout == """
      6 cues: 5 in full, 0 lowered, 0 dropped, 1 in part
      paused curtain (line 14, from 9.600 s to 11.400 s): even at 40%, nozzle a would be busy with ripple at 9.179 s
      dipped curtain (line 14, from 11.400 s to 12.000 s) to 41%: any higher, nozzle f would be busy with ripple at 10.970 s
      dipped curtain (line 14, from 37.800 s to 48.000 s) to 52%: any higher, it would overload the pump at 37.551 s, beside crown
      paused curtain (line 14, from 67.200 s to 69.000 s): even at 40%, nozzle a would be busy with ripple at 66.779 s
      dipped curtain (line 14, from 69.000 s to 69.600 s) to 41%: any higher, nozzle f would be busy with ripple at 68.570 s
      paused curtain (line 14, from 124.800 s to 126.600 s): even at 40%, nozzle a would be busy with ripple at 124.379 s
      dipped curtain (line 14, from 126.600 s to 127.200 s) to 41%: any higher, nozzle f would be busy with ripple at 126.170 s
      dipped curtain (line 14, from 153.000 s to 163.200 s) to 52%: any higher, it would overload the pump at 152.751 s, beside crown
      valves: 86 openings, from -0.631 s to 179.429 s
      pump: busiest at 37.551 s, with 29.924 of 30.000 l/min

      """

    write_file("whole.show", curtain_show.replace("split=1beat", ""))
    expect run_command("whole.show").stdout.contains("\ndropped curtain ")
  })
}
