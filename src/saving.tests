// What `--out` leaves behind when saving is refused, fails, or meets another run.
import server/scenarios { CommandResult, read_file, run_command, write_file }
import ./main { duet, duet_report, with_tool }
import ./runs { saved_in }

const solo = duet.replace("jet extra", "# jet extra")

test "the show file is never overwritten" with scenarios {
  with_tool(() => {
    name = each("valves.csv", "show.svg")
    write_file(name, duet)
    expect run_command("{name} --out .") == CommandResult {
      exit_code: 3,
      stderr: "fountain: saving there would overwrite the show file\n",
    }

    expect read_file(name) == duet
  })
}

test "a folder that can't be made exits with 3" with scenarios {
  with_tool(() => { expect run_command("duet --out duet").exit_code == 3 })
}

// Whether this is a whole picture that shows no water, and says why.
fn is_notice(svg: Str) -> Bool {
  svg.starts_with("<svg xmlns=")
    and svg.ends_with("</svg>\n")
    and svg.contains("hasn't finished")
    and not svg.contains("<animate")
}

test "whatever fails, each file is whole, and no picture shows another valve list" with scenarios {
  with_tool(() => {
    write_file("solo", solo)
    expect run_command("duet --out clean").exit_code == 0
    expect run_command("solo --out out").exit_code == 0
    (old_valves, old_picture) = saved_in("out")
    (new_valves, new_picture) = saved_in("clean")
    var ran = CommandResult {}
    simulate(() => { ran = run_command("duet --out out") })

    saved = saved_in("out")
    if ran.exit_code == 0 {
      expect saved == (new_valves, new_picture) and ran.stdout == duet_report
    } else {
      expect saved.0 == old_valves or saved.0 == new_valves
      expect [(old_valves, old_picture), (new_valves, new_picture)].has(saved) or is_notice(saved.1)
    }
  })
}

test "a disk with no room for the picture doesn't leave the last show's" with scenarios {
  with_tool(() => {
    write_file("solo", solo)
    expect run_command("solo --out out").exit_code == 0
    (old_valves, old_picture) = saved_in("out")
    scenarios.main_host().edit_disk(disk => { disk.free_bytes = 2000 })
    expect run_command("duet --out out").exit_code == 3

    (valves, svg) = saved_in("out")
    expect valves == old_valves or svg != old_picture
  })
}

test "two runs that save in one folder leave both files from the same show" with scenarios {
  with_tool(() => {
    write_file("solo", solo)
    scenarios.check_concurrent("duet --out out", "solo --out out")
  })
}
