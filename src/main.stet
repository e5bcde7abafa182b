// The command itself, and the only module that reads or writes anything.
import cli
import io
import system
import ./picture
import ./plan { bursts_of, is_traceable, played }
import ./report { report }
import ./safety { is_safe }
import ./schedule { Schedule }
import ./show { Show, is_listed, is_wired }
import ./show_file
import ./valves { valve_list }

// Times a fountain's valves so that its water peaks on the beat, and reports any cue that gave way.
data Options {
  show: cli.File,  // the file that lists the pump, the nozzles and the cues
  out: cli.File?,  // save valves.csv and show.svg in this folder
}

Options is cli.Cli { show as "SHOW", out as "-o --out FOLDER" }

// The ways that a run can fail. Each one holds the message for the user.
type Failure = invalid_show(Text) | read_failed(Text) | write_failed(Text)

type WouldOverwriteShow {}

WouldOverwriteShow is Shown {
  fn text(self) -> LogLine { "saving there would overwrite the show file" }
}

// Nothing is written except by `save`.
claim never uses files except [files.read, save]

fn run(options: Options) {
  // The files and the report all come from one plan, which is that of the show that was read.
  claim before save(_, _, saved, planned) {
    last show_file.parse returned parsed and parsed == saved and planned == Schedule(saved)
  }

  claim if succeeds {
    last show_file.parse returned parsed and io.printed() == report(parsed, Schedule(parsed)).bytes
  }

  claim if succeeds and options.out is not none { save returned _ }

  text = io.read_text(options.show.path()) catch e { fail Failure.read_failed("{e}") }
  show = show_file.parse(text) catch e {
    place = if e.line is some(line) { "line {line}: " } else { "" }
    fail Failure.invalid_show("{place}{e.message}")
  }

  schedule = Schedule(show)
  if options.out is some(folder) {
    save(folder.path(), options.show.path(), show, schedule) catch e {
      fail Failure.write_failed("{e}")
    }
  }

  io.with_stdout(print => print(report(show, schedule))) catch e {
    fail Failure.write_failed("the report is incomplete: {e}")
  }
}

fn save(folder: Path, source: Path, show: Show, schedule: Schedule) {
  proved require is_safe(show.pump, played(schedule.outcomes()))
  proved require every outcome in schedule.cues { show.cues.has(outcome.cue) }
  proved require every outcome in schedule.outcomes() {
    is_traceable(outcome) and every jet in outcome.cue.jets { is_listed(jet.nozzle, show.nozzles) }
  }

  proved require is_wired(show)
  claim never uses files except [files.read, io.make_folders, io.lock, io.save]
  claim before io.save(_, bytes, _) {
    bytes == valve_list(bursts_of(schedule.outcomes())).bytes
      or bytes == picture.draw(show, schedule).bytes
      or bytes == picture.unfinished.bytes
  }

  claim if succeeds {
    any io.save(_, bytes, _) returned _ {
      bytes == valve_list(bursts_of(schedule.outcomes())).bytes
    }
  }

  claim if succeeds {
    any io.save(_, bytes, _) returned _ { bytes == picture.draw(show, schedule).bytes }
  }

  valves: Path = "{folder}/valves.csv"
  animation: Path = "{folder}/show.svg"
  io.make_folders(folder)
  _lock = io.lock("{folder}/")  // Runs take turns, so both files come from the same one.
  if io.is_same_file(source, valves) or io.is_same_file(source, animation) {
    fail WouldOverwriteShow {}
  }

  bursts = bursts_of(schedule.outcomes())
  prove every burst in bursts { is_listed(burst.jet.nozzle, show.nozzles) }

  // The old picture goes first, so that no failure can leave it beside the new valve list.
  io.save(animation, picture.unfinished)
  io.save(valves, valve_list(bursts))
  io.save(animation, picture.draw(show, schedule))
}

// Prints the message on standard error, with any control characters escaped, and returns the code.
fn report_error(exit_code: u8, message: Str) -> u8 {
  io.report(exit_code, "fountain: {system.unquoted_line(message)}")
}

fn main() -> u8 {
  options = cli.read<Options>("fountain") catch e { return cli.report(e) }
  run(options) catch failure {
    return match failure {
      :invalid_show(message) => report_error(1, message)
      :read_failed(message) => report_error(2, message)
      :write_failed(message) => report_error(3, message)
    }
  }

  0
}
