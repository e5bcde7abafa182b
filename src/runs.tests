// Reads back what a run of the command has left on the simulated machine.
import server/scenarios { read_file, run_command, write_file }
import ./gardens { Garden, Opening }

// Returns the valve list and the picture.
pub fn saved_in(folder: Str) -> (Text, Text) {
  (read_file("{folder}/valves.csv") else "", read_file("{folder}/show.svg") else "")
}

// All that the command prints and saves for a show.
pub data Output { report: Text, openings: List<Opening>, svg: Text }

pub fn play(garden: Garden) -> Output {
  write_file("garden", garden.text)
  ran = run_command("garden --out out")
  expect ran.exit_code == 0
  Output {
    report: ran.stdout,
    openings: garden.openings(read_file("out/valves.csv") else ""),
    svg: read_file("out/show.svg") else "",
  }
}
