// The tests in this folder are worked examples, which run the whole command. They share these.
import server/scenarios { CommandResult, run_command }
import ../main { with_files }

pub const no_doubts = "DOUBTS\n\nThere are none.\n"

pub fn expect_results(entries: Str, log: Str, races: Str, is_settled: Bool = false) {
  with_files(entries, log, () => {
    expect run_command("regatta log --show results")
      == CommandResult { stdout: "PROVISIONAL RESULTS\n\n{races}\n" }
    expect (run_command("regatta log --show doubts").stdout == no_doubts) == is_settled
  })
}

pub fn expect_series(entries: Str, log: Str, fleets: Str) {
  with_files(entries, log, () => {
    expect run_command("regatta log --show series")
      == CommandResult { stdout: "PROVISIONAL SERIES\n\n{fleets}\n" }
    expect not run_command("regatta log").stdout.contains("SERIES")
  })
}

// Returns what each sighting is taken as, in order of time.
pub fn taken_as() -> List<Text> {
  run_command("regatta log --show sightings").stdout
    .lines()[3..]
    .map(row => row.words().list()[4..].join(" "))
}
