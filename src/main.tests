// These tests run the real main on a simulated machine, and try its exit codes and messages. Those
// of what the report says are in end_to_end/, by topic.
import server/scenarios { CommandResult, run_command, write_file }
import ./samples { edited, firefly_log, one_race }

// Runs the scene on a machine that has the files `regatta` and `log`.
pub fn with_files(entries: Str, log: Str, scene: fn()) {
  scenarios.run(main, autostart: false, () => {
    write_file("regatta", entries)
    write_file("log", log)
    scene()
  })
}

test "a line that can't be read gives exit code 1, and the report is still printed" with scenarios {
  with_files(one_race, edited(firefly_log(), [("10:04:00 top", "10:04:00 tpo")]), () => {
    outcome = run_command("regatta log")
    expect outcome.exit_code == 1 and outcome.stdout.contains("1  1234  Bath")
    expect outcome.stderr == "laps: log:1: left out: no course has a mark called tpo\n"
  })
}

test "a bad regatta file or command line gives exit code 2, and no report" with scenarios {
  with_files("{one_race}\nboat 1234", "", () => {
    expect run_command("regatta log") == CommandResult {
      exit_code: 2,
      stderr: "laps: regatta:9: 1234 is already entered in this fleet\n",
    }

    expect run_command("x log")
      == CommandResult { exit_code: 2, stderr: "laps: \"x\": no such file or folder\n" }
    expect run_command("regatta").exit_code == 2
  })
}

test "a log can't put control characters on the terminal" with scenarios {
  with_files(
    one_race,
    "10:04:00 top \u{1b}[2J \u{1b}=1234\n10:05:00 \u{1b} 1\n09:00:00 top \u{1b}=7001",
    () => {
      outcome = run_command("regatta log --show doubts --show laps --show sightings")
      expect outcome.exit_code == 1 and not (outcome.stdout + outcome.stderr).contains("\u{1b}")
    },
  )
}

test "a ruling that's typed with a space before it is reported, and isn't another boat's finish"
    with scenarios {
  log = edited(firefly_log(), [
    ("10:20:00 line 1234", "10:20:50 line 1234"),
    ("10:21:00 line 5634", "10:20:40 line 1234 =5634"),
  ])
  with_files(one_race, log, () => {
    outcome = run_command("regatta log --show results")
    expect outcome.exit_code == 1 and outcome.stderr.contains("=5634")
  })
}
