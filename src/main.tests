// These tests run the real main on a simulated machine, and try its exit codes and messages. Those
// of what the report says are in end_to_end/, by topic.
import server/scenarios { CommandResult, run_command, write_file }
import ./samples { edited, firefly_log, fleet, one_race }

// Runs the scene on a machine that has the files `regatta` and `log`.
pub fn with_files(entries: Str, log: Str, scene: fn()) {
  scenarios.run(main, autostart: false, () => {
    write_file("regatta", entries)
    write_file("log", log)
    scene()
  })
}

test "a line that can't be read gives exit code 1, and the report is still printed" with scenarios {
  with_files(one_race, edited(firefly_log(), [("10:04:00 top", "10:04:00 tpo")]), () => {
    outcome = run_command("regatta log")
    expect outcome.exit_code == 1 and outcome.stdout.contains("1  1234  Bath")
    expect outcome.stderr == "laps: log:1: left out: no course has a mark called tpo\n"
  })
}

test "a bad regatta file or command line gives exit code 2, and no report" with scenarios {
  with_files("{one_race}\nboat 1234", "", () => {
    expect run_command("regatta log") == CommandResult {
      exit_code: 2,
      stderr: "laps: regatta:9: 1234 is already entered in this fleet\n",
    }

    expect run_command("x log")
      == CommandResult { exit_code: 2, stderr: "laps: \"x\": no such file or folder\n" }
    expect run_command("regatta").exit_code == 2
  })
}

test "a log can't put control characters on the terminal" with scenarios {
  with_files(
    one_race,
    "10:04:00 top \u{1b}[2J \u{1b}=1234\n10:05:00 \u{1b} 1\n09:00:00 top \u{1b}=7001",
    () => {
      outcome = run_command("regatta log --show doubts --show laps --show sightings")
      expect outcome.exit_code == 1 and not (outcome.stdout + outcome.stderr).contains("\u{1b}")
    },
  )
}

test "a ruling that's typed with a space before it is reported, and isn't another boat's finish"
    with scenarios {
  log = edited(firefly_log(), [
    ("10:20:00 line 1234", "10:20:50 line 1234"),
    ("10:21:00 line 5634", "10:20:40 line 1234 =5634"),
  ])
  with_files(one_race, log, () => {
    outcome = run_command("regatta log --show results")
    expect outcome.exit_code == 1 and outcome.stderr.contains("=5634")
  })
}

test "the doubts list a line that can't be read, and its rounding is inferred" with scenarios {
  entries = "{fleet(boats: 3, laps: "1 windward leeward")}\nstart 10:00:00"
  log = """
    10:05:00 windward 1101
    10:05:20 windward 2202
    10:05:40 windward 3303
    10:09:00 leeward 1101
    10:09:30 leward 2202
    10:10:00 leeward 3303
    10:11:00 line 1101
    10:11:40 line 2202
    10:12:20 line 3303
    """
  expected = """
    PROVISIONAL RESULTS

    Firefly race 1, started 10:00:00
    Place  Sail  Name   Finish    Elapsed  Notes
        1  1101  Bath   10:11:00    11:00
        2  2202  Leeds  10:11:40    11:40  1 rounding inferred
        3  3303  York   10:12:20    12:20

    DOUBTS

    Left out, because they couldn't be read:
      log:5  no course has a mark called leward

    """
  with_files(entries, log, () => {
    expect run_command("regatta log --show results --show doubts") == CommandResult {
      exit_code: 1,
      stdout: expected,
      stderr: "laps: log:5: left out: no course has a mark called leward\n",
    }
  })
}
