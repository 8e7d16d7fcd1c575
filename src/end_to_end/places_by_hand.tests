// What a `finished` line does to the report.
import server/scenarios { CommandResult, run_command, write_file }
import ../main { with_files }
import ../samples { edited, fleet, procession }
import ./helpers { expect_results, expect_series, no_doubts }

const two_laps = fleet(boats: 4, laps: "2 windward leeward")

fn two_lap_log(missed: Str, order: Str = "1101 2202 3303 4404", gun: Str = "10:00:00") -> Text {
  procession(gun, order, "windward leeward windward leeward", seconds_apart: 15, missed: missed)
}

test "a boat after herself, or with two `finished` lines, is a mistake in the file" with scenarios {
  (lines, source) = each(
    ("finished 2202 after 2202", "regatta:9"),
    ("finished 2202 after 1101\nfinished 2202 first", "regatta:10"),
  )
  with_files("{two_laps}\nstart 10:00:00\n{lines}", two_lap_log(missed: "2202"), () => {
    outcome = run_command("regatta log --show results")
    expect outcome.exit_code == 2 and outcome.stdout == "" and outcome.stderr.contains(source)
  })
}

test "a boat that's placed by hand has a place and no time, and isn't asked about" with scenarios {
  expected = """
    Firefly race 1, started 10:00:00
    Place  Sail  Name   Finish    Elapsed  Notes
        1  1101  Bath   10:25:00    25:00
        2  2202  Leeds  -               -  placed by hand
        3  3303  York   10:25:30    25:30
        4  4404  Kent   10:25:45    25:45
    """
  entries = "{two_laps}\nstart 10:00:00\nfinished 2202 after 1101"
  expect_results(entries, two_lap_log(missed: "2202"), expected, is_settled: true)
}

test "a boat that's placed first keeps her other notes and her lap history" with scenarios {
  expected = """
    PROVISIONAL RESULTS

    Firefly race 1, started 10:00:00
    Place  Sail  Name   Finish    Elapsed  Notes
        1  1101  Bath   -               -  placed by hand; 1 rounding inferred
        2  2202  Leeds  10:25:15    25:15
        3  3303  York   10:25:30    25:30
        4  4404  Kent   10:25:45    25:45

    LAP HISTORIES
    ~ marks a time that was inferred, not seen. [ ] shows what was typed, if it wasn't her sail.

    Firefly race 1, started 10:00:00
    Sail  Lap  Lap time  Roundings
    1101    1    ~10:00  windward  10:05:00  leeward ~10:10:00
            2         -  windward  10:15:00  leeward  10:20:00
    2202    1     10:15  windward  10:05:15  leeward  10:10:15
            2     15:00  windward  10:15:15  leeward  10:20:15  line  10:25:15
    3303    1     10:30  windward  10:05:30  leeward  10:10:30
            2     15:00  windward  10:15:30  leeward  10:20:30  line  10:25:30
    4404    1     10:45  windward  10:05:45  leeward  10:10:45
            2     15:00  windward  10:15:45  leeward  10:20:45  line  10:25:45

    """
  log = edited(two_lap_log(missed: "1101"), [("10:10:00 leeward 1101\n", "")])
  with_files("{two_laps}\nstart 10:00:00\nfinished 1101 first", log, () => {
    expect run_command("regatta log --show results --show laps")
      == CommandResult { stdout: expected }
  })
}

test "boats that follow the same one are in the order of their lines, seen or not" with scenarios {
  expected = """
    Firefly race 1, started 10:00:00
    Place  Sail  Name   Finish    Elapsed  Notes
        1  1101  Bath   10:25:00    25:00
        2  4404  Kent   -               -  placed by hand
        3  2202  Leeds  -               -  placed by hand
        4  3303  York   10:25:30    25:30
    """
  entries = "{two_laps}\nstart 10:00:00\nfinished 4404 after 1101\nfinished 2202 after 1101"
  log = two_lap_log(missed: "2202", order: "1101 2202 3303")
  expect_results(entries, log, expected, is_settled: true)
}

test "a `finished` line does nothing below an abandoned start, or if she finished or retired"
    with scenarios {
  entries = """
    {two_laps}
    start 09:50:00 abandoned
    finished 4404 first
    start 10:00:00
    finished 1101 after 3303
    finished 2202 after 1101
    retired 2202
    """
  expected = """
    Firefly race 1, started 09:50:00: abandoned

    Firefly race 1, started 10:00:00
    Place  Sail  Name   Finish    Elapsed  Notes
        1  1101  Bath   10:25:00    25:00
        2  3303  York   10:25:30    25:30
        -  2202  Leeds  -               -  retired
        -  4404  Kent   -               -  not seen
    """
  log = two_lap_log(missed: "2202", order: "1101 2202 3303")
  expect_results(entries, log, expected, is_settled: true)
}

test "a boat can't follow one that's placed by hand, and is still asked about" with scenarios {
  expected = """
    PROVISIONAL RESULTS

    Firefly race 1, started 10:00:00
    Place  Sail  Name   Finish    Elapsed  Notes
        1  1101  Bath   10:25:00    25:00
        2  2202  Leeds  -               -  placed by hand
        3  4404  Kent   10:25:45    25:45
        -  3303  York   -               -  no finish; last seen at leeward on lap 2; see doubt 1

    DOUBTS

    These could change the results:
      1. log:15 "10:20:30 leeward 3303": 3303 at leeward on lap 2 in Firefly race 1
           She wasn't seen to finish, and this is her last sighting. Did she retire?
           If her finish was missed, and it was before her fleet's next start, add a line for it. If not, list 3303 as retired from the 10:00:00 start.

    To settle one, take the step that it gives, and run this again. If it gives none, add the answer
    to the number in its log, in place of any that it has: 34=1234 says who it was, 34=1234! makes it
    count even though she wasn't due, and 34=nobody leaves it out. Retirements go in the regatta file.

    """
  entries = "{two_laps}\nstart 10:00:00\nfinished 2202 after 1101\nfinished 3303 after 2202"
  with_files(entries, two_lap_log(missed: "2202 3303"), () => {
    expect run_command("regatta log --show results --show doubts")
      == CommandResult { stdout: expected }
  })
}

test "a boat that's placed by hand keeps her other doubts" with scenarios {
  entries = "{two_laps}\nstart 10:00:00\nfinished 2202 after 1101"
  with_files(entries, "{two_lap_log(missed: "2202")}10:25:16 line 99", () => {
    printed = run_command("regatta log").stdout
    expect printed.contains("2  2202  Leeds  -               -  placed by hand; see doubt 1\n")
    expect printed.contains("Due about then, and not seen: 2202 at the finish.")
    expect not printed.contains("Did she retire?")
  })
}

test "a place by hand counts in the series like any other" with scenarios {
  entries = """
    {two_laps}
    discards 3
    start 10:00:00
    finished 2202 after 1101
    start 11:00:00
    finished 2202 first
    retired 1101 3303 4404
    start 12:00:00
    redress 2202
    """
  log = two_lap_log(missed: "2202")
    + two_lap_log(missed: "2202 1101 3303 4404", order: "2202 1101 3303 4404", gun: "11:00:00")
    + two_lap_log(missed: "", order: "3303 1101 4404 2202", gun: "12:00:00")
  expected = """
    Firefly: 3 races, 1 discard
    Place  Sail  Name    R1       R2       R3  Total  Net  Notes
        1  2202  Leeds  (2)        1  1.5 RDG    4.5  2.5
        2  1101  Bath     1  (5 RET)        2      8    3
        3  3303  York     3  (5 RET)        1      9    4
        4  4404  Kent     4  (5 RET)        3     12    7
    """
  expect_series(entries, log, expected)
}

test "a piece of another boat's number at a buoy doesn't overrule a `finished` line"
    with scenarios {
  entries = """
    {fleet(boats: 3, laps: "1 windward leeward")}
    boat 4202 Exeter
    start 10:00:00
    finished 2202 first
    """
  log = """
    10:05:00 windward 2202 1101 3303 4202
    10:10:00 leeward 1101 3303
    10:11:00 line 1101
    10:11:20 line 3303
    10:11:40 leeward 4202
    10:11:45 leeward 202
    10:12:50 line 4202
    """
  expected = """
    Firefly race 1, started 10:00:00
    Place  Sail  Name    Finish    Elapsed  Notes
        1  2202  Leeds   -               -  placed by hand
        2  1101  Bath    10:11:00    11:00
        3  3303  York    10:11:20    11:20
        4  4202  Exeter  10:12:50    12:50
    """
  expect_results(entries, log, expected, is_settled: true)
}

// 2202 is missed at the last buoy and the line, and is then logged as she sails home.
const sailing_home_log = """
  10:05:00 windward 2202 1101 3303 4404
  10:10:00 leeward 2202 1101 3303 4404
  10:15:00 windward 2202 1101 3303 4404
  10:20:00 leeward 1101 3303 4404
  10:22:00 line 1101
  10:22:20 line 3303
  10:23:00 line 4404
  10:24:00 leeward 2202
  """

test "a buoy sighting that overrules a `finished` line is a doubt on her row" with scenarios {
  expected = """
    Firefly race 1, started 10:00:00
    Place  Sail  Name   Finish    Elapsed  Notes
        1  1101  Bath   10:22:00    22:00
        2  3303  York   10:22:20    22:20
        3  4404  Kent   10:23:00    23:00
        4  2202  Leeds  -               -  placed by hand; see doubt 1
    """
  expect_results("{two_laps}\nstart 10:00:00\nfinished 2202 first", sailing_home_log, expected)
}

test "either of its steps settles a sighting that overrules a `finished` line" with scenarios {
  entries = "{two_laps}\nstart 10:00:00\nfinished 2202 first"
  expected = """
    "10:24:00 leeward 2202": 2202 at leeward on lap 2 in Firefly race 1
           It has her still racing after 4404 finished, so she's placed lower than her `finished` line says.
           If she was still racing, correct that line, as in `finished 2202 after 4404`. If not, write 2202=nobody here.
    """
  with_files(entries, sailing_home_log, () => {
    expect run_command("regatta log --show doubts").stdout.contains(expected)
    if each(false, true) {
      write_file("regatta", edited(entries, [("first", "after 4404")]))
    } else {
      write_file("log", "{sailing_home_log}=nobody")
    }

    expect run_command("regatta log --show doubts").stdout == no_doubts
  })
}

test "a boat that follows a disqualified winner is first" with scenarios {
  entries = "{fleet(boats: 3, laps: "1 windward leeward")}\nstart 10:00:00\ndsq 1101\nfinished 2202 after 1101"
  log = """
    10:05:00 windward 1101
    10:05:20 windward 2202
    10:05:40 windward 3303
    10:09:00 leeward 1101
    10:09:30 leeward 2202
    10:10:00 leeward 3303
    10:11:00 line 1101
    10:12:20 line 3303
    """
  expected = """
    PROVISIONAL RESULTS

    Firefly race 1, started 10:00:00
    Place  Sail  Name   Finish    Elapsed  Notes
        1  2202  Leeds  -               -  placed by hand
        2  3303  York   10:12:20    12:20
        -  1101  Bath   -               -  DSQ

    DOUBTS

    There are none.

    """
  with_files(entries, log, () => {
    expect run_command("regatta log --show results --show doubts")
      == CommandResult { stdout: expected }
  })
}
