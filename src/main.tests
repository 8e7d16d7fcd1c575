// These tests run the real main on a simulated machine.
import server/scenarios { CommandResult, run_command, write_file }
import ./samples { edited, firefly_log, fleet, one_race, procession }
import ./end_to_end/helpers { expect_results, expect_series, no_doubts }

// Runs the scene on a machine that has the files `regatta` and `log`.
pub fn with_files(entries: Str, log: Str, scene: fn()) {
  scenarios.run(main, autostart: false, () => {
    write_file("regatta", entries)
    write_file("log", log)
    scene()
  })
}

test "a line that can't be read gives exit code 1, and the report is still printed" with scenarios {
  with_files(one_race, edited(firefly_log(), [("10:04:00 top", "10:04:00 tpo")]), () => {
    outcome = run_command("regatta log")
    expect outcome.exit_code == 1 and outcome.stdout.contains("1  1234  Bath")
    expect outcome.stderr == "laps: log:1: left out: no course has a mark called tpo\n"
  })
}

test "a bad regatta file or command line gives exit code 2, and no report" with scenarios {
  with_files("{one_race}\nboat 1234", "", () => {
    expect run_command("regatta log") == CommandResult {
      exit_code: 2,
      stderr: "laps: regatta:9: 1234 is already entered in this fleet\n",
    }

    expect run_command("x log")
      == CommandResult { exit_code: 2, stderr: "laps: \"x\": no such file or folder\n" }
    expect run_command("regatta").exit_code == 2
  })
}

test "a log can't put control characters on the terminal" with scenarios {
  with_files(
    one_race,
    "10:04:00 top \u{1b}[2J \u{1b}=1234\n10:05:00 \u{1b} 1\n09:00:00 top \u{1b}=7001",
    () => {
      outcome = run_command("regatta log --show doubts --show laps --show sightings")
      expect outcome.exit_code == 1 and not (outcome.stdout + outcome.stderr).contains("\u{1b}")
    },
  )
}

test "a ruling that's typed with a space before it is reported, and isn't another boat's finish"
    with scenarios {
  log = edited(firefly_log(), [
    ("10:20:00 line 1234", "10:20:50 line 1234"),
    ("10:21:00 line 5634", "10:20:40 line 1234 =5634"),
  ])
  with_files(one_race, log, () => {
    outcome = run_command("regatta log --show results")
    expect outcome.exit_code == 1 and outcome.stderr.contains("=5634")
  })
}

test "penalized boats have no place and no doubts, and the rest move up" with scenarios {
  entries = "{fleet(boats: 4)}\nstart 10:00:00\ndsq 1101\nocs 4404"
  log = "{procession("10:00:00", "1101 3303 2202")}10:05:30 w 4404"
  expected = """
    Firefly race 1, started 10:00:00
    Place  Sail  Name   Finish    Elapsed  Notes
        1  3303  York   10:10:15    10:15
        2  2202  Leeds  10:10:30    10:30
        -  1101  Bath   -               -  DSQ
        -  4404  Kent   -               -  OCS
    """
  expect_results(entries, log, expected, is_settled: true)

  series = """
    Firefly: 1 race, 0 discards
    Place  Sail  Name      R1  Total  Net  Notes
        1  3303  York       1      1    1
        2  2202  Leeds      2      2    2
        3  1101  Bath   5 DSQ      5    5
        3  4404  Kent   5 OCS      5    5
    """
  expect_series(entries, log, series)
}

test "a black flag carries to the race's last start, and no other penalty does" with scenarios {
  entries = """
    {fleet(boats: 4)}
    start 09:20:00 abandoned
    bfd 1101 4404
    ocs 2202
    start 09:40:00 abandoned
    start 10:00:00
    dne 4404
    retired 1101
    start 10:30:00
    """
  log = procession("10:00:00", "4404 2202 3303") + procession("10:30:00", "1101 4404 3303 2202")
  expected = """
    Firefly race 1, started 09:20:00: abandoned

    Firefly race 1, started 09:40:00: abandoned

    Firefly race 1, started 10:00:00
    Place  Sail  Name   Finish    Elapsed  Notes
        1  2202  Leeds  10:10:15    10:15
        2  3303  York   10:10:30    10:30
        -  4404  Kent   -               -  DNE
        -  1101  Bath   -               -  BFD

    Firefly race 2, started 10:30:00
    Place  Sail  Name   Finish    Elapsed  Notes
        1  1101  Bath   10:40:00    10:00
        2  4404  Kent   10:40:15    10:15
        3  3303  York   10:40:30    10:30
        4  2202  Leeds  10:40:45    10:45
    """
  expect_results(entries, log, expected, is_settled: true)

  series = """
    Firefly: 2 races, 0 discards
    Place  Sail  Name      R1  R2  Total  Net  Notes
        1  2202  Leeds      1   4      5    5
        2  3303  York       2   3      5    5
        3  1101  Bath   5 BFD   1      6    6
        4  4404  Kent   5 DNE   2      7    7
    """
  expect_series(entries, log, series)
}

test "a penalized boat keeps a finish whose number fits another boat" with scenarios {
  entries = "{edited(fleet(boats: 3), [("2202", "2201")])}\nstart 10:00:00\ndsq 1101"
  log = "10:05:00 w 1101\n10:05:20 w 3303\n10:06:30 w 2201\n10:10:00 line 01\n10:10:30 line 3303"
  expected = """
    PROVISIONAL RESULTS

    Firefly race 1, started 10:00:00
    Place  Sail  Name   Finish    Elapsed  Notes
        1  3303  York   10:10:30    10:30
        -  1101  Bath   -               -  DSQ
        -  2201  Leeds  -               -  no finish; last seen at w on lap 1; see doubt 1

    LAP HISTORIES
    ~ marks a time that was inferred, not seen. [ ] shows what was typed, if it wasn't her sail.

    Firefly race 1, started 10:00:00
    Sail  Lap  Lap time  Roundings
    1101    1     10:00  w  10:05:00  line  10:10:00 [01]
    2201    1         -  w  10:06:30
    3303    1     10:30  w  10:05:20  line  10:10:30

    """
  with_files(entries, log, () => {
    expect run_command("regatta log --show results --show laps")
      == CommandResult { stdout: expected }
  })
}

test "a race that isn't scored has no column, but the notes cite its doubts" with scenarios {
  entries = "{fleet(boats: 3)}\nstart 10:00:00\nstart 10:30:00\nstart 11:00:00\nretired 2202"
  log = procession("10:00:00", "1101 2202")
    + "10:05:20 w 3303\n10:35:00 w 3303\n"
    + procession("11:00:00", "1101")
  expected = """
    Firefly: 2 races, 0 discards
    Place  Sail  Name      R1     R3  Total  Net  Notes
        1  1101  Bath       1      1      2    2
        2  2202  Leeds      2  4 RET      6    6
        3  3303  York   4 DNF  4 DNC      8    8  see doubt 1, 2
    """
  expect_series(entries, log, expected)
}

test "a fleet with no starts or no boats has no series, and its name is made safe" with scenarios {
  entries = "{fleet(boats: 3)}\nfleet \u{1b}B\nlaps 1 w\nfinish line\nstart 10:00:00"
  expect_series(entries, "", "Firefly: no races scored\n\n\u{fffd}B: no races scored")
}

test "only scored races earn a discard" with scenarios {
  entries = """
    {fleet(boats: 3)}
    discards 4
    start 10:00:00
    start 10:20:00 abandoned
    start 10:40:00
    start 11:10:00
    start 11:40:00
    fleet Laser
    laps 1 w
    finish line
    boat 4404 Kent
    boat 5505 Hull
    start 12:00:00
    """
  log = procession("10:00:00", "2202 1101 3303")
    + procession("10:40:00", "2202 3303 1101")
    + procession("11:10:00", "1101 2202 3303")
  expected = """
    Firefly: 3 races, 0 discards
    Place  Sail  Name   R1  R2  R3  Total  Net  Notes
        1  2202  Leeds   1   1   2      4    4
        2  1101  Bath    2   3   1      6    6
        3  3303  York    3   2   3      8    8

    Laser: no races scored
    """
  expect_series(entries, log, expected)
}

test "a boat discards her worst score, unless it's a DNE" with scenarios {
  entries = """
    {fleet(boats: 4)}
    discards 3 6
    start 10:00:00
    start 10:30:00
    dne 1101
    retired 4404
    start 11:00:00
    """
  log = procession("10:00:00", "1101 2202 3303")
    + procession("10:30:00", "1101 2202 3303")
    + procession("11:00:00", "1101 3303 2202")
    + "10:35:30 w 4404\n11:05:30 w 4404"
  expected = """
    Firefly: 3 races, 1 discard
    Place  Sail  Name        R1     R2     R3  Total  Net  Notes
        1  2202  Leeds        2      1    (3)      6    3
        2  3303  York       (3)      2      2      7    4
        3  1101  Bath       (1)  5 DNE      1      7    6
        4  4404  Kent   (5 DNC)  5 RET  5 DNF     15   10  see doubt 1
    """
  expect_series(entries, log, expected)
}

test "a tie goes by the scores that count, and then by the last race even if it's discarded"
    with scenarios {
  entries = """
    {fleet(boats: 5)}
    discards 3
    start 10:00:00
    start 10:30:00
    start 11:00:00
    fleet Laser
    laps 1 w
    finish line
    boat 8808 Oxford
    boat 7707 Exeter
    boat 6606 Durham
    boat 9909 Surrey
    start 12:00:00
    start 12:30:00
    """
  log = procession("10:00:00", "2202 1101 4404 3303 5505")
    + procession("10:30:00", "3303 1101 2202 5505 4404")
    + procession("11:00:00", "5505 4404 3303 1101 2202")
    + procession("12:00:00", "6606 9909")
    + procession("12:30:00", "9909 6606")
  expected = """
    Firefly: 3 races, 1 discard
    Place  Sail  Name    R1   R2   R3  Total  Net  Notes
        1  3303  York   (4)    1    3      8    4
        2  2202  Leeds    1    3  (5)      9    4
        3  1101  Bath     2    2  (4)      8    4
        4  5505  Hull   (5)    4    1     10    5
        5  4404  Kent     3  (5)    2     10    5

    Laser: 2 races, 0 discards
    Place  Sail  Name       R1     R2  Total  Net  Notes
        1  9909  Surrey      2      1      3    3
        2  6606  Durham      1      2      3    3
        3  8808  Oxford  5 DNC  5 DNC     10   10
        3  7707  Exeter  5 DNC  5 DNC     10   10
    """
  expect_series(entries, log, expected)
}

test "discards that don't rise are a mistake in the file" with scenarios {
  entries = "{fleet(boats: 3)}\ndiscards 4 4\nstart 10:00:00"
  with_files(entries, procession("10:00:00", "1101 2202 3303"), () => {
    outcome = run_command("regatta log --show series")
    expect outcome.exit_code == 2 and outcome.stdout == "" and outcome.stderr.contains("regatta:7")
  })
}

test "redress scores the average of her other races, before discards" with scenarios {
  entries = """
    {fleet(boats: 3)}
    discards 5
    start 10:00:00
    start 10:30:00
    retired 2202
    redress 2202
    start 11:00:00
    redress 3303
    start 11:30:00
    start 12:00:00
    """
  log = procession("10:00:00", "1101 2202 3303")
    + procession("10:30:00", "3303 1101")
    + "10:35:20 w 2202\n"
    + procession("11:00:00", "1101 2202 3303")
    + procession("11:30:00", "1101 2202 3303")
    + procession("12:00:00", "3303 1101 2202")
  expected = """
    Firefly: 5 races, 1 discard
    Place  Sail  Name    R1       R2     R3  R4   R5  Total  Net  Notes
        1  1101  Bath     1      (2)      1   1    2      7    5
        2  3303  York   (3)        1  2 RDG   3    1     10    7
        3  2202  Leeds    2  2.3 RDG      2   2  (3)   11.3  8.3
    """
  expect_series(entries, log, expected)
}

const two_laps = fleet(boats: 4, laps: "2 windward leeward")

fn two_lap_log(missed: Str, order: Str = "1101 2202 3303 4404", gun: Str = "10:00:00") -> Text {
  procession(gun, order, "windward leeward windward leeward", seconds_apart: 15, missed: missed)
}

test "a boat after herself, or with two `finished` lines, is a mistake in the file" with scenarios {
  (lines, source) = each(
    ("finished 2202 after 2202", "regatta:9"),
    ("finished 2202 after 1101\nfinished 2202 first", "regatta:10"),
  )
  with_files("{two_laps}\nstart 10:00:00\n{lines}", two_lap_log(missed: "2202"), () => {
    outcome = run_command("regatta log --show results")
    expect outcome.exit_code == 2 and outcome.stdout == "" and outcome.stderr.contains(source)
  })
}

test "a boat that's placed by hand has a place and no time, and isn't asked about" with scenarios {
  expected = """
    Firefly race 1, started 10:00:00
    Place  Sail  Name   Finish    Elapsed  Notes
        1  1101  Bath   10:25:00    25:00
        2  2202  Leeds  -               -  placed by hand
        3  3303  York   10:25:30    25:30
        4  4404  Kent   10:25:45    25:45
    """
  entries = "{two_laps}\nstart 10:00:00\nfinished 2202 after 1101"
  expect_results(entries, two_lap_log(missed: "2202"), expected, is_settled: true)
}

test "a boat that's placed first keeps her other notes and her lap history" with scenarios {
  expected = """
    PROVISIONAL RESULTS

    Firefly race 1, started 10:00:00
    Place  Sail  Name   Finish    Elapsed  Notes
        1  1101  Bath   -               -  placed by hand; 1 rounding inferred
        2  2202  Leeds  10:25:15    25:15
        3  3303  York   10:25:30    25:30
        4  4404  Kent   10:25:45    25:45

    LAP HISTORIES
    ~ marks a time that was inferred, not seen. [ ] shows what was typed, if it wasn't her sail.

    Firefly race 1, started 10:00:00
    Sail  Lap  Lap time  Roundings
    1101    1    ~10:00  windward  10:05:00  leeward ~10:10:00
            2         -  windward  10:15:00  leeward  10:20:00
    2202    1     10:15  windward  10:05:15  leeward  10:10:15
            2     15:00  windward  10:15:15  leeward  10:20:15  line  10:25:15
    3303    1     10:30  windward  10:05:30  leeward  10:10:30
            2     15:00  windward  10:15:30  leeward  10:20:30  line  10:25:30
    4404    1     10:45  windward  10:05:45  leeward  10:10:45
            2     15:00  windward  10:15:45  leeward  10:20:45  line  10:25:45

    """
  log = edited(two_lap_log(missed: "1101"), [("10:10:00 leeward 1101\n", "")])
  with_files("{two_laps}\nstart 10:00:00\nfinished 1101 first", log, () => {
    expect run_command("regatta log --show results --show laps")
      == CommandResult { stdout: expected }
  })
}

test "boats that follow the same one are in the order of their lines, seen or not" with scenarios {
  expected = """
    Firefly race 1, started 10:00:00
    Place  Sail  Name   Finish    Elapsed  Notes
        1  1101  Bath   10:25:00    25:00
        2  4404  Kent   -               -  placed by hand
        3  2202  Leeds  -               -  placed by hand
        4  3303  York   10:25:30    25:30
    """
  entries = "{two_laps}\nstart 10:00:00\nfinished 4404 after 1101\nfinished 2202 after 1101"
  log = two_lap_log(missed: "2202", order: "1101 2202 3303")
  expect_results(entries, log, expected, is_settled: true)
}

test "a `finished` line does nothing below an abandoned start, or if she finished or retired"
    with scenarios {
  entries = """
    {two_laps}
    start 09:50:00 abandoned
    finished 4404 first
    start 10:00:00
    finished 1101 after 3303
    finished 2202 after 1101
    retired 2202
    """
  expected = """
    Firefly race 1, started 09:50:00: abandoned

    Firefly race 1, started 10:00:00
    Place  Sail  Name   Finish    Elapsed  Notes
        1  1101  Bath   10:25:00    25:00
        2  3303  York   10:25:30    25:30
        -  2202  Leeds  -               -  retired
        -  4404  Kent   -               -  not seen
    """
  log = two_lap_log(missed: "2202", order: "1101 2202 3303")
  expect_results(entries, log, expected, is_settled: true)
}

test "a boat can't follow one that's placed by hand, and is still asked about" with scenarios {
  expected = """
    PROVISIONAL RESULTS

    Firefly race 1, started 10:00:00
    Place  Sail  Name   Finish    Elapsed  Notes
        1  1101  Bath   10:25:00    25:00
        2  2202  Leeds  -               -  placed by hand
        3  4404  Kent   10:25:45    25:45
        -  3303  York   -               -  no finish; last seen at leeward on lap 2; see doubt 1

    DOUBTS

    These could change the results:
      1. log:15 "10:20:30 leeward 3303": 3303 at leeward on lap 2 in Firefly race 1
           She wasn't seen to finish, and this is her last sighting. Did she retire?
           If her finish was missed, and it was before her fleet's next start, add a line for it. If not, list 3303 as retired from the 10:00:00 start.

    To settle one, take the step that it gives, and run this again. If it gives none, add the answer
    to the number in its log, in place of any that it has: 34=1234 says who it was, 34=1234! makes it
    count even though she wasn't due, and 34=nobody leaves it out. Retirements go in the regatta file.

    """
  entries = "{two_laps}\nstart 10:00:00\nfinished 2202 after 1101\nfinished 3303 after 2202"
  with_files(entries, two_lap_log(missed: "2202 3303"), () => {
    expect run_command("regatta log --show results --show doubts")
      == CommandResult { stdout: expected }
  })
}

test "a boat that's placed by hand keeps her other doubts" with scenarios {
  entries = "{two_laps}\nstart 10:00:00\nfinished 2202 after 1101"
  with_files(entries, "{two_lap_log(missed: "2202")}10:25:16 line 99", () => {
    printed = run_command("regatta log").stdout
    expect printed.contains("2  2202  Leeds  -               -  placed by hand; see doubt 1\n")
    expect printed.contains("Due about then, and not seen: 2202 at the finish.")
    expect not printed.contains("Did she retire?")
  })
}

test "a place by hand counts in the series like any other" with scenarios {
  entries = """
    {two_laps}
    discards 3
    start 10:00:00
    finished 2202 after 1101
    start 11:00:00
    finished 2202 first
    retired 1101 3303 4404
    start 12:00:00
    redress 2202
    """
  log = two_lap_log(missed: "2202")
    + two_lap_log(missed: "2202 1101 3303 4404", order: "2202 1101 3303 4404", gun: "11:00:00")
    + two_lap_log(missed: "", order: "3303 1101 4404 2202", gun: "12:00:00")
  expected = """
    Firefly: 3 races, 1 discard
    Place  Sail  Name    R1       R2       R3  Total  Net  Notes
        1  2202  Leeds  (2)        1  1.5 RDG    4.5  2.5
        2  1101  Bath     1  (5 RET)        2      8    3
        3  3303  York     3  (5 RET)        1      9    4
        4  4404  Kent     4  (5 RET)        3     12    7
    """
  expect_series(entries, log, expected)
}

test "a piece of another boat's number at a buoy doesn't overrule a `finished` line"
    with scenarios {
  entries = """
    {fleet(boats: 3, laps: "1 windward leeward")}
    boat 4202 Exeter
    start 10:00:00
    finished 2202 first
    """
  log = """
    10:05:00 windward 2202 1101 3303 4202
    10:10:00 leeward 1101 3303
    10:11:00 line 1101
    10:11:20 line 3303
    10:11:40 leeward 4202
    10:11:45 leeward 202
    10:12:50 line 4202
    """
  expected = """
    Firefly race 1, started 10:00:00
    Place  Sail  Name    Finish    Elapsed  Notes
        1  2202  Leeds   -               -  placed by hand
        2  1101  Bath    10:11:00    11:00
        3  3303  York    10:11:20    11:20
        4  4202  Exeter  10:12:50    12:50
    """
  expect_results(entries, log, expected, is_settled: true)
}

// 2202 is missed at the last buoy and the line, and is then logged as she sails home.
const sailing_home_log = """
  10:05:00 windward 2202 1101 3303 4404
  10:10:00 leeward 2202 1101 3303 4404
  10:15:00 windward 2202 1101 3303 4404
  10:20:00 leeward 1101 3303 4404
  10:22:00 line 1101
  10:22:20 line 3303
  10:23:00 line 4404
  10:24:00 leeward 2202
  """

test "a buoy sighting that overrules a `finished` line is a doubt on her row" with scenarios {
  expected = """
    Firefly race 1, started 10:00:00
    Place  Sail  Name   Finish    Elapsed  Notes
        1  1101  Bath   10:22:00    22:00
        2  3303  York   10:22:20    22:20
        3  4404  Kent   10:23:00    23:00
        4  2202  Leeds  -               -  placed by hand; see doubt 1
    """
  expect_results("{two_laps}\nstart 10:00:00\nfinished 2202 first", sailing_home_log, expected)
}

test "either of its steps settles a sighting that overrules a `finished` line" with scenarios {
  entries = "{two_laps}\nstart 10:00:00\nfinished 2202 first"
  expected = """
    "10:24:00 leeward 2202": 2202 at leeward on lap 2 in Firefly race 1
           It has her still racing after 4404 finished, so she's placed lower than her `finished` line says.
           If she was still racing, correct that line, as in `finished 2202 after 4404`. If not, write 2202=nobody here.
    """
  with_files(entries, sailing_home_log, () => {
    expect run_command("regatta log --show doubts").stdout.contains(expected)
    if each(false, true) {
      write_file("regatta", edited(entries, [("first", "after 4404")]))
    } else {
      write_file("log", "{sailing_home_log}=nobody")
    }

    expect run_command("regatta log --show doubts").stdout == no_doubts
  })
}
