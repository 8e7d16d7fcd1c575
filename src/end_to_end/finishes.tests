// Which sighting is a boat's finish, and what a ruling on it says.
import server/scenarios { CommandResult, run_command, write_file }
import ../main { with_files }
import ../samples { edited, firefly_log, fleet, one_race }
import ./helpers { expect_results }

test "logs that disagree about a finish, and settling them" with scenarios {
  log = edited(firefly_log(), [("10:20:00 line 1234", "10:20:59 line 1234")])
  with_files(one_race, log, () => {
    write_file("other", "10:20:57 line 5634")
    printed = run_command("regatta log other").stdout
    expect printed.contains("1  5634  Leeds  10:20:57    20:57  see doubt 1\n")
    expect printed.contains("2  1234  Bath   10:20:59    20:59  see doubt 1\n")
    expect printed.contains(`log has her ahead of the boat in other:1 "10:20:57 line 5634".`)

    write_file("other", "10:20:57 line 5634=nobody")
    settled = run_command("regatta log other").stdout
    expect settled.contains("1  1234  Bath") and settled.contains("There are none.")
  })
}

const two_lap_race = "{fleet(boats: 3, laps: "2 w l")}\nstart 10:00:00"

// 3303 comes in a lap short.
const lap_short_log = """
  10:05:00 w 1101
  10:05:15 w 2202
  10:08:30 w 3303
  10:09:00 l 1101
  10:09:20 l 2202
  10:14:00 w 1101
  10:14:25 w 2202
  10:15:00 l 3303
  10:18:00 l 1101
  10:18:30 l 2202
  10:19:30 line 33=3303
  10:20:00 line 1101
  10:20:35 line 2202
  """

test "to say who finished isn't to say that she sailed the course" with scenarios {
  expected = """
    Firefly race 1, started 10:00:00
    Place  Sail  Name   Finish    Elapsed  Notes
        1  3303  York   10:19:30    19:30  2 roundings inferred; see doubt 1
        2  1101  Bath   10:20:00    20:00
        3  2202  Leeds  10:20:35    20:35
    """
  expect_results(two_lap_race, lap_short_log, expected)
}

test "a ! on her finish says that she sailed the course" with scenarios {
  expected = """
    Firefly race 1, started 10:00:00
    Place  Sail  Name   Finish    Elapsed  Notes
        1  3303  York   10:19:30    19:30  2 roundings inferred
        2  1101  Bath   10:20:00    20:00
        3  2202  Leeds  10:20:35    20:35
    """
  log = edited(lap_short_log, [("=3303", "=3303!")])
  expect_results(two_lap_race, log, expected, is_settled: true)
}

// 1101 crosses the line, takes a penalty turn, and crosses again behind 2202.
const penalty_log = """
  10:05:00 w 1101
  10:05:10 w 2202
  10:05:30 w 3303
  10:09:00 l 1101
  10:09:10 l 2202
  10:09:40 l 3303
  10:14:00 w 1101
  10:14:10 w 2202
  10:14:50 w 3303
  10:18:00 l 1101
  10:18:10 l 2202
  10:19:00 l 3303
  10:20:00 line 1101
  10:20:10 line 2202
  10:20:25 line 1101
  10:21:10 line 3303
  """

test "a boat that crosses the line again behind another is asked about" with scenarios {
  expected = """
    Firefly race 1, started 10:00:00
    Place  Sail  Name   Finish    Elapsed  Notes
        1  1101  Bath   10:20:00    20:00  see doubt 1
        2  2202  Leeds  10:20:10    20:10
        3  3303  York   10:21:10    21:10
    """
  expect_results(two_lap_race, penalty_log, expected)
  with_files(two_lap_race, penalty_log, () => {
    expect run_command("regatta log --show doubts").stdout.contains(`log:15 "10:20:25 line 1101"`)
  })
}

test "a ruling on her second crossing makes it her finish" with scenarios {
  expected = """
    Firefly race 1, started 10:00:00
    Place  Sail  Name   Finish    Elapsed  Notes
        1  2202  Leeds  10:20:10    20:10
        2  1101  Bath   10:20:25    20:25
        3  3303  York   10:21:10    21:10
    """
  log = edited(penalty_log, [("10:20:25 line 1101", "10:20:25 line 1101=1101")])
  expect_results(two_lap_race, log, expected, is_settled: true)
}

const laps_to_the_line = "{fleet(boats: 3, laps: "2 windward line")}\nstart 10:00:00"

test "a ! makes it her finish, though she was missed at that mark on lap 1" with scenarios {
  log = """
    10:14:00 line 3303
    10:27:00 line 1101=1101!
    10:28:00 line 2202=2202!
    10:29:00 line 3303=3303!
    """
  expected = """
    Firefly race 1, started 10:00:00
    Place  Sail  Name   Finish    Elapsed  Notes
        1  1101  Bath   10:27:00    27:00  3 roundings inferred
        2  2202  Leeds  10:28:00    28:00  3 roundings inferred
        3  3303  York   10:29:00    29:00  2 roundings inferred
    """
  expect_results(laps_to_the_line, log, expected, is_settled: true)
}

test "a ! makes it her finish, though only finishes were logged" with scenarios {
  log = "10:20:00 line 1101=1101!\n10:20:30 line 2202=2202!\n10:21:00 line 3303=3303!"
  expected = """
    Firefly race 1, started 10:00:00
    Place  Sail  Name   Finish    Elapsed  Notes
        1  1101  Bath   10:20:00    20:00  3 roundings inferred
        2  2202  Leeds  10:20:30    20:30  3 roundings inferred
        3  3303  York   10:21:00    21:00  3 roundings inferred
    """
  expect_results(laps_to_the_line, log, expected, is_settled: true)
}

test "finishes 5 seconds apart in different logs are a doubt on both rows" with scenarios {
  entries = "{fleet(boats: 3, laps: "1 windward leeward")}\nstart 10:00:00"
  log = """
    10:05:00 windward 1101
    10:05:20 windward 2202
    10:05:40 windward 3303
    10:09:00 leeward 1101
    10:09:30 leeward 2202
    10:10:00 leeward 3303
    10:11:20 line 1101
    10:12:20 line 3303
    """
  expected = """
    PROVISIONAL RESULTS

    Firefly race 1, started 10:00:00
    Place  Sail  Name   Finish    Elapsed  Notes
        1  1101  Bath   10:11:20    11:20  see doubt 1
        2  2202  Leeds  10:11:25    11:25  see doubt 1
        3  3303  York   10:12:20    12:20

    """
  with_files(entries, log, () => {
    write_file("pin", "10:11:25 line 2202")
    expect run_command("regatta log pin --show results") == CommandResult { stdout: expected }
  })
}

test "a boat that was last seen at the finishing mark is offered a ! to make it her finish"
    with scenarios {
  log = """
    10:05:00 windward 1101
    10:05:20 windward 2202
    10:05:40 windward 3303
    10:10:00 line 1101
    10:10:20 line 2202
    10:10:40 line 3303
    10:15:00 windward 1101
    10:15:20 windward 2202
    10:20:00 line 1101
    10:20:20 line 2202
    """
  expected = """
    PROVISIONAL RESULTS

    Firefly race 1, started 10:00:00
    Place  Sail  Name   Finish    Elapsed  Notes
        1  1101  Bath   10:20:00    20:00
        2  2202  Leeds  10:20:20    20:20
        -  3303  York   -               -  no finish; last seen at line on lap 1; see doubt 1

    DOUBTS

    These could change the results:
      1. log:6 "10:10:40 line 3303": 3303 at line on lap 1 in Firefly race 1
           She wasn't seen to finish, and this is her last sighting. Did she retire?
           If she had sailed the whole course by then, write 3303=3303! here, which makes this sighting her finish. If her finish was missed, and it was before her fleet's next start, add a line for it. If not, list 3303 as retired from the 10:00:00 start.

    To settle one, take the step that it gives, and run this again. If it gives none, add the answer
    to the number in its log, in place of any that it has: 34=1234 says who it was, 34=1234! makes it
    count even though she wasn't due, and 34=nobody leaves it out. Retirements go in the regatta file.

    """
  with_files(laps_to_the_line, log, () => {
    expect run_command("regatta log --show results --show doubts")
      == CommandResult { stdout: expected }
  })
}
