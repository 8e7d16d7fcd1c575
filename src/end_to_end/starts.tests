// Which start a sighting belongs to: an abandoned one, its restart, the race before or another
// fleet's.
import server/scenarios { CommandResult, run_command }
import ../main { with_files }
import ../samples { edited, fireflies, firefly_log, fleet, steady_log }
import ./helpers { expect_results, taken_as }

test "a boat that sailed on has no place in the restart, and her row says where to look"
    with scenarios {
  entries = "{fireflies}\nboat 99 Kent\nstart 09:57:00 abandoned\nstart 10:00:00"
  log = firefly_log() + steady_log("09:57:00", "top bottom top bottom line", [("99", 240)])
  with_files(entries, log, () => {
    printed = run_command("regatta log --show results").stdout
    expect printed.contains("started 09:57:00: abandoned\n") and printed.contains("1  1234  Bath")
    expect printed.ends_with("-  99    Kent   -               -  not seen; see doubt 1\n")
  })
}

const recalled = "{fleet(boats: 3, laps: "2 w l")}\nstart 09:56:00 abandoned\nstart 10:00:00"

// 3303 sails on from the abandoned start.
const sailing_on_log = """
  10:01:10 w 33=3303
  10:05:00 w 1101
  10:05:10 l 3303
  10:05:15 w 2202
  10:09:00 l 1101
  10:09:20 l 2202
  10:10:15 w 3303
  10:14:00 w 1101
  10:14:20 l 3303
  10:14:25 w 2202
  10:16:20 line 3303
  10:18:00 l 1101
  10:18:30 l 2202
  10:20:00 line 1101
  10:20:35 line 2202
  """

test "to say who was first seen after a restart isn't to say that she restarted" with scenarios {
  expected = """
    Firefly race 1, started 09:56:00: abandoned

    Firefly race 1, started 10:00:00
    Place  Sail  Name   Finish    Elapsed  Notes
        1  1101  Bath   10:20:00    20:00
        2  2202  Leeds  10:20:35    20:35
        -  3303  York   -               -  not seen; see doubt 1
    """
  expect_results(recalled, sailing_on_log, expected)
}

test "a ! on her first sighting says that she restarted" with scenarios {
  expected = """
    Firefly race 1, started 09:56:00: abandoned

    Firefly race 1, started 10:00:00
    Place  Sail  Name   Finish    Elapsed  Notes
        1  3303  York   10:16:20    16:20  see doubt 1
        2  1101  Bath   10:20:00    20:00
        3  2202  Leeds  10:20:35    20:35
    """
  expect_results(recalled, edited(sailing_on_log, [("=3303", "=3303!")]), expected)
}

const short_second_race =
  "{fleet(boats: 3, laps: "2 w l")}\nstart 10:00:00\nretired 3303\nstart 10:22:00 shortened 1"

// 3303 capsizes in race 1, and is still sailing it when race 2 starts.
const tail_ender_log = """
  10:05:00 w 1101
  10:05:15 w 2202
  10:05:30 w 3303
  10:09:00 l 1101
  10:09:20 l 2202
  10:09:45 l 3303
  10:14:00 w 1101
  10:14:25 w 2202
  10:18:00 l 1101
  10:18:30 l 2202
  10:20:00 line 1101
  10:20:35 line 2202
  10:26:10 w 3303
  10:27:00 w 1101
  10:27:15 w 2202
  10:30:20 l 3303
  10:31:00 l 1101
  10:31:20 l 2202
  10:32:25 line 3303
  10:33:00 line 1101
  10:33:25 line 2202
  """

test "a tail-ender who seems to win the next race is asked about, until a ! says that she started it"
    with scenarios {
  expected = """
    Firefly race 1, started 10:00:00
    Place  Sail  Name   Finish    Elapsed  Notes
        1  1101  Bath   10:20:00    20:00
        2  2202  Leeds  10:20:35    20:35
        -  3303  York   -               -  retired

    Firefly race 2, started 10:22:00
    Place  Sail  Name   Finish    Elapsed  Notes
        1  3303  York   10:32:25    10:25  see doubt 1
        2  1101  Bath   10:33:00    11:00
        3  2202  Leeds  10:33:25    11:25
    """
  if each(false, true) {
    log = edited(tail_ender_log, [("10:26:10 w 3303", "10:26:10 w 3303=3303!")])
    settled = edited(expected, [("  see doubt 1", "")])
    expect_results(short_second_race, log, settled, is_settled: true)
  } else {
    expect_results(short_second_race, tail_ender_log, expected)
  }
}

// The Lasers are recalled while the Fireflies race.
fn beside_a_recall(laser: Str) -> Text {
  """
    fleet Firefly
    laps 1 windward leeward
    finish line
    boat 1101 Bath
    boat 3303 York
    boat 3412 Cambridge
    start 10:00:00
    fleet Laser
    laps 1 windward leeward
    finish line
    boat {laser} Durham
    start 10:03:00 abandoned
    """
}

test "another fleet's recall doesn't take the sightings of a winner that shares a sail"
    with scenarios {
  log = """
    10:05:30 windward 3412
    10:05:40 windward 1101
    10:05:50 windward 3303
    10:09:00 leeward 3412
    10:09:20 leeward 1101
    10:09:40 leeward 3303
    10:10:00 line 3412
    10:10:40 line 1101
    10:11:10 line 3303
    """
  expected = ["windward on lap 1", "leeward on lap 1", "the finish"].flat_map(stage => {
    ["3412", "1101", "3303"].map(sail => "{sail} at {stage} in Firefly race 1")
  })

  with_files(beside_a_recall("3412") + each("", "\nstart 10:30:00"), log, () => {
    expect taken_as() == expected
  })
}

test "another fleet's recall doesn't take a winner's finish that's typed in part" with scenarios {
  log = "10:10:00 line 12\n10:10:40 line 1101\n10:11:10 line 3303"
  with_files(beside_a_recall("7712"), log, () => {
    expect taken_as()
      == ["3412", "1101", "3303"].map(sail => "{sail} at the finish in Firefly race 1")
  })
}

test "a finish that's set aside with another fleet's recall is a doubt on a racing boat's row"
    with scenarios {
  entries = """
    {fleet(boats: 3, laps: "1 windward leeward")}
    start 10:00:00
    fleet Laser
    laps 1 windward leeward
    finish line
    boat 5505 Hull
    boat 7703 Exeter
    boat 8808 Oxford
    start 10:01:00 abandoned
    """
  log = """
    10:03:30 windward 5505
    10:03:40 windward 7703
    10:03:50 windward 8808
    10:05:00 windward 1101
    10:05:20 windward 2202
    10:06:00 leeward 5505
    10:06:20 leeward 7703
    10:06:40 leeward 8808
    10:08:30 line 5505
    10:09:00 leeward 1101
    10:09:00 line 03
    10:09:30 leeward 2202
    10:09:30 line 8808
    10:11:00 line 1101
    10:11:40 line 2202
    """
  expected = """
    PROVISIONAL RESULTS

    Firefly race 1, started 10:00:00
    Place  Sail  Name   Finish    Elapsed  Notes
        1  1101  Bath   10:11:00    11:00
        2  2202  Leeds  10:11:40    11:40
        -  3303  York   -               -  not seen; see doubt 1

    Laser race 1, started 10:01:00: abandoned

    DOUBTS

    These could change the results:
      1. log:11 "10:09:00 line 03": set aside, as it's from an abandoned start
           It could be the missing finish of 3303 in Firefly race 1.
           If it was 3303, write 03=3303 here. If not, write 03=nobody here.

    To settle one, take the step that it gives, and run this again. If it gives none, add the answer
    to the number in its log, in place of any that it has: 34=1234 says who it was, 34=1234! makes it
    count even though she wasn't due, and 34=nobody leaves it out. Retirements go in the regatta file.

    """
  with_files(entries, log, () => {
    expect run_command("regatta log --show results --show doubts")
      == CommandResult { stdout: expected }
  })
}
