// How each section of the report is laid out.
import server/scenarios { CommandResult, run_command, write_file }
import ../main { with_files }
import ../samples { fleet, one_race }

// 1234 is missed once, 5634 is typed in part, 7001's finish is missed and 8002 never appears.
const rough_log = """
  10:04:00 top 1234
  10:04:12 top 34
  10:04:24 top 7001
  10:08:24 bottom 5634
  10:08:48 bottom 7001
  10:12:00 top 1234
  10:12:36 top 5634
  10:13:12 top 7001
  10:16:00 bottom 1234
  10:16:48 bottom 5634
  10:17:36 bottom 7001
  10:20:00 line 1234
  10:21:00 line 5634
  """

test "the results" with scenarios {
  expected = """
    PROVISIONAL RESULTS

    Firefly race 1, started 10:00:00
    Place  Sail  Name   Finish    Elapsed  Notes
        1  1234  Bath   10:20:00    20:00  1 rounding inferred
        2  5634  Leeds  10:21:00    21:00
        -  7001  York   -               -  no finish; last seen at bottom on lap 2; see doubt 1
        -  8002  Hull   -               -  not seen

    """
  with_files(one_race, rough_log, () => {
    expect run_command("regatta log --show results") == CommandResult { stdout: expected }
  })
}

test "the lap histories mark an inferred rounding, and both lap times that rest on it"
    with scenarios {
  expected = """
    Sail  Lap  Lap time  Roundings
    1234    1     ~8:00  top  10:04:00       bottom ~10:08:00
            2    ~12:00  top  10:12:00       bottom  10:16:00  line  10:20:00
    5634    1      8:24  top  10:04:12 [34]  bottom  10:08:24
            2     12:36  top  10:12:36       bottom  10:16:48  line  10:21:00
    7001    1      8:48  top  10:04:24       bottom  10:08:48
            2         -  top  10:13:12       bottom  10:17:36
    8002    -         -  not seen

    """
  with_files(one_race, rough_log, () => {
    expect run_command("regatta log --show laps").stdout.cut_text("10:00:00\n").1 == expected
  })
}

test "a log can be split among volunteers" with scenarios {
  with_files(one_race, rough_log, () => {
    write_file("top", rough_log.lines().filter(line => line.contains("top")).join("\n"))
    write_file("rest", rough_log.lines().filter(line => not line.contains("top")).join("\n"))
    expect run_command("regatta rest top --show laps") == run_command("regatta log --show laps")
  })
}

test "the list of sightings says what became of each" with scenarios {
  expected = """
    SIGHTINGS

    Where  Time      Mark  Typed     Taken as
    log:1  10:04:00  top   1234      1234 at top on lap 1 in Firefly race 1
    log:1  10:04:00  top   99        set aside, as it fits no boat
    log:2  10:04:03  top   234       set aside, as a double of 1234 at top on lap 1
    log:2  10:04:03  top   7=nobody  set aside, as it was ruled to be nobody

    """
  with_files(one_race, "10:04:00 top 1234 99\n10:04:03 top 234 7=nobody", () => {
    expect run_command("regatta log --show sightings") == CommandResult { stdout: expected }
  })
}

test "the doubts, and settling them" with scenarios {
  expected = """
    DOUBTS

    These could change the results:
      1. log:11 "10:17:36 bottom 7001": 7001 at bottom on lap 2 in Firefly race 1
           She wasn't seen to finish, and this is her last sighting. Did she retire?
           If her finish was missed, and it was before her fleet's next start, add a line for it. If not, list 7001 as retired from the 10:00:00 start.
      2. log:14 "10:22:05 line 1234": set aside, as it fits no boat
           1234 wasn't due here. She had been at the finish at 10:20:00.
           Due about then, and not seen: 7001 at the finish.

    These are at the buoys:
      3. log:15 "10:14:00 top 99": set aside, as it fits no boat
           No boat is entered with a number like that.

    To settle one, take the step that it gives, and run this again. If it gives none, add the answer
    to the number in its log, in place of any that it has: 34=1234 says who it was, 34=1234! makes it
    count even though she wasn't due, and 34=nobody leaves it out. Retirements go in the regatta file.
    At the finishing mark, a ! on a boat's last sighting in a race makes that sighting her finish,
    unless she's retired.

    """
  with_files(one_race, "{rough_log}\n10:22:05 line 1234\n10:14:00 top 99", () => {
    expect run_command("regatta log --show doubts") == CommandResult { stdout: expected }

    write_file("log", "{rough_log}\n10:22:05 line 1234=7001\n10:14:00 top 99=nobody")
    expect run_command("regatta log --show doubts").stdout == "DOUBTS\n\nThere are none.\n"
    expect run_command("regatta log").stdout.contains("3  7001  York   10:22:05    22:05\n")
  })
}

test "the list of sightings gives each reason for setting one aside" with scenarios {
  entries =
    "{fleet(boats: 3, laps: "1 windward leeward")}\nstart 09:50:00 abandoned\nstart 10:00:00"
  log = """
    09:55:00 windward 3303
    10:05:00 windward 1101
    10:05:04 windward 101
    10:05:20 windward 2202 77=nobody
    10:07:30 windward 8888
    10:09:00 leeward 1101
    10:09:30 leeward 2202
    10:11:00 line 1101
    10:11:40 line 2202
    """
  expected = """
    SIGHTINGS

    Where  Time      Mark      Typed      Taken as
    log:1  09:55:00  windward  3303       set aside, as it's from an abandoned start
    log:2  10:05:00  windward  1101       1101 at windward on lap 1 in Firefly race 1
    log:3  10:05:04  windward  101        set aside, as a double of 1101 at windward on lap 1
    log:4  10:05:20  windward  2202       2202 at windward on lap 1 in Firefly race 1
    log:4  10:05:20  windward  77=nobody  set aside, as it was ruled to be nobody
    log:5  10:07:30  windward  8888       set aside, as it fits no boat
    log:6  10:09:00  leeward   1101       1101 at leeward on lap 1 in Firefly race 1
    log:7  10:09:30  leeward   2202       2202 at leeward on lap 1 in Firefly race 1
    log:8  10:11:00  line      1101       1101 at the finish in Firefly race 1
    log:9  10:11:40  line      2202       2202 at the finish in Firefly race 1

    """
  with_files(entries, log, () => {
    expect run_command("regatta log --show sightings") == CommandResult { stdout: expected }
  })
}

test "the list of sightings gives the fleet of a sail that two racing boats share" with scenarios {
  entries = """
    {fleet(boats: 2, laps: "1 windward")}
    start 10:00:00
    fleet Laser
    laps 1 windward
    finish line
    boat 1101 Durham
    boat 5505 Hull
    start 10:03:00
    """
  log = """
    10:05:00 windward 1101
    10:05:20 windward 2202
    10:08:00 windward 5505
    10:08:20 windward 1101
    10:10:00 line 1101=Firefly/1101
    10:10:40 line 2202
    10:13:00 line 5505
    10:13:40 line 1101=Laser/1101
    """
  expected = """
    PROVISIONAL RESULTS

    Firefly race 1, started 10:00:00
    Place  Sail  Name   Finish    Elapsed  Notes
        1  1101  Bath   10:10:00    10:00
        2  2202  Leeds  10:10:40    10:40

    Laser race 1, started 10:03:00
    Place  Sail  Name    Finish    Elapsed  Notes
        1  5505  Hull    10:13:00    10:00
        2  1101  Durham  10:13:40    10:40

    SIGHTINGS

    Where  Time      Mark      Typed              Taken as
    log:1  10:05:00  windward  1101               Firefly/1101 at windward on lap 1 in Firefly race 1
    log:2  10:05:20  windward  2202               2202 at windward on lap 1 in Firefly race 1
    log:3  10:08:00  windward  5505               5505 at windward on lap 1 in Laser race 1
    log:4  10:08:20  windward  1101               Laser/1101 at windward on lap 1 in Laser race 1
    log:5  10:10:00  line      1101=Firefly/1101  Firefly/1101 at the finish in Firefly race 1
    log:6  10:10:40  line      2202               2202 at the finish in Firefly race 1
    log:7  10:13:00  line      5505               5505 at the finish in Laser race 1
    log:8  10:13:40  line      1101=Laser/1101    Laser/1101 at the finish in Laser race 1

    """
  with_files(entries, log, () => {
    expect run_command("regatta log --show results --show sightings")
      == CommandResult { stdout: expected }
  })
}
