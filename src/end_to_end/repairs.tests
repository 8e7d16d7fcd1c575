// Logs with partial numbers and missed laps.
import server/scenarios { CommandResult, run_command, write_file }
import ../clock { Time }
import ../main { with_files }
import ../samples { edited, fleet }
import ./helpers { no_doubts, taken_as }

test "two-digit numbers at the buoys don't cost the fleet its finishes" with scenarios {
  var entries = "fleet Firefly\nlaps 4 windward leeward\nfinish line\n"
  var seen = List<(Time, Text, Text)>()
  for index in 0..12 {
    (sail, seconds) = (1211 + index, 240 + 5 * index)
    entries.add("boat {sail}\n")
    for stage in 0..8 {
      mark = ["windward", "leeward"][stage % 2]
      time = Time(36_000 + (stage + 1) * seconds)
      seen.push((time, "{mark} {sail % 100}", "{sail} at {mark} on lap {stage / 2 + 1}"))
    }

    seen.push((Time(36_060 + 8 * seconds), "line {sail}", "{sail} at the finish"))
  }

  seen.sort()
  log = seen.map(((time, typed, _)) => "{clock.show(time)} {typed}\n").join("")
  with_files("{entries}start 10:00:00", log, () => {
    expect taken_as() == seen.map(((_, _, rounding)) => "{rounding} in Firefly race 1")
  })
}

// The volunteers reached the buoys late. Laps take 9 minutes, so the first that they logged is
// lap 2.
const late_log = """
  10:14:00 windward 1101
  10:14:20 windward 2202
  10:14:40 windward 3303
  10:18:00 leeward 1101
  10:18:20 leeward 2202
  10:18:40 leeward 3303
  10:23:00 windward 1101
  10:23:20 windward 2202
  10:23:40 windward 3303
  10:27:00 leeward 1101
  10:27:20 leeward 2202
  10:27:40 leeward 3303
  10:28:00 line 1101
  10:28:20 line 2202
  10:28:40 line 3303
  """

test "if nobody logs lap 1, it's inferred, and asked about until there's a !" with scenarios {
  sails: List<Text> = ["1101", "2202", "3303"]
  is_vouched_for = each(false, true)
  var log: Text = late_log
  if is_vouched_for {
    for sail in sails { log = edited(log, [("line {sail}", "line {sail}={sail}!")]) }
  }

  stages = [
    "windward on lap 2", "leeward on lap 2", "windward on lap 3", "leeward on lap 3", "the finish",
  ]
  entries = "{fleet(boats: 3, laps: "3 windward leeward")}\nstart 10:00:00"
  with_files(entries, log, () => {
    expect taken_as()
      == stages.flat_map(stage => sails.map(sail => "{sail} at {stage} in Firefly race 1"))
    printed = run_command("regatta log").stdout
    expect printed.contains("1101    1     ~9:0")
    expect printed.contains("3     10:00  windward  10:23:00  leeward  10:27:00  line  10:28:00")
    expect printed.count("for a whole lap before windward on lap 2")
      == if is_vouched_for { 0 } else { 3 }
    expect printed.contains(no_doubts) == is_vouched_for
  })
}

test "each kind of poor number is repaired on a triangle and a sausage, with no doubts"
    with scenarios {
  entries = """
    # A triangle, and then a sausage.
    Fleet Firefly
    laps 1 windward wing leeward
    laps 1 windward leeward
    finish line
    boat 1101 Bath
    boat 2202 Leeds
    boat 3303 York
    start 10:00:00
    """
  log = """
    # From the rescue boat
    10:05:00,WINDWARD,1101
    10:05:20,windward,202
    10:05:40,windward,3303
    10:08:00,wing,1101
    10:08:30,wing,2202
    10:09:00,wing,3330  # hard to read
    10:11:00,leeward,1?01
    10:11:40,leeward,2202
    10:12:20,leeward,3303
    10:16:00,windward,1101
    10:17:00,windward,?
    10:18:00,windward,3303
    10:20:00,leeward,1101
    10:21:15,leeward,2202
    10:22:30,leeward,3303
    """
  expected = """
    PROVISIONAL RESULTS

    Firefly race 1, started 10:00:00
    Place  Sail  Name   Finish    Elapsed  Notes
        1  1101  Bath   10:21:00    21:00
        2  2202  Leeds  10:22:20    22:20
        3  3303  York   10:23:40    23:40

    DOUBTS

    There are none.

    LAP HISTORIES
    ~ marks a time that was inferred, not seen. [ ] shows what was typed, if it wasn't her sail.

    Firefly race 1, started 10:00:00
    Sail  Lap  Lap time  Roundings
    1101    1     11:00  windward  10:05:00        wing  10:08:00         leeward  10:11:00 [1?01]
            2     10:00  windward  10:16:00        leeward  10:20:00      line  10:21:00
    2202    1     11:40  windward  10:05:20 [202]  wing  10:08:30         leeward  10:11:40
            2     10:40  windward  10:17:00 [?]    leeward  10:21:15      line  10:22:20
    3303    1     12:20  windward  10:05:40        wing  10:09:00 [3330]  leeward  10:12:20
            2     11:20  windward  10:18:00        leeward  10:22:30      line  10:23:40

    """
  with_files(entries, log, () => {
    write_file("finish", "10:21:00 line 1101\n10:22:20 line 2202\n10:23:40 line 3303")
    expect run_command("regatta log finish") == CommandResult { stdout: expected }
  })
}
