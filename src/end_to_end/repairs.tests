// Logs with partial numbers and missed laps.
import server/scenarios { run_command }
import ../clock { Time }
import ../main { with_files }
import ../samples { edited, fleet }
import ./helpers { no_doubts, taken_as }

test "two-digit numbers at the buoys don't cost the fleet its finishes" with scenarios {
  var entries = "fleet Firefly\nlaps 4 windward leeward\nfinish line\n"
  var seen = List<(Time, Text, Text)>()
  for index in 0..12 {
    (sail, seconds) = (1211 + index, 240 + 5 * index)
    entries.add("boat {sail}\n")
    for stage in 0..8 {
      mark = ["windward", "leeward"][stage % 2]
      time = Time(36_000 + (stage + 1) * seconds)
      seen.push((time, "{mark} {sail % 100}", "{sail} at {mark} on lap {stage / 2 + 1}"))
    }

    seen.push((Time(36_060 + 8 * seconds), "line {sail}", "{sail} at the finish"))
  }

  seen.sort()
  log = seen.map(((time, typed, _)) => "{clock.show(time)} {typed}\n").join("")
  with_files("{entries}start 10:00:00", log, () => {
    expect taken_as() == seen.map(((_, _, rounding)) => "{rounding} in Firefly race 1")
  })
}

// The volunteers reached the buoys late. Laps take 9 minutes, so the first that they logged is
// lap 2.
const late_log = """
  10:14:00 windward 1101
  10:14:20 windward 2202
  10:14:40 windward 3303
  10:18:00 leeward 1101
  10:18:20 leeward 2202
  10:18:40 leeward 3303
  10:23:00 windward 1101
  10:23:20 windward 2202
  10:23:40 windward 3303
  10:27:00 leeward 1101
  10:27:20 leeward 2202
  10:27:40 leeward 3303
  10:28:00 line 1101
  10:28:20 line 2202
  10:28:40 line 3303
  """

test "if nobody logs lap 1, it's inferred, and asked about until there's a !" with scenarios {
  sails: List<Text> = ["1101", "2202", "3303"]
  is_vouched_for = each(false, true)
  var log: Text = late_log
  if is_vouched_for {
    for sail in sails { log = edited(log, [("line {sail}", "line {sail}={sail}!")]) }
  }

  stages = [
    "windward on lap 2", "leeward on lap 2", "windward on lap 3", "leeward on lap 3", "the finish",
  ]
  entries = "{fleet(boats: 3, laps: "3 windward leeward")}\nstart 10:00:00"
  with_files(entries, log, () => {
    expect taken_as()
      == stages.flat_map(stage => sails.map(sail => "{sail} at {stage} in Firefly race 1"))
    printed = run_command("regatta log").stdout
    expect printed.contains("1101    1     ~9:0")
    expect printed.contains("3     10:00  windward  10:23:00  leeward  10:27:00  line  10:28:00")
    expect printed.count("for a whole lap before windward on lap 2")
      == if is_vouched_for { 0 } else { 3 }
    expect printed.contains(no_doubts) == is_vouched_for
  })
}
