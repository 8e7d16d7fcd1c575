import ./clock { Time }
import ./samples { edited, firefly_log, one_race, steady_log }
import ./simulator { Conditions, Truth }

// Returns a line for each run, with the minutes and seconds of each stage, or - for a gap.
fn fitted(entries: Str, log: Str) -> List<Text> {
  (regatta, book) = samples.read(entries, log)
  fit(regatta, book).runs.map(run => {
    var cells = List<Text>()
    for step in run.steps {
      cells.grow_to(step.stage, "-")
      cells.push(clock.show(step.time)[3..])
    }

    cells.join(" ")
  })
}

const clean: List<Text> = [
  "04:00 08:00 12:00 16:00 20:00",
  "04:12 08:24 12:36 16:48 21:00",
  "04:24 08:48 13:12 17:36 22:00",
  "04:36 09:12 13:48 18:24 23:00",
]

expect fitted(one_race, firefly_log()) == clean
expect fitted(one_race, "") == ["", "", "", ""]

test "partial numbers, slips and unread numbers go to the boats that were due" {
  log = edited(firefly_log(), [
    ("12:00 top 1234", "12:00 top 34"),
    ("12:36 top 5634", "12:36 top 34"),
    ("17:36 bottom 7001", "17:36 bottom ?"),
    ("18:24 bottom 8002", "18:24 bottom 8020"),
  ])
  expect fitted(one_race, log) == clean
}

test "a sighting that two boats lack goes to just the one whose pace it fits" {
  log = edited(firefly_log(), [("10:12:00 top 1234", ""), ("12:36 top 5634", "12:36 top 34")])
  expect fitted(one_race, log)[..2] == ["04:00 08:00 - 16:00 20:00", clean[1]]
}

test "fleets that share the course can share a sail number" {
  lasers =
    "fleet Laser\nlaps 2 top bottom\nfinish line\nboat 1234\nboat 91\nboat 92\nstart 10:03:00"
  log = steady_log("10:03:00", "top bottom top bottom line", [
    ("1234", 180),
    ("91", 185),
    ("92", 175),
  ])
  runs = fitted("{one_race}\n{lasers}", firefly_log() + log)
  expect runs[..4] == clean and runs[4] == "06:00 09:00 12:00 15:00 18:00"
}

test "a lap is repaired even if the whole fleet was missed on it" {
  entries = "fleet A\nlaps 5 line\nfinish line\nboat 11\nboat 22\nboat 33\nboat 44\nstart 10:00:00"
  log = steady_log("10:00:00", "line line x line line", [
    ("11", 300),
    ("22", 305),
    ("33", 310),
    ("44", 315),
  ])
  expect fitted(entries, log)[0] == "05:00 10:00 - 20:00 25:00"
}

test "each race gets the sightings after its own start" {
  runs = fitted("{one_race}\nstart 11:00:00", firefly_log() + firefly_log("11:00:00"))
  expect runs == clean + clean
}

// Of the roundings that were logged, how many were fitted rightly, and how many steps are wrong.
data Accuracy { logged: Int = 0, right: Int = 0, wrong: Int = 0 }

fn accuracy(conditions: Conditions) -> Accuracy {
  var total = Accuracy {}
  for seed in 0..5 {
    day = simulator.sail(seed, conditions)
    (regatta, book) = samples.read(day.entries, day.log)
    total.logged += Set.of(day.truths).size
    for run in fit(regatta, book).runs {
      for step in run.steps {
        truth = day.truths[book.sightings[step.sighting].source.line - 1]
        is_right = truth == Truth { start: run.start, boat: run.boat, stage: step.stage }
        if is_right { total.right += 1 } else { total.wrong += 1 }
      }
    }
  }

  total
}

test "a clean log is fitted exactly, capsizes and all" {
  found = accuracy(Conditions { sloppiness: 0.0 })
  expect found.right == found.logged and found.wrong == 0
}

test "99% of a hurried log is fitted rightly" {
  found = accuracy(
    each(
      Conditions {},
      Conditions { boats: 2 },
      Conditions { laps: "5 line" },
      Conditions { lap_seconds: 200.0 },
    )
  )
  expect found.right * 100 >= found.logged * 99 and found.wrong * 100 <= found.logged
}

test "90% is fitted rightly if the log is dreadful, or the fleets have the same numbers" {
  found = accuracy(
    each(
      Conditions { sloppiness: 2.5 },
      Conditions { sloppiness: 2.5, laps: "5 line" },
      Conditions { has_club_numbers: true, fleets: 2 },
    )
  )
  expect found.right * 10 >= found.logged * 9 and found.wrong * 10 <= found.logged
}

const recalled = "{samples.fireflies}\nstart 09:57:00 abandoned\nstart 10:00:00"

test "a boat that misses the recall and sails on isn't in the restarted race" {
  straggler = steady_log("09:57:00", "top bottom top bottom line", [("1234", 240)])
  others = firefly_log().lines().filter(line => not line.ends_with("1234")).join("\n")
  runs = fitted(recalled, straggler + others)
  expect runs[..4] == ["01:00 05:00 09:00 13:00 17:00", "", "", ""]
  expect runs[4] == "" and runs[5..] == clean[1..]
}

test "boats that come back keep their earlier roundings out of the restart" {
  entries = "{samples.fireflies}\nstart 09:50:00 abandoned\nstart 10:00:00"
  early = steady_log("09:50:00", "top bottom", [("1234", 240), ("7001", 264)])
  expect fitted(entries, early + firefly_log()) == ["54:00 58:00", "", "54:24 58:48", ""] + clean
}

// If the log lacks her first rounding or her finish, nothing in it may tell a boat that sailed on
// from a quick one that restarted.
test "in simulated recalls, a boat that's logged at both ends is put in the right start" {
  conditions = Conditions { fleets: 1, recall_seconds: each(180, 300, 720) }
  for seed in 0..12 {
    day = simulator.sail(seed, conditions)
    (regatta, book) = samples.read(day.entries, day.log)
    for run in fit(regatta, book).runs {
      for step in run.steps {
        truth = day.truths[book.sightings[step.sighting].source.line - 1]
        is_certain = [0, 9].all(stage => day.truths.has(Truth { ..truth, stage }))
        if truth.boat == run.boat and is_certain { expect truth.start == run.start }
      }
    }
  }
}

// Returns each close call, as what was typed and the rival's position among the runs.
fn close_calls(entries: Str, log: Str) -> List<Text> {
  (regatta, book) = samples.read(entries, log)
  var found = List<Text>()
  for id, rivals in fit(regatta, book).rivals {
    for run in rivals { found.push("{book.sightings[id].typed} {run}") }
  }

  found
}

expect close_calls(each(one_race, recalled), firefly_log()) == []

test "two like numbers close together are close calls, until one is ruled on" {
  log = edited(firefly_log(), [
    ("04:00 top 1234", "04:00 top 34"),
    ("04:12 top 5634", "04:12 top ?34"),
  ])
  expect close_calls(one_race, log) == ["34 1", "?34 0"]
  expect close_calls(one_race, edited(log, [("?34", "?34=5634")])) == []
}

test "a partial number isn't a close call if the other boat was seen there" {
  expect close_calls(one_race, edited(firefly_log(), [("04:00 top 1234", "04:10 top 34")])) == []
}

test "a boat that retired leaves a vague finish to one that didn't" {
  log = edited(firefly_log(), [
    ("10:20:00 line 1234", "10:20:20 line 34"),
    ("10:21:00 line 5634", ""),
  ])
  expect fitted(one_race, log)[0].ends_with("20:20")
  expect fitted("{one_race}\nretired 1234", log)[1].ends_with("20:20")
}

// Each fleet has two boats, and one 1234. The last leg takes `last_leg` seconds, and the
// others 240. Returns the runs, with the finishes of the two 1234s typed as given.
fn sharing_a_sail(later_by: Int, last_leg: Int, finishes: [Str]) -> List<Text> {
  var entries = "", log = ""
  for fleet, other in ["7001", "8002"] {
    gun = 36_000 + fleet * later_by
    entries.add("fleet F{fleet}\nlaps 2 top bottom\nfinish line\nboat 1234\nboat {other}\n")
    entries.add("start {clock.show(Time(gun))}\n")
    log.add(steady_log(clock.show(Time(gun)), "top bottom top bottom", [
      ("1234", 240),
      (other, 235),
    ]))
    log.add("{clock.show(Time(gun + 4 * 240 + last_leg))} line {finishes[fleet]}\n")
    log.add("{clock.show(Time(gun + 4 * 235 + last_leg))} line {other}\n")
  }

  fitted(entries, log)
}

test "a fleet doesn't lose its finishes because another has a boat with the same sail" {
  expect sharing_a_sail(282, 40, ["1234=F0/1234", "1234=F1/1234"]) == [
    "04:00 08:00 12:00 16:00 16:40",
    "03:55 07:50 11:45 15:40 16:20",
    "08:42 12:42 16:42 20:42 21:22",
    "08:37 12:32 16:27 20:22 21:02",
  ]
}

type LaterBy = Int where 60 <= it <= 900
type LastLeg = Int where 10 <= it <= 240

test "however two fleets that share a sail are spaced, neither loses its finishes" (
  later_by: LaterBy,
  last_leg: LastLeg,
) {
  finishes = [each("1234", "1234=F0/1234"), each("1234", "1234=F1/1234")]
  expect_finishes(sharing_a_sail(later_by, last_leg, finishes))
}

// Only timing tells the two 1234s apart. If it mixes them up, one boat of a fleet may lose her
// finish.
fn expect_finishes(runs: [Text]) {
  has_finished = runs.map(run => run.words().count() == 5)
  expect has_finished[..2].has(true) and has_finished[2..].has(true)
  if runs[0].starts_with("04:00 08:00 12:00 16:00") { expect not has_finished.has(false) }
}

test "a fleet keeps a finisher even if the boats that share a sail are mixed up" {
  expect_finishes(sharing_a_sail(387, 10, ["1234", "1234"]))
}

// Returns a log in which each boat takes her own time over every leg, and `last_leg` seconds from
// her last buoy to the line. Only there is her sail typed in full.
fn log_in_pieces(boats: [(Text, Int)], laps: Int, last_leg: Int, piece: fn(Str) -> Text) -> Text {
  var log = ""
  for (sail, seconds) in boats {
    log.add(steady_log("10:00:00", "top bottom ".repeat(laps), [(piece(sail)[..], seconds)]))
    log.add("{clock.show(Time(36_000 + 2 * laps * seconds + last_leg))} line {sail}\n")
  }

  log
}

type FleetSize = Int where 11 <= it <= 16
type LapCount = Int where 2 <= it <= 8
type Spread = Int where 2 <= it <= 10

// A fleet's sails are consecutive, and each boat takes `spread` seconds more over a leg than the
// one before.
data Consecutive { boats: FleetSize, laps: LapCount, spread: Spread, last_leg: LastLeg }

// Returns the sails of the boats that aren't fitted to their own finishes.
fn Consecutive.lost(self, sail_of: fn(Int) -> Text, piece: fn(Str) -> Text) -> List<Text> {
  boats = List.filled_by(@boats, at => (sail_of(at), 240 + at * @spread))
  listed = boats.map(((sail, _)) => "boat {sail}\n").join("")
  entries = "fleet A\nlaps {@laps} top bottom\nfinish line\n{listed}start 10:00:00"
  (regatta, book) = samples.read(entries, log_in_pieces(boats, @laps, @last_leg, piece))
  fit(regatta, book).runs
    .filter(run => run.steps.last()?.time != 36_000 + 2 * @laps * boats[run.boat].1 + @last_leg)
    .map(run => boats[run.boat].0)
}

test "if the buoys have each boat's last two digits, every finish in full counts" (
  fleet: Consecutive,
) {
  set_time_limit(120s)
  first = each(1211, 4540, 1101)
  expect fleet.lost(at => "{first + at}", sail => sail.last_bytes(2)) == []
}

// Here 21 fits every boat, and both 12 and 21 fit 1221 and 2121, so those two may be mixed up.
test "if the buoys have each boat's first two digits, the fleet doesn't lose its finishes" (
  fleet: Consecutive,
) {
  set_time_limit(120s)
  expect fleet
    .lost(at => "{11 + at}21", sail => sail.first_bytes(2))
    .all(sail => sail is "1221" | "2121")
}
