import ./logs { Log }
import ./regatta_file
import ./results
import ./simulator { Conditions, Truth }
import ./samples { edited, fireflies, firefly_log, one_race, steady_log }

// Returns each doubt, as what was typed, whether it's urgent, and the reasons.
fn doubts_in(log: Str, entries: Str = one_race) -> List<(Text, Bool, List<Reason>)> {
  day = samples.reconstruct(entries, log)
  samples.doubts_of(day)
    .map(one => (day.book.sightings[one.sighting].typed, one.is_urgent, one.reasons))
}

fn doubts_after(changes: [(Str, Str)]) -> List<(Text, Bool, List<Reason>)> {
  doubts_in(edited(firefly_log(), changes))
}

expect doubts_after([]) == []

test "repairs that can only be made in one way aren't doubts" {
  expect doubts_after([
    ("10:04:24 top 7001", ""),
    ("08:00 bottom 1234", "08:00 bottom 34"),
    ("13:48 top 8002", "13:48 top 8002 8002"),
    ("22:00 line 7001", "22:00 line 01"),
  ]) == []
}

test "a number that isn't entered comes with the boats that were missed just then" {
  expect doubts_after([("12:36 top 5634", "12:36 top 9999")])
    == [("9999", false, [:unknown_number, :missed_nearby([RoundingId { history: 1, stage: 2 }])])]
  expect doubts_after([("12:36 top 5634", "12:36 top 9999=5634")]) == []
}

test "a stray sighting at the finish comes first" {
  expect doubts_in("{firefly_log()}10:06:00 top 1234\n10:26:00 line 7001")
    == [("7001", true, [:out_of_place]), ("1234", false, [:out_of_place])]
}

// Returns the subject of each doubt, if these lines take the place of 7001's finish.
fn subjects_with(lines: Str) -> List<Size?> {
  day = samples.reconstruct(one_race, edited(firefly_log(), [("10:22:00 line 7001", lines)]))
  samples.doubts_of(day).map(one => one.subject)
}

test "a doubt's subject is the boat that counts its sighting, or that it's ruled to be" {
  expect subjects_with("10:22:00 line ?") == [2]
  expect subjects_with("10:22:00 line 7001=7001\n10:28:00 line 01=7001") == [2]
  expect subjects_with("10:22:00 line 7001\n10:28:00 line 7001") == [none]
  expect subjects_with("10:22:00 line 7001\n09:50:00 top 01=7001") == [none]
}

test "a ruling that can't be followed is raised again" {
  expect doubts_in("{firefly_log()}09:50:00 top 1=1234") == [("1=1234", true, [:impossible_ruling])]
}

// Her last leg takes 20 seconds, so the double is from before her last buoy.
test "a ruling on a double is raised if course order keeps it from counting" {
  boats: List<(Str, Int)> = [("1234", 240), ("5634", 250), ("7001", 260)]
  log = steady_log("10:00:00", "top bottom top bottom", boats)
    + "10:16:20 line 1234\n10:17:00 line 5634\n10:17:40 line 7001\n"
  expect doubts_in("{log}10:15:55 line 1234") == []
  expect doubts_in("{log}10:15:55 line 34=1234") == [("34=1234", true, [:impossible_ruling])]
  expect doubts_in("{log}10:16:15 line 34=1234") == []
}

test "two like numbers at the finish are both in doubt" {
  expect doubts_after([("20:00 line 1234", "20:15 line 34"), ("21:00 line 5634", "20:47 line ?34")])
    == [("34", true, [:could_be(1)]), ("?34", true, [:could_be(0)])]
}

test "a boat that sailed on is raised until she's retired" {
  entries = "{fireflies}\nboat 99\nstart 09:57:00 abandoned\nstart 10:00:00"
  log = firefly_log() + steady_log("09:57:00", "top bottom top bottom line", [("99", 240)])
  expect doubts_in(log, entries) == [("99", true, [:sailed_on])]
  expect doubts_in(log, "{entries}\nretired 99") == []
}

test "a boat with no finish is raised until she's retired" {
  log = edited(firefly_log(), [("10:22:00 line 7001", "")])
  expect doubts_in(log) == [("7001", true, [:no_finish])]
  expect doubts_in(log, "{one_race}\nretired 7001") == []
}

test "a penalty settles the doubts about her finish and her course" {
  log = edited(
    firefly_log(),
    each(
      [("10:22:00 line 7001", "")],
      [("line 7001", "line ?")],
      [("10:22:00 line 7001", "10:50:00 line 7001")],
      [("10:08:48 bottom 7001", ""), ("10:13:12 top 7001", "")],
    ),
  )
  expect doubts_in(log).size == 1
  expect doubts_in(log, "{one_race}\n{each("ocs", "bfd", "dsq", "dne")} 7001") == []
}

test "a penalty settles which start she took, unless it lapsed with the abandoned one" {
  (gun, reason) = each(("09:57:00", Reason.sailed_on), ("09:58:30", Reason.may_have_sailed_on))
  log = firefly_log() + steady_log(gun, "top bottom top bottom line", [("99", 240)])
  recalled = "{fireflies}\nboat 99\nstart 09:57:00 abandoned"
  asked = doubts_in(log, "{recalled}\nstart 10:00:00")
  expect asked.first() == ("99", true, [reason])
  expect doubts_in(log, "{recalled}\nocs 99\nstart 10:00:00") == asked
  expect doubts_in(log, "{recalled}\nbfd 99\nstart 10:00:00") == []
  expect doubts_in(log, "{recalled}\nstart 10:00:00\nocs 99") == []
}

test "a finish that may be either of two boats' is raised until both are penalized" {
  log = edited(firefly_log(), [
    ("20:00 line 1234", "20:15 line 34"),
    ("21:00 line 5634", "20:47 line ?34"),
  ])
  expect doubts_in(log, "{one_race}\ndsq {each("1234", "5634")}") == doubts_in(log)
  expect doubts_in(log, "{one_race}\ndsq 1234 5634") == []
}

test "a stray sighting is still raised, but isn't offered as a penalized boat's finish" {
  log = edited(firefly_log(), [("line 7001", "line 9999")])
  expect doubts_in(log, "{one_race}\ndsq 7001") == [("9999", true, [:unknown_number])]
}

test "a guessed finish is raised until it's ruled on" {
  typed = each("?", "7010")
  expect doubts_after([("line 7001", "line {typed}")]) == [(typed, true, [:guessed_finish])]
  expect doubts_after([("line 7001", "line {typed}=7001")]) == []
}

test "a finish that may be another boat's double is raised" {
  expect doubts_after([("10:21:00 line 5634", "10:20:28 line 34")])
    == [("34", true, [:may_be_double(RoundingId { history: 0, stage: 4 })])]
}

test "a finish that rests on a lap that nobody saw is raised" {
  expect doubts_after([("10:08:48 bottom 7001", ""), ("10:13:12 top 7001", "")])
    == [("7001", true, [:unseen_lap(3)])]
}

test "buoys that nobody watched raise no doubts" {
  expect doubts_in(firefly_log().lines().filter(line => line.contains("line")).join("\n")) == []
}

test "a finisher that may have cut the course, or that comes in long after, is raised" {
  expect doubts_after([("10:17:36 bottom 7001", ""), ("10:22:00 line 7001", "10:18:30 line 7001")])
    == [("7001", true, [:too_quick(4)])]
  expect doubts_after([("10:22:00 line 7001", "10:50:00 line 7001")])
    == [("7001", true, [:late_finish])]
}

test "saying who it was settles a late finish, but only a ! settles a stretch that's too quick" {
  expect doubts_after([("10:22:00 line 7001", "10:50:00 line 01=7001{each("", "!")}")]) == []
  quick = edited(firefly_log(), [
    ("10:17:36 bottom 7001", ""),
    ("10:22:00 line 7001", "10:18:30 line 01=7001"),
  ])
  expect doubts_in(quick) == [("01=7001", true, [:too_quick(4)])]
  expect doubts_in(edited(quick, [("=7001", "=7001!")])) == []
}

test "a finish that's ruled on counts ahead of one that isn't, though that suits her pace better" {
  other = each("7001", "?")
  ruled = "{each("10:21:15", "10:22:45", "10:50:00")} line 01=7001{each("", "!")}"
  expect doubts_after([("line 7001", "line {other}\n{ruled}")]) == [(other, true, [:out_of_place])]
}

test "a finisher that's known only by her timing is raised" {
  expect doubts_in(firefly_log().replace("5634", "34")).last() == ("34", true, [:rarely_named])
}

test "a double that would change the places is raised" {
  expect doubts_after([("10:23:00 line 8002", "10:21:58 line 002\n10:22:10 line 8002")])
    == [("8002", true, [:earlier_double(18)])]
}

test "finishes in the same second are raised if they're from different logs" {
  regatta = regatta_file.parse(one_race)
  first = Log { name: "a", text: edited(firefly_log(), [("10:23:00 line 8002", "")]) }
  book = logs.read(regatta, [first, Log { name: "b", text: "10:22:00 line 8002" }])
  day = Reconstruction(regatta, book)
  expect samples.doubts_of(day).map(one => one.reasons) == [[:too_close(18)]]
}

// Returns the boats whose finish in a simulated regatta is wrong or lost, with no doubt to say so.
fn silent_mistakes(seed: Int, conditions: Conditions) -> List<Text> {
  simulated = simulator.sail(seed, conditions)
  day = samples.reconstruct(simulated.entries, simulated.log)
  urgent = samples.urgent_doubts_of(day)
  raised = Set.of(urgent.flat_map(one => one.histories.map(index => day.histories[index].boat)))
  var silent = List<Text>()
  for one in day.histories {
    start = day.regatta.starts[one.start]
    if start.is_abandoned or raised.has(one.boat) { continue }
    truth = Truth { start: one.start, boat: one.boat, stage: start.finish() }
    is_right = if results.finish_of(one, start) is some(finish) {
      simulated.truths[day.book.sightings[finish.sighting].source.line - 1] == truth
    } else {
      not simulated.truths.has(truth)
    }

    if not is_right { silent.push(day.regatta.label(one.boat)) }
  }

  silent
}

test "in simulated regattas, every wrong finish is raised" {
  set_time_limit(120s)
  conditions = each(
    Conditions { sloppiness: 2.5 },
    Conditions { laps: "5 line" },
    Conditions { has_club_numbers: true, fleets: 2, laps: "5 line" },
  )
  expect silent_mistakes(each(0..4), conditions) == []
}

test "in simulated recalls, no boat that sailed on is placed in the restart without a doubt" {
  set_time_limit(120s)
  conditions = Conditions { fleets: 1, recall_seconds: each(120, 720) }
  expect silent_mistakes(each(0..20), conditions) == []
}

// A capsize before she's first seen can use up her head start, and leave no sign of it in the log.
fn lost_her_head_start(simulated: simulator.Day, sail: Str) -> Bool {
  boat = regatta_file.parse(simulated.entries).boats_labeled(sail)[0]
  first = simulated.truths.first_where(truth => truth.boat == boat) else return false
  simulated.capsizes.any(capsize => capsize.boat == boat and capsize.stage <= first.stage)
}

test "in simulated recalls that most of the fleet misses, only a capsize hides a boat that did" {
  set_time_limit(120s)
  conditions = Conditions {
    fleets: 1,
    laps: each("3 top wing bottom", "1 top wing bottom", "5 line"),
    recall_seconds: each(240, 720),
    sailing_on: each(0.6, 1.0),
  }

  for seed in 0..10 {
    simulated = simulator.sail(seed, conditions)
    expect silent_mistakes(seed, conditions)
        .filter(sail => not lost_her_head_start(simulated, sail))
      == []
  }
}
