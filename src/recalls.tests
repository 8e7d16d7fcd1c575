import ./clock { Time }
import ./results
import ./samples { edited, steady_log }

const sails: List<Text> = ["1111", "2222", "3333", "4444", "5555", "6666", "7777", "8888"]

table Course  | laps: Str | watched: Str {
  two_laps    | "2 w l"   | "w l w l line"
  one_lap     | "1 w l"   | "w l line"
  one_mark    | "5 line"  | "line line line line line"
  no_windward | "2 w l"   | "- l - l line"
  finish_only | "2 w l"   | "- - - - line"
}

// A start at 10:00:00 is abandoned, and restarted `gap` seconds later. The boats that sail on are
// entered first. Each boat is 15 seconds behind the one before, and a leg takes five minutes.
data Recall {
  sailing_on: Size,
  restarting: Size,
  gap: Int = 240,
  course: Course = :two_laps,
  first_leg: Int = 300,
}

fn Recall.boats(self) -> List<Text> { sails[..@sailing_on + @restarting] }

fn Recall.entries(self) -> Text {
  boats = @boats().map(sail => "boat {sail}\n").join("")
  starts = "start 10:00:00 abandoned\nstart {clock.show(Time(36_000 + @gap))}\n"
  "fleet A\nlaps {@course.laps}\nfinish line\n{boats}{starts}"
}

fn Recall.log(self) -> Text {
  var log = ""
  for index, sail in @boats() {
    delay = if index < @sailing_on { 15 * index } else { @gap + 15 * (index - @sailing_on) }
    set_off = clock.show(Time(36_000 + delay + @first_leg - 300))
    log.add(steady_log(set_off, @course.watched, [(sail, 300)]))
  }

  log
}

// Returns the boats that are placed in the restart with no question of their having sailed on.
fn taken_as_restarted(entries: Str, log: Str) -> List<Text> {
  day = samples.reconstruct(entries, log)
  asked = samples.urgent_doubts_of(day)
    .filter(doubt => doubt.reasons.any(why => why is :may_have_sailed_on | :sailed_on))
    .flat_map(doubt => doubt.histories.map(index => day.histories[index].boat))
  results.finishers(day, day.regatta.starts.size - 1)
    .filter(finish => not asked.has(finish.boat))
    .map(finish => day.regatta.label(finish.boat))
}

fn doubted(entries: Str, log: Str) -> List<Text> {
  day = samples.reconstruct(entries, log)
  samples.doubts_of(day).map(doubt => day.book.sightings[doubt.sighting].typed)
}

test "two boats of three that sail on are asked about, until they're retired" {
  recall = Recall { sailing_on: 2, restarting: 1 }
  expect taken_as_restarted(recall.entries(), recall.log()) == ["3333"]
  expect doubted(recall.entries(), recall.log()) == ["1111", "2222"]
  expect doubted("{recall.entries()}retired 1111 2222", recall.log()) == []
}

test "however many boats sail on, none is placed in the restart without a doubt" {
  set_time_limit(120s)
  (sailing_on, restarting) = each((1, 1), (2, 1), (5, 1), (4, 4), (1, 6))
  recall = Recall {
    sailing_on,
    restarting,
    gap: each(20, 120, 240, 290, 300, 330, 600, 1400),
    course: each(Course.all),
    first_leg: each(150, 300, 540),
  }

  expect taken_as_restarted(recall.entries(), recall.log())
      .filter(sail => sails[..sailing_on].has(sail))
    == []
}

test "if the whole fleet sails on, all of it is asked about" {
  course = each(Course.all)
  recall = Recall { sailing_on: each(1, 3), restarting: 0, gap: each(60, 240, 300, 1400), course }
  expect taken_as_restarted(recall.entries(), recall.log()) == []
}

test "boats that sail on through two recalls are asked about" {
  recall = Recall { sailing_on: 2, restarting: 1 }
  entries = edited(recall.entries(), [("abandoned\n", "abandoned\nstart 10:02:00 abandoned\n")])
  expect not taken_as_restarted(entries, recall.log()).has(each("1111", "2222"))
}

test "a fleet that restarts together isn't asked about" {
  recall = Recall {
    sailing_on: 0,
    restarting: each(1, 5),
    gap: each(300, 600, 3600),
    course: each(Course.two_laps, :one_lap, :one_mark, :no_windward),
    first_leg: each(240, 300, 540),
  }

  expect taken_as_restarted(recall.entries(), recall.log()) == recall.boats()
}

test "if only the finish was watched, the fleet is asked about until the winner is ruled on" {
  recall = Recall {
    sailing_on: 0,
    restarting: each(1, 5),
    gap: each(300, 600, 3600),
    course: :finish_only,
    first_leg: each(240, 300, 540),
  }

  expect taken_as_restarted(recall.entries(), recall.log()) == []
  log = edited(recall.log(), [("line 1111", "line 1111=1111!")])
  expect taken_as_restarted(recall.entries(), log) == recall.boats()
}

test "one late boat in eight doesn't put the others in doubt" {
  recall = Recall { sailing_on: 0, restarting: 7 }
  late = steady_log("10:08:00", Course.two_laps.watched, [("8888", 300)])
  expect doubted("{recall.entries()}boat 8888", recall.log() + late) == []
}

test "if the first leg really was short, a ruling on the leader settles it for the fleet" {
  recall = Recall { sailing_on: 0, restarting: 3, first_leg: 60 }
  expect taken_as_restarted(recall.entries(), recall.log()) == []
  named = edited(recall.log(), [("10:05:00 w 1111", "10:05:00 w 1111=1111")])
  expect taken_as_restarted(recall.entries(), named) == []
  log = edited(recall.log(), [("10:05:00 w 1111", "10:05:00 w 1111=1111!")])
  expect taken_as_restarted(recall.entries(), log) == recall.boats()
}

test "a ruling on a boat that's far behind, or retired, clears nobody else" {
  recall = Recall { sailing_on: 2, restarting: 1 }
  behind = edited(recall.log(), [("10:09:00 w 3333", "10:09:00 w 3333=3333!")])
  expect taken_as_restarted(recall.entries(), behind) == ["3333"]
  ahead = edited(recall.log(), [("10:05:00 w 1111", "10:05:00 w 1111=1111!")])
  expect taken_as_restarted("{recall.entries()}retired 1111", ahead) == ["3333"]
}

test "a boat that sails the whole course isn't placed unasked in a shortened restart" {
  entries = edited(Recall { sailing_on: 2, restarting: 1 }.entries(), [
    ("10:04:00", "10:04:00 shortened 1"),
  ])
  log = Recall { sailing_on: 2, restarting: 0 }.log()
    + steady_log("10:04:00", "w l line", [("3333", 300)])
  expect not taken_as_restarted(entries, log).has(each("1111", "2222"))

  // Their long last leg makes her finish look too soon, until they're retired.
  expect taken_as_restarted("{entries}retired 1111 2222", log) == ["3333"]
}

test "another fleet's start is no restart" {
  entries =
    "fleet B\nlaps 1 top\nfinish line\nboat 99\nstart 09:59:50 abandoned\n{samples.one_race}"
  expect doubted(entries, "{samples.firefly_log()}10:04:00 top 99") == []
}

// 1111 sails on, taking `seconds` over each leg, and is missed at her first few marks.
fn log_with_straggler(recall: Recall, seconds: Int, missed: Size) -> Text {
  others = recall.log().lines().filter(line => not line.ends_with("1111"))
  hers = steady_log("10:00:00", recall.course.watched, [("1111", seconds)])
  (others + hers.lines()[missed..]).join("\n")
}

test "a bare ? at the first buoy doesn't show that a boat restarted" {
  recall = Recall { sailing_on: 1, restarting: 6 }
  log = "{log_with_straggler(recall, 320, 2)}\n10:09:00 w ?"
  expect not taken_as_restarted(recall.entries(), log).has("1111")
}

type Gap = Int where 60 <= it <= 600
type LegSeconds = Int where 280 <= it <= 360

// The guesses are just where she'd be at the marks where she was missed, had she restarted.
test "no guesses make a boat that sailed on seem to have restarted" (
  gap: Gap,
  seconds: LegSeconds,
) {
  set_time_limit(120s)
  course = each(Course.two_laps, :one_lap, :one_mark)
  recall = Recall { sailing_on: 1, restarting: 6, gap, course }
  missed = each(1, 2)
  marks = course.watched.words().list()[..each(1, missed)].join(" ")
  guesses = steady_log(clock.show(Time(36_000 + gap)), marks, [(each("?", "1112"), 300)])
  log = "{log_with_straggler(recall, seconds, missed)}\n{guesses}"
  expect not taken_as_restarted(recall.entries(), log).has("1111")
}

fn placed(entries: Str, log: Str) -> List<Text> {
  day = samples.reconstruct(entries, log)
  results.finishers(day, day.regatta.starts.size - 1).map(finish => day.regatta.label(finish.boat))
}

test "to say who it was at the finish isn't to say that she restarted" {
  recall = Recall { sailing_on: 1, restarting: 6 }
  log = edited(recall.log(), [("10:25:00 line 1111", "10:25:00 line 11=1111{each("", "!")}")])
  expect placed(recall.entries(), log) == sails[1..7]
}

test "of the ! rulings on a boat that sailed on, only one on her first sighting says she restarted" (
  is_ruled: [Bool; 5],
) {
  set_time_limit(120s)
  gap = each(180, 240, 420, 700)
  recall = Recall { sailing_on: 1, restarting: 6, gap, course: each(Course.two_laps, :one_lap) }

  // She's the first in the log, and her roundings are five minutes apart.
  var lines: List<Text> = recall.log().lines().map(line => copy line)
  for stage in 0..recall.course.watched.words().count() {
    if is_ruled[stage] { lines[stage].add("=1111!") }
  }

  day = samples.reconstruct(recall.entries(), lines.join("\n"))
  is_in_restart =
    day.histories.any(one => one.start == 1 and one.boat == 0 and not one.roundings.is_empty())
  expect is_in_restart == is_ruled[gap / 300]
}

test "to retire from the abandoned start doesn't settle what she did in the restart" {
  recall = Recall { sailing_on: 1, restarting: 6 }
  entries = edited(recall.entries(), [("abandoned\n", "abandoned\nretired 1111\n")])
  expect doubted(entries, recall.log()) == ["1111"]
}

// One of her starts was abandoned before the one that she sails on from, and another after it.
test "a boat that's left out of the restart is asked about unless she retired from it" (
  has_retired: [Bool; 5],
) {
  recall = Recall { sailing_on: 1, restarting: 6 }
  starts = [
    "09:50:00 abandoned", "10:00:00 abandoned", "10:01:00 abandoned", "10:04:00", "11:00:00",
  ]
  var entries: Text = recall.entries().cut_text("start").0
  for at, start in starts {
    entries.add("start {start}\n")
    if has_retired[at] { entries.add("retired 1111\n") }
  }

  expect doubted(entries, recall.log()).has("1111") == not has_retired[3]
}

test "a boat that rounds a buoy after the restart, and then comes back to start, can be settled" {
  recall = Recall { sailing_on: 0, restarting: 7 }
  entries = "{recall.entries()}boat 8888"
  log = recall.log() + steady_log("10:08:00", Course.two_laps.watched, [("8888", 300)])
  expect doubted(entries, "{log}10:04:20 w 8888").has("8888")
  expect doubted(entries, "{log}10:04:20 w 8888=nobody") == []
  expect placed(entries, "{log}10:04:20 w 8888=nobody") == sails
}
