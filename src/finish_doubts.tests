import random
import ./clock { Time }
import ./logs { Log }
import ./regatta_file
import ./samples { one_race, steady_log }

// Returns the boats that are placed in the last start with no doubt beside their names.
fn placed_unasked(day: Reconstruction) -> List<Text> {
  asked = samples.urgent_doubts_of(day)
    .flat_map(doubt => doubt.histories)
    .filter(index => day.histories[index].start == day.regatta.starts.size - 1)
    .map(index => day.histories[index].boat)
  results.finishers(day, day.regatta.starts.size - 1)
    .filter(finish => not asked.has(finish.boat))
    .map(finish => day.regatta.label(finish.boat))
}

table Lap  | marks: Str {
  triangle | "top wing bottom"
  sausage  | "top bottom"
  outer    | "wing far"
  one_buoy | "far"
}

fn route(laps: [Lap]) -> Text { "{laps.map(lap => lap.marks).join(" ")} line" }

// Three boats sail the whole course, and `her_log` has whatever is logged of 1234.
fn race_with(laps: [Lap], her_log: Str) -> Reconstruction {
  course = laps.map(lap => "laps 1 {lap.marks}\n").join("")
  boats = "boat 1234\nboat 5634\nboat 7001\nboat 8002\n"
  others = steady_log("10:00:00", route(laps), [("5634", 240), ("7001", 252), ("8002", 264)])
  samples.reconstruct("fleet A\n{course}finish line\n{boats}start 10:00:00", others + her_log)
}

test "a boat that sails the triangle and leaves out the sausage is asked about" {
  her_log = "{steady_log("10:00:00", "top wing bottom", [("1234", 240)])}10:21:00 line 1234"
  expect placed_unasked(race_with([:triangle, :sausage], her_log)) == ["5634", "7001", "8002"]
}

type Laps = List<Lap> where 2 <= it.size <= 4

// From a boat that keeps up with the leader to one so slow that she comes in with the fleet.
type LegSeconds = Int where 240 <= it <= 600

test "a boat that leaves out any lap of any course is never placed unasked" (
  laps: Laps,
  left_out: u8,
  seconds: LegSeconds,
) {
  var sailed: List<Lap> = laps
  sailed.remove(left_out % laps.size)
  her_log = steady_log("10:00:00", route(sailed), [("1234", seconds)])
  expect not placed_unasked(race_with(laps, her_log)).has("1234")
}

test "a boat that sails every lap of any course is placed unasked" (laps: Laps) {
  her_log = steady_log("10:00:00", route(laps), [("1234", 230)])
  expect placed_unasked(race_with(laps, her_log)) == ["1234", "5634", "7001", "8002"]
}

test "a bare ? doesn't show that a boat sailed her last lap" {
  her_log = "10:04:00 top 1234\n10:08:00 bottom 1234\n10:11:30 top ?\n10:18:30 line 1234"
  expect placed_unasked(race_with([:sausage, :sausage], her_log)) == ["5634", "7001", "8002"]
}

table Guess | text: Str {
  unread    | "?"
  slip      | "1243"
}

// The guesses are just where she'd be, had she sailed the whole course in the same time.
test "no guesses make up for a lap that she left out" (
  laps: Laps,
  left_out: u8,
  seconds: LegSeconds,
  guess: Guess,
) {
  var sailed: List<Lap> = laps
  sailed.remove(left_out % laps.size)
  hurried = seconds * route(sailed).words().count() / route(laps).words().count()
  guesses = steady_log("10:00:00", route(laps).trim_suffix(" line"), [(guess.text, hurried)])
  her_log = steady_log("10:00:00", route(sailed), [("1234", seconds)])
  expect not placed_unasked(race_with(laps, her_log + guesses)).has("1234")
}

// The Fireflies sail close together, and each of `finishes` is one volunteer's log of the finish.
fn finish_logged_by(finishes: [Str]) -> Reconstruction {
  regatta = regatta_file.parse(one_race)
  boats = regatta.boats.map(boat => (boat.sail[..], 240))
  var files: List<Log> = [
    Log { name: "buoys", text: steady_log("10:00:00", "top bottom top bottom", boats) },
  ]
  for index, text in finishes { files.push(Log { name: "finish{index}", text }) }
  Reconstruction(regatta, logs.read(regatta, files))
}

test "a boat isn't put ahead unasked because only one of two volunteers saw her rival finish" {
  both = "10:20:03 line 1234\n10:20:04 line 5634\n10:20:40 line 7001"
  slow_clock = "10:20:01 line 5634\n10:20:37 line 7001"
  expect placed_unasked(finish_logged_by([both, slow_clock])) == ["7001"]
}

// A clock runs this many seconds fast, and its owner logs this share of the finishers.
data Volunteer { fast_by: Int, share_seen: F64 }

// The boats finish in a drawn order, some of them in the same second. Returns that order, and the
// day as these volunteers log it.
fn close_finish(edit rng: random.Rng, volunteers: [Volunteer]) -> (List<Text>, Reconstruction) {
  var order: List<Text> = ["1234", "5634", "7001", "8002"], now = 37_200
  rng.shuffle(edit order)
  var finishes = List.filled(volunteers.size, Text(""))
  for sail in order {
    now += rng.below(7)
    for index, volunteer in volunteers {
      if not rng.chance(volunteer.share_seen) { continue }
      finishes[index].add("{clock.show(Time(now + volunteer.fast_by))} line {sail}\n")
    }
  }

  (order, finish_logged_by(finishes.map(text => text[..])))
}

fn expect_wrong_places_are_raised(order: [Text], day: Reconstruction) {
  placed = results.finishers(day, 0).map(finish => day.regatta.label(finish.boat))
  expected = order.filter(sail => placed.has(sail))
  for sail in placed_unasked(day) { expect placed.find(sail) == expected.find(sail) }
}

test "if the clocks are within five seconds, no wrong place goes unasked" (seed: Int) {
  var rng = random.new(seed), volunteers = List<Volunteer>()
  for _ in 0..each(2, 3) {
    volunteers.push(Volunteer { fast_by: rng.below(6), share_seen: 0.6 })
  }

  (order, day) = close_finish(edit rng, volunteers)
  expect_wrong_places_are_raised(order, day)
}

test "if one volunteer saw every finish, no wrong place goes unasked, though another's clock is out" (
  seed: Int,
) {
  var rng = random.new(seed)
  other = Volunteer { fast_by: rng.below(61) - 30, share_seen: 0.5 }
  (order, day) = close_finish(edit rng, [Volunteer { fast_by: 0, share_seen: 1.0 }, other])
  expect_wrong_places_are_raised(order, day)
}

test "two volunteers who both saw every finish raise no doubts" (seed: Int) {
  var rng = random.new(seed)
  other = Volunteer { fast_by: rng.below(61) - 30, share_seen: 1.0 }
  (order, day) = close_finish(edit rng, [Volunteer { fast_by: 0, share_seen: 1.0 }, other])
  expect placed_unasked(day) == order
}

type LastSeenBefore = Int where 0 <= it <= 1200
type StagesSailed = Int where 1 <= it <= 5

// 1234 and 5634 both sail the first `stages` of race 1, and are last seen in it `before` seconds
// ahead of the gun of race 2. There they look like any other boats. A recall may come between.
data TailEnders { before: LastSeenBefore, stages: StagesSailed, is_recalled: Bool, retire: Bool }

const second_gun = 39_600  // 11:00:00

fn TailEnders.entries(self) -> Text {
  first_gun = clock.show(Time(second_gun - @before - 240 * @stages))
  retired = if @retire { "retired 1234 5634\n" } else { "" }
  recall = if @is_recalled and @before > 1 {
    "start {clock.show(Time(second_gun - @before / 2))} abandoned\n"
  } else {
    ""
  }

  "{samples.fireflies}\nstart {first_gun}\n{retired}{recall}start 11:00:00 shortened 1"
}

fn TailEnders.log(self) -> Text {
  first_gun = clock.show(Time(second_gun - @before - 240 * @stages))
  marks = "top bottom top bottom line".words().list()[..@stages].join(" ")
  steady_log(first_gun, marks, [("1234", 240), ("5634", 240)])
    + steady_log("11:00:00", "top bottom line", [("1234", 240), ("5634", 242), ("7001", 244)])
}

test "a finisher is asked about just if she was still sailing the race before, 15 minutes earlier" (
  tail_enders: TailEnders,
) {
  day = samples.reconstruct(tail_enders.entries(), tail_enders.log())
  was_racing = tail_enders.stages < 5 and tail_enders.before <= 15 * 60
  expect results.finishers(day, day.regatta.starts.size - 1).size == 3
  asked = samples.urgent_doubts_of(day)
    .filter(doubt => doubt.reasons.any(why => why is :tail_ender(_, _)))
    .map(doubt => day.book.sightings[doubt.sighting].typed)
  expect asked == if was_racing { ["1234", "5634"] } else { [] }

  // A recall just before the gun puts the whole fleet in doubt, by a rule of its own.
  if not tail_enders.is_recalled {
    expect placed_unasked(day) == if was_racing { ["7001"] } else { ["1234", "5634", "7001"] }
  }
}

const just_seen = TailEnders { before: 900, stages: 4, is_recalled: false, retire: true }

test "a tail-ender is asked about if she was seen 15 minutes before the gun, and no earlier" {
  before = each(900, 901)
  tail_enders = TailEnders { ..just_seen, before, is_recalled: each(false, true) }
  day = samples.reconstruct(tail_enders.entries(), tail_enders.log())
  expect placed_unasked(day).has("1234") == (before == 901)
}

test "only a ! on her first sighting in the new race clears a tail-ender, and it clears no other" {
  at = each("11:04:00 top 1234", "11:08:00 bottom 1234", "11:12:00 line 1234")
  ruling = each("=1234", "=1234!")
  log = samples.edited(just_seen.log(), [(at, "{at}{ruling}")])
  is_cleared = at.contains("top") and ruling.ends_with("!")
  expect placed_unasked(samples.reconstruct(just_seen.entries(), log))
    == if is_cleared { ["1234", "7001"] } else { ["7001"] }
}

test "to retire a tail-ender from the new race settles it" {
  day = samples.reconstruct("{just_seen.entries()}\nretired 1234 5634", just_seen.log())
  expect samples.doubts_of(day) == []
}

test "only her own fleet's previous race makes a boat a tail-ender" {
  other_fleet = "fleet B\nlaps 1 top\nfinish line\nboat 99\nstart 10:00:00"
  entries =
    samples.edited(just_seen.entries(), [("start 11:00:00", "start 10:50:00\nstart 11:00:00")])
  day = samples.reconstruct("{other_fleet}\n{entries}", just_seen.log())
  expect placed_unasked(day) == ["1234", "5634", "7001"]
  expect day.regatta.previous_race(1) is none
}

table Finisher | sail: Str {
  bath         | "1234"
  leeds        | "5634"
  york         | "7001"
  hull         | "8002"
}

type Pause = Int where 0 <= it <= 3
type Crossings = List<(Pause, Finisher)> where it.size <= 10

// Boats cross the line any number of times within 30 seconds, and any crossing may be the real one.
test "a finisher is asked about just if another boat finished between two of her crossings" (
  crossings: Crossings,
) {
  var log = "", now = 37_200, in_order = List<Text>()
  for (pause, boat) in crossings {
    now += pause
    log.add("{clock.show(Time(now))} line {boat.sail}\n")
    in_order.push_unique(boat.sail)
  }

  sails = crossings.map(((_, boat)) => boat.sail)
  safe = in_order.filter(sail => {
    last = sails.find_last_where(other => other == sail) else panic("she crossed")
    Set.of(sails[..last + 1]).size == (in_order.find(sail) else panic("she crossed")) + 1
  })

  // Another volunteer, whose log is read first, may have logged it all too, or just the winner.
  logs: List<Str> = each([log[..]], [log[..], log[..]], [log.cut('\n').0, log[..]])
  day = finish_logged_by(logs)
  expect results.finishers(day, 0).map(finish => day.regatta.label(finish.boat)) == in_order
  expect placed_unasked(day) == safe
}

// Returns the winner, and whether there's any doubt, if 1234 crosses either side of 5634.
fn after_crossing_twice(first: Str, second: Str) -> (Text, Bool) {
  day = finish_logged_by([
    "10:20:00 line {first}\n10:20:10 line 5634\n10:20:25 line {second}\n10:20:40 line 7001 8002",
  ])
  winner = results.finishers(day, 0)[0].boat
  (day.regatta.label(winner), not samples.doubts_of(day).is_empty())
}

test "any ruling on either of two crossings settles which is her finish" {
  ruled = each("1234=1234", "1234=1234!")
  expect after_crossing_twice("1234", each("1234", "234", "1243")) == ("1234", true)
  expect after_crossing_twice(ruled, "1234") == ("1234", false)
  expect after_crossing_twice("1234", ruled) == ("5634", false)
  expect after_crossing_twice("1234", "1234=nobody") == ("1234", false)
  expect after_crossing_twice("1234=nobody", "1234") == ("5634", false)
}

test "a later double isn't a second crossing if it's all that another log has of her" {
  day = finish_logged_by(["10:20:00 line 1234\n10:20:10 line 5634", "10:20:25 line 1234"])
  expect placed_unasked(day) == ["1234", "5634"]
}

test "the boat that finishes between two crossings may be in another log" {
  day = finish_logged_by(["10:20:00 line 1234\n10:20:25 line 1234", "10:20:10 line 5634"])
  expect placed_unasked(day) == ["5634"]
}

test "a boat that has no place in her race can't come between two crossings" {
  entries = each(
    "{one_race}\nretired 5634",
    "{samples.edited(one_race, [("boat 5634 Leeds", "")])}\nfleet B\nlaps 2 top bottom\nfinish line\nboat 5634\nstart 10:00:00",
  )
  log = samples.edited(samples.firefly_log(), [
    ("10:21:00 line 5634", "10:20:10 line 5634\n10:20:25 line 1234"),
  ])
  day = samples.reconstruct(entries, log)
  expect samples.doubts_of(day) == []
}
