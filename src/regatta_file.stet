// Reads the race officer's file. README.md describes its lines.
import ./clock { Time }
import ./lines { Line }
import ./regatta {
  Boat, BoatId, FinishedLine, Fleet, FleetId, MarkId, Penalty, Regatta, Stage, Start, StartId,
}
import ./sails

pub data Mistake { line: Int, message: Text }

// A leg takes at least a second, so no longer course can be sailed in the day that a file covers.
const max_stages = clock.seconds_per_day

const keywords =
  "fleet, laps, finish, boat, discards, start, finished, retired, ocs, bfd, dsq, dne or redress"

// What a fleet's lines say about its course.
data Course { laps: List<List<MarkId>>, finish: MarkId }

pub fn parse(text: Str) -> Regatta {
  all_lines = lines.split(text)
  first = all_lines.first() else fail Mistake { line: 1, message: "there are no fleets" }
  if keyword(first) != "fleet" { fail mistake(first, "expected `fleet NAME` first") }

  var regatta = Regatta {}, from = 0
  for to in 1..=all_lines.size {
    if to == all_lines.size or keyword(all_lines[to]) == "fleet" {
      add_fleet(edit regatta, all_lines[from], all_lines[from + 1..to])
      from = to
    }
  }

  regatta
}

fn keyword(line: Line) -> Text { line.words[0].lower_ascii() }

fn is_listing(line: Line) -> Bool {
  keyword(line) is "retired" | "redress" or Penalty.from_name(keyword(line)) is not none
}

fn mistake(line: Line, message: Str) -> Mistake { Mistake { line: line.number, message } }

// The course and the boats are read before the starts, so that they can be written in any order.
fn add_fleet(edit regatta: Regatta, heading: Line, body: [Line]) {
  [_, name] =
    heading.words else fail mistake(heading, "expected `fleet NAME`, with a one-word name")
  if regatta.fleets.any(other => other.name.equals_no_case_ascii(name)) {
    fail mistake(heading, "there's already a fleet called {name}")
  }

  fleet = regatta.fleets.size
  regatta.fleets.push(Fleet { name, discards: read_discards(body) })
  for line in body {
    match keyword(line) {
      "boat" => add_boat(edit regatta, fleet, line)
      "laps" | "finish" | "discards" | "start" | "finished" => {}
      else => if not is_listing(line) { fail mistake(line, "expected {keywords}") }
    }
  }

  course = read_course(edit regatta, heading, body)
  for line in body {
    if keyword(line) == "start" { add_start(edit regatta, fleet, course, line) }
    if keyword(line) == "finished" { add_finished(edit regatta, fleet, line) }
    if is_listing(line) { add_listing(edit regatta, fleet, line) }
  }
}

fn read_discards(body: [Line]) -> List<Int> {
  usage = "expected `discards RACES...`, with rising whole numbers that are each at least 2"
  var discards = List<Int>()
  for line in body {
    if keyword(line) != "discards" { continue }
    if not discards.is_empty() { fail mistake(line, "this fleet already has its discards") }
    if line.words.size < 2 { fail mistake(line, usage) }
    for digits in line.words[1..] {
      races = digits.parse_digits(10) else fail mistake(line, usage)
      if races <= (discards.last() else 1) { fail mistake(line, usage) }
      discards.push(races)
    }
  }

  discards
}

fn find_boat(regatta: Regatta, fleet: FleetId, sail: Str) -> BoatId? {
  regatta.boats.find_where(boat => boat.fleet == fleet and boat.sail.equals_no_case_ascii(sail))
}

fn add_boat(edit regatta: Regatta, fleet: FleetId, line: Line) {
  [_, sail, ..] = line.words else fail mistake(line, "expected `boat SAIL`, and then any name")
  if not sails.is_sail_number(sail) { fail mistake(line, "a sail has only digits and letters") }
  if find_boat(regatta, fleet, sail) is not none {
    fail mistake(line, "{sail} is already entered in this fleet")
  }

  regatta.boats.push(Boat { fleet, sail: sail.upper_ascii(), name: line.words[2..].join(" ") })
}

fn add_mark(edit regatta: Regatta, name: Str) -> MarkId {
  if regatta.find_mark(name) is some(known) { return known }
  regatta.marks.push(name)
  regatta.marks.size - 1
}

fn read_course(edit regatta: Regatta, heading: Line, body: [Line]) -> Course {
  var laps = List<List<MarkId>>(), finish: MarkId? = none, stages = 0
  for line in body {
    if keyword(line) == "laps" {
      [_, digits, _, ..] = line.words else fail mistake(line, "expected `laps COUNT MARK...`")
      count = lap_count(line, digits)
      var lap = List<MarkId>()
      for name in line.words[2..] { lap.push(add_mark(edit regatta, name)) }
      if count > (max_stages - stages) / lap.size {
        fail mistake(line, "that's too long a course to sail in a day")
      }

      stages += count * lap.size
      laps.grow_by(count, lap)
    } else if keyword(line) == "finish" {
      [_, name] = line.words else fail mistake(line, "expected `finish MARK`")
      if finish is not none { fail mistake(line, "this fleet already has a finish") }
      finish = add_mark(edit regatta, name)
    }
  }

  if laps.is_empty() {
    fail mistake(heading, "this fleet needs a line `laps COUNT MARK...`")
  }

  Course {
    laps,
    finish: finish else fail mistake(heading, "this fleet needs a line `finish MARK`"),
  }
}

fn lap_count(line: Line, digits: Str) -> Size {
  if digits.to_int() is some(number) and Size.of(number) is some(count) and count > 0 {
    return count
  }

  fail mistake(line, "{digits} isn't a number of laps")
}

// If the last lap ends at the finishing mark, that rounding is the finish.
fn Course.stages(self, lap_count: Size) -> List<Stage> {
  var stages = List<Stage>()
  for index, lap in @laps[..lap_count] {
    for mark in lap { stages.push(Stage { mark, lap: index + 1 }) }
  }

  if stages.last()?.mark != @finish { stages.push(Stage { mark: @finish, lap: lap_count }) }
  stages
}

fn add_start(edit regatta: Regatta, fleet: FleetId, course: Course, line: Line) {
  usage = "expected `start HH:MM:SS`, and then nothing, `abandoned` or `shortened LAPS`"
  [_, time_text, ..] = line.words else fail mistake(line, usage)
  time = clock.parse(time_text) else fail mistake(line, usage)
  var is_abandoned = false, laps = course.laps.size
  match line.words[2..].map(word => word.lower_ascii()) {
    [] => {}
    ["abandoned"] => is_abandoned = true
    ["shortened", digits] => laps = lap_count(line, digits)
    else => fail mistake(line, usage)
  }

  if laps > course.laps.size { fail mistake(line, "that's more laps than the course has") }
  race = next_race(regatta, fleet, time)
    else fail mistake(line, "a start has to be later than the fleet's previous one")
  var start = Start { fleet, race, time, is_abandoned, course: course.stages(laps) }

  // Black flags carry to a restart.
  if regatta.starts.last() is some(before) and before.fleet == fleet and before.is_abandoned {
    start.penalties = before.penalties
  }

  regatta.starts.push(start)
}

// Returns the number of the race that starts at this time, or none if it's out of order.
fn next_race(regatta: Regatta, fleet: FleetId, time: Time) -> Int? {
  previous = regatta.starts.last_where(start => start.fleet == fleet) else return 1
  if time <= previous.time { return none }
  if previous.is_abandoned { previous.race } else { previous.race + 1 }
}

fn start_above(regatta: Regatta, fleet: FleetId, line: Line) -> StartId {
  word = keyword(line)
  race = if word == "retired" { "the race that she retired from" } else { "the race that it's for" }
  regatta.starts.find_last_where(start => start.fleet == fleet)
    else fail mistake(line, "`{word}` goes below the start of {race}")
}

fn entered_boat(regatta: Regatta, fleet: FleetId, line: Line, sail: Str) -> BoatId {
  find_boat(regatta, fleet, sail) else fail mistake(line, "{sail} isn't in this fleet")
}

fn add_finished(edit regatta: Regatta, fleet: FleetId, line: Line) {
  after: BoatId? = match line.words.map(word => word.lower_ascii()) {
    [_, _, "first"] => none
    [_, _, "after", _] => entered_boat(regatta, fleet, line, line.words[3])
    else => fail mistake(line, "expected `finished SAIL after SAIL` or `finished SAIL first`")
  }

  sail = line.words[1]
  boat = entered_boat(regatta, fleet, line, sail)
  if after == boat { fail mistake(line, "{sail} can't finish after herself") }
  id = start_above(regatta, fleet, line)
  if regatta.starts[id].finished.any(other => other.boat == boat) {
    fail mistake(line, "{sail} already has a `finished` line below this start")
  }

  regatta.starts[id].finished.push(FinishedLine { boat, after })
}

// Reads a line that lists sails below a start.
fn add_listing(edit regatta: Regatta, fleet: FleetId, line: Line) {
  word = keyword(line)
  if line.words.size < 2 { fail mistake(line, "expected `{word} SAIL...`") }
  id = start_above(regatta, fleet, line)
  for sail in line.words[1..] {
    boat = entered_boat(regatta, fleet, line, sail)
    edit start = regatta.starts[id]
    if Penalty.from_name(word) is some(penalty) {
      start.penalize(boat, penalty)
    } else if word == "redress" {
      start.redressed.push_unique(boat)
    } else {
      start.retired.push_unique(boat)
    }
  }
}
