const two_fleets = """
  fleet Firefly
    start 10:00:00 abandoned
    start 10:10:00
    retired gbr7
    start 11:00:00 shortened 1
    laps 1 windward wing leeward  # a triangle
    laps 2 windward leeward
    finish line
    boat 12 Cambridge Blue
    boat gbr7

  Fleet Laser
    laps 2 Windward line
    finish line
    boat 12
    start 10:05:00
  """

fn route(regatta: Regatta, start: Size) -> Text {
  regatta.starts[start].course.map(stage => "{regatta.marks[stage.mark]}{stage.lap}").join(" ")
}

test "a race's attempts are its own fleet's starts, up to the one that stood" {
  regatta = parse(two_fleets)
  expect List.filled_by(4, id => regatta.attempts(id)) == [[0, 1], [0, 1], [2], [3]]
}

test "a course is its laps and then its finish" {
  regatta = parse(two_fleets)
  expect route(regatta, 1) == "windward1 wing1 leeward1 windward2 leeward2 windward3 leeward3 line3"
  expect route(regatta, 2) == "windward1 wing1 leeward1 line1"
  expect route(regatta, 3) == "windward1 line1 windward2 line2"
}

test "a restart keeps its race's number" {
  regatta = parse(two_fleets)
  expect regatta.starts.map(start => start.race) == [1, 1, 2, 1]
  expect regatta.starts.map(start => start.retired.size) == [0, 1, 0, 0]
  expect regatta.restart_of(0) == 1 and regatta.restart_of(each(1..4)) is none
}

test "a time belongs to the fleet's latest start before it" {
  regatta = parse(two_fleets)
  expect regatta.current_start(0, 36_000) is none
  expect regatta.current_start(0, each(36_001, 36_600)) == 0
  expect regatta.current_start(0, 36_601) == 1
  expect regatta.current_start(1, 86_399) == 3
}

test "a sail that two fleets share is labeled with its fleet" {
  regatta = parse(two_fleets)
  expect regatta.boats[0] == Boat { fleet: 0, sail: "12", name: "Cambridge Blue" }
  expect regatta.label(1) == "GBR7" and regatta.label(2) == "Laser/12"
  expect regatta.boats_labeled("12") == [0, 2] and regatta.boats_labeled("laser/12") == [2]
}

table BadLine  | text: Str                    | says: Str {
  unknown_word | "bota 2"                     | "expected fleet, laps"
  same_fleet   | "fleet a"                    | "already a fleet"
  long_name    | "fleet B C"                  | "one-word name"
  no_course    | "fleet B"                    | "needs a line `laps"
  same_sail    | "boat 1"                     | "already entered"
  bad_sail     | "boat 1?"                    | "only digits and letters"
  no_marks     | "laps 2"                     | "expected `laps"
  no_laps      | "laps 0 w"                   | "isn't a number of laps"
  endless      | "laps 99999999999 w"         | "too long a course"
  two_finishes | "finish w"                   | "already has a finish"
  no_seconds   | "start 11:00"                | "expected `start"
  misspelled   | "start 11:00:00 abandonned"  | "expected `start"
  out_of_order | "start 10:00:00"             | "has to be later"
  lengthened   | "start 11:00:00 shortened 3" | "more laps"
  stranger     | "retired 2"                  | "isn't in this fleet"
  dsq_stranger | "dsq 1 2"                    | "isn't in this fleet"
  no_discards  | "discards"                   | "expected `discards"
  too_soon     | "discards 1 4"               | "expected `discards"
  falling      | "discards 4 8 6"             | "expected `discards"
  fraction     | "discards 4.5"               | "expected `discards"
  signed       | "discards +4"                | "expected `discards"
  rdg_stranger | "redress 2"                  | "isn't in this fleet"
  no_sails     | "OCS"                        | "expected `ocs SAIL...`"
  bare         | "finished"                   | "expected `finished"
  no_position  | "finished 1"                 | "expected `finished"
  no_leader    | "finished 1 after"           | "expected `finished"
  before       | "finished 1 before 2"        | "expected `finished"
  first_of     | "finished 1 first 2"         | "expected `finished"
  two_leaders  | "finished 1 after 2 3"       | "expected `finished"
  not_entered  | "finished 2 first"           | "2 isn't in this fleet"
  odd_leader   | "finished 1 after 2"         | "2 isn't in this fleet"
  herself      | "finished 1 after 1"         | "after herself"
}

test "a mistake is reported with its line" {
  bad = each(BadLine.all)
  _ = parse("fleet A\nlaps 2 w\nfinish f\nboat 1\nstart 10:00:00\n{bad.text}") catch e {
    expect e.line == 6 and e.message.contains(bad.says)
    return
  }

  panic("{bad.text} was accepted")
}

expect parse(each("", "boat 1", "fleet A\nlaps 1 w")) fails Mistake { line: 1, .. }

const one_boat = "fleet A\nlaps 1 w\nfinish w\nboat 1"

expect parse(
  "{one_boat}\n{each("retired", "ocs", "bfd", "dsq", "dne", "redress")} 1"
) fails Mistake { line: 5, .. }

expect parse("{one_boat}\nstart 10:00:00 abandoned\nocs 2") fails Mistake { line: 6, .. }

test "each fleet can have one line of discards, anywhere" {
  text = two_fleets.replace("retired gbr7", "DISCARDS 2, 10\nretired gbr7")
  expect parse(text).fleets.map(fleet => fleet.discards) == [[2, 10], []]
  expect parse("{text}\ndiscards 3").fleets.map(fleet => fleet.discards) == [[2, 10], [3]]
  expect parse("{one_boat}\ndiscards 2\ndiscards 3") fails Mistake { line: 6, .. }
}

test "of several penalties, the first of DNE, BFD, OCS and DSQ applies" {
  order: List<Text> = ["dne", "bfd", "ocs", "dsq"]
  (one, other) = (each(0..4), each(0..4))
  regatta = parse("{one_boat}\nstart 10:00:00\n{order[one]} 1\n{order[other]} 1")
  expect regatta.starts[0].penalties.get(0)?.name == order[min(one, other)]
}

test "only a black flag outlasts an abandoned start, and only within its own race" {
  penalty = each(Penalty.all)
  regatta = parse("""
    {one_boat}
    start 10:00:00 abandoned
    {penalty.name} 1
    start 10:05:00 abandoned
    start 10:10:00
    start 11:00:00
    start 12:00:00 abandoned
    {penalty.name} 1
    fleet B
    laps 1 w
    finish w
    start 10:00:00
    """)
  expect regatta.starts[2].is_out(0) == (penalty == :bfd)
  expect regatta.starts[each(3, 5)].penalties.is_empty()
}

test "`finished` lines belong to the start above, in order, and don't carry to a restart" {
  regatta = parse(
    two_fleets
      .replace("abandoned", "abandoned\nfinished 12 first")
      .replace("shortened 1", "shortened 1\nFinished GBR7 AFTER 12\nfinished 12 First")
  )
  first = FinishedLine { boat: 0, after: none }
  expect regatta.starts.map(start => start.finished)
    == [[first], [], [FinishedLine { boat: 1, after: 0 }, first], []]
}

test "a `finished` line needs a start and boats of its own fleet" {
  bad = each(
    "finished 2 first",
    "start 11:00:00\nfinished 1 first",
    "start 11:00:00\nfinished 2 after 1",
  )
  text = "{one_boat}\nstart 10:00:00\nfleet B\nlaps 1 w\nfinish w\nboat 2\n{bad}"
  _ = parse(text) catch e {
    expect e.line == text.lines().size
    return
  }

  panic("{bad} was accepted")
}

test "a boat can't follow herself or have two `finished` lines, even below an abandoned start" {
  above = "{one_boat}\nboat a2\nstart 10:00:00 {each("", "abandoned")}"
  expect parse("{above}\nfinished a2 after A2") fails Mistake { line: 7, .. }
  expect parse("{above}\nfinished a2 first\nfinished A2 {each("first", "after 1")}") fails Mistake {
    line: 8,
    ..,
  }
}

test "a damaged file is read or refused, and never panics" (position: u16, byte: u8) {
  var bytes = copy two_fleets.bytes
  bytes[position % bytes.size] = byte
  _ = parse(bytes.utf8_lossy()) catch _ { return }
}
