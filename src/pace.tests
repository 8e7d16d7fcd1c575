import ./regatta_file

// Each boat has a list of her times at the stages, where 0 means that she wasn't seen.
fn legs_of(course: Str, boats: [List<Time>], follows_neighbors: Bool) -> List<List<Int>> {
  regatta = regatta_file.parse("fleet A\nlaps {course}\nfinish line\nstart 00:00:00")
  var runs = List<Run>()
  for boat, times in boats {
    var run = Run { start: 0, boat }
    for stage, time in times {
      if time > 0 { run.steps.push(Step { stage, sighting: 0, time }) }
    }

    runs.push(run)
  }

  expected_legs(regatta, runs, follows_neighbors).map(legs => legs.map(rounded))
}

fn rounded(seconds: F64) -> Int {
  seconds.round().to_int() else panic("a leg's time is finite")
}

expect median([]) is none
expect median([9.0, 1.0, 2.0]) == 2.0 and median([4.0, 1.0]) == 2.5

test "a slow boat is expected to stay slow, and one that wasn't seen to keep up with the fleet" {
  usual: List<Time> = [400, 600, 1000, 1200]
  legs = legs_of("2 top line", [usual, usual, usual, [600, 900, 1500], []], false)
  expect legs[3] == [600, 300, 600, 300] and legs[4] == [400, 200, 400, 200]
}

test "a capsize changes nobody's pace" {
  usual: List<Time> = [400, 600, 1000, 1200]
  legs = legs_of("2 top line", [usual, usual, [400, 1500, 1900, 2100]], each(false, true))
  expect legs.all(boat => boat == [400, 200, 400, 200])
}

test "a mark that nobody watches gets a share of the time" {
  expect legs_of("1 top wing line", [[400, 0, 600]], false) == [[400, 100, 100]]
}

test "when the wind drops for the boats around her, it drops for her" {
  calm: List<Time> = [300, 600, 900, 1500]
  boats: List<List<Time>> = [calm, calm, calm, [300, 600, 900]]
  expect legs_of("4 line", boats, false)[3] == [300, 300, 300, 300]
  expect legs_of("4 line", boats, true)[3] == [300, 300, 300, 600]
}

test "the first leg is judged by the whole fleet, and not by whoever was entered first" {
  late: List<Time> = [600, 900, 1200]
  usual: List<Time> = [300, 600, 900]
  boats = List.filled(3, late) + List.filled(6, usual)
  expect legs_of("3 line", boats, true)[8] == [300, 300, 300]
}
