import ./samples { edited, fireflies, firefly_log, one_race, steady_log }

fn timed(entries: Str, log: Str, start: StartId = 0) -> Text {
  day = samples.reconstruct(entries, log)
  finishers(day, start)
    .map(finish => "{day.regatta.label(finish.boat)} {clock.show(finish.time)}")
    .join(", ")
}

expect timed(one_race, firefly_log())
  == "1234 10:20:00, 5634 10:21:00, 7001 10:22:00, 8002 10:23:00"

test "a boat whose finish was missed gets no time and no place" {
  log = edited(firefly_log(), [("10:21:00 line 5634", "")])
  expect timed(one_race, log) == "1234 10:20:00, 7001 10:22:00, 8002 10:23:00"
}

test "a boat that retires after finishing gives up her place" {
  expect timed("{one_race}\nretired 1234 8002", firefly_log()) == "5634 10:21:00, 7001 10:22:00"
}

test "a boat that's first home after one lap of two hasn't won" {
  log = edited(firefly_log(), [
    ("10:12:00 top 1234", "10:12:00 line 1234"),
    ("10:16:00 bottom 1234", ""),
    ("10:20:00 line 1234", ""),
  ])
  expect timed(one_race, log) == "5634 10:21:00, 7001 10:22:00, 8002 10:23:00"
}

test "boats that finish in the same second are placed as they were typed" {
  log = edited(firefly_log(), [
    ("10:22:00 line 7001", ""),
    ("10:23:00 line 8002", "10:22:30 line 8002 7001"),
  ])
  expect timed(one_race, log).ends_with("8002 10:22:30, 7001 10:22:30")
}

test "a shortened race finishes after fewer laps" {
  log = steady_log("10:00:00", "top bottom line", [("7001", 240), ("1234", 250)])
  expect timed("{fireflies}\nstart 10:00:00 shortened 1", log) == "7001 10:12:00, 1234 10:12:30"
}

test "an abandoned race has no results, and lends none to its restart" {
  entries = "{fireflies}\nstart 10:00:00 abandoned\nstart 10:30:00"
  expect timed(entries, firefly_log(), each(0, 1)) == ""
}

// Returns the sails in order of place. The finishes of 5634 and 8002 were missed.
fn placed_with(lines: Str) -> Text {
  log = edited(firefly_log(), [("10:21:00 line 5634", ""), ("10:23:00 line 8002", "")])
  day = samples.reconstruct("{one_race}\n{lines}", log)
  placings(day, 0).map(placing => day.regatta.label(placing.boat)).join(" ")
}

expect placed_with("finished 8002 first\nfinished 5634 first") == "8002 5634 1234 7001"
expect placed_with("finished 5634 after 7001\nfinished 8002 after 1234") == "1234 8002 7001 5634"
expect placed_with("finished 5634 after 8002\nfinished 8002 after 5634") == "1234 7001"

test "a boat that's retired or penalized isn't placed by hand" {
  word = each("retired", "ocs", "bfd", "dsq", "dne")
  expect placed_with("finished 5634 first\n{word} 5634") == "1234 7001"
}

test "a boat that follows a retired or penalized finisher goes where that one crossed the line" {
  out = "{each("retired", "ocs", "bfd", "dsq", "dne")} 7001"
  expect placed_with("finished 8002 after 7001\nfinished 5634 after 1234\n{out}")
    == "1234 5634 8002"
}

test "a retired boat's finish doesn't hold back one that's placed by hand" {
  entries = "{one_race}\nretired 1234\nfinished 8002 first\nfinished 7001 first"
  log = steady_log("10:00:00", "top bottom top bottom line", [("1234", 240)])
    + steady_log("10:00:00", "top bottom top bottom", [("8002", 310)])
  day = samples.reconstruct(entries, log)
  expect day.histories.map(one => one.roundings.size) == [5, 0, 0, 4]
  expect placings(day, 0).map(placing => placing.boat) == [3, 2]
}
