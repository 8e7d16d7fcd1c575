import ./samples { edited, fireflies, firefly_log, one_race, steady_log }

// Returns each doubt, as what was typed, whether it's urgent, and the reasons.
fn doubts_in(log: Str, entries: Str = one_race) -> List<(Text, Bool, List<Reason>)> {
  day = samples.reconstruct(entries, log)
  find(day, fates.of(day))
    .map(one => (day.book.sightings[one.sighting].typed, one.is_urgent, one.reasons))
}

fn doubts_after(changes: [(Str, Str)]) -> List<(Text, Bool, List<Reason>)> {
  doubts_in(edited(firefly_log(), changes))
}

expect doubts_after([]) == []

test "repairs that can only be made in one way aren't doubts" {
  expect doubts_after([
    ("10:04:24 top 7001", ""),
    ("08:00 bottom 1234", "08:00 bottom 34"),
    ("13:48 top 8002", "13:48 top 8002 8002"),
    ("22:00 line 7001", "22:00 line 01"),
  ]) == []
}

test "a number that isn't entered comes with the boats that were missed just then" {
  expect doubts_after([("12:36 top 5634", "12:36 top 9999")])
    == [("9999", false, [:unknown_number, :missed_nearby([Place { history: 1, stage: 2 }])])]
  expect doubts_after([("12:36 top 5634", "12:36 top 9999=5634")]) == []
}

test "a stray sighting at the finish comes first" {
  expect doubts_in("{firefly_log()}10:06:00 top 1234\n10:26:00 line 7001")
    == [("7001", true, [:out_of_place]), ("1234", false, [:out_of_place])]
}

test "a ruling that can't be followed is raised again" {
  expect doubts_in("{firefly_log()}09:50:00 top 1=1234") == [("1=1234", true, [:impossible_ruling])]
}

test "two like numbers at the finish are both in doubt" {
  expect doubts_after([("20:00 line 1234", "20:15 line 34"), ("21:00 line 5634", "20:47 line ?34")])
    == [("34", true, [:could_be(1)]), ("?34", true, [:could_be(0)])]
}

test "a boat that sailed on is raised until she's retired" {
  entries = "{fireflies}\nboat 99\nstart 09:57:00 abandoned\nstart 10:00:00"
  log = firefly_log() + steady_log("09:57:00", "top bottom top bottom line", [("99", 240)])
  expect doubts_in(log, entries) == [("99", true, [:sailed_on])]
  expect doubts_in(log, "{entries}\nretired 99") == []
}
