import ./regatta_file

const entries = """
  fleet A
  laps 1 buoy
  finish line
  boat 3412
  boat 3413
  boat 12
  fleet B
  laps 1 buoy
  finish line
  boat 12
  """

fn book_of(texts: [Str]) -> Logbook {
  read(regatta_file.parse(entries), texts.map(text => Log { name: "log", text }))
}

fn suspects_of(typed: Str) -> Text {
  found = book_of(["10:00:00 buoy {typed}"]).sightings[0].suspects
  found.map(suspect => "{suspect.boat} {suspect.reading.name}").join(", ")
}

expect suspects_of("3412") == "0 exact"
expect suspects_of("12") == "0 partial, 2 exact, 3 exact"
expect suspects_of("3419") == "0 slip, 1 slip"
expect suspects_of("999") == ""
expect suspects_of("12=b/12") == "3 ruled"
expect suspects_of("12=b/12!") == "3 vouched"
expect suspects_of("3412=Nobody") == ""

test "logs are merged by time, and a second's sightings stay in the order they were typed" {
  book = book_of(["10:00:09 buoy 9\n10:00:01 BUOY 3 2", "10:00:01,line,1\n10:00:00 line 0"])
  expect book.sightings.map(sighting => sighting.typed) == ["0", "3", "2", "1", "9"]
  expect book.sightings[1].source.show() == "log:2"
}

test "a bad line is reported, and the others are read" {
  bad = each("10:00 buoy 12", "10:00:00 bouy 12", "10:00:00 buoy", "tea break now")
  book = book_of(["{bad}\n10:00:01 buoy 12"])
  expect book.sightings.size == 1 and book.unreadable.map(problem => problem.source.line) == [1]
}

test "a bad word doesn't lose the rest of its line" {
  book = book_of(["10:00:00 buoy 3412 {each("3-4", "12=12", "12=99", "12=")} 3413"])
  expect book.sightings.size == 2 and book.unreadable.size == 1
}

test "a ! can only end a ruling that names a boat" {
  word = each("3412!", "!", "34=nobody!", "34!=3412", "34!=nobody", "34=!3412", "34=3412!!", "34=!")
  book = book_of(["10:00:00 buoy {word}"])
  expect book.sightings.is_empty() and book.unreadable.size == 1
}

test "every word after the mark is a sighting, or is reported" (words: List<Text>) {
  line = "10:00:00 buoy 1 {words.join(" ").replace("\n", " ").replace("\r", " ")}"
  book = book_of([line])
  expect book.sightings.size + book.unreadable.size == lines.split(line)[0].words.size - 2
}

test "however a ruling is spaced, it's followed or reported" {
  number = each("3412", "?")
  answer = each("3413", "A/12", "3413!", "nobody")
  book = book_of(["10:00:00 buoy {number}{each("", " ", ",", "\t")}={each("", " ", ",")}{answer}"])
  is_followed = book.sightings is [only] and (only.is_ruled() or only.is_dismissed)
  expect is_followed == book.unreadable.is_empty()
}
