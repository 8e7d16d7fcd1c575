// Reads a printed report back, as a careful race officer might, and holds its parts against each
// other and against the log. It knows nothing of the fit, and calls none of the report's code.
import ./clock { Time }
import ./logs { Logbook, Sighting }
import ./regatta { Boat, BoatId, Regatta, Start }

// A row of the list of sightings. If it counts for a `boat`, `taken_as` is what follows her label.
data Listed { line: Int, time: Time, mark: Text, typed: Text, boat: Boat?, taken_as: Text }

// A rounding in a lap history. `line` is its line in the log, unless it's marked as inferred.
data Cell { time: Time, line: Int? }

// A boat in one race, as her lap history has her. `ruled_out` is her penalty, or else "retired".
data Sailed { id: BoatId, boat: Boat, ruled_out: Text?, cells: List<Cell> }

// `printed` has to have all four sections, and each line of `log` just one sighting. `book` only
// says which boats a number could be.
pub fn check(regatta: Regatta, book: Logbook, log: Str, printed: Str) {
  listed = read_sightings(regatta, log, between(printed, "\nSIGHTINGS\n\n", "\n\n"))
  urgent = read_doubts(regatta, listed, between(printed, "\nDOUBTS\n", "\nLAP HISTORIES"))
  results = between(printed, "PROVISIONAL RESULTS\n\n", "\nDOUBTS").split_text("\n\n").list()
  laps = between(printed, "if it wasn't her sail.\n\n", "\nSIGHTINGS").split_text("\n\n").list()
  expect results.size == regatta.starts.size and laps.size == regatta.starts.size

  var counted = List<Int>()
  for id, start in regatta.starts {
    heading = "{race_name(regatta, start)}, started {clock.show(start.time)}"
    if start.is_abandoned {
      expect results[id].trim() == "{heading}: abandoned" and laps[id] == results[id]
      continue
    }

    expect results[id].lines()[0] == heading and laps[id].lines()[0] == heading
    fleet = read_laps(regatta, start, listed, laps[id].lines()[2..])
    check_results(regatta, book, start, fleet, urgent, results[id].lines()[2..])
    for one in fleet { check_last_ruling(regatta, book, start, listed, one) }
    for one in fleet { counted.append(one.cells.filter_map(cell => cell.line)) }
  }

  // The sightings that are listed as counted are those in the lap histories, once each.
  kept = listed.filter(one => not one.taken_as.starts_with("set aside, as "))
  expect counted.sorted() == kept.map(one => one.line).sorted()
}

fn between(text: Str, from: Str, to: Str) -> Text {
  (text.cut_text(from).1 else panic("the report has each section")).cut_text(to).0
}

fn words_of(line: Str) -> List<Text> { line.words().map(word => copy word) }

fn time_of(word: Str) -> Time { clock.parse(word) else panic("that's a time") }

fn race_name(regatta: Regatta, start: Start) -> Text {
  "{regatta.fleets[start.fleet].name} race {start.race}"
}

fn stage_name(regatta: Regatta, start: Start, stage: Int) -> Text {
  if stage == start.course.size - 1 { return "the finish" }
  "{regatta.marks[start.course[stage].mark]} on lap {start.course[stage].lap}"
}

// Names a boat by her sail, and by her fleet too if another boat with that sail
// `needs_telling_apart`.
fn label(regatta: Regatta, boat: Boat, needs_telling_apart: fn(Boat) -> Bool) -> Text {
  namesakes = regatta.boats.filter(other => other.sail == boat.sail and other.fleet != boat.fleet)
  if namesakes.any(needs_telling_apart) {
    "{regatta.fleets[boat.fleet].name}/{boat.sail}"
  } else {
    boat.sail
  }
}

fn is_recalled(regatta: Regatta, boat: Boat, time: Time) -> Bool {
  latest = regatta.starts.last_where(start => start.fleet == boat.fleet and start.time < time)
  latest?.is_abandoned == true
}

// Reads the boat from "3412 at the finish in Firefly race 1". The list leaves out the fleet of a
// shared sail just if the others that have it are in abandoned starts.
fn read_boat(regatta: Regatta, time: Time, words: [Text]) -> Boat? {
  if words[0] == "set" { return none }
  sail = words[0].cut_last('/').1 else words[0]
  boat = regatta.boats.first_where(one => {
    one.sail == sail and regatta.fleets[one.fleet].name == words[words.size - 3]
  }) else panic("she's in that fleet")

  expect words[0] == label(regatta, boat, other => not is_recalled(regatta, other, time))
  boat
}

// Returns what it's taken as in the words of a doubt or a double, which always give the fleet of a
// shared sail.
fn Listed.in_full(self, regatta: Regatta) -> Text {
  boat = @boat else return @taken_as
  "{label(regatta, boat, _ => true)} {@taken_as}"
}

// Each line of the log is listed once, as it was typed, in order of time.
fn read_sightings(regatta: Regatta, log: Str, section: Str) -> List<Listed> {
  typed = log.lines()
  var listed = List<Listed>()
  for row in section.lines()[1..] {
    words = words_of(row)
    line = words[0].trim_prefix("log:").to_int() else panic("that's a line number")
    time = time_of(words[1])
    boat = read_boat(regatta, time, words[4..])
    taken_as = (if boat is none { words[4..] } else { words[5..] }).join(" ")
    expect words[1..4].join(" ") == typed[line - 1]
    expect words[3].ends_with("=nobody") == taken_as.ends_with("ruled to be nobody")
    listed.push(Listed { line, time, mark: words[2], typed: words[3], boat, taken_as })
  }

  expect listed.map(one => one.line).sorted() == List.filled_by(typed.size, index => index + 1)
  expect listed.map(one => (one.time, one.line)).is_sorted()
  for one in listed {
    rounding = one.taken_as.strip_prefix("set aside, as a double of ") else continue
    expect listed.any(other => {
      other.mark == one.mark
        and (other.time - one.time).abs() <= 30
        and other.in_full(regatta).starts_with("{rounding} in ")
    })
  }

  listed
}

// Each doubt quotes a sighting as it's listed, and no stray is left out. Returns the number of each
// doubt that could change the results, by its line in the log.
fn read_doubts(regatta: Regatta, listed: [Listed], section: Str) -> Map<Int, Text> {
  var raised = List<Int>(), urgent = Map<Int, Text>(), is_urgent = false
  for row in section.lines() {
    if row.starts_with("These") { is_urgent = row == "These could change the results:" }
    words = words_of(row)
    [number, source, ..] = words else continue
    one = listed.first_where(other => "log:{other.line}" == source) else continue
    expect not raised.has(one.line)
    raised.push(one.line)
    quote = "{clock.show(one.time)} {one.mark} {one.typed}"
    expect row.trim() == "{raised.size}. {source} \"{quote}\": {one.in_full(regatta)}"
    if is_urgent { urgent[one.line] = number.trim_suffix(".") }
  }

  expect listed.all(one => raised.has(one.line) or not one.taken_as.ends_with("fits no boat"))
  urgent
}

// Each boat of the fleet has one history, whose later rows are indented.
fn read_laps(regatta: Regatta, start: Start, listed: [Listed], rows: [Str]) -> List<Sailed> {
  var fleet = List<Sailed>(), next = 0
  for id, boat in regatta.boats {
    if boat.fleet != start.fleet { continue }
    first = words_of(rows[next])
    expect first[0] == boat.sail
    var hers: List<List<Text>> = [first[1..]]
    next += 1
    while next < rows.size and rows[next].starts_with(" ") {
      hers.push(words_of(rows[next]))
      next += 1
    }

    if first[1..].join(" ") == "- - not seen" { hers.remove(0) }
    cells = read_history(regatta, start, boat, listed, hers)
    var ruled_out: Text? = if start.retired.has(id) { "retired" } else { none }
    if start.penalties.get(id) is some(penalty) { ruled_out = penalty.name.upper_ascii() }
    fleet.push(Sailed { id, boat, ruled_out, cells })
  }

  fleet
}

// Her roundings follow the course within her race's time, and her lap times follow from them.
fn read_history(
  regatta: Regatta,
  start: Start,
  boat: Boat,
  listed: [Listed],
  rows: [List<Text>],
) -> List<Cell> {
  next_gun = regatta.starts.first_where(
    other => other.fleet == start.fleet and other.time > start.time
  )?.time else clock.seconds_per_day
  var cells = List<Cell>()
  for index, row in rows {
    began = cells.last() else Cell { time: start.time, line: 0 }
    expect row[0] == "{index + 1}"
    for pair in words_of(row[2..].join(" ").replace(" [", "[")).chunks(2) {
      stage = start.course[cells.size]
      expect pair[0] == regatta.marks[stage.mark] and stage.lap == index + 1
      (shown, bracketed) = pair[1].trim_suffix("]").cut('[')
      var cell = Cell { time: time_of(shown.trim_prefix("~")), line: none }
      expect (cells.last()?.time else start.time) <= cell.time <= next_gun
      if not shown.starts_with("~") {
        taken_as = "at {stage_name(regatta, start, cells.size)} in {race_name(regatta, start)}"
        seen = listed.filter(one => one.boat == boat and one.taken_as == taken_as)
        expect seen.size == 1 and seen[0].time == cell.time and cell.time > start.time
        expect seen[0].mark == pair[0] and seen[0].typed == (bracketed else boat.sail)
        cell.line = seen[0].line
      }

      cells.push(cell)
    }

    ended = cells[cells.size - 1]
    sign = if began.line is none or ended.line is none { "~" } else { "" }
    is_whole = cells.size == start.course.count(stage => stage.lap <= index + 1)
    expect row[1]
      == if is_whole { "{sign}{clock.show_elapsed(began.time, ended.time)}" } else { "-" }
  }

  expect cells.is_empty() or cells.last()?.line is not none
  cells
}

// A ! on her last sighting at the finishing mark makes it her finish, unless she's retired.
fn check_last_ruling(regatta: Regatta, book: Logbook, start: Start, listed: [Listed], her: Sailed) {
  if start.retired.has(her.id) or her.cells.size == start.course.size { return }
  last = book.sightings.last_where(
    seen => seen.fits_without_guessing(her.id)
      and her.cells.any(cell => cell.line == seen.source.line)
  ) else return
  row = listed.first_where(one => one.line == last.source.line) else panic("it's listed")
  expect not row.typed.ends_with("!")
    or row.mark != regatta.marks[start.course[start.course.size - 1].mark]
}

// Returns the boats that have places, in order. `gaps` has the boats that are placed by hand ahead
// of each one that crossed the line, and then those behind the last. Only a sighting in `sightings`
// can move a boat from where her line puts her.
fn placed(sightings: [Sighting], start: Start, fleet: [Sailed]) -> List<Sailed> {
  crossed = fleet
    .filter(one => one.cells.size == start.course.size)
    .sorted_by(one => (one.cells[one.cells.size - 1].time, one.cells.last()?.line else 0))
  var gaps = List.filled(crossed.size + 1, List<Sailed>())
  for line in start.finished {
    her = fleet.first_where(one => one.id == line.boat) else panic("she's in the fleet")
    if crossed.has(her) { continue }
    var gap = 0
    if line.after is some(leader) {
      gap = (crossed.find_where(one => one.id == leader) else continue) + 1
    }

    named = sightings.filter(seen => {
      is_shared_piece = seen.reading_for(her.id) == :partial and seen.suspects.size > 1
      seen.fits_without_guessing(her.id)
        and not is_shared_piece
        and her.cells.any(cell => cell.line == seen.source.line)
    })

    while crossed[gap..].any(one => {
      finish = one.cells[one.cells.size - 1].time
      not start.retired.has(one.id) and named.any(seen => seen.time > finish)
    }) {
      gap += 1
    }

    gaps[gap].push(her)
  }

  var order = copy gaps[0]
  for at, one in crossed { order.append([one] + gaps[at + 1]) }
  order.filter(one => one.ruled_out is none)
}

// Works the results out again from the lap histories.
fn check_results(
  regatta: Regatta,
  book: Logbook,
  start: Start,
  fleet: [Sailed],
  urgent: Map<Int, Text>,
  rows: [Str],
) {
  order = placed(book.sightings, start, fleet)
  as_written = placed([], start, fleet)
  rest = fleet.filter(one => not order.has(one)).sorted_by(one => -one.cells.size)
  expect rows.size == fleet.size
  for at, one in order + rest {
    var place = "-", times = "- -", notes = List<Text>()
    (row, pointer) = rows[at].cut_text("see doubt ")
    if at < order.size and one.cells.size < start.course.size {
      place = "{at + 1}"
      notes.push("placed by hand")
      if not as_written[at..].has(one) { expect pointer is not none }
    } else if at < order.size {
      finish = one.cells[one.cells.size - 1].time
      place = "{at + 1}"
      times = "{clock.show(finish)} {clock.show_elapsed(start.time, finish)}"
    } else if one.ruled_out is some(why) {
      notes.push(why)
    } else if one.cells.is_empty() {
      notes.push("not seen")
    } else {
      notes.push("no finish; last seen at {stage_name(regatta, start, one.cells.size - 1)}")
      expect pointer is not none
    }

    inferred = one.cells.count(cell => cell.line is none)
    if inferred > 0 { notes.push("{inferred.with_noun("rounding")} inferred") }
    expect words_of(row.trim_suffix("; "))
      == words_of("{place} {one.boat.sail} {one.boat.name} {times} {notes.join("; ")}")

    numbers = words_of((pointer else "").replace(",", " "))
    expect numbers.all(number => urgent.values().has(number))
    for line in one.cells.filter_map(cell => cell.line) {
      if urgent.get(line) is some(number) { expect numbers.has(number) }
    }
  }
}
