// What the race officer reads.
import printf
import unicode
import ./clock
import ./doubt_report
import ./doubts { Doubt }
import ./fates { Fate }
import ./history { History, Rounding }
import ./reconstruction { Reconstruction }
import ./regatta { Start, StartId }
import ./results { Placing }
import ./series_report

pub type Section = results | doubts | laps | sightings | series

pub fn write(day: Reconstruction, sections: [Section]) -> Text {
  all_fates = fates.of(day)
  all_doubts = doubts.find(day, all_fates)
  numbers = doubt_numbers(day, all_doubts)
  sections
    .map(section => match section {
      :results => "PROVISIONAL RESULTS\n{each_start(day, id => results_table(day, numbers, id))}"
      :doubts => doubt_report.write(day, all_fates, all_doubts)
      :laps => "LAP HISTORIES\n{laps_key}\n{each_start(day, id => laps_table(day, id))}"
      :sightings => "SIGHTINGS\n\n{sightings_table(day, all_fates)}"
      :series => series_report.write(day, numbers)
    })
    .join("\n")
}

const laps_key =
  "~ marks a time that was inferred, not seen. [ ] shows what was typed, if it wasn't her sail."

// Puts each start's table under a heading. An abandoned start has only its heading.
fn each_start(day: Reconstruction, table_for: fn(StartId) -> Text) -> Text {
  var text = ""
  for id, start in day.regatta.starts {
    title = printf.replace_control_chars(day.regatta.race_name(id))
    text.add("\n{title}, started {clock.show(start.time)}")
    text.add(if start.is_abandoned { ": abandoned\n" } else { "\n{table_for(id)}" })
  }

  text
}

// Returns, for each history, the numbers of the doubts that could change her result.
fn doubt_numbers(day: Reconstruction, all_doubts: [Doubt]) -> List<List<Int>> {
  var numbers = List.filled(day.histories.size, List<Int>())
  for index, doubt in all_doubts {
    if not doubt.is_urgent { continue }
    for about in doubt.histories { numbers[about].push_unique(index + 1) }
  }

  numbers
}

fn results_table(day: Reconstruction, numbers: [List<Int>], id: StartId) -> Text {
  var rows: List<List<Text>> = [["Place", "Sail", "Name", "Finish", "Elapsed", "Notes"]]
  rows.append(result_rows(day, numbers, id))
  unicode.format_table(rows, [:right, :left, :left, :left, :right])
}

fn result_rows(day: Reconstruction, numbers: [List<Int>], id: StartId) -> List<List<Text>> {
  require id < day.regatta.starts.size
  spec order = results.standings(day, id)
  spec placed = results.placings(day, id)
  claim result.size == order.size
  claim every at, index in order { is_row_of(result[at], day, day.histories[index]) }

  // A placed boat's row has her place, and a finisher's has her time. No other row has either.
  claim every at, row in result {
    row.size == 6
      and row[0] == (if at < placed.size { "{at + 1}" } else { "-" })
      and if placed.get(at)?.finish is some(finish) {
        row[3] == clock.show(finish.time)
      } else {
        row[3] == "-" and row[4] == "-"
      }
  }

  placings = results.placings(day, id)
  standings = results.standings(day, id)
  List.filled_by(standings.size, at => {
    result_row(day, day.histories[standings[at]], at + 1, placings.get(at), numbers[standings[at]])
  })
}

// The row has her sail, and its notes say how many of her roundings were inferred, if any were.
spec fn is_row_of(row: [Text], day: Reconstruction, one: History) -> Bool {
  row.size == 6
    and day.regatta.boats.get(one.boat) is some(boat)
    and row[1] == boat.sail
    and counts_inferred(row[5], one)
}

spec fn counts_inferred(notes: Str, one: History) -> Bool {
  count = one.roundings.count(rounding => rounding.sighting is none)
  note = decimal_with_commas(count)
    + if count == 1 { " rounding inferred" } else { " roundings inferred" }
  count == 0 or notes.starts_with(note) or notes.contains("; " + note)
}

fn result_row(
  day: Reconstruction,
  one: History,
  place: Int,
  placing: Placing?,
  numbers: [Int],
) -> List<Text> {
  claim is_row_of(result, day, one)

  boat = day.regatta.boats[one.boat]
  notes = notes_on(day, one, numbers)
  placed = placing else return ["-", boat.sail, boat.name, "-", "-", notes]
  time = placed.finish?.time else return ["{place}", boat.sail, boat.name, "-", "-", notes]
  elapsed = clock.show_elapsed(day.regatta.starts[one.start].time, time)
  ["{place}", boat.sail, boat.name, clock.show(time), elapsed, notes]
}

// Says why she has no finish time, how much was inferred, and which doubts could change her result.
fn notes_on(day: Reconstruction, one: History, numbers: [Int]) -> Text {
  claim counts_inferred(result, one)

  var notes = List<Text>()
  if results.finish_of(one, day.regatta.starts[one.start]) is none {
    notes.push(why_untimed(day, one))
  }

  inferred = one.roundings.count(rounding => rounding.sighting is none)
  if inferred > 0 {
    notes.push("{inferred.with_noun("rounding", "roundings")} inferred")
  }

  if not numbers.is_empty() { notes.push(doubt_report.citation(numbers)) }
  proof second_is_kept(notes)
  notes.join("; ")
}

// The count of inferred roundings is the second note if she has no finish time.
proof fn second_is_kept(notes: [Text]) {
  claim if 2 <= notes.size <= 3 { notes.join("; ").contains("; " + notes[1]) }
}

fn why_untimed(day: Reconstruction, one: History) -> Text {
  start = day.regatta.starts[one.start]
  if start.penalties.get(one.boat) is some(penalty) { return penalty.code() }
  if start.retired.has(one.boat) { return "retired" }
  if results.hand_placing(day, one) is not none { return "placed by hand" }
  if one.roundings.is_empty() { return "not seen" }
  "no finish; last seen at {day.regatta.stage_name(one.start, one.roundings.size - 1)}"
}

fn laps_table(day: Reconstruction, id: StartId) -> Text {
  var rows: List<List<Text>> = [["Sail", "Lap", "Lap time", "Roundings"]]
  for one in day.histories {
    if one.start == id { rows.append(lap_rows(day, one)) }
  }

  unicode.format_table(rows, [:left, :right, :right])
}

// The stages in `first..=last`, which are a lap, or as much of one as she sailed.
data Lap { first: Size, last: Size }

fn lap_rows(day: Reconstruction, one: History) -> List<List<Text>> {
  require one.start < day.regatta.starts.size
  spec laps = laps_in(day.regatta.starts[one.start], one.roundings.size)
  claim result.size == max(laps.size, 1)
  claim every row, lap in laps { is_marked(result[row], day, one, lap) }

  if one.roundings.is_empty() {
    return [[day.regatta.boats[one.boat].sail, "-", "-", "not seen"]]
  }

  laps_in(day.regatta.starts[one.start], one.roundings.size).map(lap => lap_row(day, one, lap))
}

// Divides the first stages of a course into laps.
fn laps_in(start: Start, stages: Size) -> List<Lap> {
  claim (if result.last() is some(lap) { lap.last + 1 } else { 0 }) == stages
  claim every at, lap in result {
    lap.first == if at == 0 { 0 } else { result[at - 1].last + 1 }
  }

  claim every lap in result { lap.first <= lap.last < stages }

  var laps = List<Lap>(), first: Size = 0
  for last in 0..stages {
    if ends_lap(start, last) or last == stages - 1 {
      laps.push(Lap { first, last })
      first = last + 1
    }
  }

  laps
}

fn ends_lap(start: Start, stage: Size) -> Bool {
  start.course.get(stage + 1)?.lap != start.course[stage].lap
}

// The row has each rounding of the lap, with a ~ just if it's inferred. Any lap time has one just
// if the rounding at either end of it is.
spec fn is_marked(row: [Text], day: Reconstruction, one: History, lap: Lap) -> Bool {
  row.size == 4 + lap.last - lap.first
    and lap.first <= lap.last
    and (row[2] == "-"
      or row[2].starts_with("~") == (is_inferred(one, lap.first - 1) or is_inferred(one, lap.last)))
    and every stage in lap.first..lap.last + 1 {
      has_sign(row[3 + stage - lap.first], day, one, stage)
    }
}

// The sign follows the mark's name and a space.
spec fn has_sign(cell: Str, day: Reconstruction, one: History, stage: Int) -> Bool {
  day.regatta.starts.get(one.start) is some(start)
    and start.course.get(stage) is some(planned)
    and day.regatta.marks.get(planned.mark) is some(mark)
    and (cell.get(mark.size + 1) == '~') == is_inferred(one, stage)
}

spec fn is_inferred(one: History, stage: Int) -> Bool {
  one.roundings.get(stage) is some(rounding) and rounding.sighting is none
}

fn lap_row(day: Reconstruction, one: History, lap: Lap) -> List<Text> {
  require lap.first <= lap.last
  claim is_marked(result, day, one, lap)

  start = day.regatta.starts[one.start]
  sail = day.regatta.boats[one.boat].sail
  var row: List<Text> = [
    if lap.first == 0 { sail } else { "" },
    "{start.course[lap.last].lap}",
    lap_time(start, one, lap),
  ]
  for stage in lap.first..lap.last + 1 {
    mark = day.regatta.marks[start.course[stage].mark]
    row.push("{mark} {rounding_text(day, sail, one.roundings[stage])}")
  }

  row
}

// A lap that she didn't complete has no lap time.
fn lap_time(start: Start, one: History, lap: Lap) -> Text {
  if not ends_lap(start, lap.last) { return "-" }
  before = one.roundings.get(lap.first - 1)
  last = one.roundings[lap.last]
  elapsed = clock.show_elapsed(before?.time else start.time, last.time)
  is_estimate = last.sighting is none or (before is some(rounding) and rounding.sighting is none)
  if is_estimate { "~{elapsed}" } else { elapsed }
}

fn rounding_text(day: Reconstruction, sail: Str, rounding: Rounding) -> Text {
  // An inferred rounding is always marked, and a seen one never is.
  claim result.starts_with("~") == (rounding.sighting is none)

  time = clock.show(rounding.time)
  id = rounding.sighting else return "~{time}"
  typed = day.book.sightings[id].typed
  if typed.equals_no_case_ascii(sail) { " {time}" } else { " {time} [{typed}]" }
}

fn sightings_table(day: Reconstruction, all_fates: [Fate]) -> Text {
  var rows: List<List<Text>> = [["Where", "Time", "Mark", "Typed", "Taken as"]]
  for id, fate in all_fates {
    sighting = day.book.sightings[id]
    rows.push([
      sighting.source.show(),
      clock.show(sighting.time),
      day.regatta.marks[sighting.mark],
      sighting.typed,
      doubt_report.fate_text(day, fate, boat => day.regatta.label_at(boat, sighting.time)),
    ])
  }

  unicode.format_table(rows, [])
}
