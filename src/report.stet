// What the race officer reads.
import printf
import unicode
import ./clock { Time }
import ./doubt_report
import ./doubts { Doubt }
import ./fates { Fate }
import ./history { History, Rounding }
import ./reconstruction { Reconstruction }
import ./regatta { Start, StartId }
import ./results

pub type Section = results | doubts | laps | sightings

pub fn write(day: Reconstruction, sections: [Section]) -> Text {
  all_fates = fates.of(day)
  all_doubts = doubts.find(day, all_fates)
  notes = notes_on(day, all_doubts)
  sections
    .map(section => match section {
      :results => "PROVISIONAL RESULTS\n{each_start(day, id => results_table(day, notes, id))}"
      :doubts => doubt_report.write(day, all_fates, all_doubts)
      :laps => "LAP HISTORIES\n{laps_key}\n{each_start(day, id => laps_table(day, id))}"
      :sightings => "SIGHTINGS\n\n{sightings_table(day, all_fates)}"
    })
    .join("\n")
}

const laps_key =
  "~ marks a time that was inferred, not seen. [ ] shows what was typed, if it wasn't her sail."

// Puts each start's table under a heading. An abandoned start has only its heading.
fn each_start(day: Reconstruction, table_for: fn(StartId) -> Text) -> Text {
  var text = ""
  for id, start in day.regatta.starts {
    title = printf.replace_control_chars(day.regatta.race_name(id))
    text.add("\n{title}, started {clock.show(start.time)}")
    text.add(if start.is_abandoned { ": abandoned\n" } else { "\n{table_for(id)}" })
  }

  text
}

// Returns what the results should say beside each history: why she has no place, how much was
// inferred, and which doubts could change her result.
fn notes_on(day: Reconstruction, all_doubts: [Doubt]) -> List<Text> {
  var numbers = List.filled(day.histories.size, List<Text>())
  for index, doubt in all_doubts {
    if not doubt.is_urgent { continue }
    for about in doubt.histories { numbers[about].push_unique("{index + 1}") }
  }

  List.filled_by(day.histories.size, index => {
    one = day.histories[index]
    var notes = List<Text>()
    if results.finish_of(one, day.regatta.starts[one.start]) is none {
      notes.push(why_unplaced(day, one))
    }

    inferred = one.roundings.count(rounding => rounding.sighting is none)
    if inferred > 0 {
      notes.push("{inferred.with_noun("rounding", "roundings")} inferred")
    }

    if not numbers[index].is_empty() { notes.push("see doubt {numbers[index].join(", ")}") }
    notes.join("; ")
  })
}

// The finishers come first, and then the rest, by how far they got.
fn results_table(day: Reconstruction, notes: [Text], id: StartId) -> Text {
  start = day.regatta.starts[id]
  var unplaced = day.find_histories(one => one.start == id)
  var rows: List<List<Text>> = [["Place", "Sail", "Name", "Finish", "Elapsed", "Notes"]]
  for ahead, finish in results.finishers(day, id) {
    at = unplaced.find_where(index => day.histories[index].boat == finish.boat)
      else panic("a finisher raced")
    boat = day.regatta.boats[finish.boat]
    elapsed = clock.show_elapsed(start.time, finish.time)
    rows.push([
      "{ahead + 1}",
      boat.sail,
      boat.name,
      clock.show(finish.time),
      elapsed,
      notes[unplaced.remove(at)],
    ])
  }

  for index in unplaced.sorted_by(index => -day.histories[index].roundings.size) {
    boat = day.regatta.boats[day.histories[index].boat]
    rows.push(["-", boat.sail, boat.name, "-", "-", notes[index]])
  }

  unicode.format_table(rows, [:right, :left, :left, :left, :right])
}

fn why_unplaced(day: Reconstruction, one: History) -> Text {
  if day.regatta.starts[one.start].retired.has(one.boat) { return "retired" }
  if one.roundings.is_empty() { return "not seen" }
  "no finish; last seen at {day.regatta.stage_name(one.start, one.roundings.size - 1)}"
}

fn laps_table(day: Reconstruction, id: StartId) -> Text {
  var rows: List<List<Text>> = [["Sail", "Lap", "Lap time", "Roundings"]]
  for one in day.histories {
    if one.start == id { rows.append(lap_rows(day, one)) }
  }

  unicode.format_table(rows, [:left, :right, :right])
}

// The stages in `first..=last`, which are a lap, or as much of one as she sailed.
data Lap { first: Size, last: Size }

fn lap_rows(day: Reconstruction, one: History) -> List<List<Text>> {
  require one.start < day.regatta.starts.size
  spec laps = laps_in(day.regatta.starts[one.start], one.roundings.size)
  claim every row, lap in laps { is_marked(result[row], day, one, lap) }

  if one.roundings.is_empty() {
    return [[day.regatta.boats[one.boat].sail, "-", "-", "not seen"]]
  }

  laps_in(day.regatta.starts[one.start], one.roundings.size).map(lap => lap_row(day, one, lap))
}

// Divides the first stages of a course into laps.
fn laps_in(start: Start, stages: Size) -> List<Lap> {
  claim (if result.last() is some(lap) { lap.last + 1 } else { 0 }) == stages
  claim every at, lap in result {
    lap.first == if at == 0 { 0 } else { result[at - 1].last + 1 }
  }

  claim every lap in result { lap.first <= lap.last < stages }

  var laps = List<Lap>(), first: Size = 0
  for last in 0..stages {
    if ends_lap(start, last) or last == stages - 1 {
      laps.push(Lap { first, last })
      first = last + 1
    }
  }

  laps
}

fn ends_lap(start: Start, stage: Size) -> Bool {
  start.course.get(stage + 1)?.lap != start.course[stage].lap
}

// The row has each rounding of the lap, with a ~ just if it's inferred. Any lap time has one just
// if the rounding at either end of it is.
spec fn is_marked(row: [Text], day: Reconstruction, one: History, lap: Lap) -> Bool {
  row.size == 4 + lap.last - lap.first
    and lap.first <= lap.last
    and (row[2] == "-"
      or row[2].starts_with("~") == (is_inferred(one, lap.first - 1) or is_inferred(one, lap.last)))
    and every stage in lap.first..lap.last + 1 {
      has_sign(row[3 + stage - lap.first], day, one, stage)
    }
}

// The sign follows the mark's name and a space.
spec fn has_sign(cell: Str, day: Reconstruction, one: History, stage: Int) -> Bool {
  day.regatta.starts.get(one.start) is some(start)
    and start.course.get(stage) is some(planned)
    and day.regatta.marks.get(planned.mark) is some(mark)
    and (cell.get(mark.size + 1) == '~') == is_inferred(one, stage)
}

spec fn is_inferred(one: History, stage: Int) -> Bool {
  one.roundings.get(stage) is some(rounding) and rounding.sighting is none
}

fn lap_row(day: Reconstruction, one: History, lap: Lap) -> List<Text> {
  require lap.first <= lap.last
  claim is_marked(result, day, one, lap)

  start = day.regatta.starts[one.start]
  sail = day.regatta.boats[one.boat].sail
  var row: List<Text> = [
    if lap.first == 0 { sail } else { "" },
    "{start.course[lap.last].lap}",
    lap_time(start, one, lap),
  ]
  for stage in lap.first..lap.last + 1 {
    mark = day.regatta.marks[start.course[stage].mark]
    row.push("{mark} {rounding_text(day, sail, one.roundings[stage])}")
  }

  row
}

// A lap that she didn't complete has no lap time.
fn lap_time(start: Start, one: History, lap: Lap) -> Text {
  if not ends_lap(start, lap.last) { return "-" }
  before = one.roundings.get(lap.first - 1)
  last = one.roundings[lap.last]
  elapsed = clock.show_elapsed(before?.time else start.time, last.time)
  is_estimate = last.sighting is none or (before is some(rounding) and rounding.sighting is none)
  if is_estimate { "~{elapsed}" } else { elapsed }
}

fn rounding_text(day: Reconstruction, sail: Str, rounding: Rounding) -> Text {
  // An inferred rounding is always marked, and a seen one never is.
  claim result.starts_with("~") == (rounding.sighting is none)

  time = clock.show(rounding.time)
  id = rounding.sighting else return "~{time}"
  typed = day.book.sightings[id].typed
  if typed.equals_no_case_ascii(sail) { " {time}" } else { " {time} [{typed}]" }
}

fn sightings_table(day: Reconstruction, all_fates: [Fate]) -> Text {
  var rows: List<List<Text>> = [["Where", "Time", "Mark", "Typed", "Taken as"]]
  for id, fate in all_fates {
    sighting = day.book.sightings[id]
    rows.push([
      sighting.source.show(),
      clock.show(sighting.time),
      day.regatta.marks[sighting.mark],
      sighting.typed,
      doubt_report.fate_text(day, fate),
    ])
  }

  unicode.format_table(rows, [])
}
