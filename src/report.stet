// What the race officer reads.
import printf
import unicode
import ./clock { Time }
import ./fates { Fate }
import ./history { History, Rounding }
import ./reconstruction { Reconstruction }
import ./regatta { StartId }
import ./results

pub type Section = results | laps | sightings

pub fn write(day: Reconstruction, sections: [Section]) -> Text {
  sections
    .map(section => match section {
      :results => "PROVISIONAL RESULTS\n{each_start(day, id => results_table(day, id))}"
      :sightings => "SIGHTINGS\n\n{sightings_table(day)}"
      :laps => "LAP HISTORIES\n{laps_key}\n{each_start(day, id => laps_table(day, id))}"
    })
    .join("\n")
}

const laps_key =
  "~ marks a time that was inferred, not seen. [ ] shows what was typed, if it wasn't her sail."

// Puts each start's table under a heading. An abandoned start has only its heading.
fn each_start(day: Reconstruction, table_for: fn(StartId) -> Text) -> Text {
  var text = ""
  for id, start in day.regatta.starts {
    title = printf.replace_control_chars(day.regatta.race_name(id))
    text.add("\n{title}, started {clock.show(start.time)}")
    text.add(if start.is_abandoned { ": abandoned\n" } else { "\n{table_for(id)}" })
  }

  text
}

// The finishers come first, and then the rest, by how far they got.
fn results_table(day: Reconstruction, id: StartId) -> Text {
  start = day.regatta.starts[id]
  racers = day.histories.filter(one => one.start == id)
  var rows: List<List<Text>> = [["Place", "Sail", "Name", "Finish", "Elapsed", "Notes"]]
  for index, finish in results.finishers(day, id) {
    one = racers.first_where(racer => racer.boat == finish.boat) else panic("a finisher raced")
    times = [clock.show(finish.time), clock.show_elapsed(start.time, finish.time)]
    rows.push(result_row(day, one, "{index + 1}", times, []))
  }

  for one in racers.sorted_by(racer => -racer.roundings.size) {
    if results.finish_of(one, start) is none {
      rows.push(result_row(day, one, "-", ["-", "-"], [why_unplaced(day, one)]))
    }
  }

  unicode.format_table(rows, [:right, :left, :left, :left, :right])
}

fn result_row(
  day: Reconstruction,
  one: History,
  place: Str,
  times: [Text; 2],
  take notes: List<Text>,
) -> List<Text> {
  boat = day.regatta.boats[one.boat]
  inferred = one.roundings.count(rounding => rounding.sighting is none)
  if inferred > 0 {
    notes.push("{inferred.with_noun("rounding", "roundings")} inferred")
  }

  [place, boat.sail, boat.name, times[0], times[1], notes.join("; ")]
}

fn why_unplaced(day: Reconstruction, one: History) -> Text {
  if day.regatta.starts[one.start].retired.has(one.boat) { return "retired" }
  if one.roundings.is_empty() { return "not seen" }
  "no finish; last seen at {day.regatta.stage_name(one.start, one.roundings.size - 1)}"
}

fn laps_table(day: Reconstruction, id: StartId) -> Text {
  var rows: List<List<Text>> = [["Sail", "Lap", "Lap time", "Roundings"]]
  for one in day.histories {
    if one.start == id { rows.append(lap_rows(day, one)) }
  }

  unicode.format_table(rows, [:left, :right, :right])
}

// A lap that she didn't complete has no lap time.
fn lap_rows(day: Reconstruction, one: History) -> List<List<Text>> {
  start = day.regatta.starts[one.start]
  sail = day.regatta.boats[one.boat].sail
  if one.roundings.is_empty() { return [[sail, "-", "-", "not seen"]] }

  var rows = List<List<Text>>(), cells = List<Text>(), began = start.time, is_estimate = false
  for index, rounding in one.roundings {
    stage = start.course[index]
    cells.push("{day.regatta.marks[stage.mark]} {rounding_text(day, sail, rounding)}")
    ends_lap = start.course.get(index + 1)?.lap != stage.lap
    if not ends_lap and index < one.roundings.size - 1 { continue }

    sign = if is_estimate or rounding.sighting is none { "~" } else { "" }
    lap_time = if ends_lap { "{sign}{clock.show_elapsed(began, rounding.time)}" } else { "-" }
    var row: List<Text> = [if rows.is_empty() { sail } else { "" }, "{stage.lap}", lap_time]
    row.append(replace(edit cells, []))
    rows.push(row)
    began = rounding.time
    is_estimate = rounding.sighting is none
  }

  rows
}

fn rounding_text(day: Reconstruction, sail: Str, rounding: Rounding) -> Text {
  // An inferred rounding is always marked, and a seen one never is.
  claim result.starts_with("~") == (rounding.sighting is none)

  time = clock.show(rounding.time)
  id = rounding.sighting else return "~{time}"
  typed = day.book.sightings[id].typed
  if typed.equals_no_case_ascii(sail) { " {time}" } else { " {time} [{typed}]" }
}

fn sightings_table(day: Reconstruction) -> Text {
  var rows: List<List<Text>> = [["Where", "Time", "Mark", "Typed", "Taken as"]]
  for id, fate in fates.of(day) {
    sighting = day.book.sightings[id]
    rows.push([
      sighting.source.show(),
      clock.show(sighting.time),
      day.regatta.marks[sighting.mark],
      sighting.typed,
      fate_text(day, fate),
    ])
  }

  unicode.format_table(rows, [])
}

fn fate_text(day: Reconstruction, fate: Fate) -> Text {
  match fate {
    :counted(place) =>
      "{day.describe(place)}, {day.regatta.race_name(day.histories[place.history].start)}"
    :double(place) => "set aside: a double of {day.describe(place)}"
    :abandoned => "set aside: from an abandoned start"
    :dismissed => "set aside: ruled to be nobody"
    :stray => "set aside: fits no boat"
  }
}
