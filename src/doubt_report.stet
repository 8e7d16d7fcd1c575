// Puts the doubts into words.
import printf
import ./clock
import ./doubts { Doubt, Reason }
import ./fates { Fate }
import ./logs { Sighting }
import ./reconstruction { Reconstruction }

const how_to_settle = """
  To settle one, add the answer to the number in its log, as in 34=1234 or 34=nobody, and run this
  again. If a finish was missed, add a line for it. If a boat retired, say so in the regatta file.
  """

// The doubts are numbered from 1, in the order given.
pub fn write(day: Reconstruction, all_fates: [Fate], all_doubts: [Doubt]) -> Text {
  var text = "DOUBTS\n"
  if not day.book.unreadable.is_empty() { text.add("\nLeft out, because they couldn't be read:\n") }
  for problem in day.book.unreadable {
    add_line(edit text, "  {problem.source.show()}  {problem.reason}")
  }

  for index, doubt in all_doubts {
    if all_doubts.get(index - 1)?.is_urgent != doubt.is_urgent {
      text.add(
        if doubt.is_urgent {
          "\nThese could change the results:\n"
        } else {
          "\nThese are at the buoys:\n"
        }
      )
    }

    sighting = day.book.sightings[doubt.sighting]
    number = "{index + 1}.".pad_start(4)
    add_line(
      edit text,
      "{number} {quote(day, sighting)}: {fate_text(day, all_fates[doubt.sighting])}",
    )
    for reason in doubt.reasons { add_line(edit text, "       {explain(day, doubt, reason)}") }
  }

  if not all_doubts.is_empty() {
    text.add("\n{how_to_settle}\n")
  } else if day.book.unreadable.is_empty() {
    text.add("\nThere are none.\n")
  }

  text
}

pub fn fate_text(day: Reconstruction, fate: Fate) -> Text {
  match fate {
    :counted(place) =>
      "{day.describe(place)} in {day.regatta.race_name(day.histories[place.history].start)}"
    :double(place) => "set aside, as a double of {day.describe(place)}"
    :abandoned => "set aside, as it's from an abandoned start"
    :dismissed => "set aside, as it was ruled to be nobody"
    :stray => "set aside, as it fits no boat"
  }
}

// Any of it may have come from a log.
fn add_line(edit text: Text, line: Str) { text.add("{printf.replace_control_chars(line)}\n") }

fn quote(day: Reconstruction, sighting: Sighting) -> Text {
  mark = day.regatta.marks[sighting.mark]
  "{sighting.source.show()} \"{clock.show(sighting.time)} {mark} {sighting.typed}\""
}

fn explain(day: Reconstruction, doubt: Doubt, reason: Reason) -> Text {
  match reason {
    :unknown_number => "No boat is entered with a number like that."
    :out_of_place => out_of_place(day, doubt)
    :impossible_ruling =>
      "The ruling can't be followed: she wasn't racing, or it's out of course order."
    :missed_nearby(places) =>
      "Due about then, and not seen: {places.map(place => day.describe(place)).join("; ")}."
    :could_be(rival) => "It fits {entrant(day, rival)} nearly as well."
    :may_have_sailed_on => "She may have sailed on from the abandoned start. If so, record her as retired. If not, add =, her sail and !."
    :sailed_on => "She seems to have sailed on after the restart. If so, record her as retired from it. If she came back to start, add =nobody."
    :tail_ender(last, first) => "She may still have been sailing the race before, as at {quote(day, day.book.sightings[last])}. If so, record her as retired from this race. If she started it, add =, her sail and ! to {quote(day, day.book.sightings[first])}."
    :no_finish => "She wasn't seen to finish, and this is her last sighting. Did she retire?"
    :guessed_finish => "The number is a guess, from when she was due."
    :may_be_double(place) => "It may be a double of {day.describe(place)}."
    :rarely_named => "Most of her sightings have a number that fits another boat as well."
    :unseen_lap(stage) =>
      "Nobody made out her number for a whole lap before {stage_name(day, doubt, stage)}."
    :too_quick(stage) =>
      "She reached {stage_name(day, doubt, stage)} much too soon. Did she sail the whole course?"
    :late_finish => "She finished long after she was due."
    :too_close(ahead) => "By another clock, she could be ahead of {quote(day, day.book.sightings[ahead])}. Put both in one log, in order."
    :logs_disagree(ahead, log) => "{log} has her ahead of the boat in {quote(day, day.book.sightings[ahead])}. Add =nobody to the sighting that's wrong."
    :earlier_double(other) =>
      "She gains a place if {quote(day, day.book.sightings[other])} was her finish."
    :later_double(other) => "She loses a place if {quote(day, day.book.sightings[other])} was her finish, as after a penalty turn."
  }
}

fn stage_name(day: Reconstruction, doubt: Doubt, stage: Size) -> Text {
  day.regatta.stage_name(day.histories[doubt.histories[0]].start, stage)
}

fn entrant(day: Reconstruction, index: Size) -> Text {
  one = day.histories[index]
  start = if day.regatta.starts[one.start].is_abandoned { "the abandoned start of " } else { "" }
  "{day.regatta.label(one.boat)} in {start}{day.regatta.race_name(one.start)}"
}

// If the number points to one boat, this says where she had got to.
fn out_of_place(day: Reconstruction, doubt: Doubt) -> Text {
  sighting = day.book.sightings[doubt.sighting]
  [boat] = sighting.likeliest_boats() else return "No boat with a number like that was due here."
  label = day.regatta.label(boat)
  start = day.regatta.current_start(day.regatta.boats[boat].fleet, sighting.time)
    else return "{label} hadn't started."
  one = day.history_of(boat, start)
  stage = one.roundings.find_last_where(
    rounding => rounding.sighting is not none and rounding.time <= sighting.time
  )
    else return "{label} wasn't due here. She had started at {clock.show(day.regatta.starts[start].time)}."
  place = day.regatta.stage_name(start, stage)
  "{label} wasn't due here. She had been at {place} at {clock.show(one.roundings[stage].time)}."
}
