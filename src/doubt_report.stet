// Puts the doubts into words.
import printf
import ./advice
import ./clock
import ./doubts { Doubt, Reason }
import ./fates { Fate }
import ./reconstruction { Reconstruction }
import ./regatta { BoatId }

const how_to_settle = """
  To settle one, take the step that it gives, and run this again. If it gives none, add the answer
  to the number in its log, in place of any that it has: 34=1234 says who it was, 34=1234! makes it
  count even though she wasn't due, and 34=nobody leaves it out. Retirements go in the regatta file.
  """

const at_the_finish = """
  At the finishing mark, a ! on a boat's last sighting in a race makes that sighting her finish,
  unless she's retired.
  """

// The doubts are numbered from 1, in the order given.
pub fn write(day: Reconstruction, all_fates: [Fate], all_doubts: [Doubt]) -> Text {
  var text = "DOUBTS\n", needs_warning = false
  if not day.book.unreadable.is_empty() { text.add("\nLeft out, because they couldn't be read:\n") }
  for problem in day.book.unreadable {
    add_line(edit text, "  {problem.source.show()}  {problem.reason}")
  }

  for index, doubt in all_doubts {
    if all_doubts.get(index - 1)?.is_urgent != doubt.is_urgent {
      text.add(
        if doubt.is_urgent {
          "\nThese could change the results:\n"
        } else {
          "\nThese are at the buoys:\n"
        }
      )
    }

    sighting = day.book.sightings[doubt.sighting]
    number = "{index + 1}.".pad_start(4)

    // A doubt always gives the fleet of a shared sail, since a ruling needs it.
    taken_as = fate_text(day, all_fates[doubt.sighting], boat => day.regatta.label(boat))
    add_line(edit text, "{number} {day.quote(doubt.sighting)}: {taken_as}")
    var steps = List<Text>()
    for reason in doubt.reasons {
      add_line(edit text, "       {explain(day, doubt, reason)}")
      if advice.for_reason(day, doubt, reason) is some(step) { steps.push_unique(step) }
    }

    for step in steps { add_line(edit text, "       {step}") }
    if steps.is_empty() and day.regatta.is_finishing_mark(sighting.mark) { needs_warning = true }
  }

  if not all_doubts.is_empty() {
    text.add("\n{how_to_settle}\n")
    if needs_warning { text.add("{at_the_finish}\n") }
  } else if day.book.unreadable.is_empty() {
    text.add("\nThere are none.\n")
  }

  text
}

pub fn citation(numbers: [Int]) -> Text {
  "see doubt {numbers.map(number => "{number}").join(", ")}"
}

// `label_of` names the boat that a sighting counts for.
pub fn fate_text(day: Reconstruction, fate: Fate, label_of: fn(BoatId) -> Text) -> Text {
  match fate {
    :counted(at) => {
      one = day.histories[at.history]
      stage = day.regatta.stage_name(one.start, at.stage)
      "{label_of(one.boat)} at {stage} in {day.regatta.race_name(one.start)}"
    }
    :double(at) => "set aside, as a double of {day.describe(at)}"
    :abandoned => "set aside, as it's from an abandoned start"
    :dismissed => "set aside, as it was ruled to be nobody"
    :stray => "set aside, as it fits no boat"
  }
}

// Any of it may have come from a log.
fn add_line(edit text: Text, line: Str) { text.add("{printf.replace_control_chars(line)}\n") }

fn explain(day: Reconstruction, doubt: Doubt, reason: Reason) -> Text {
  match reason {
    :unknown_number => "No boat is entered with a number like that."
    :out_of_place => out_of_place(day, doubt)
    :impossible_ruling =>
      "The ruling can't be followed: she wasn't racing or wasn't due, or it's out of course order."
    :missed_nearby(unseen) =>
      "Due about then, and not seen: {unseen.map(at => day.describe(at)).join("; ")}."
    :could_be(rival) => "It fits {entrant(day, rival)} nearly as well."
    :may_have_sailed_on => "She may have sailed on from the abandoned start."
    :sailed_on => "She seems to have sailed on after the restart."
    :tail_ender(last, _) =>
      "She may still have been sailing the race before, after {day.quote(last)}."
    :no_finish => "She wasn't seen to finish, and this is her last sighting. Did she retire?"
    :may_be_finish_of(racing) => "It could be the missing finish of {entrant(day, racing)}."
    :still_racing(after) => "It has her still racing after {day.regatta.label(day.histories[after].boat)} finished, so she's placed lower than her `finished` line says."
    :guessed_finish => "The number is a guess, from when she was due."
    :may_be_double(at) => "It may be a double of {day.describe(at)}."
    :rarely_named => "Most of her sightings have a number that fits another boat as well."
    :unseen_lap(stage) =>
      "Nobody made out her number for a whole lap before {stage_name(day, doubt, stage)}."
    :too_quick(stage) =>
      "She reached {stage_name(day, doubt, stage)} much too soon. Did she sail the whole course?"
    :late_finish => "She finished long after she was due."
    :too_close(ahead) =>
      "By another clock, she could be ahead of {day.quote(ahead)}. Put both in one log, in order."
    :logs_disagree(ahead, log) => "{log} has her ahead of the boat in {day.quote(ahead)}. Rule =nobody on the sighting that's wrong."
    :earlier_double(other) => "She gains a place if {day.quote(other)} was her finish."
    :later_double(other) =>
      "She loses a place if {day.quote(other)} was her finish, as after a penalty turn."
  }
}

fn stage_name(day: Reconstruction, doubt: Doubt, stage: Size) -> Text {
  day.regatta.stage_name(day.histories[doubt.counted_in()].start, stage)
}

fn entrant(day: Reconstruction, index: Size) -> Text {
  one = day.histories[index]
  start = if day.regatta.starts[one.start].is_abandoned { "the abandoned start of " } else { "" }
  "{day.regatta.label(one.boat)} in {start}{day.regatta.race_name(one.start)}"
}

// If the number points to one boat, this says where she had got to.
fn out_of_place(day: Reconstruction, doubt: Doubt) -> Text {
  sighting = day.book.sightings[doubt.sighting]
  [boat] = sighting.likeliest_boats() else return "No boat with a number like that was due here."
  label = day.regatta.label(boat)
  start = day.regatta.current_start(day.regatta.boats[boat].fleet, sighting.time)
    else return "{label} hadn't started."
  one = day.history_of(boat, start)
  stage = one.roundings.find_last_where(
    rounding => rounding.sighting is not none and rounding.time <= sighting.time
  )
    else return "{label} wasn't due here. She had started at {clock.show(day.regatta.starts[start].time)}."
  reached = day.regatta.stage_name(start, stage)
  "{label} wasn't due here. She had been at {reached} at {clock.show(one.roundings[stage].time)}."
}
