// Puts the doubts into words.
import printf
import ./clock
import ./doubts { Doubt, Reason }
import ./fates { Fate }
import ./history { History }
import ./logs { Sighting, SightingId }
import ./reconstruction { Reconstruction }
import ./track

const how_to_settle = """
  To settle one, take the step that it gives, and run this again. If it gives none, add the answer
  to the number in its log, in place of any that it has: 34=1234 says who it was, 34=1234! makes it
  count even though she wasn't due, and 34=nobody leaves it out. Retirements go in the regatta file.
  """

const at_the_finish = """
  At the finishing mark, a ! on a boat's last sighting in a race makes that sighting her finish,
  unless she's retired.
  """

// Whether a ! on a sighting would make it her finish, and what the report then has to say.
table Effect     | warning: Str {
  no_finish      | ""
  finish_if_last | ", which makes this sighting her finish if it's her last"
  finish         | ", which makes this sighting her finish"
}

// The doubts are numbered from 1, in the order given.
pub fn write(day: Reconstruction, all_fates: [Fate], all_doubts: [Doubt]) -> Text {
  var text = "DOUBTS\n", needs_warning = false
  if not day.book.unreadable.is_empty() { text.add("\nLeft out, because they couldn't be read:\n") }
  for problem in day.book.unreadable {
    add_line(edit text, "  {problem.source.show()}  {problem.reason}")
  }

  for index, doubt in all_doubts {
    if all_doubts.get(index - 1)?.is_urgent != doubt.is_urgent {
      text.add(
        if doubt.is_urgent {
          "\nThese could change the results:\n"
        } else {
          "\nThese are at the buoys:\n"
        }
      )
    }

    sighting = day.book.sightings[doubt.sighting]
    number = "{index + 1}.".pad_start(4)
    add_line(
      edit text,
      "{number} {quote(day, sighting)}: {fate_text(day, all_fates[doubt.sighting])}",
    )
    var steps = List<Text>()
    for reason in doubt.reasons {
      add_line(edit text, "       {explain(day, doubt, reason)}")
      if advice(day, doubt, reason) is some(step) { steps.push_unique(step) }
    }

    for step in steps { add_line(edit text, "       {step}") }
    if steps.is_empty() and day.regatta.is_finishing_mark(sighting.mark) { needs_warning = true }
  }

  if not all_doubts.is_empty() {
    text.add("\n{how_to_settle}\n")
    if needs_warning { text.add("{at_the_finish}\n") }
  } else if day.book.unreadable.is_empty() {
    text.add("\nThere are none.\n")
  }

  text
}

pub fn citation(numbers: [Int]) -> Text {
  "see doubt {numbers.map(number => "{number}").join(", ")}"
}

pub fn fate_text(day: Reconstruction, fate: Fate) -> Text {
  match fate {
    :counted(place) =>
      "{day.describe(place)} in {day.regatta.race_name(day.histories[place.history].start)}"
    :double(place) => "set aside, as a double of {day.describe(place)}"
    :abandoned => "set aside, as it's from an abandoned start"
    :dismissed => "set aside, as it was ruled to be nobody"
    :stray => "set aside, as it fits no boat"
  }
}

// Any of it may have come from a log.
fn add_line(edit text: Text, line: Str) { text.add("{printf.replace_control_chars(line)}\n") }

fn quote(day: Reconstruction, sighting: Sighting) -> Text {
  mark = day.regatta.marks[sighting.mark]
  "{sighting.source.show()} \"{clock.show(sighting.time)} {mark} {sighting.typed}\""
}

fn explain(day: Reconstruction, doubt: Doubt, reason: Reason) -> Text {
  match reason {
    :unknown_number => "No boat is entered with a number like that."
    :out_of_place => out_of_place(day, doubt)
    :impossible_ruling =>
      "The ruling can't be followed: she wasn't racing or wasn't due, or it's out of course order."
    :missed_nearby(places) =>
      "Due about then, and not seen: {places.map(place => day.describe(place)).join("; ")}."
    :could_be(rival) => "It fits {entrant(day, rival)} nearly as well."
    :may_have_sailed_on => "She may have sailed on from the abandoned start."
    :sailed_on => "She seems to have sailed on after the restart."
    :tail_ender(last, _) => "She may still have been sailing the race before, after {quote(day, day.book.sightings[last])}."
    :no_finish => "She wasn't seen to finish, and this is her last sighting. Did she retire?"
    :may_be_finish_of(racing) => "It could be the missing finish of {entrant(day, racing)}."
    :still_racing(after) => "It has her still racing after {day.regatta.label(day.histories[after].boat)} finished, so she's placed lower than her `finished` line says."
    :guessed_finish => "The number is a guess, from when she was due."
    :may_be_double(place) => "It may be a double of {day.describe(place)}."
    :rarely_named => "Most of her sightings have a number that fits another boat as well."
    :unseen_lap(stage) =>
      "Nobody made out her number for a whole lap before {stage_name(day, doubt, stage)}."
    :too_quick(stage) =>
      "She reached {stage_name(day, doubt, stage)} much too soon. Did she sail the whole course?"
    :late_finish => "She finished long after she was due."
    :too_close(ahead) => "By another clock, she could be ahead of {quote(day, day.book.sightings[ahead])}. Put both in one log, in order."
    :logs_disagree(ahead, log) => "{log} has her ahead of the boat in {quote(day, day.book.sightings[ahead])}. Rule =nobody on the sighting that's wrong."
    :earlier_double(other) =>
      "She gains a place if {quote(day, day.book.sightings[other])} was her finish."
    :later_double(other) => "She loses a place if {quote(day, day.book.sightings[other])} was her finish, as after a penalty turn."
  }
}

// Returns the steps that settle a reason, unless `how_to_settle` says enough.
fn advice(day: Reconstruction, doubt: Doubt, reason: Reason) -> Text? {
  sighting = day.book.sightings[doubt.sighting]
  dismiss = "write {ruling(sighting, "nobody")} here"
  if reason is :impossible_ruling {
    if sighting.is_vouched_for() {
      return "Correct it, or any ruling that contradicts it, or else {dismiss}."
    }

    effect = doubt.subject.map(index => effect_of(day, day.histories[index], doubt.sighting))
    vouch = "write {sighting.typed}! here{(effect else :no_finish).warning}"
    return "If she had sailed the course this far, {vouch}. If not, {dismiss}."
  }

  if reason is :may_be_finish_of(racing) {
    hers = day.regatta.label(day.histories[racing].boat)
    return "If it was {hers}, write {ruling(sighting, hers)} here. If not, {dismiss}."
  }

  one = day.histories[try doubt.subject]
  label = day.regatta.label(one.boat)
  vouch = vouch_step(day, doubt, one, doubt.sighting)
  start = "the {clock.show(day.regatta.starts[day.regatta.last_attempt(one.start)].time)} start"
  sail = day.regatta.boats[one.boat].sail
  retire = "list {sail} as retired from {start}"
  match reason {
    :unseen_lap(_) | :too_quick(_) =>
      "If she sailed the whole course from {start}, {vouch}. If not, {retire}."

    // One ! on her finish would settle both, so they're asked as one question.
    :may_have_sailed_on if doubt.reasons.any(other => other is :unseen_lap(_) | :too_quick(_)) =>
      none
    :may_have_sailed_on | :sailed_on if effect_of(day, one, doubt.sighting) == :finish => "If she had restarted and sailed the whole course, {vouch}. If she restarted but this wasn't her finish, {dismiss}. If she never did, {retire}."
    :may_have_sailed_on | :sailed_on => "If she had restarted, {vouch}. If she came back to start later, {dismiss}. If she never did, {retire}."
    :tail_ender(_, first) =>
      "If she started this race, {vouch_step(day, doubt, one, first)}. If not, {retire}."
    :no_finish => {
      missed = "If her finish was missed, and it was before her fleet's next start, add a line for it. If not, {retire}."
      last = day.last_named(one) else doubt.sighting
      if effect_of(day, one, last) != :finish { return missed }
      "If she had sailed the whole course by then, {vouch_step(day, doubt, one, last)}. {missed}"
    }
    :still_racing(after) => {
      leader = day.regatta.boats[day.histories[after].boat].sail
      "If she was still racing, correct that line, as in `finished {sail} after {leader}`. If not, {dismiss}."
    }
    :earlier_double(id) | :later_double(id) => {
      other = day.book.sightings[id]
      switch = if could_be_finish(day, one, other) {
        "write {ruling(other, label)} in {quote(day, other)}"
      } else {
        dismiss
      }

      "If this was her finish, write {ruling(sighting, label)} here. If that was, {switch}."
    }
    else => none
  }
}

// Returns the step of putting a ! on one of her sightings.
fn vouch_step(day: Reconstruction, doubt: Doubt, one: History, id: SightingId) -> Text {
  sighting = day.book.sightings[id]
  place = if id == doubt.sighting { "here" } else { "in {quote(day, sighting)}" }
  "write {ruling(sighting, day.regatta.label(one.boat))}! {place}{effect_of(day, one, id).warning}"
}

fn effect_of(day: Reconstruction, one: History, id: SightingId) -> Effect {
  sighting = day.book.sightings[id]
  current = day.regatta.current_start(day.regatta.starts[one.start].fleet, sighting.time)
    else return :no_finish
  start = day.regatta.starts[current]
  if start.is_abandoned or sighting.mark != start.finishing_mark() { return :no_finish }
  if start.course.count(stage => stage.mark == sighting.mark) == 1 { return :finish }

  // A later guess only matters if it's her finish.
  is_last = doubts.same_race(day, one).all(index => {
    attempt = day.histories[index]
    later = attempt.roundings.get(start.finish())?.sighting else day.last_named(attempt)
    (later else id) <= id
  })

  if is_last and not start.retired.has(one.boat) { :finish } else { :finish_if_last }
}

// No ruling can make a double her finish if it's after the next start, or too near her last buoy.
fn could_be_finish(day: Reconstruction, one: History, double: Sighting) -> Bool {
  start = day.regatta.starts[one.start]
  before = one.roundings.get(start.finish() - 1)?.time else start.time
  day.regatta.current_start(start.fleet, double.time) == one.start
    and double.time > before + track.double_seconds
}

// Returns a sighting's word with this answer, in place of any that it has.
fn ruling(sighting: Sighting, answer: Str) -> Text { "{sighting.typed.cut('=').0}={answer}" }

fn stage_name(day: Reconstruction, doubt: Doubt, stage: Size) -> Text {
  day.regatta.stage_name(day.histories[doubt.counted_in()].start, stage)
}

fn entrant(day: Reconstruction, index: Size) -> Text {
  one = day.histories[index]
  start = if day.regatta.starts[one.start].is_abandoned { "the abandoned start of " } else { "" }
  "{day.regatta.label(one.boat)} in {start}{day.regatta.race_name(one.start)}"
}

// If the number points to one boat, this says where she had got to.
fn out_of_place(day: Reconstruction, doubt: Doubt) -> Text {
  sighting = day.book.sightings[doubt.sighting]
  [boat] = sighting.likeliest_boats() else return "No boat with a number like that was due here."
  label = day.regatta.label(boat)
  start = day.regatta.current_start(day.regatta.boats[boat].fleet, sighting.time)
    else return "{label} hadn't started."
  one = day.history_of(boat, start)
  stage = one.roundings.find_last_where(
    rounding => rounding.sighting is not none and rounding.time <= sighting.time
  )
    else return "{label} wasn't due here. She had started at {clock.show(day.regatta.starts[start].time)}."
  place = day.regatta.stage_name(start, stage)
  "{label} wasn't due here. She had been at {place} at {clock.show(one.roundings[stage].time)}."
}
