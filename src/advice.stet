// The steps that the race officer can take to settle a doubt.
import ./clock
import ./doubts { Doubt, Reason }
import ./history { History }
import ./logs { Sighting, SightingId }
import ./reconstruction { Reconstruction }
import ./results
import ./track

// What a ! on a sighting would do, and what the report then has to say.
table Effect           | warning: Str {
  only_counts          | ""
  makes_finish_if_last | ", which makes this sighting her finish if it's her last"
  makes_finish         | ", which makes this sighting her finish"
}

// Returns none if the answers at the foot of the report say enough.
pub fn for_reason(day: Reconstruction, doubt: Doubt, reason: Reason) -> Text? {
  match reason {
    :impossible_ruling => on_ruling(day, doubt)
    :unseen_lap(_) | :too_quick(_) => on_course(day, doubt)

    // One ! on her finish would settle both, so they're asked as one question.
    :may_have_sailed_on if doubt.reasons.any(other => other is :unseen_lap(_) | :too_quick(_)) =>
      none
    :may_have_sailed_on | :sailed_on => on_restart(day, doubt)
    :tail_ender(_, first) => on_tail_ender(day, doubt, first)
    :no_finish => on_missing_finish(day, doubt)
    :may_be_finish_of(racing) => on_finish_set_aside(day, doubt, day.histories[racing])
    :still_racing(after) => on_finished_line(day, doubt, day.histories[after])
    :earlier_double(other) | :later_double(other) => on_two_crossings(day, doubt, other)
    else => none
  }
}

fn on_ruling(day: Reconstruction, doubt: Doubt) -> Text {
  sighting = day.book.sightings[doubt.sighting]
  dismiss = dismiss_step(day, doubt)
  if sighting.is_vouched_for() {
    return "Correct it, or any ruling that contradicts it, or else {dismiss}."
  }

  effect = doubt.subject.map(index => effect_of(day, day.histories[index], doubt.sighting))
  vouch = "write {sighting.typed}! here{(effect else :only_counts).warning}"
  "If she had sailed the course this far, {vouch}. If not, {dismiss}."
}

fn on_course(day: Reconstruction, doubt: Doubt) -> Text {
  one = day.histories[doubt.counted_in()]
  vouch = vouch_step(day, doubt, doubt.sighting)
  retire = retire_step(day, doubt)
  "If she sailed the whole course from {start_name(day, one)}, {vouch}. If not, {retire}."
}

fn on_restart(day: Reconstruction, doubt: Doubt) -> Text {
  vouch = vouch_step(day, doubt, doubt.sighting)
  dismiss = dismiss_step(day, doubt)
  retire = retire_step(day, doubt)
  if effect_of(day, day.histories[doubt.counted_in()], doubt.sighting) == :makes_finish {
    "If she had restarted and sailed the whole course, {vouch}. If she restarted but this wasn't her finish, {dismiss}. If she never did, {retire}."
  } else {
    "If she had restarted, {vouch}. If she came back to start later, {dismiss}. If she never did, {retire}."
  }
}

// `first` is her first sighting in the new race.
fn on_tail_ender(day: Reconstruction, doubt: Doubt, first: SightingId) -> Text {
  "If she started this race, {vouch_step(day, doubt, first)}. If not, {retire_step(day, doubt)}."
}

fn on_missing_finish(day: Reconstruction, doubt: Doubt) -> Text {
  one = day.histories[doubt.counted_in()]
  missed = "If her finish was missed, and it was before her fleet's next start, add a line for it. If not, {retire_step(day, doubt)}."
  last = day.last_unguessed(one) else doubt.sighting
  if effect_of(day, one, last) != :makes_finish { return missed }
  "If she had sailed the whole course by then, {vouch_step(day, doubt, last)}. {missed}"
}

fn on_finish_set_aside(day: Reconstruction, doubt: Doubt, racing: History) -> Text {
  label = day.regatta.label(racing.boat)
  ruled = ruling(day.book.sightings[doubt.sighting], label)
  "If it was {label}, write {ruled} here. If not, {dismiss_step(day, doubt)}."
}

fn on_finished_line(day: Reconstruction, doubt: Doubt, leader: History) -> Text {
  sail = day.regatta.boats[day.histories[doubt.counted_in()].boat].sail
  line = "finished {sail} after {day.regatta.boats[leader.boat].sail}"
  "If she was still racing, correct that line, as in `{line}`. If not, {dismiss_step(day, doubt)}."
}

fn on_two_crossings(day: Reconstruction, doubt: Doubt, other: SightingId) -> Text {
  one = day.histories[doubt.counted_in()]
  label = day.regatta.label(one.boat)
  keep = "write {ruling(day.book.sightings[doubt.sighting], label)} here"
  switch = if could_be_finish(day, one, day.book.sightings[other]) {
    "write {ruling(day.book.sightings[other], label)} in {day.quote(other)}"
  } else {
    dismiss_step(day, doubt)
  }

  "If this was her finish, {keep}. If that was, {switch}."
}

// No ruling can make a double her finish if it's after the next start, or too near her last buoy.
fn could_be_finish(day: Reconstruction, one: History, double: Sighting) -> Bool {
  start = day.regatta.starts[one.start]
  before = one.roundings.get(start.finish() - 1)?.time else start.time
  day.regatta.current_start(start.fleet, double.time) == one.start
    and double.time > before + track.double_seconds
}

fn dismiss_step(day: Reconstruction, doubt: Doubt) -> Text {
  "write {ruling(day.book.sightings[doubt.sighting], "nobody")} here"
}

fn retire_step(day: Reconstruction, doubt: Doubt) -> Text {
  one = day.histories[doubt.counted_in()]
  "list {day.regatta.boats[one.boat].sail} as retired from {start_name(day, one)}"
}

// Returns the step of putting a ! on one of her sightings.
fn vouch_step(day: Reconstruction, doubt: Doubt, id: SightingId) -> Text {
  one = day.histories[doubt.counted_in()]
  ruled = ruling(day.book.sightings[id], day.regatta.label(one.boat))
  location = if id == doubt.sighting { "here" } else { "in {day.quote(id)}" }
  "write {ruled}! {location}{effect_of(day, one, id).warning}"
}

// This warns in more cases than `overrides.finish_where_vouched` acts. It speaks of the next fit,
// with the ! in the log, and has to warn wherever that could make the sighting her finish.
fn effect_of(day: Reconstruction, one: History, id: SightingId) -> Effect {
  // The ! puts it in the start that her fleet was sailing, even if an abandoned one has it now.
  sighting = day.book.sightings[id]
  current = day.regatta.current_start(day.regatta.starts[one.start].fleet, sighting.time)
    else return :only_counts
  start = day.regatta.starts[current]
  if start.is_abandoned or sighting.mark != start.finishing_mark() { return :only_counts }

  // A ! counts however soon she came. So if only the finish is at this mark, the search itself
  // makes it her finish, even if she's retired or has later sightings.
  if start.course.count(stage => stage.mark == sighting.mark) == 1 { return :makes_finish }

  // A later guess only matters if it's her finish. Each attempt is held against the course of
  // `start`, which may be shorter than her own.
  is_last = day.attempts_of(one).all(index => {
    attempt = day.histories[index]
    later = results.crossing_of(attempt, start)?.sighting else day.last_unguessed(attempt)
    (later else id) <= id
  })

  // The next fit may drop her later sightings, and may find that this is a retired boat's finish.
  if is_last and not start.retired.has(one.boat) { :makes_finish } else { :makes_finish_if_last }
}

// Returns a sighting's word with this answer, in place of any that it has.
fn ruling(sighting: Sighting, answer: Str) -> Text { "{sighting.typed.cut('=').0}={answer}" }

// Names the last start of her race, which is the one that she can retire from.
fn start_name(day: Reconstruction, one: History) -> Text {
  "the {clock.show(day.regatta.starts[day.regatta.last_attempt(one.start)].time)} start"
}
