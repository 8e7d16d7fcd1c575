// A boat's progress round the course, with the gaps filled in, and the rules that it has to keep.
// The search that proposes it is too clever to trust, so `keeps_rules` checks what it finds.
import ./clock { Time }
import ./logs { Sighting, SightingId }
import ./pace { Run }
import ./regatta { BoatId, Start, StartId }

// A rounding with no sighting is inferred, and its time is an estimate.
pub data Rounding { time: Time, sighting: SightingId? }

// `roundings` has an item for each stage of the course, as far as the last one where she was seen.
pub data History { start: StartId, boat: BoatId, roundings: List<Rounding> }

// Fills each gap between two sightings, in proportion to the legs' expected times.
pub fn of(run: Run, gun: Time, legs: [F64]) -> History {
  var roundings = List<Rounding>(), left = gun
  for step in run.steps {
    first = roundings.size
    whole = legs[first..step.stage + 1].sum()
    var sailed = 0.0
    for stage in first..step.stage {
      sailed += legs[stage]
      seconds = (F64(step.time - left) * sailed / whole).round().to_int()
        else panic("every leg is expected to take some time")
      roundings.push(Rounding { time: Time(left + seconds), sighting: none })
    }

    roundings.push(Rounding { time: step.time, sighting: step.sighting })
    left = step.time
  }

  History { start: run.start, boat: run.boat, roundings }
}

// No sighting counts for two boats, or twice for one.
pub spec fn counts_sightings_once(histories: [History]) -> Bool {
  every a, one in histories {
    every b, other in histories {
      every i, first in one.roundings {
        every j, second in other.roundings {
          if first.sighting is not none and first.sighting == second.sighting { a == b and i == j }
        }
      }
    }
  }
}

// Her roundings are the course's, in order, and her times never go backward.
pub spec fn is_in_course_order(history: History, start: Start) -> Bool {
  history.roundings.size <= start.course.size and every i in 1..history.roundings.size {
    history.roundings[i - 1].time <= history.roundings[i].time
  }
}

// A rounding that isn't marked as inferred has the time of a sighting at that stage's mark, of a
// number that could be hers.
pub spec fn is_true_to_log(history: History, start: Start, sightings: [Sighting]) -> Bool {
  every stage, rounding in history.roundings {
    if rounding.sighting is some(id) {
      id < sightings.size
        and stage < start.course.size
        and sightings[id].time == rounding.time
        and sightings[id].mark == start.course[stage].mark
        and any suspect in sightings[id].suspects { suspect.boat == history.boat }
    }
  }
}

// Nothing is inferred past her last sighting, and so a finish never is.
pub spec fn ends_at_a_sighting(history: History) -> Bool {
  if history.roundings.last() is some(last) { last.sighting is not none } else { true }
}

// Nothing from before a start counts toward it, which shuts out an abandoned start before it.
pub spec fn follows_its_gun(history: History, start: Start) -> Bool {
  every rounding in history.roundings {
    if rounding.sighting is not none { rounding.time > start.time }
  }
}

pub spec fn is_sound(history: History, starts: [Start], sightings: [Sighting]) -> Bool {
  history.start < starts.size
    and is_in_course_order(history, starts[history.start])
    and is_true_to_log(history, starts[history.start], sightings)
    and ends_at_a_sighting(history)
    and follows_its_gun(history, starts[history.start])
}

pub fn keeps_rules(histories: [History], starts: [Start], sightings: [Sighting]) -> Bool {
  claim if result { counts_sightings_once(histories) }
  claim if result {
    every history in histories { is_sound(history, starts, sightings) }
  }

  histories.all(history => check_history(history, starts, sightings)) and check_sharing(histories)
}

fn check_history(history: History, starts: [Start], sightings: [Sighting]) -> Bool {
  claim if result { is_sound(history, starts, sightings) }

  start = starts.get(history.start) else return false
  roundings = history.roundings
  if roundings.size > start.course.size { return false }
  for stage, rounding in roundings {
    if stage > 0 and roundings[stage - 1].time > rounding.time { return false }
    if rounding.sighting is some(id) {
      sighting = sightings.get(id) else return false
      if sighting.time != rounding.time or sighting.time <= start.time { return false }
      if sighting.mark != start.course[stage].mark { return false }
      if not sighting.suspects.any(suspect => suspect.boat == history.boat) { return false }
    } else if stage == roundings.size - 1 {
      return false
    }
  }

  true
}

// A position in a list of histories, and one in that history's roundings.
pub data Place { history: Size, stage: Size }

// Says where each sighting is counted.
pub fn places(histories: [History]) -> Map<SightingId, Place> {
  var found = Map<SightingId, Place>()
  for index, history in histories {
    for stage, rounding in history.roundings {
      if rounding.sighting is some(id) { found[id] = Place { history: index, stage } }
    }
  }

  found
}

// A sighting that's counted twice has only one of its places in the map.
fn check_sharing(histories: [History]) -> Bool {
  claim if result { counts_sightings_once(histories) }

  counted = places(histories)
  for index, history in histories {
    invariant every done in 0..index { is_placed(histories[done], done, counted) }

    for stage, rounding in history.roundings {
      if rounding.sighting is some(id) and counted.get(id) != Place { history: index, stage } {
        return false
      }
    }
  }

  true
}

spec fn is_placed(history: History, index: Int, counted: Map<SightingId, Place>) -> Bool {
  every stage, rounding in history.roundings {
    if rounding.sighting is some(id) {
      counted.get(id) is some(place) and place.history == index and place.stage == stage
    }
  }
}
