// A boat's progress round the course, with the gaps filled in, and the rules that it has to keep.
// The search that proposes it is too clever to trust, so `keeps_rules` checks what it finds.
import ./clock { Time }
import ./logs { Sighting, SightingId }
import ./pace { Run }
import ./regatta { BoatId, Regatta, Start, StartId }

// A rounding with no sighting is inferred, and its time is an estimate.
pub data Rounding { time: Time, sighting: SightingId? }

// `roundings` has an item for each stage of the course, as far as the last one where she was seen.
pub data History { start: StartId, boat: BoatId, roundings: List<Rounding> }

// Fills each gap between two sightings, in proportion to the legs' expected times.
pub fn of(run: Run, gun: Time, legs: [F64]) -> History {
  var roundings = List<Rounding>(), left = gun
  for step in run.steps {
    first = roundings.size
    whole = legs[first..step.stage + 1].sum()
    var sailed = 0.0
    for stage in first..step.stage {
      sailed += legs[stage]
      seconds = (F64(step.time - left) * sailed / whole).round().to_int()
        else panic("every leg is expected to take some time")
      roundings.push(Rounding { time: Time(left + seconds), sighting: none })
    }

    roundings.push(Rounding { time: step.time, sighting: step.sighting })
    left = step.time
  }

  History { start: run.start, boat: run.boat, roundings }
}

// No sighting counts for two boats, or twice for one.
pub spec fn counts_sightings_once(histories: [History]) -> Bool {
  every a, one in histories {
    every b, other in histories {
      every i, first in one.roundings {
        every j, second in other.roundings {
          if first.sighting is not none and first.sighting == second.sighting { a == b and i == j }
        }
      }
    }
  }
}

// Her roundings are the course's, in order, and her times never go backward.
pub spec fn is_in_course_order(history: History, start: Start) -> Bool {
  history.roundings.size <= start.course.size and every i in 1..history.roundings.size {
    history.roundings[i - 1].time <= history.roundings[i].time
  }
}

// A rounding that isn't marked as inferred has the time of a sighting at that stage's mark, of a
// number that could be hers, which the race officer hasn't dismissed.
pub spec fn is_true_to_log(history: History, start: Start, sightings: [Sighting]) -> Bool {
  every stage, rounding in history.roundings {
    if rounding.sighting is some(id) {
      id < sightings.size
        and stage < start.course.size
        and sightings[id].time == rounding.time
        and sightings[id].mark == start.course[stage].mark
        and not sightings[id].is_dismissed
        and any suspect in sightings[id].suspects { suspect.boat == history.boat }
    }
  }
}

// Nothing is inferred past her last sighting, and so a finish never is.
pub spec fn ends_at_a_sighting(history: History) -> Bool {
  if history.roundings.last() is some(last) { last.sighting is not none } else { true }
}

// Nothing from before a start counts toward it, which shuts out an abandoned start before it.
pub spec fn follows_its_gun(history: History, start: Start) -> Bool {
  every rounding in history.roundings {
    if rounding.sighting is not none {
      rounding.time > start.time
    } else {
      rounding.time >= start.time
    }
  }
}

// A race takes nothing from after its fleet's next start. A boat may sail on from an abandoned
// start through its restarts, but not into the next race.
pub spec fn is_open_at(start: Start, time: Int, regatta: Regatta) -> Bool {
  every later in regatta.starts {
    if later.fleet == start.fleet and start.time < later.time < time {
      start.is_abandoned and later.race == start.race
    }
  }
}

pub spec fn is_entered(boat: BoatId, start: Start, regatta: Regatta) -> Bool {
  boat < regatta.boats.size and regatta.boats[boat].fleet == start.fleet
}

pub spec fn is_sound(history: History, regatta: Regatta, sightings: [Sighting]) -> Bool {
  regatta.starts.get(history.start) is some(start)
    and is_entered(history.boat, start, regatta)
    and is_in_course_order(history, start)
    and is_true_to_log(history, start, sightings)
    and ends_at_a_sighting(history)
    and follows_its_gun(history, start)
    and every rounding in history.roundings { is_open_at(start, rounding.time, regatta) }
}

// No boat has two histories in one start.
pub spec fn has_no_boat_twice(histories: [History]) -> Bool {
  every a, one in histories {
    every b, other in histories {
      if one.start == other.start and one.boat == other.boat { a == b }
    }
  }
}

// Every boat has a history in each of her fleet's starts.
pub spec fn has_every_boat(histories: [History], regatta: Regatta) -> Bool {
  every id, start in regatta.starts {
    every boat, entry in regatta.boats {
      if entry.fleet == start.fleet {
        any one in histories { one.start == id and one.boat == boat }
      }
    }
  }
}

// Once she's been seen in a start, she's no longer sailing an earlier one. So a boat can't both
// sail on from an abandoned start and be in its restart.
pub spec fn sails_one_start_at_a_time(histories: [History]) -> Bool {
  every one in histories {
    every later in histories {
      if one.boat == later.boat and one.start < later.start { is_over_before(one, later) }
    }
  }
}

spec fn is_over_before(one: History, later: History) -> Bool {
  every first in one.roundings {
    every second in later.roundings {
      if second.sighting is not none { first.time < second.time }
    }
  }
}

pub fn keeps_rules(histories: [History], regatta: Regatta, sightings: [Sighting]) -> Bool {
  claim if result { counts_sightings_once(histories) }
  claim if result {
    every history in histories { is_sound(history, regatta, sightings) }
  }

  claim if result {
    has_no_boat_twice(histories) and has_every_boat(histories, regatta)
  }

  claim if result { sails_one_start_at_a_time(histories) }

  histories.all(history => check_history(history, regatta, sightings))
    and check_sharing(histories)
    and check_entries(histories, regatta)
    and check_pairs(histories)
}

fn check_entries(histories: [History], regatta: Regatta) -> Bool {
  claim if result { has_every_boat(histories, regatta) }

  for id, start in regatta.starts {
    for boat, entry in regatta.boats {
      if entry.fleet != start.fleet { continue }
      if not histories.any(one => one.start == id and one.boat == boat) { return false }
    }
  }

  true
}

fn check_pairs(histories: [History]) -> Bool {
  claim if result {
    has_no_boat_twice(histories) and sails_one_start_at_a_time(histories)
  }

  for a, one in histories {
    for b, other in histories {
      if one.boat != other.boat { continue }
      if one.start == other.start and a != b { return false }
      if one.start < other.start and not check_sequence(one, other) { return false }
    }
  }

  true
}

fn check_sequence(one: History, later: History) -> Bool {
  claim if result { is_over_before(one, later) }

  last = one.roundings.max_by(rounding => rounding.time) else return true
  later.roundings.all(rounding => rounding.sighting is none or rounding.time > last.time)
}

fn check_open(start: Start, time: Time, regatta: Regatta) -> Bool {
  claim if result { is_open_at(start, time, regatta) }

  not regatta.starts.any(other => {
    is_restart = start.is_abandoned and other.race == start.race
    other.fleet == start.fleet and other.time > start.time and time > other.time and not is_restart
  })
}

fn check_history(history: History, regatta: Regatta, sightings: [Sighting]) -> Bool {
  claim if result { is_sound(history, regatta, sightings) }

  start = regatta.starts.get(history.start) else return false
  if regatta.boats.get(history.boat)?.fleet != start.fleet { return false }
  roundings = history.roundings
  if roundings.size > start.course.size { return false }
  for stage, rounding in roundings {
    if stage > 0 and roundings[stage - 1].time > rounding.time { return false }
    if rounding.time < start.time or not check_open(start, rounding.time, regatta) { return false }
    if rounding.sighting is some(id) {
      sighting = sightings.get(id) else return false
      if sighting.time != rounding.time or sighting.time <= start.time { return false }
      if sighting.is_dismissed or sighting.mark != start.course[stage].mark { return false }
      if not sighting.suspects.any(suspect => suspect.boat == history.boat) { return false }
    } else if stage == roundings.size - 1 {
      return false
    }
  }

  true
}

// A position in a list of histories, and one in that history's roundings.
pub data RoundingId { history: Size, stage: Size }

pub spec fn is_counted_at(histories: [History], at: RoundingId, id: Int) -> Bool {
  at.history < histories.size
    and at.stage < histories[at.history].roundings.size
    and histories[at.history].roundings[at.stage].sighting is some(counted)
    and counted == id
}

// The map has just the sightings that are counted, each with a rounding where it is.
pub spec fn says_where_counted(histories: [History], found: Map<SightingId, RoundingId>) -> Bool {
  (every id, at in found { is_counted_at(histories, at, id) }) and every history in histories {
    every rounding in history.roundings {
      if rounding.sighting is some(id) { found.has(id) }
    }
  }
}

// Says where each sighting is counted.
pub fn where_counted(histories: [History]) -> Map<SightingId, RoundingId> {
  claim says_where_counted(histories, result)

  var found = Map<SightingId, RoundingId>()
  for index, history in histories {
    for stage, rounding in history.roundings {
      if rounding.sighting is some(id) { found[id] = RoundingId { history: index, stage } }
    }
  }

  found
}

// A sighting that's counted twice has only one of its roundings in the map.
fn check_sharing(histories: [History]) -> Bool {
  claim if result { counts_sightings_once(histories) }

  counted = where_counted(histories)
  for index, history in histories {
    invariant every done in 0..index { is_mapped(histories[done], done, counted) }

    for stage, rounding in history.roundings {
      if rounding.sighting is some(id) and counted.get(id) != RoundingId { history: index, stage } {
        return false
      }
    }
  }

  true
}

spec fn is_mapped(history: History, index: Int, counted: Map<SightingId, RoundingId>) -> Bool {
  every stage, rounding in history.roundings {
    if rounding.sighting is some(id) {
      counted.get(id) is some(at) and at.history == index and at.stage == stage
    }
  }
}
