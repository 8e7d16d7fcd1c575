// What became of each sighting.
import ./clock { Time }
import ./history { RoundingId }
import ./logs { Sighting, SightingId }
import ./reconstruction { Reconstruction }
import ./regatta { BoatId }
import ./track

pub type Fate =
  | counted(RoundingId)
  | double(RoundingId)  // The rounding is counted, from another sighting.
  | abandoned
  | dismissed
  | stray  // Nothing explains it.

pub fn of(day: Reconstruction) -> List<Fate> {
  // No sighting vanishes.
  claim result.size == day.book.sightings.size

  // One that's in a history is listed as counted just there, unless that start was abandoned.
  claim every index, one in day.histories {
    every stage, rounding in one.roundings {
      if rounding.sighting is some(id) {
        result[id] == fate_at(day, RoundingId { history: index, stage })
      }
    }
  }

  // Whatever is said of a sighting is so.
  claim every id, fate in result { is_true_of(day, id, fate) }

  counted_at = history.where_counted(day.histories)
  List.filled_by(day.book.sightings.size, id => fate_of(day, counted_at, id))
}

spec fn fate_at(day: Reconstruction, at: RoundingId) -> Fate {
  if stands(day, at) { :counted(at) } else { :abandoned }
}

spec fn is_true_of(day: Reconstruction, id: Int, fate: Fate) -> Bool {
  sighting = day.book.sightings.get(id) else return false
  if sighting.is_dismissed { return fate is :dismissed }
  match fate {
    :counted(at) => stands(day, at) and history.is_counted_at(day.histories, at, id)
    :double(at) => stands(day, at) and repeats(day, id, at)
    :abandoned => any suspect in sighting.suspects {
      awaits_restart(day, suspect.boat, sighting.time)
        or could_sail_on(day, suspect.boat, sighting.time)
    }
    :dismissed => false
    :stray => true  // `doubts.find` claims that it's raised.
  }
}

// The rounding is in a start that wasn't abandoned.
spec fn stands(day: Reconstruction, at: RoundingId) -> Bool {
  day.histories.get(at.history) is some(one)
    and day.regatta.starts.get(one.start)?.is_abandoned == false
}

// Another sighting gave that rounding, at this mark, within 30 seconds, and this could be her too.
spec fn repeats(day: Reconstruction, id: Int, at: RoundingId) -> Bool {
  day.book.sightings.get(id) is some(sighting)
    and day.histories.get(at.history) is some(one)
    and one.roundings.get(at.stage)?.sighting is some(other)
    and other != id
    and day.book.sightings.get(other) is some(counted)
    and counted.mark == sighting.mark
    and -30 <= counted.time - sighting.time <= 30
    and any suspect in sighting.suspects { suspect.boat == one.boat }
}

spec fn awaits_restart(day: Reconstruction, boat: BoatId, time: Time) -> Bool {
  day.regatta.boats.get(boat) is some(entry)
    and day.regatta.current_start(entry.fleet, time) is some(id)
    and day.regatta.starts[id].is_abandoned
}

// A start of her fleet's was abandoned, and its race was on at this time, give or take a double.
spec fn could_sail_on(day: Reconstruction, boat: BoatId, time: Int) -> Bool {
  any start in day.regatta.starts {
    start.is_abandoned
      and history.is_entered(boat, start, day.regatta)
      and start.time < time + 30
      and history.is_open_at(start, time - 30, day.regatta)
  }
}

fn fate_of(day: Reconstruction, counted_at: Map<SightingId, RoundingId>, id: SightingId) -> Fate {
  proved require history.says_where_counted(day.histories, counted_at)
  claim if counted_at.get(id) is some(at) { result == fate_at(day, at) }
  claim is_true_of(day, id, result)

  sighting = day.book.sightings[id]
  if sighting.is_dismissed { return :dismissed }
  if counted_at.get(id) is some(at) {
    return if is_abandoned(day, at) { :abandoned } else { :counted(at) }
  }

  if repeated_roundings(day, counted_at, id).first() is some(at) {
    return if is_abandoned(day, at) { :abandoned } else { :double(at) }
  }

  if is_between_attempts(day, sighting) { :abandoned } else { :stray }
}

fn is_abandoned(day: Reconstruction, at: RoundingId) -> Bool {
  day.regatta.starts[day.histories[at.history].start].is_abandoned
}

// Returns the other counted roundings that this sighting could be a double of, likeliest first.
// A bare ? stands for a boat that the volunteer couldn't name, so it repeats nobody.
pub fn repeated_roundings(
  day: Reconstruction,
  counted_at: Map<SightingId, RoundingId>,
  id: SightingId,
) -> List<RoundingId> {
  claim if history.says_where_counted(day.histories, counted_at) {
    every at in result { repeats(day, id, at) }
  }

  sightings = day.book.sightings
  sighting = sightings[id]
  from = sightings.partition_point(other => other.time < sighting.time - track.double_seconds)
  to = sightings.partition_point(other => other.time <= sighting.time + track.double_seconds)
  var found = List<(Int, Int, RoundingId)>()
  for other in from..to {
    invariant if history.says_where_counted(day.histories, counted_at) {
      every each_found in found { repeats(day, id, each_found.2) }
    }

    if other == id or sightings[other].mark != sighting.mark { continue }
    at = counted_at.get(other) else continue
    reading = sighting.reading_for(day.histories[at.history].boat) else continue
    if reading != :unread {
      found.push((Int(reading), (sightings[other].time - sighting.time).abs(), at))
    }
  }

  found.sorted_by(((sureness, gap, _)) => (sureness, gap)).map(((_, _, at)) => at)
}

// Whether every boat that the number best fits was in an abandoned start at the time. Such boats
// wander about, so nothing that they do needs explaining.
fn is_between_attempts(day: Reconstruction, sighting: Sighting) -> Bool {
  claim if result {
    any suspect in sighting.suspects { awaits_restart(day, suspect.boat, sighting.time) }
  }

  likeliest = sighting.likeliest_boats()
  not likeliest.is_empty()
    and likeliest.all(boat => day.regatta.is_recalled(day.regatta.boats[boat].fleet, sighting.time))
}
