// Who finished where.
import ./clock { Time }
import ./history { History }
import ./logs { SightingId }
import ./reconstruction { Reconstruction }
import ./regatta { BoatId, Start, StartId }

pub data Finish { boat: BoatId, time: Time, sighting: SightingId }

// Returns none unless she sailed the whole course of a race that counts, and didn't retire.
pub fn finish_of(history: History, start: Start) -> Finish? {
  if start.is_abandoned or start.retired.has(history.boat) { return none }
  last = try history.roundings.get(start.finish())
  Finish { boat: history.boat, time: last.time, sighting: try last.sighting }
}

// Returns a race's finishers, winner first. Within a second, they're in the order they were typed.
pub fn finishers(day: Reconstruction, id: StartId) -> List<Finish> {
  require id < day.regatta.starts.size
  spec start = day.regatta.starts[id]

  // A finish time is never invented, and never comes from before the race's own start.
  claim every finish in result { was_seen(day, start, finish) }

  // Nobody is placed ahead of a boat that finished before her.
  claim every i in 1..result.size { result[i - 1].time <= result[i].time }

  // An abandoned start has no results, and a boat that retired has no place.
  claim every finish in result {
    not start.is_abandoned and not start.retired.has(finish.boat)
  }

  // Any other boat whose history reaches the end of the course has one.
  claim every one in day.histories {
    if one.start == id and one.roundings.size == start.course.size and start.course.size > 0 {
      start.is_abandoned
        or start.retired.has(one.boat)
        or any finish in result { finish.boat == one.boat }
    }
  }

  var found = List<Finish>()
  for one in day.histories {
    if one.start == id and finish_of(one, day.regatta.starts[id]) is some(finish) {
      found.push(finish)
    }
  }

  found.sorted_by(finish => (finish.time, finish.sighting))
}

// Somebody logged a number that could be hers, at the finishing mark, at that time, after the gun.
spec fn was_seen(day: Reconstruction, start: Start, finish: Finish) -> Bool {
  day.book.sightings.get(finish.sighting) is some(sighting)
    and sighting.time == finish.time
    and sighting.time > start.time
    and start.course.last()?.mark == sighting.mark
    and any suspect in sighting.suspects { suspect.boat == finish.boat }
}
