// Who finished where.
import ./clock { Time }
import ./history { History }
import ./logs { SightingId }
import ./reconstruction { Reconstruction }
import ./regatta { BoatId, Start, StartId }

pub data Finish { boat: BoatId, time: Time, sighting: SightingId }

// Returns none unless she sailed the whole course of a race that counts, and isn't out of it.
pub fn finish_of(history: History, start: Start) -> Finish? {
  if start.is_abandoned or start.is_out(history.boat) { return none }
  last = try history.roundings.get(start.finish())
  Finish { boat: history.boat, time: last.time, sighting: try last.sighting }
}

// Returns a race's finishers, winner first. Within a second, they're in the order they were typed.
pub fn finishers(day: Reconstruction, id: StartId) -> List<Finish> {
  require id < day.regatta.starts.size
  spec start = day.regatta.starts[id]

  // A finish time is never invented, and never comes from another race.
  claim every finish in result { was_seen(day, start, finish) }

  // Only a boat of this fleet is placed, and only by the end of her own history in this start.
  claim every finish in result { history.is_entered(finish.boat, start, day.regatta) }
  claim every finish in result {
    any one in day.histories { one.start == id and ends_with(one, start, finish) }
  }

  // No boat has two places, and no sighting gives two.
  claim result.all_distinct(finish => finish.boat)
  claim result.all_distinct(finish => finish.sighting)

  // Nobody is placed ahead of a boat that finished before her.
  claim every behind in 0..result.size {
    every ahead in 0..behind { beats(result[ahead], result[behind]) }
  }

  // An abandoned start has no results, and a boat that retired or was penalized has no place.
  claim every finish in result {
    not start.is_abandoned
      and not start.retired.has(finish.boat)
      and not start.penalties.has(finish.boat)
  }

  // Any other boat whose history reaches the end of the course has one.
  claim every one in day.histories {
    if one.start == id and one.roundings.size == start.course.size and start.course.size > 0 {
      start.is_abandoned
        or start.retired.has(one.boat)
        or start.penalties.has(one.boat)
        or any finish in result { finish.boat == one.boat }
    }
  }

  var found = List<Finish>()
  for at, one in day.histories {
    invariant every finish in found {
      any done in day.histories[..at] { done.start == id and ends_with(done, start, finish) }
    }

    if one.start == id and finish_of(one, day.regatta.starts[id]) is some(finish) {
      found.push(finish)
    }
  }

  spec unsorted = found
  placed = found.sorted_by(finish => (finish.time, finish.sighting))
  proof permutation_distinct(placed, unsorted, finish => finish.boat)
  placed
}

// Returns the positions of a race's histories: the finishers', and then the rest by how far they
// got.
pub fn standings(day: Reconstruction, id: StartId) -> List<Size> {
  require id < day.regatta.starts.size

  // Each boat in the race is listed just once, and no other is.
  claim every index in result { day.histories.get(index)?.start == id }
  claim every index, one in day.histories {
    if one.start == id { result.has(index) }
  }

  claim result.all_distinct(index => index)

  claim every place, finish in finishers(day, id) {
    place < result.size and day.histories.get(result[place])?.boat == finish.boat
  }

  var unplaced = day.find_histories(one => one.start == id)
  spec entered = unplaced
  unplaced.sort_by_int(index => -day.histories[index].roundings.size)
  var placed = List<Size>()
  finishes = finishers(day, id)
  for done, finish in finishes {
    invariant is_permutation(placed + unplaced, entered)
    invariant placed.size == done
    invariant every place in 0..done {
      day.histories.get(placed[place])?.boat == finishes[place].boat
    }

    at = unplaced.find_where(index => day.histories[index].boat == finish.boat)
      else panic("a finisher raced")
    placed.push(unplaced.remove(at))
  }

  placed + unplaced
}

// The logbook has the sightings of one second in the order they were typed.
spec fn beats(one: Finish, other: Finish) -> Bool {
  one.time < other.time or (one.time == other.time and one.sighting < other.sighting)
}

spec fn ends_with(one: History, start: Start, finish: Finish) -> Bool {
  one.boat == finish.boat
    and one.roundings.size == start.course.size
    and one.roundings.last()?.sighting == finish.sighting
}

// Somebody logged a number that could be hers, at the finishing mark, at that time, after the gun
// and no later than the fleet's next one.
spec fn was_seen(day: Reconstruction, start: Start, finish: Finish) -> Bool {
  day.book.sightings.get(finish.sighting) is some(sighting)
    and sighting.time == finish.time
    and sighting.time > start.time
    and history.is_open_at(start, sighting.time, day.regatta)
    and start.course.last()?.mark == sighting.mark
    and any suspect in sighting.suspects { suspect.boat == finish.boat }
}
