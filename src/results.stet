// Who finished where.
import ./clock { Time }
import ./history { History, Rounding }
import ./logs { SightingId }
import ./ranks { Rank }
import ./reconstruction { Reconstruction }
import ./regatta { BoatId, Start, StartId }

pub data Finish { boat: BoatId, time: Time, sighting: SightingId }

// A boat that has a place. She has no `finish` if she's placed by hand. `as_written` is what her
// rank would be if no sighting overruled her `finished` line.
pub data Placing { boat: BoatId, finish: Finish?, rank: Rank, as_written: Rank }

// Returns none unless she sailed the whole course of a race that counts, and isn't out of it.
pub fn finish_of(history: History, start: Start) -> Finish? {
  if start.is_abandoned or start.is_out(history.boat) { return none }
  crossing_of(history, start)
}

// Returns her crossing of the finishing line, if her lap history reaches the end of this start's
// course, even if it gives her no place.
pub fn crossing_of(history: History, start: Start) -> Finish? {
  last = try history.roundings.get(start.finish())
  Finish { boat: history.boat, time: last.time, sighting: try last.sighting }
}

// Returns a race's finishers, winner first. Within a second, they're in the order they were typed.
pub fn finishers(day: Reconstruction, id: StartId) -> List<Finish> {
  require id < day.regatta.starts.size
  spec start = day.regatta.starts[id]

  // A finish time is never invented, and never comes from another race.
  claim every finish in result { was_seen(day, start, finish) }

  // Only a boat of this fleet is placed, and only by the end of her own history in this start.
  claim every finish in result { history.is_entered(finish.boat, start, day.regatta) }
  claim every finish in result {
    any one in day.histories { one.start == id and ends_with(one, start, finish) }
  }

  // No boat has two places, and no sighting gives two.
  claim result.all_distinct(finish => finish.boat)
  claim result.all_distinct(finish => finish.sighting)

  // Nobody is placed ahead of a boat that finished before her.
  claim every behind in 0..result.size {
    every ahead in 0..behind { beats(result[ahead], result[behind]) }
  }

  // An abandoned start has no results, and a boat that retired or was penalized has no place.
  claim every finish in result {
    not start.is_abandoned
      and not start.retired.has(finish.boat)
      and not start.penalties.has(finish.boat)
  }

  // Any other boat whose history reaches the end of the course has one.
  claim every one in day.histories {
    if one.start == id and one.roundings.size == start.course.size and start.course.size > 0 {
      start.is_abandoned
        or start.retired.has(one.boat)
        or start.penalties.has(one.boat)
        or any finish in result { finish.boat == one.boat }
    }
  }

  var found = List<Finish>()
  for at, one in day.histories {
    invariant every finish in found {
      any done in day.histories[..at] { done.start == id and ends_with(done, start, finish) }
    }

    if one.start == id and finish_of(one, day.regatta.starts[id]) is some(finish) {
      found.push(finish)
    }
  }

  spec unsorted = found
  placed = found.sorted_by(finish => (finish.time, finish.sighting))
  proof permutation_distinct(placed, unsorted, finish => finish.boat)
  placed
}

// Returns none unless she has a `finished` line that does something. The boat that she follows
// needn't have a place, or a penalty for that boat would cost her hers.
pub fn hand_placing(day: Reconstruction, one: History) -> Placing? {
  claim if result is some(placing) {
    placing.boat == one.boat and placing.finish is none and placing.rank is not :finisher(_)
  }

  claim if day.histories.has(one) { (result is not none) == is_placed_by_hand(day, one) }
  claim if day.histories.has(one) and result is some(placing) {
    every finish in finishers(day, one.start) {
      Rank.finisher(finish.sighting).is_ahead_of(placing.rank) == goes_behind(day, one, finish)
    }
  }

  start = day.regatta.starts[one.start]
  line = try start.finished.find_where(written => written.boat == one.boat)
  if start.is_abandoned or start.is_out(one.boat) { return none }
  if crossing_of(one, start) is not none { return none }
  var as_written = Rank.first(line)
  if start.finished[line].after is some(leader) {
    as_written = :after(try crossing_of(day.history_of(leader, one.start), start)?.sighting, line)
  }

  var rank = as_written
  if last_home_while_racing(day, one) is some(crossing) { rank = as_written.moved_behind(crossing) }
  Placing { boat: one.boat, finish: none, rank, as_written }
}

// Returns the last finish from before she was last seen racing, since no line can put her ahead of
// that boat.
fn last_home_while_racing(day: Reconstruction, one: History) -> SightingId? {
  claim if day.histories.has(one) {
    every finish in finishers(day, one.start) {
      is_no_later(finish, result) == was_racing_after(day, one, finish.time)
    }
  }

  seen = try one.roundings.last_where(rounding => shows_still_racing(day, one.boat, rounding))
  prove if day.histories.has(one) {
    every finish in finishers(day, one.start) {
      was_racing_after(day, one, finish.time) == (finish.time < seen.time)
    }
  }

  last_home_before(day, one.start, seen.time)
}

// Returns the last finish before this time. A penalized boat's counts, so that a penalty moves
// nobody else.
fn last_home_before(day: Reconstruction, id: StartId, time: Time) -> SightingId? {
  require id < day.regatta.starts.size
  claim every finish in finishers(day, id) { is_no_later(finish, result) == (finish.time < time) }

  start = day.regatta.starts[id]
  var latest: SightingId? = none
  for at, other in day.histories {
    invariant if latest is some(last) {
      day.book.sightings.get(last) is some(sighting) and sighting.time < time
    }

    invariant every done in day.histories[..at] {
      if done.start == id and finish_of(done, start) is some(finish) and finish.time < time {
        is_no_later(finish, latest)
      }
    }

    if other.start != id or start.retired.has(other.boat) { continue }
    if crossing_of(other, start) is some(finish) and finish.time < time {
      latest = max(latest else finish.sighting, finish.sighting)
    }
  }

  latest
}

// A guess or a shared piece is hers only because she was due, so it can't show that she was still
// racing.
fn shows_still_racing(day: Reconstruction, boat: BoatId, rounding: Rounding) -> Bool {
  sighting = day.book.sightings[rounding.sighting else return false]
  sighting.fits_without_guessing(boat) and not sighting.is_shared_piece_of(boat)
}

// Returns a race's finishers and the boats that are placed by hand, winner first.
pub fn placings(day: Reconstruction, id: StartId) -> List<Placing> {
  require id < day.regatta.starts.size
  spec timed = finishers(day, id)

  // Every finisher has a place, and only a finisher has a time, which is her own.
  claim every finish in timed {
    any placing in result { placing.finish == finish }
  }

  claim every placing in result {
    if placing.finish is some(finish) { timed.has(finish) and finish.boat == placing.boat }
  }

  // The others are just the boats whose `finished` lines do something.
  claim every placing in result {
    placing.finish is not none or any one in day.histories {
      one.start == id and one.boat == placing.boat and is_placed_by_hand(day, one)
    }
  }

  claim every one in day.histories {
    if one.start == id and is_placed_by_hand(day, one) {
      any placing in result { placing.boat == one.boat and placing.finish is none }
    }
  }

  claim result.all_distinct(placing => placing.boat)

  // No line changes the order of the finishers.
  claim every behind in 0..result.size {
    every ahead in 0..behind {
      if result[ahead].finish is some(one) and result[behind].finish is some(other) {
        beats(one, other)
      }
    }
  }

  // A boat that's placed by hand is behind just the finishers that she should be.
  claim every hers, placing in result {
    every theirs, other in result {
      every one in day.histories {
        if one.start == id
            and one.boat == placing.boat
            and placing.finish is none
            and other.finish is some(finish) {
          (theirs < hers) == goes_behind(day, one, finish)
        }
      }
    }
  }

  var found = finishers(day, id).map(finish => Placing {
    boat: finish.boat,
    finish,
    rank: :finisher(finish.sighting),
    as_written: :finisher(finish.sighting),
  })

  for at, one in day.histories {
    invariant every placing in found {
      if placing.finish is some(finish) {
        timed.has(finish)
          and placing.boat == finish.boat
          and placing.rank == :finisher(finish.sighting)
      } else {
        any done in day.histories[..at] { done.start == id and hand_placing(day, done) == placing }
      }
    }

    if one.start == id and hand_placing(day, one) is some(placing) { found.push(placing) }
  }

  order = found.sorted_by(placing => placing.rank.sort_key())
  prove every behind in 0..order.size {
    every ahead in 0..behind { not order[behind].rank.is_ahead_of(order[ahead].rank) }
  }

  order
}

// A sighting of a boat that's placed by hand, which has her still racing after the finish `behind`.
pub data Overruling { sighting: SightingId, behind: SightingId }

// Returns the sightings that put a boat behind one that the `finished` lines have her ahead of.
pub fn overrulings(day: Reconstruction, id: StartId) -> List<Overruling> {
  var found = List<Overruling>()
  order = placings(day, id)
  for at, placing in order {
    if placing.rank == placing.as_written { continue }

    // This is the best placed of the boats that she has dropped behind.
    passed_by = order[..at].first_where(other => placing.as_written.is_ahead_of(other.as_written))
      else continue
    for rounding in day.history_of(placing.boat, id).roundings {
      sighting = rounding.sighting else continue
      if not shows_still_racing(day, placing.boat, rounding) { continue }
      behind = last_home_before(day, id, rounding.time) else continue
      if passed_by.rank.is_ahead_of(placing.as_written.moved_behind(behind)) {
        found.push(Overruling { sighting, behind })
      }
    }
  }

  found
}

// Returns the positions of a race's histories: the placed boats', and then the rest by how far they
// got.
pub fn standings(day: Reconstruction, id: StartId) -> List<Size> {
  require id < day.regatta.starts.size

  // Each boat in the race is listed just once, and no other is.
  claim every index in result { day.histories.get(index)?.start == id }
  claim every index, one in day.histories {
    if one.start == id { result.has(index) }
  }

  claim result.all_distinct(index => index)

  claim every place, placing in placings(day, id) {
    place < result.size and day.histories.get(result[place])?.boat == placing.boat
  }

  var unplaced = day.find_histories(one => one.start == id)
  spec entered = unplaced
  unplaced.sort_by_int(index => -day.histories[index].roundings.size)
  var placed = List<Size>()
  order = placings(day, id)
  for done, placing in order {
    invariant is_permutation(placed + unplaced, entered)
    invariant placed.size == done

    at = unplaced.find_where(index => day.histories[index].boat == placing.boat)
      else panic("a placed boat raced")
    placed.push(unplaced.remove(at))
  }

  placed + unplaced
}

// She has a line below a start that wasn't abandoned, isn't retired or penalized, and has no finish
// in her history. Any boat that she follows has one, whatever that boat is listed as.
spec fn is_placed_by_hand(day: Reconstruction, one: History) -> Bool {
  day.regatta.starts.get(one.start) is some(start)
    and not start.is_abandoned
    and not start.retired.has(one.boat)
    and not start.penalties.has(one.boat)
    and not has_finish(one, start)
    and start.finished.first_where(line => line.boat == one.boat) is some(line)
    and (line.after is none or any leader in day.histories {
      leader.start == one.start and line.after == leader.boat and has_finish(leader, start)
    })
}

// This finish is that of the boat that she follows or one before it, or she was seen racing later.
spec fn goes_behind(day: Reconstruction, one: History, finish: Finish) -> Bool {
  was_racing_after(day, one, finish.time) or any leader in day.histories {
    leader.start == one.start
      and day.regatta.starts.get(one.start) is some(start)
      and start.finished.first_where(line => line.boat == one.boat)?.after == leader.boat
      and leader.roundings.last()?.sighting is some(crossing)
      and finish.sighting <= crossing
  }
}

spec fn was_racing_after(day: Reconstruction, one: History, time: Int) -> Bool {
  any rounding in one.roundings {
    rounding.time > time and shows_still_racing(day, one.boat, rounding)
  }
}

spec fn is_no_later(finish: Finish, last: SightingId?) -> Bool {
  last is some(crossing) and finish.sighting <= crossing
}

spec fn has_finish(one: History, start: Start) -> Bool {
  one.roundings.size == start.course.size and start.course.size > 0
}

// The logbook has the sightings of one second in the order they were typed.
spec fn beats(one: Finish, other: Finish) -> Bool {
  one.time < other.time or (one.time == other.time and one.sighting < other.sighting)
}

spec fn ends_with(one: History, start: Start, finish: Finish) -> Bool {
  one.boat == finish.boat
    and one.roundings.size == start.course.size
    and one.roundings.last()?.sighting == finish.sighting
}

// Somebody logged a number that could be hers, at the finishing mark, at that time, after the gun
// and no later than the fleet's next one.
spec fn was_seen(day: Reconstruction, start: Start, finish: Finish) -> Bool {
  day.book.sightings.get(finish.sighting) is some(sighting)
    and sighting.time == finish.time
    and sighting.time > start.time
    and history.is_open_at(start, sighting.time, day.regatta)
    and start.course.last()?.mark == sighting.mark
    and any suspect in sighting.suspects { suspect.boat == finish.boat }
}
