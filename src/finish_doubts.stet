// Looks at what each boat's result rests on.
import ./doubts { Reason }
import ./fates
import ./history { History, Place }
import ./logs { Sighting, SightingId }
import ./reconstruction { Reconstruction }
import ./regatta { MarkId, StartId }
import ./results { Finish }
import ./track

// A finisher is asked about if any stretch took less than this share of its expected time, or her
// last one took more than that.
const quick_share = 0.7
const slow_share = 2.0

// Returns the reasons for doubt in one race. Each is tied to a boat's last sighting.
pub fn find(
  day: Reconstruction,
  places: Map<SightingId, Place>,
  id: StartId,
) -> List<(SightingId, Reason)> {
  start = day.regatta.starts[id]
  var found = List<(SightingId, Reason)>()
  if start.is_abandoned { return found }

  finishers = results.finishers(day, id)
  laps = watched_laps(day, id)
  for index, one in day.histories {
    if one.start != id or start.retired.has(one.boat) { continue }
    last = one.roundings.last()?.sighting else continue
    if results.finish_of(one, start) is none {
      found.push((last, :no_finish))
    } else if not day.book.sightings[last].is_ruled() {
      for reason in number_reasons(day, places, one, last) + course_reasons(day, index, laps) {
        found.push((last, reason))
      }
    }
  }

  for i in 1..finishers.size {
    ahead = finishers[i - 1]
    if is_dead_heat(day, ahead, finishers[i]) {
      found.push((finishers[i].sighting, :dead_heat(ahead.sighting)))
    }

    if earlier_double(day, places, finishers[i], ahead) is some(double) {
      found.push((finishers[i].sighting, :earlier_double(double)))
    }
  }

  found
}

// Is it really her?
fn number_reasons(
  day: Reconstruction,
  places: Map<SightingId, Place>,
  one: History,
  finish: SightingId,
) -> List<Reason> {
  sighting = day.book.sightings[finish]
  reading = sighting.reading_for(one.boat) else panic("a counted sighting could be hers")
  var reasons = List<Reason>()
  if reading.is_guess() { reasons.push(:guessed_finish) }
  for place in fates.repeated_roundings(day, places, finish) {
    other = sighting.reading_for(day.histories[place.history].boat) else continue
    if not reading.is_surer_than(other) { reasons.push(:may_be_double(place)) }
  }

  seen = one.roundings.filter_map(rounding => rounding.sighting)
  clear = seen.count(id => day.book.sightings[id].likeliest_boats() == [one.boat])
  if clear * 2 < seen.size { reasons.push(:rarely_named) }
  reasons
}

// Did she really sail the course?
fn course_reasons(day: Reconstruction, index: Size, laps: [Set<MarkId>]) -> List<Reason> {
  one = day.histories[index]
  start = day.regatta.starts[one.start]
  var reasons = unseen_laps(day, one, laps), first: Size = 0, left = start.time
  for stage, rounding in one.roundings {
    if rounding.sighting is none { continue }
    share = track.share_of_expected(rounding.time - left, day.legs[index][first..stage + 1].sum())
    if share < quick_share { reasons.push(:too_quick(stage)) }
    if share > slow_share and stage == start.finish() { reasons.push(:late_finish) }
    first = stage + 1
    left = rounding.time
  }

  // What she seems to have left out, she may have sailed before the restart.
  if reasons.any(reason => reason is :unseen_lap(_) | :too_quick(_)) and was_under_way(day, one) {
    reasons.push(:may_have_sailed_on)
  }

  reasons
}

// A guess is hers only because she was due, so it can't show that she was there.
fn unseen_laps(day: Reconstruction, one: History, laps: [Set<MarkId>]) -> List<Reason> {
  start = day.regatta.starts[one.start]
  var reasons = List<Reason>(), missed = Set<MarkId>()
  for stage, rounding in one.roundings {
    is_named = rounding.sighting is some(id) and day.book.sightings[id].names(one.boat)
    if is_named or stage == start.finish() {
      if laps.any(lap => missed.has_all(lap)) { reasons.push(:unseen_lap(stage)) }
      missed.clear()
    } else {
      missed.add(start.course[stage].mark)
    }
  }

  reasons
}

// Whether she was seen sailing in an abandoned start of this race.
fn was_under_way(day: Reconstruction, one: History) -> Bool {
  race = day.regatta.starts[one.start].race
  day.histories.any(other => {
    start = day.regatta.starts[other.start]
    other.boat == one.boat
      and start.race == race
      and start.is_abandoned
      and not other.roundings.is_empty()
  })
}

// Returns the watched marks of each kind of lap that has any.
fn watched_laps(day: Reconstruction, id: StartId) -> List<Set<MarkId>> {
  watched = watched_marks(day, id)
  var laps = List<Set<MarkId>>()
  for stages in day.regatta.starts[id].course.chunks_by(stage => stage.lap) {
    marks = Set.of(stages.map(stage => stage.mark)).intersection(watched)
    if not marks.is_empty() { laps.push_unique(marks) }
  }

  laps
}

// Returns the marks at which any boat in the race was seen before her finish.
fn watched_marks(day: Reconstruction, id: StartId) -> Set<MarkId> {
  start = day.regatta.starts[id]
  var watched = Set<MarkId>()
  for one in day.histories {
    if one.start != id { continue }
    for stage, rounding in one.roundings.first_items(start.finish()) {
      if rounding.sighting is not none { watched.add(start.course[stage].mark) }
    }
  }

  watched
}

// Within one log, the order of typing decides. Nothing does between two.
fn is_dead_heat(day: Reconstruction, ahead: Finish, behind: Finish) -> Bool {
  ahead.time == behind.time
    and day.book.sightings[ahead.sighting].source.log
      != day.book.sightings[behind.sighting].source.log
}

// Returns a spare sighting that may be her real finish, and would put her past the boat ahead.
fn earlier_double(
  day: Reconstruction,
  places: Map<SightingId, Place>,
  finish: Finish,
  ahead: Finish,
) -> SightingId? {
  sightings = day.book.sightings
  if sightings[finish.sighting].is_ruled() { return none }
  for id in reverse 0..ahead.sighting {
    if sightings[id].time < finish.time - track.double_seconds { break }
    is_spare = not places.has(id) and sightings[id].mark == sightings[finish.sighting].mark
    if is_spare and sightings[id].reading_for(finish.boat) is some(reading) and reading != :unread {
      return id
    }
  }

  none
}
