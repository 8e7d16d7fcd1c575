// Looks at what each boat's result rests on.
import ./doubts { Reason }
import ./fates { Fate }
import ./history { History, RoundingId }
import ./logs { Sighting, SightingId }
import ./reconstruction { Reconstruction }
import ./regatta { MarkId, StartId }
import ./results { Finish }
import ./track

// A finisher is asked about if any stretch took less than this share of its expected time, or her
// last one took more than that.
const quick_share = 0.7
const slow_share = 2.0

// The volunteers' clocks are taken to agree to within this many seconds.
const clock_seconds = 5

// A boat that's seen this many seconds before a gun may still be sailing that race after it.
const tail_ender_seconds = 15 * 60

// Returns the reasons for doubt in one race, each with the sighting that it's tied to.
pub fn find(
  day: Reconstruction,
  all_fates: [Fate],
  counted_at: Map<SightingId, RoundingId>,
  id: StartId,
) -> List<(SightingId, Reason)> {
  start = day.regatta.starts[id]
  var found = List<(SightingId, Reason)>()
  if start.is_abandoned { return found }

  finishers = results.finishers(day, id)
  laps = watched_laps(day, id)
  for index, one in day.histories {
    if one.start != id or start.is_out(one.boat) { continue }
    last = one.roundings.last()?.sighting else continue
    if results.finish_of(one, start) is none {
      if lacks_result(day, one) { found.push((last, :no_finish)) }
      continue
    }

    if not day.book.sightings[last].is_vouched_for() {
      for reason in number_reasons(day, counted_at, one, last) + course_reasons(day, index, laps) {
        found.push((last, reason))
      }
    }

    if tail_ender(day, one) is some(reason) { found.push((last, reason)) }
  }

  doubles = doubles_of(all_fates, finishers)
  logged = in_each_log(day, finishers, doubles)
  found.append(order_reasons(finishers, logged))
  found.append(later_doubles(day, finishers, doubles, logged))
  for i in 1..finishers.size {
    if earlier_double(day, counted_at, finishers[i], finishers[i - 1]) is some(double) {
      found.push((finishers[i].sighting, :earlier_double(double)))
    }
  }

  for overruling in results.overrulings(day, id) {
    leader = counted_at.get(overruling.behind) else panic("a finish is counted")
    found.push((overruling.sighting, :still_racing(leader.history)))
  }

  found + finishes_set_aside(day, all_fates, counted_at, id)
}

// Did another fleet's abandoned start take the finish of a boat that has none?
fn finishes_set_aside(
  day: Reconstruction,
  all_fates: [Fate],
  counted_at: Map<SightingId, RoundingId>,
  id: StartId,
) -> List<(SightingId, Reason)> {
  start = day.regatta.starts[id]
  var found = List<(SightingId, Reason)>()
  for at, sighting in day.book.sightings {
    if all_fates[at] is not :abandoned or sighting.mark != start.finishing_mark() { continue }
    if day.regatta.current_start(start.fleet, sighting.time) != id { continue }

    // A boat of her own fleet that sailed on is asked about already.
    if (counted_at.get(at) else fates.repeated_roundings(day, counted_at, at).first())
          is some(taken)
        and day.regatta.starts[day.histories[taken.history].start].fleet == start.fleet {
      continue
    }

    for index, one in day.histories {
      if one.start != id or sighting.reading_for(one.boat) is none { continue }
      if day.last_unguessed(one) is some(last) and last > at { continue }
      if lacks_result(day, one) { found.push((at, :may_be_finish_of(index))) }
    }
  }

  found
}

// Whether she has no finish, and isn't retired, penalized or placed by hand.
fn lacks_result(day: Reconstruction, one: History) -> Bool {
  start = day.regatta.starts[one.start]
  not start.is_out(one.boat)
    and results.finish_of(one, start) is none
    and results.hand_placing(day, one) is none
}

// Is it really her?
fn number_reasons(
  day: Reconstruction,
  counted_at: Map<SightingId, RoundingId>,
  one: History,
  finish: SightingId,
) -> List<Reason> {
  sighting = day.book.sightings[finish]
  reading = sighting.reading_for(one.boat) else panic("a counted sighting could be hers")
  var reasons = List<Reason>()
  if reading.is_ruling() { return reasons }
  if reading.is_guess() { reasons.push(:guessed_finish) }
  for at in fates.repeated_roundings(day, counted_at, finish) {
    other = sighting.reading_for(day.histories[at.history].boat) else continue
    if not reading.is_surer_than(other) { reasons.push(:may_be_double(at)) }
  }

  seen = one.roundings.filter_map(rounding => rounding.sighting)
  clear = seen.count(id => day.book.sightings[id].likeliest_boats() == [one.boat])
  if clear * 2 < seen.size { reasons.push(:rarely_named) }
  reasons
}

// Did she really sail the course?
fn course_reasons(day: Reconstruction, index: Size, laps: [Set<MarkId>]) -> List<Reason> {
  one = day.histories[index]
  start = day.regatta.starts[one.start]
  var reasons = unseen_laps(day, one, laps), first: Size = 0, left = start.time
  for stage, rounding in one.roundings {
    id = rounding.sighting else continue
    share = track.share_of_expected(rounding.time - left, day.legs[index][first..stage + 1].sum())
    if share < quick_share { reasons.push(:too_quick(stage)) }
    if share > slow_share and stage == start.finish() and not day.book.sightings[id].is_ruled() {
      reasons.push(:late_finish)
    }

    first = stage + 1
    left = rounding.time
  }

  // What she seems to have left out, she may have sailed before the restart.
  if reasons.any(reason => reason is :unseen_lap(_) | :too_quick(_)) and was_under_way(day, one) {
    reasons.push(:may_have_sailed_on)
  }

  reasons
}

// A guess is hers only because she was due, so it can't show that she was there.
fn unseen_laps(day: Reconstruction, one: History, laps: [Set<MarkId>]) -> List<Reason> {
  start = day.regatta.starts[one.start]
  var reasons = List<Reason>(), missed = Set<MarkId>()
  for stage, rounding in one.roundings {
    is_unguessed =
      rounding.sighting is some(id) and day.book.sightings[id].fits_without_guessing(one.boat)
    if is_unguessed or stage == start.finish() {
      if laps.any(lap => missed.has_all(lap)) { reasons.push(:unseen_lap(stage)) }
      missed.clear()
    } else {
      missed.add(start.course[stage].mark)
    }
  }

  reasons
}

// Whether she was seen sailing in an abandoned start of this race.
fn was_under_way(day: Reconstruction, one: History) -> Bool {
  day.attempts_of(one).any(index => {
    attempt = day.histories[index]
    day.regatta.starts[attempt.start].is_abandoned and not attempt.roundings.is_empty()
  })
}

// Did she start this race at all? If she was still sailing the one before, her times can't say.
fn tail_ender(day: Reconstruction, one: History) -> Reason? {
  first = try one.roundings.first_where(rounding => rounding.sighting is not none)?.sighting
  if day.book.sightings[first].is_vouched_for() { return none }
  previous = try day.regatta.previous_race(one.start)
  before = day.history_of(one.boat, previous)
  if results.crossing_of(before, day.regatta.starts[previous]) is not none { return none }
  last = try before.roundings.last()?.sighting
  gap = day.regatta.starts[one.start].time - day.book.sightings[last].time
  if gap <= tail_ender_seconds { :tail_ender(last, first) } else { none }
}

// Returns the watched marks of each kind of lap that has any.
fn watched_laps(day: Reconstruction, id: StartId) -> List<Set<MarkId>> {
  watched = watched_marks(day, id)
  var laps = List<Set<MarkId>>()
  for stages in day.regatta.starts[id].course.chunks_by(stage => stage.lap) {
    marks = Set.of(stages.map(stage => stage.mark)).intersection(watched)
    if not marks.is_empty() { laps.push_unique(marks) }
  }

  laps
}

// Returns the marks at which any boat in the race was seen before her finish.
fn watched_marks(day: Reconstruction, id: StartId) -> Set<MarkId> {
  start = day.regatta.starts[id]
  var watched = Set<MarkId>()
  for one in day.histories {
    if one.start != id { continue }
    for stage, rounding in one.roundings.first_items(start.finish()) {
      if rounding.sighting is not none { watched.add(start.course[stage].mark) }
    }
  }

  watched
}

// Are they in the right order? Each volunteer has their own clock, so a close finish can only be
// called by a log that has both boats, and then by the order of typing.
fn order_reasons(
  finishers: [Finish],
  logged: [Map<Text, SightingId>],
) -> List<(SightingId, Reason)> {
  var found = List<(SightingId, Reason)>()
  for place, behind in finishers {
    for better, ahead in finishers[..place] {
      var has_witness = false
      for log, hers in logged[place] {
        theirs = logged[better].get(log) else continue
        has_witness = true
        if hers < theirs {
          found.push((behind.sighting, :logs_disagree(ahead.sighting, log)))
        }
      }

      if not has_witness and behind.time - ahead.time <= clock_seconds {
        found.push((behind.sighting, :too_close(ahead.sighting)))
      }
    }
  }

  found
}

// Did she cross again, as after a penalty turn, behind another boat? That takes one log with both
// crossings, since two volunteers' times for one crossing may differ.
fn later_doubles(
  day: Reconstruction,
  finishers: [Finish],
  doubles: [List<SightingId>],
  logged: [Map<Text, SightingId>],
) -> List<(SightingId, Reason)> {
  var found = List<(SightingId, Reason)>()
  for place, finish in finishers {
    if day.book.sightings[finish.sighting].is_ruled() { continue }
    for double in doubles[place].filter(id => id > finish.sighting) {
      log = day.book.sightings[double].source.log
      first = logged[place].get(log) else panic("this log has her finish")
      for behind in place + 1..finishers.size {
        theirs = logged[behind].get(log) else finishers[behind].sighting
        if first < theirs < double {
          found.push((finish.sighting, :later_double(double)))
          break
        }
      }
    }
  }

  found
}

// Returns, for each finisher, the doubles of her finish in order of time.
fn doubles_of(all_fates: [Fate], finishers: [Finish]) -> List<List<SightingId>> {
  var doubles = Map<RoundingId, List<SightingId>>()
  for id, fate in all_fates {
    if fate is :double(at) { doubles.get_or_insert(at, []).push(id) }
  }

  finishers.map(finish => {
    :counted(at) = all_fates[finish.sighting] else panic("a finish is counted")
    doubles.get(at) else []
  })
}

// Returns, for each finisher, her finish in each log that has it: the sighting that counts, or else
// the first of its doubles.
fn in_each_log(
  day: Reconstruction,
  finishers: [Finish],
  doubles: [List<SightingId>],
) -> List<Map<Text, SightingId>> {
  List.filled_by(finishers.size, place => {
    var by_log = Map<Text, SightingId>()
    for id in [finishers[place].sighting] + doubles[place] {
      _ = by_log.get_or_insert(day.book.sightings[id].source.log, id)
    }

    by_log
  })
}

// Returns a spare sighting that may be her real finish, and would put her past the boat ahead.
fn earlier_double(
  day: Reconstruction,
  counted_at: Map<SightingId, RoundingId>,
  finish: Finish,
  ahead: Finish,
) -> SightingId? {
  sightings = day.book.sightings
  if sightings[finish.sighting].is_ruled() { return none }
  for id in reverse 0..ahead.sighting {
    if sightings[id].time < finish.time - track.double_seconds { break }
    is_spare = not counted_at.has(id) and sightings[id].mark == sightings[finish.sighting].mark
    if is_spare and sightings[id].reading_for(finish.boat) is some(reading) and reading != :unread {
      return id
    }
  }

  none
}
