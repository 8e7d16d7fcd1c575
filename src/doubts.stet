// Picks out the sightings that the race officer should settle.
import ./fates { Fate }
import ./finish_doubts
import ./history { History, RoundingId }
import ./logs { Sighting, SightingId }
import ./reconstruction { Reconstruction }

pub type Reason =
  | unknown_number
  | out_of_place
  | impossible_ruling
  // Roundings that weren't seen, and that a stray sighting might be
  | missed_nearby(List<RoundingId>)
  | could_be(history: Size)
  | may_have_sailed_on
  | sailed_on
  | tail_ender(last: SightingId, first: SightingId)  // In the race before, and in this one
  | no_finish
  | may_be_finish_of(history: Size)  // It's set aside with another fleet's abandoned start.
  | still_racing(after: Size)  // She's placed by hand, and this history had reached the finish.
  | guessed_finish
  | may_be_double(RoundingId)
  | rarely_named
  | unseen_lap(stage: Size)
  | too_quick(stage: Size)
  | late_finish
  | too_close(ahead: SightingId)
  | logs_disagree(ahead: SightingId, log: Text)
  | earlier_double(SightingId)
  | later_double(SightingId)

// `subject` is the history of the boat in question: the one that counts the sighting, or else hers
// that it's ruled to be, if she had started. `histories` are all that the doubt could change, in no
// special order. It's urgent if a place could turn on it.
pub data Doubt {
  sighting: SightingId,
  reasons: List<Reason>,
  subject: Size?,
  histories: List<Size>,
  is_urgent: Bool,
}

// Returns the subject, for a reason that's only given to a sighting that's in a history.
pub fn Doubt.counted_in(self) -> Size {
  @subject else panic("this doubt's sighting is in a history")
}

// A stray sighting is offered to the few boats that were due at its mark within this many seconds.
const nearby_seconds = 60.0
const most_suggestions = 3

// Returns the urgent doubts and then the others, each in order of time.
pub fn find(day: Reconstruction, all_fates: [Fate]) -> List<Doubt> {
  // A sighting that nothing explains is always put to the race officer.
  claim every id, fate in all_fates {
    if fate is :stray {
      any one in result { one.sighting == id }
    }
  }

  var reasons = List.filled(all_fates.size, List<Reason>())
  for id, fate in all_fates {
    if fate is :stray { reasons[id] = stray_reasons(day, day.book.sightings[id]) }
    if fate is :double(at) and is_ruling_passed_over(day, id, at) {
      reasons[id].push(:impossible_ruling)
    }
  }

  for one in day.histories {
    if day.regatta.starts[one.start].is_abandoned {
      if first_after_restart(day, one) is some(id) { reasons[id].push(:sailed_on) }
    } else {
      for id in one.roundings.filter_map(rounding => rounding.sighting) {
        reasons[id].append(rivalries(day, one, id))
      }
    }
  }

  counted_at = history.where_counted(day.histories)
  for start in 0..day.regatta.starts.size {
    for (id, reason) in finish_doubts.find(day, all_fates, counted_at, start) {
      reasons[id].push_unique(reason)
    }
  }

  var found = List<Doubt>()
  for id, about in reasons {
    if not about.is_empty() { found.push(doubt(day, counted_at, id, about)) }
  }

  found.sorted_by(each_doubt => not each_doubt.is_urgent)
}

fn doubt(
  day: Reconstruction,
  counted_at: Map<SightingId, RoundingId>,
  id: SightingId,
  reasons: [Reason],
) -> Doubt {
  sighting = day.book.sightings[id]
  var subject: Size? = none, histories = List<Size>(), is_urgent = false
  if counted_at.get(id) is some(counted) {
    subject = counted.history
    histories.push(counted.history)
    is_urgent = is_finish(day, counted)
  } else {
    histories = likeliest_histories(day, sighting)
    if sighting.is_ruled() and histories is [only] { subject = only }
    is_urgent = day.regatta.is_finishing_mark(sighting.mark)
  }

  for reason in reasons {
    match reason {
      :unknown_number | :out_of_place => {}
      :missed_nearby(unseen) => histories.append(unseen.map(missed => missed.history))
      :could_be(rival) => {
        histories.push(rival)
        if would_be_finish(day, rival, sighting) { is_urgent = true }
      }
      :may_be_finish_of(racing) => {
        histories.push(racing)
        is_urgent = true
      }
      :rarely_named => histories.append(likeliest_histories(day, sighting))
      :sailed_on => {
        abandoned = day.histories[subject else panic("the start that she sailed on from has it")]
        histories.append(day.attempts_of(abandoned))
        is_urgent = true
      }
      :too_close(ahead) | :logs_disagree(ahead, _) =>
        histories.push((counted_at.get(ahead) else panic("a finish is counted")).history)
      else => is_urgent = true
    }
  }

  Doubt { sighting: id, reasons, subject, histories, is_urgent }
}

// Returns the histories of the boats that a sighting's number points to, at its time.
fn likeliest_histories(day: Reconstruction, sighting: Sighting) -> List<Size> {
  var found = List<Size>()
  for boat in sighting.likeliest_boats() {
    if sighting.reading_for(boat) == :unread { continue }
    start = day.regatta.current_start(day.regatta.boats[boat].fleet, sighting.time) else continue
    found.push(day.find_history(boat, start))
  }

  found
}

fn is_finish(day: Reconstruction, at: RoundingId) -> Bool {
  at.stage == day.regatta.starts[day.histories[at.history].start].finish()
}

// Whether the sighting is at a rival's finishing mark, and later than all her other roundings.
fn would_be_finish(day: Reconstruction, rival: Size, sighting: Sighting) -> Bool {
  one = day.histories[rival]
  start = day.regatta.starts[one.start]
  start.finishing_mark() == sighting.mark
    and one.roundings.first_items(start.finish()).all(rounding => rounding.time < sighting.time)
}

// Once she's retired or penalized, it no longer matters which start she took.
fn rivalries(day: Reconstruction, holder: History, id: SightingId) -> List<Reason> {
  var reasons = List<Reason>()
  for rival in day.rivals[id] {
    if day.histories[rival].boat != holder.boat {
      if is_penalized(day, holder) and is_penalized(day, day.histories[rival]) { continue }
      reasons.push(:could_be(rival))
    } else if not day.regatta.starts[holder.start].is_out(holder.boat) {
      reasons.push_unique(:may_have_sailed_on)
    }
  }

  reasons
}

fn is_penalized(day: Reconstruction, one: History) -> Bool {
  day.regatta.starts[day.regatta.last_attempt(one.start)].penalties.has(one.boat)
}

// Returns the first sighting that an abandoned run took after the restart. There's nothing to
// settle if she's retired or penalized in that race's last start.
fn first_after_restart(day: Reconstruction, one: History) -> SightingId? {
  starts = day.regatta.starts
  restart = starts[try day.regatta.restart_of(one.start)]
  if starts[day.regatta.last_attempt(one.start)].is_out(one.boat) { return none }
  one.roundings.first_where(
    rounding => rounding.sighting is not none and rounding.time > restart.time
  )?.sighting
}

// A ruled sighting counts ahead of its doubles, unless course order or the next start forbids it.
fn is_ruling_passed_over(day: Reconstruction, double: SightingId, at: RoundingId) -> Bool {
  counted =
    day.histories[at.history].roundings[at.stage].sighting else panic("a double repeats a sighting")
  day.book.sightings[double].is_ruled() and not day.book.sightings[counted].is_ruled()
}

fn stray_reasons(day: Reconstruction, sighting: Sighting) -> List<Reason> {
  if sighting.is_ruled() { return [:impossible_ruling] }
  var reasons: List<Reason> = [
    if sighting.suspects.is_empty() { :unknown_number } else { :out_of_place },
  ]
  missed = missed_nearby(day, sighting)
  if not missed.is_empty() { reasons.push(:missed_nearby(missed)) }
  reasons
}

// Returns the unseen roundings of the sighting's mark that were due closest to its time.
fn missed_nearby(day: Reconstruction, sighting: Sighting) -> List<RoundingId> {
  var found = List<(F64, RoundingId)>()
  for index, one in day.histories {
    start = day.regatta.starts[one.start]
    if start.is_abandoned or start.is_out(one.boat) { continue }
    for stage, planned in start.course.first_items(one.roundings.size + 1) {
      if planned.mark != sighting.mark { continue }
      gap = ((unseen_due(day, index, stage) else continue) - F64(sighting.time)).abs()
      if gap <= nearby_seconds { found.push((gap, RoundingId { history: index, stage })) }
    }
  }

  found.sorted_by(((gap, _)) => gap).first_items(most_suggestions).map(((_, at)) => at)
}

// Returns when she was due at an inferred stage, or at the one after her last sighting.
fn unseen_due(day: Reconstruction, index: Size, stage: Size) -> F64? {
  roundings = day.histories[index].roundings
  if roundings.get(stage) is some(rounding) {
    return if rounding.sighting is none { F64(rounding.time) } else { none }
  }

  F64((try roundings.last()).time) + day.legs[index][stage]
}
