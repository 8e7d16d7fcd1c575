// Puts the day together: the fit, and the checked histories that everything else is drawn from.
import ./clock
import ./fitting
import ./history { History }
import ./logs { Logbook, SightingId }
import ./regatta { BoatId, Regatta, StartId }

// `legs` has the expected times that each history was fitted with. `rivals` has, for each sighting,
// the other histories that it would fit nearly as well.
pub type Reconstruction {
  pub readonly regatta: Regatta,
  pub readonly book: Logbook,
  pub readonly histories: List<History>,
  pub readonly legs: List<List<F64>>,
  pub readonly rivals: List<List<Size>>,
}
  claim @book.is_in_order()
  claim history.counts_sightings_once(@histories)
  claim every one in @histories { history.is_sound(one, @regatta, @book.sightings) }
  claim history.has_no_boat_twice(@histories)
  claim history.has_every_boat(@histories, @regatta)
  claim history.sails_one_start_at_a_time(@histories)

pub fn Reconstruction.new(take regatta: Regatta, take book: Logbook) -> Reconstruction {
  proved require book.is_in_order()

  fit = fitting.fit(regatta, book)
  histories = List.filled_by(fit.runs.size, id => {
    history.of(fit.runs[id], regatta.starts[fit.runs[id].start].time, fit.legs[id])
  })

  if not history.keeps_rules(histories, regatta, book.sightings) {
    panic("the fit broke a rule, so its results can't be trusted")
  }

  Reconstruction { regatta, book, histories, legs: fit.legs, rivals: fit.rivals }
}

// Returns the position of her history in this start.
pub fn Reconstruction.find_history(self, boat: BoatId, start: StartId) -> Size {
  @histories.find_where(one => one.start == start and one.boat == boat)
    else panic("a boat has a history in each of her fleet's starts")
}

pub fn Reconstruction.history_of(self, boat: BoatId, start: StartId) -> read History {
  @histories[@find_history(boat, start)]
}

// Returns the positions of her histories in all the starts of this race.
pub fn Reconstruction.attempts_of(self, one: History) -> List<Size> {
  starts = @regatta.attempts(one.start)
  @find_histories(other => other.boat == one.boat and starts.has(other.start))
}

// Returns the last sighting in her history that isn't a guess.
pub fn Reconstruction.last_unguessed(self, one: History) -> SightingId? {
  one.roundings
    .filter_map(rounding => rounding.sighting)
    .last_where(id => @book.sightings[id].fits_without_guessing(one.boat))
}

// Names a rounding, as in "3412 at windward on lap 2".
pub fn Reconstruction.describe(self, at: history.RoundingId) -> Text {
  one = @histories[at.history]
  "{@regatta.label(one.boat)} at {@regatta.stage_name(one.start, at.stage)}"
}

// Shows a sighting as its log has it, as in: log:7 "10:42:13 windward 3412"
pub fn Reconstruction.quote(self, id: SightingId) -> Text {
  sighting = @book.sightings[id]
  mark = @regatta.marks[sighting.mark]
  "{sighting.source.show()} \"{clock.show(sighting.time)} {mark} {sighting.typed}\""
}

// Returns the positions of the histories that are wanted.
pub fn Reconstruction.find_histories(self, is_wanted: fn(History) -> Bool) -> List<Size> {
  claim result.all_distinct(index => index)
  claim every index in result { index < @histories.size and is_wanted(@histories[index]) }
  claim every index, one in @histories {
    if is_wanted(one) { result.has(index) }
  }

  var found = List<Size>()
  for index, one in @histories {
    if is_wanted(one) { found.push(index) }
  }

  found
}
