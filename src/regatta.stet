// What the race officer knows beforehand: the fleets, their boats, their courses and their starts.
import ./clock { Time }

// Positions in the lists of a Regatta.
pub type MarkId = Size
pub type FleetId = Size
pub type BoatId = Size
pub type StartId = Size

pub data Regatta {
  marks: List<Text> = [],
  fleets: List<Fleet> = [],
  boats: List<Boat> = [],
  starts: List<Start> = [],  // Each fleet's are together, and in order of time.
}

// `discards` has the numbers of scored races at which each boat gains another discard.
pub data Fleet { name: Text, discards: List<Int> }

pub data Boat { fleet: FleetId, sail: Text, name: Text }

// One rounding that a course asks for. The last stage of a course is its finish.
pub data Stage { mark: MarkId, lap: Int }

// If a boat has several in one race, the first of these applies.
pub type Penalty = dne | bfd | ocs | dsq

pub fn Penalty.code(self) -> Text { @name.upper_ascii() }

// The race officer's word that a boat crossed the line behind another, or else first.
pub data FinishedLine { boat: BoatId, after: BoatId? }

// A retirement weighs in the fit. A penalty or a `finished` line mustn't, or it could hand her
// sightings to another boat.
pub data Start {
  fleet: FleetId,
  race: Int,  // An abandoned start has the same number as its restart.
  time: Time,
  is_abandoned: Bool,
  course: List<Stage>,
  retired: List<BoatId> = [],
  penalties: Map<BoatId, Penalty> = Map(),  // An abandoned start has only black flags.
  redressed: List<BoatId> = [],
  finished: List<FinishedLine> = [],  // In the order they were written.
}

pub fn Start.finish(self) -> Int { @course.size - 1 }

pub fn Start.finishing_mark(self) -> MarkId { @course[@finish()].mark }

// Whether she has no place in this race, however she sailed it.
pub fn Start.is_out(self, boat: BoatId) -> Bool { @retired.has(boat) or @penalties.has(boat) }

pub fn Start.penalize(edit self, boat: BoatId, penalty: Penalty) {
  if @is_abandoned and penalty != :bfd { return }
  edit applied = @penalties.get_or_insert(boat, penalty)
  if Int(penalty) < Int(applied) { applied = penalty }
}

pub fn Regatta.find_mark(self, name: Str) -> MarkId? {
  @marks.find_where(mark => mark.equals_no_case_ascii(name))
}

pub fn Regatta.is_finishing_mark(self, mark: MarkId) -> Bool {
  @starts.any(start => start.finishing_mark() == mark)
}

// Returns the start that a fleet was sailing at this time, which is its latest one before it.
pub fn Regatta.current_start(self, fleet: FleetId, time: Time) -> StartId? {
  claim if result is some(id) {
    id < @starts.size and @starts[id].fleet == fleet and @starts[id].time < time
  }

  claim every id, start in @starts {
    if start.fleet == fleet and start.time < time { result is some(latest) and id <= latest }
  }

  @starts.find_last_where(start => start.fleet == fleet and start.time < time)
}

// Whether the start that a fleet was sailing at this time is an abandoned one.
pub fn Regatta.is_recalled(self, fleet: FleetId, time: Time) -> Bool {
  @current_start(fleet, time) is some(id) and @starts[id].is_abandoned
}

// Returns the start that took the place of an abandoned one, if there has been one.
pub fn Regatta.restart_of(self, id: StartId) -> StartId? {
  if not @starts[id].is_abandoned { return none }
  next = try @starts.get(id + 1)
  if next.fleet == @starts[id].fleet { id + 1 } else { none }
}

// Returns all the starts of this start's race, in order: any that were abandoned, and any that
// stood.
pub fn Regatta.attempts(self, id: StartId) -> List<StartId> {
  var found = List<StartId>()
  for other, start in @starts {
    if start.fleet == @starts[id].fleet and start.race == @starts[id].race { found.push(other) }
  }

  found
}

// Returns the last start of this start's race, which is the one that a boat retires from.
pub fn Regatta.last_attempt(self, id: StartId) -> StartId {
  @last_attempt(@restart_of(id) else return id)
}

// Returns the fleet's latest start before this one that wasn't abandoned.
pub fn Regatta.previous_race(self, id: StartId) -> StartId? {
  @starts[..id].find_last_where(
    start => start.fleet == @starts[id].fleet and not start.is_abandoned
  )
}

// Names a boat as a ruling can: by her sail, and by her fleet too if another boat has that sail.
pub fn Regatta.label(self, id: BoatId) -> Text {
  boat = @boats[id]
  if @boats.count(other => other.sail == boat.sail) == 1 { return boat.sail }
  @full_label(boat)
}

// Names a boat as the list of sightings does. Her sail is enough if every other boat that has it is
// in an abandoned start at this time.
pub fn Regatta.label_at(self, id: BoatId, time: Time) -> Text {
  boat = @boats[id]
  is_alone = @boats.all(other => {
    other.sail != boat.sail or other.fleet == boat.fleet or @is_recalled(other.fleet, time)
  })

  if is_alone { boat.sail } else { @full_label(boat) }
}

fn Regatta.full_label(self, boat: Boat) -> Text { "{@fleets[boat.fleet].name}/{boat.sail}" }

// Returns the boats that a label such as 3412 or Firefly/3412 could mean.
pub fn Regatta.boats_labeled(self, label: Str) -> List<BoatId> {
  var found = List<BoatId>()
  for id, boat in @boats {
    if label.equals_no_case_ascii(boat.sail) or label.equals_no_case_ascii(@full_label(boat)) {
      found.push(id)
    }
  }

  found
}

pub fn Regatta.race_name(self, id: StartId) -> Text {
  "{@fleets[@starts[id].fleet].name} race {@starts[id].race}"
}

pub fn Regatta.stage_name(self, id: StartId, stage: Size) -> Text {
  if stage == @starts[id].finish() { return "the finish" }
  "{@marks[@starts[id].course[stage].mark]} on lap {@starts[id].course[stage].lap}"
}
