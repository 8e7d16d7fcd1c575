// Passes sightings from one run to another until no change makes their tracks likelier, given when
// each boat is due.
import ./lineup { Contender, Entry, Lineup, RunId }
import ./logs { SightingId }
import ./pace { Run }
import ./track { Candidate, Track }

// A change has to gain more than rounding could, or two equal fits might be swapped forever.
const least_gain = 0.001

// Far more than any track can score from one sighting, so that a track is sure to use it.
const forcing_bonus = 1000.0

// A lineup, with each run's track so far. A sighting's holder is the run whose track has it.
pub type Fitter {
  pub readonly entries: List<Entry>,
  pub readonly tracks: List<Track>,
  pub readonly contenders: List<List<Contender>>,
  pub readonly favorites: List<List<RunId>>,
  pub readonly holders: List<RunId?>,
}

pub fn Fitter.new(take field: Lineup) -> Fitter {
  Lineup { entries, contenders, favorites } = take field
  tracks = entries.map(_ => Track {})
  holders: List<RunId?> = contenders.map(_ => none)
  Fitter { entries, tracks, contenders, favorites, holders }
}

pub fn Fitter.runs(self) -> List<Run> {
  List.filled_by(@entries.size, run => @entries[run].run(@tracks[run]))
}

// Starts from the sightings that are clearly one boat's, and improves on that until nothing helps.
pub fn Fitter.share_out(edit self, legs: [List<F64>]) {
  for run in 0..@entries.size {
    // An abandoned race says little about pace, and a boat that sails on has the restart's wind.
    latest = legs[@entries[run].attempts.last() else run]
    @entries[run].plan.legs =
      List.filled_by(legs[run].size, stage => latest.get(stage) else legs[run][stage])
    @set_track(run, Track {})
  }

  for run in 0..@entries.size {
    clear = @open_to(run).filter(candidate => @is_clearly(run, candidate.sighting))
    @set_track(run, track.best(@entries[run].plan, clear))
  }

  var has_improved = true
  while has_improved {
    has_improved = false
    for run in 0..@entries.size {
      if @refit(run) { has_improved = true }
    }

    for sighting in 0..@holders.size {
      if @contest(sighting) { has_improved = true }
    }
  }
}

pub fn Fitter.set_track(edit self, run: RunId, take found: Track) {
  for step in @tracks[run].steps { @holders[step.sighting] = none }
  for step in found.steps { @holders[step.sighting] = run }
  @tracks[run] = found
}

// Returns the candidates that a run could have without taking them from another. A boat sails one
// attempt at a time, so they're after her earlier attempts and before her later ones.
pub fn Fitter.open_to(self, run: RunId) -> List<Candidate> {
  var after = Int.min_value(), until = Int.max_value()
  for other in @entries[run].attempts {
    for step in @tracks[other].steps {
      if other < run { after = max(after, step.time + track.double_seconds) }
      if other > run { until = min(until, step.time - track.double_seconds) }
    }
  }

  @entries[run].candidates.filter(candidate => {
    after < candidate.time < until and (@holders[candidate.sighting] else run) == run
  })
}

// Returns whether the run found a better track.
fn Fitter.refit(edit self, run: RunId) -> Bool {
  found = track.best(@entries[run].plan, @open_to(run))
  if found.score < @tracks[run].score + least_gain { return false }
  @set_track(run, found)
  true
}

// Offers a sighting to the other runs that it could belong to, and returns whether it changed
// hands.
fn Fitter.contest(edit self, sighting: SightingId) -> Bool {
  holder = @holders[sighting] else return false
  for rival in copy @contenders[sighting] {
    trade = @best_trade(holder, rival) else continue
    if trade.gain < least_gain { continue }
    @set_tracks(holder, trade.holder, rival.run, trade.rival)
    return true
  }

  false
}

// Returns the best way for a rival to take a sighting from its holder. Leaves the fit as it was.
pub fn Fitter.best_trade(edit self, holder: RunId, rival: Contender) -> Trade? {
  if rival.run == holder or not @has_room_for(rival.run, rival.candidate) { return none }
  single = @trade(holder, rival.run, rival.candidate, takes_rest: false)

  // A guess is no reason to think that two boats have been confused.
  is_same_boat = @entries[rival.run].boat == @entries[holder].boat
  if rival.candidate.reading.is_guess() and not is_same_boat { return single }
  rest = @trade(holder, rival.run, rival.candidate, takes_rest: true) else return single
  if single is some(trade) and trade.gain >= rest.gain { trade } else { rest }
}

// Whether her course has this mark between the sightings either side that are clearly hers. Most
// rivals fail this, which saves fitting them: a bare ? has every boat on the water as a rival.
fn Fitter.has_room_for(self, run: RunId, candidate: Candidate) -> Bool {
  entry = @entries[run]
  steps = @tracks[run].steps
  at = steps.partition_point(step => step.sighting < candidate.sighting)
  before = steps[..at].last_where(step => @is_clearly(run, step.sighting))
  after = steps[at..].first_where(step => @is_clearly(run, step.sighting))
  first = if before is some(step) { step.stage + 1 } else { 0 }
  entry.plan.marks[first..(after?.stage else entry.plan.marks.size)].has(candidate.mark)
}

fn Fitter.is_clearly(self, run: RunId, sighting: SightingId) -> Bool {
  @favorites[sighting] is [only] and only == run
}

// The tracks that two runs would have if a sighting changed hands.
pub data Trade { holder: Track, rival: Track, gain: F64 }

// The rival takes the sighting, and then the holder does her best with what's left, which includes
// what the rival gave up. With `takes_rest` the rival may take the holder's later sightings too,
// which untangles two boats that have been mistaken for each other. Leaves the fit as it was.
fn Fitter.trade(
  edit self,
  holder: RunId,
  rival: RunId,
  wanted: Candidate,
  takes_rest: Bool,
) -> Trade? {
  holder_had = @tracks[holder]
  rival_had = @tracks[rival]
  kept = holder_had.steps.filter(step => {
    if takes_rest { step.sighting < wanted.sighting } else { step.sighting != wanted.sighting }
  })

  @set_track(holder, Track { steps: kept })

  var trade: Trade? = none
  if @best_with(rival, wanted) is some(rival_gets) {
    @set_tracks(holder, Track {}, rival, rival_gets)
    holder_gets = track.best(@entries[holder].plan, @open_to(holder))
    gain = holder_gets.score + rival_gets.score - holder_had.score - rival_had.score
    trade = Trade { holder: holder_gets, rival: rival_gets, gain }
  }

  @set_tracks(holder, holder_had, rival, rival_had)
  trade
}

// Both runs let go first, since either may be taking a sighting from the other.
fn Fitter.set_tracks(
  edit self,
  one: RunId,
  take one_gets: Track,
  other: RunId,
  take other_gets: Track,
) {
  @set_track(one, Track {})
  @set_track(other, other_gets)
  @set_track(one, one_gets)
}

// Returns the run's best track that uses this sighting, or none if she couldn't have been there.
fn Fitter.best_with(self, run: RunId, wanted: Candidate) -> Track? {
  var candidates = @open_to(run)
  candidates[
    try candidates.find_where(other => other.sighting == wanted.sighting)
  ].evidence += forcing_bonus
  found = track.best(@entries[run].plan, candidates)
  if not found.steps.any(step => step.sighting == wanted.sighting) { return none }
  Track { ..found, score: found.score - forcing_bonus }
}
