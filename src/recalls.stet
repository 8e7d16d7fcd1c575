// Finds the boats in a restart that may have been sailing on from the abandoned start.
//
// The fit times the first leg by most of the fleet. If most of them sailed on, it takes that leg to
// be short and sees nothing odd. So here we work back from each boat's later pace to when she must
// have set off.
import ./logs { Logbook }
import ./pace { Run }
import ./regatta { Regatta }

// A boat is early if she seems to have gained this share of the time between the two guns.
const suspect_share = 0.4

// From one lap to another, the wind can change a leg's time by this share.
const wind_share = 0.35

// One boat in this many may be late through a mishap, and so says nothing about the first leg.
const boats_per_mishap = 8

// A run seems to have set off at `time`, going by her first `sailed` seconds of racing. It's
// vouched for if the race officer says that she restarted.
data Departure { run: Size, time: F64, sailed: F64, is_vouched_for: Bool }

// Returns the positions of the runs that may have set off before their restart.
pub fn early_runs(regatta: Regatta, book: Logbook, runs: [Run]) -> List<Size> {
  var early = List<Size>()
  if not regatta.starts.any(start => start.is_abandoned) { return early }

  paces = pace.regardless_of_recalls(regatta, runs)
  for id, abandoned in regatta.starts {
    restart_id = regatta.restart_of(id) else continue
    restart = regatta.starts[restart_id]
    var departures = List<Departure>()
    for index, run in runs {
      if run.start != restart_id { continue }
      first = run.steps.first() else continue
      (time, sailed) = set_off(book, run, paces.legs[index])
      is_vouched_for =
        book.sightings[first.sighting].is_vouched_for() and not restart.retired.has(run.boat)
      departures.push(Departure { run: index, time, sailed, is_vouched_for })
    }

    is_timed = paces.timed_fleets.has(restart.fleet)
    early.append(early_among(departures, F64(abandoned.time), F64(restart.time), is_timed))
  }

  early
}

// Returns a departure's `time` and `sailed`. A guess may be some other boat, so it can show that
// she was early, but only her first sighting that isn't a guess can show that she wasn't.
fn set_off(book: Logbook, run: Run, legs: [F64]) -> (F64, F64) {
  var earliest = F64.infinity(), sailed = 0.0
  for step in run.steps {
    sailed = legs[..step.stage + 1].sum()
    earliest = min(earliest, F64(step.time) - sailed)
    if book.sightings[step.sighting].fits_without_guessing(run.boat) { break }
  }

  (earliest, sailed)
}

// A boat is held against the guns, in case most of the fleet sailed on, and against the tail of the
// fleet, in case the first leg is longer than we think. Only the race officer can say that it's
// shorter. If none of the fleet's legs has been timed, any time fits either gun.
fn early_among(
  departures: [Departure],
  abandoned: F64,
  restart: F64,
  is_timed: Bool,
) -> List<Size> {
  latest_first = departures.sorted_by(one => -one.time)
  tail = latest_first.get(departures.size / boats_per_mishap) else return []
  vouched = latest_first.last_where(one => one.is_vouched_for)?.time else F64.infinity()
  lead = suspect_share * (restart - abandoned)
  departures
    .filter(one => {
      fits_abandoned = one.time < max(restart - lead, abandoned + wind_share * one.sailed)
      (not is_timed or fits_abandoned or one.time < tail.time - lead) and one.time < vouched - lead
    })
    .map(one => one.run)
}
