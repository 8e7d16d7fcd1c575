// Sets out what the search has to choose from: a run for each boat in each of her fleet's starts,
// and the sightings that could be hers.
import ./logs { Logbook }
import ./pace { Run }
import ./regatta { BoatId, MarkId, Regatta, StartId }
import ./track { Candidate, Plan, Track }

// A position in `Lineup.entries`, and in any other list that has an item for each run.
pub type RunId = Size

// What's known of a run before it's fitted. `attempts` are all of her runs in this race, in order:
// one for each abandoned start, and one for the start that stood.
pub data Entry {
  start: StartId,
  boat: BoatId,
  plan: Plan,
  attempts: List<RunId> = [],
  candidates: List<Candidate> = [],
}

// A run that a sighting could belong to. She's sailing on if she's ignored a restart.
pub data Contender { run: RunId, candidate: Candidate, is_sailing_on: Bool }

// `contenders` and `favorites` have an item for each sighting. Its favorites are the runs that its
// number points to best.
pub data Lineup {
  entries: List<Entry>,
  contenders: List<List<Contender>>,
  favorites: List<List<RunId>>,
}

// Boats turn back from an abandoned start, so one is unlikely to be at a mark that her fleet isn't
// known to have reached.
const unreached_cost = 4.0

pub fn Entry.run(self, found: Track) -> Run {
  Run { start: @start, boat: @boat, steps: found.steps }
}

pub fn of(regatta: Regatta, book: Logbook) -> Lineup {
  var entries = List<Entry>(), attempts = Map<(BoatId, Int), List<RunId>>()
  for start_id, start in regatta.starts {
    plan = plan_for(regatta, book, start_id)
    for boat_id, boat in regatta.boats {
      if boat.fleet != start.fleet { continue }
      attempts.get_or_insert((boat_id, start.race), []).push(entries.size)
      has_retired = start.retired.has(boat_id)
      entries.push(Entry { start: start_id, boat: boat_id, plan: Plan { ..plan, has_retired } })
    }
  }

  for _, runs in attempts {
    for run in runs { entries[run].attempts = runs }
  }

  var contenders = List.filled(book.sightings.size, List<Contender>())
  for id, sighting in book.sightings {
    for suspect in sighting.suspects {
      start = regatta.current_start(regatta.boats[suspect.boat].fleet, sighting.time) else continue
      runs = attempts.get((suspect.boat, regatta.starts[start].race))
        else panic("a boat has a run in each of her fleet's races")
      candidate = Candidate {
        sighting: id,
        time: sighting.time,
        mark: sighting.mark,
        reading: suspect.reading,
        evidence: track.evidence(suspect.reading),
      }

      // A boat that misses the signal sails on after the restart, and would seem to be leading it.
      // So her abandoned run competes for later sightings too.
      for run in runs {
        is_sailing_on = entries[run].start < start
        if entries[run].start <= start {
          entries[run].candidates.push(candidate)
          contenders[id].push(Contender { run, candidate, is_sailing_on })
        }
      }
    }
  }

  favorites = contenders.map(favorites_among)
  Lineup { entries, contenders, favorites }
}

fn plan_for(regatta: Regatta, book: Logbook, id: StartId) -> Plan {
  start = regatta.starts[id]
  attempts = regatta.attempts(id)
  var watched = Set<MarkId>()
  for sighting in book.sightings {
    current = regatta.current_start(start.fleet, sighting.time) else continue
    if attempts.has(current) { watched.add(sighting.mark) }
  }

  marks = start.course.map(stage => stage.mark)
  Plan {
    gun: start.time,
    marks,
    is_watched: marks.map(mark => watched.has(mark)),
    restart: regatta.restart_of(id).map(next => regatta.starts[next].time),
  }
}

// A guess points to no run.
fn favorites_among(contenders: [Contender]) -> List<RunId> {
  serious = contenders.filter(one => not one.is_sailing_on and not one.candidate.reading.is_guess())
  serious
    .filter(
      one => not serious.any(other => other.candidate.reading.is_surer_than(one.candidate.reading))
    )
    .map(one => one.run)
}

// Weakens the evidence for an abandoned run, where a boat that's racing could have the sighting.
// If no other boat of an abandoned start was seen at a mark, whatever a run takes there sets her
// own pace, and so fits it perfectly. That's no reason to take it from a boat that's racing.
pub fn Lineup.favor_racing_boats(edit self, regatta: Regatta, book: Logbook) {
  var reached = Set<(StartId, MarkId)>()
  for id, runs in @favorites {
    start = @entries[runs.first() else continue].start
    if runs.all(run => @entries[run].start == start) {
      reached.add((start, book.sightings[id].mark))
    }
  }

  could_be_racing =
    @contenders.map(all => all.any(one => not regatta.starts[@entries[one.run].start].is_abandoned))
  for edit entry in @entries {
    if not regatta.starts[entry.start].is_abandoned { continue }
    for edit candidate in entry.candidates {
      // After the restart, it's a question of sailing on, which has its own cost.
      if entry.plan.restart is some(restart) and candidate.time > restart { break }
      if could_be_racing[candidate.sighting] and not reached.has((entry.start, candidate.mark)) {
        candidate.evidence -= unreached_cost
      }
    }
  }
}
