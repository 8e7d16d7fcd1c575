// Chooses the roundings that the legs are timed by, before each round of the search. Only the
// expected times come out of here, so nothing that's assumed here puts a sighting in the answer.
import ./late_logs
import ./lineup { Lineup }
import ./logs { Logbook }
import ./overrides
import ./pace { Run }
import ./regatta { Regatta }
import ./search { Fitter }
import ./track { Step }

// Returns each run's expected times for the first round, when nothing has been fitted yet.
pub fn first_legs(regatta: Regatta, book: Logbook, field: Lineup) -> List<List<F64>> {
  var runs = rough_runs(regatta, book, field)

  // `overrides.apply` will make these her finishes in the answer. They're needed now too, or the
  // whole race would be timed as if it were fewer laps, with no finish to count back from.
  overrides.finish_where_vouched(regatta, book, edit runs)
  late_logs.realign(regatta, edit runs)

  // The rough runs may have a whole fleet on the wrong lap, which neighbors would only confirm.
  pace.expected_legs(regatta, runs, follows_neighbors: false)
}

// Returns each run's expected times for a later round, from the runs of the round before.
pub fn refined_legs(regatta: Regatta, fitter: Fitter, take runs: List<Run>) -> List<List<F64>> {
  add_likely_finishes(regatta, fitter, edit runs)
  pace.expected_legs(regatta, runs, follows_neighbors: true)
}

// Fits each run by course order alone, to get a first idea of pace. Two runs may share a sighting
// here, or fleets with the same sail numbers would have nothing to go on.
fn rough_runs(regatta: Regatta, book: Logbook, field: Lineup) -> List<Run> {
  // A piece such as 12 fits both 1211 and 3412, and there's no pace yet to say who was due. A boat
  // that took every piece that fits her would count other boats' roundings as her own, and seem to
  // sail far too fast. Most pieces are the end of a sail, so here 12 only goes to 3412.
  owners = List.filled_by(field.favorites.size, id => {
    typed = book.sightings[id].typed.upper_ascii()
    ending = field.favorites[id].filter(
      run => regatta.boats[field.entries[run].boat].sail.ends_with(typed)
    )
    if ending.is_empty() { field.favorites[id] } else { ending }
  })

  List.filled_by(field.entries.size, run => {
    entry = field.entries[run]
    likely = entry.candidates.filter(candidate => owners[candidate.sighting].has(run))
    entry.run(track.best(entry.plan, likely))
  })
}

// If a fleet's last leg was taken to be so long that few of it could finish, too few would ever
// time that leg again. So it's timed by each boat that was named at the line after her last buoy.
fn add_likely_finishes(regatta: Regatta, fitter: Fitter, edit runs: List<Run>) {
  for id, entry in fitter.entries {
    start = regatta.starts[entry.start]
    last = runs[id].steps.last() else continue
    if last.stage != start.finish() - 1 { continue }
    likely = fitter.open_to(id).first_where(other => {
      other.mark == entry.plan.marks[start.finish()]
        and fitter.favorites[other.sighting].has(id)
        and track.can_follow(entry.plan.marks[last.stage], last.time, other.mark, other.time)
    }) else continue

    runs[id].steps.push(Step {
      stage: start.finish(),
      sighting: likely.sighting,
      time: likely.time,
    })
  }
}
