// Shares the sightings out among the boats, so that their tracks together are as likely as we can
// make them. Pace comes from the fit and the fit from pace, so it's done in rounds.
import ./close_calls
import ./lineup { RunId }
import ./logs { Logbook }
import ./overrides
import ./pace { Run }
import ./pace_setting
import ./regatta { Regatta }
import ./search { Fitter }

// There's a run for each boat in each of her fleet's starts, and `legs` has its expected times.
// `rivals` has, for each sighting, the runs that it fits nearly as well as the one that has it.
pub data Fit { runs: List<Run>, legs: List<List<F64>>, rivals: List<List<RunId>> }

const rounds = 3

pub fn fit(regatta: Regatta, book: Logbook) -> Fit {
  // This tilts the odds once, for every round. The search may still decide otherwise.
  var field = lineup.of(regatta, book)
  field.favor_racing_boats(regatta, book)

  // `pace_setting` only steers the search, by saying when each boat is due.
  var legs = pace_setting.first_legs(regatta, book, field)
  var fitter = Fitter(field)
  var runs = fit_to_pace(regatta, book, edit fitter, legs)
  for _ in 1..rounds {
    legs = pace_setting.refined_legs(regatta, fitter, runs)
    runs = fit_to_pace(regatta, book, edit fitter, legs)
  }

  Fit { runs, legs, rivals: close_calls.find(regatta, book, edit fitter, runs) }
}

// The search finds the likeliest tracks, and then `overrides` has the last word.
fn fit_to_pace(
  regatta: Regatta,
  book: Logbook,
  edit fitter: Fitter,
  legs: [List<F64>],
) -> List<Run> {
  fitter.share_out(legs)
  overrides.apply(regatta, book, edit fitter)
}
