// Finds the sightings that another run fits nearly as well. This changes nothing in the answer, and
// only leads to doubts.
import ./lineup { RunId }
import ./logs { Logbook, SightingId }
import ./pace { Run }
import ./recalls
import ./regatta { Regatta }
import ./search { Fitter }
import ./track

// A fit that's less than about twenty times as likely as another is a close call.
const close_margin = 3.0

// Sailing on is rare, but it would win the race, so it's worth asking whenever the times allow it.
const sailing_on_margin = track.sailing_on_cost + 1.0

// Returns each sighting's rivals. It edits the fitter only to try trades, and undoes each one.
pub fn find(
  regatta: Regatta,
  book: Logbook,
  edit fitter: Fitter,
  runs: [Run],
) -> List<List<RunId>> {
  var rivals = List<List<RunId>>()
  for sighting in 0..book.sightings.size { rivals.push(close_rivals(edit fitter, sighting)) }

  // If she seems to have set off before a restart, her abandoned run is a rival for her first
  // sighting.
  for run in recalls.early_runs(regatta, book, runs) {
    abandoned = fitter.entries[run].attempts.last_where(other => other < run)
      else panic("a restart follows an abandoned start")
    rivals[runs[run].steps[0].sighting].push_unique(abandoned)
  }

  rivals
}

fn close_rivals(edit fitter: Fitter, sighting: SightingId) -> List<RunId> {
  var close = List<RunId>()
  holder = fitter.holders[sighting] else return close
  is_her_first = fitter.tracks[holder].steps[0].sighting == sighting
  for rival in copy fitter.contenders[sighting] {
    if rival.candidate.reading == :vouched { continue }  // There's nothing left to ask about it.
    is_her_earlier_attempt = rival.is_sailing_on and fitter.entries[holder].attempts.has(rival.run)
    margin = if is_her_earlier_attempt and is_her_first { sailing_on_margin } else { close_margin }
    if fitter.best_trade(holder, rival) is some(trade) and trade.gain > -margin {
      close.push(rival.run)
    }
  }

  close
}
