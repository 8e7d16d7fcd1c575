// The rules that decide the answer, whatever the search found likeliest.
import ./lineup { RunId }
import ./logs { Logbook }
import ./pace { Run }
import ./regatta { Regatta }
import ./search { Fitter }
import ./track { Candidate, Step }

// Returns the runs that the search found, as these rules leave them.
pub fn apply(regatta: Regatta, book: Logbook, edit fitter: Fitter) -> List<Run> {
  // These two choose among sightings, so they change the tracks, which say who holds each.
  for run in 0..fitter.entries.size {
    prefer_ruled_finish(edit fitter, run)
    prefer_surest_doubles(edit fitter, run)
  }

  // This one changes only the runs. The tracks keep the laps that their scores were worked out for,
  // since close calls are judged by those scores.
  var runs = fitter.runs()
  finish_where_vouched(regatta, book, edit runs)
  runs
}

// Of two sightings that could each be her finish, one that's ruled on is the truer one, however far
// apart they are.
fn prefer_ruled_finish(edit fitter: Fitter, run: RunId) {
  var found = fitter.tracks[run]
  finish = found.steps.pop() else return
  if finish.stage != fitter.entries[run].plan.marks.size - 1 { return }
  since = found.steps.last()?.time else fitter.entries[run].plan.gun
  open = fitter.open_to(run).filter(other => other.time <= since or other.reading.is_ruling())
  if not open.any(other => other.time > since) { return }
  ruled = track.best(fitter.entries[run].plan, open).steps.last() else return
  if ruled.stage != finish.stage or ruled.time <= since { return }
  found.steps.push(ruled)
  fitter.set_track(run, found)
}

// When a boat is typed twice, the surer number is the truer one, and then the first, whichever
// suits her pace better. A bare ? repeats nobody.
fn prefer_surest_doubles(edit fitter: Fitter, run: RunId) {
  open = fitter.open_to(run)
  marks = fitter.entries[run].plan.marks
  var found = fitter.tracks[run]
  for at, step in fitter.tracks[run].steps {
    used = open.first_where(candidate => candidate.sighting == step.sighting)
      else panic("a run's own sightings are open to it")

    // It has to stay in order, and not become a double of her rounding before or after.
    var others = open.filter(other => other.mark == used.mark and other.reading != :unread)
    if found.steps.get(at - 1) is some(before) {
      others.retain(
        other => track.can_follow(marks[before.stage], before.time, other.mark, other.time)
      )
    }

    if found.steps.get(at + 1) is some(after) {
      others.retain(
        other => track.can_follow(other.mark, other.time, marks[after.stage], after.time)
      )
    }

    surest = surest_double(used, others)
    found.steps[at] = Step { stage: step.stage, sighting: surest.sighting, time: surest.time }
  }

  fitter.set_track(run, found)
}

// The one that takes its place may have a better double of its own.
fn surest_double(used: Candidate, others: [Candidate]) -> Candidate {
  better = others.first_where(other => {
    (other.time - used.time).abs() <= track.double_seconds
      and (Int(other.reading), other.sighting) < (Int(used.reading), used.sighting)
  }) else return used

  surest_double(better, others)
}

// A ! on her last sighting, if it's at the finishing mark, makes it her finish, whichever lap suits
// her pace. A guess is hers only because she was due, so it doesn't show that she sailed on.
pub fn finish_where_vouched(regatta: Regatta, book: Logbook, edit runs: List<Run>) {
  for edit run in runs {
    start = regatta.starts[run.start]
    if start.is_abandoned or start.retired.has(run.boat) { continue }
    if run.steps.last()?.stage == start.finish() { continue }
    at = run.steps.find_last_where(
      step => book.sightings[step.sighting].fits_without_guessing(run.boat)
    ) else continue
    last = book.sightings[run.steps[at].sighting]
    if last.is_vouched_for() and last.mark == start.finishing_mark() {
      run.steps.truncate(at + 1)
      run.steps[at].stage = start.finish()
    }
  }
}
