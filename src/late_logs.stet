// Finds the races whose logs begin after the first lap.
//
// Course order puts a boat's first sighting on lap 1, and since the first leg may be of any length,
// pace would never show a lap that's hidden in it. So here we count back from the finish, and see
// whether there was time before her first sighting for the laps that this leaves over.
import ./pace { Run }
import ./regatta { Regatta, Start, StartId }
import ./track

// She had time for them if she took this share of what the later laps would lead us to expect.
const enough_share = 0.7

// A lap is only looked for there if she was unseen this much longer than at any later time.
const longest_by = 1.2

// Takes runs that were fitted by course order alone. In each such race, it moves the finishers'
// roundings to their laps, and empties the other runs, so that they can't set the pace.
pub fn realign(regatta: Regatta, edit runs: List<Run>) {
  suspects = starts_where(regatta, runs, id => may_hide_laps(regatta, runs[id]))
  if suspects.is_empty() { return }

  moved = runs.map(run => if suspects.has(run.start) { counted_back(regatta, run) } else { run })
  buoys = moved.map(run => between_buoys(regatta, run))
  legs = pace.regardless_of_guns(regatta, buoys, start => suspects.has(start)).legs
  late = starts_where(regatta, runs, id => {
    if not suspects.has(runs[id].start) or not may_hide_laps(regatta, runs[id]) { return false }
    first = moved[id].steps[0]
    taken = first.time - regatta.starts[runs[id].start].time
    track.share_of_expected(taken, legs[id][..first.stage + 1].sum()) >= enough_share
  })

  for id, run in moved {
    if late.has(run.start) { runs[id] = run }
  }
}

// Returns the starts in which something is so of at least half of the runs that can be counted
// back.
fn starts_where(regatta: Regatta, runs: [Run], is_so: fn(Size) -> Bool) -> Set<StartId> {
  var votes = Map<StartId, Int>()
  for id, run in runs {
    if can_count_back(regatta.starts[run.start], run) {
      votes.get_or_insert(run.start, 0) += if is_so(id) { 1 } else { -1 }
    }
  }

  Set.of(votes.filter_map((start, lead) => if lead >= 0 { start } else { none }))
}

fn can_count_back(start: Start, run: Run) -> Bool {
  not start.is_abandoned and run.steps.size > 1 and run.steps.last()?.stage == start.finish()
}

// Whether she went unseen for longest before her first sighting, and that could be on a later lap
// without spreading her buoys over more of the course.
fn may_hide_laps(regatta: Regatta, run: Run) -> Bool {
  unseen = run.steps[0].time - regatta.starts[run.start].time
  for at in 1..run.steps.size {
    if F64(run.steps[at].time - run.steps[at - 1].time) * longest_by > F64(unseen) { return false }
  }

  moved = counted_back(regatta, run).steps
  last_buoy = run.steps.size - 2
  shift = moved[0].stage - run.steps[0].stage
  shift > 0 and moved[last_buoy].stage - run.steps[last_buoy].stage <= shift
}

// Returns the run with each rounding as late in the course as it can be, or with none if she has
// no finish to count back from.
fn counted_back(regatta: Regatta, take run: Run) -> Run {
  start = regatta.starts[run.start]
  if not can_count_back(start, run) { return Run { ..run, steps: [] } }
  var end = start.course.size
  for at in reverse 0..run.steps.size {
    mark = start.course[run.steps[at].stage].mark
    end = start.course[..end].find_last_where(stage => stage.mark == mark)
      else panic("her own stage has that mark")
    run.steps[at].stage = end
  }

  run
}

// The leg to the finish is often short, so it only stands in for an untimed one if she has no
// other.
fn between_buoys(regatta: Regatta, take run: Run) -> Run {
  if run.steps.size > 2 {
    run.steps.retain(step => step.stage != regatta.starts[run.start].finish())
  }

  run
}
