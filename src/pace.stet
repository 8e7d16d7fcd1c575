// Works out how long each boat should take on each leg, from the roundings that are fitted so far.
// Nobody tells us how long the legs are. Medians are used throughout, so that a capsize or a
// miscounted lap doesn't move the answer.
import ./clock { Time }
import ./regatta { BoatId, FleetId, MarkId, Regatta, Start, StartId }
import ./track { Step }

// One boat after one start, and the roundings at which she was seen.
pub data Run { start: StartId, boat: BoatId, steps: List<Step> = [] }

// Only matters if no boat in the fleet has been seen anywhere.
const first_guess_seconds = 300.0
const refinements = 6

const neighbors_each_side = 3
const fewest_neighbors = 3

// A stretch of water that a fleet sails, perhaps on many laps. `from` is none for the starting
// line.
data Leg { fleet: FleetId, from: MarkId?, to: MarkId }

// The legs to the stages in `first..end`, which a boat sailed between two sightings.
data Span { first: Size, end: Size, left: Time, seconds: F64 }

// A boat set out on a leg at `left`, and took `share` of her own usual time over it.
data Crossing { left: F64, run: Size, share: F64 }

// Returns the seconds that each run should take to reach each stage from the one before: the
// fleet's usual time, scaled by the boat's own pace. With `follows_neighbors`, that's also scaled
// by how the boats around her fared on that leg, since they had the same wind.
pub fn expected_legs(regatta: Regatta, runs: [Run], follows_neighbors: Bool) -> List<List<F64>> {
  spans = runs.map(run => if sets_pace(regatta, run) {
    spans_of(regatta.starts[run.start], run)
  } else {
    List<Span>()
  })

  usual = usual_legs(regatta, runs, spans)
  var expected = own_legs(runs, spans, usual)
  if not follows_neighbors { return expected }

  crossings = crossings_of(regatta, runs, spans, expected)
  for id, run in runs {
    var left = F64(regatta.starts[run.start].time), next_step = 0
    for stage in 0..expected[id].size {
      expected[id][stage] *= wind(crossings[run.start][stage], id, left)
      left += expected[id][stage]
      if run.steps.get(next_step) is some(step) and step.stage == stage {
        left = F64(step.time)
        next_step += 1
      }
    }
  }

  expected
}

// A boat that's retired from a restart may have been sailing the abandoned race.
fn sets_pace(regatta: Regatta, run: Run) -> Bool {
  is_restart = run.start > 0 and regatta.restart_of(run.start - 1) is not none
  not (is_restart and regatta.starts[run.start].retired.has(run.boat))
}

// `legs` has each run's expected times. They're mere guesses unless her fleet is in `timed_fleets`.
pub data Paces { legs: List<List<F64>>, timed_fleets: Set<FleetId> }

// Works out the legs' times without supposing that we know which start of a race a boat took.
pub fn regardless_of_recalls(regatta: Regatta, runs: [Run]) -> Paces {
  regardless_of_guns(regatta, runs, id => regatta.attempts(id).size > 1)
}

// Works out the legs' times without timing any from the gun of a start that's left out.
pub fn regardless_of_guns(
  regatta: Regatta,
  runs: [Run],
  is_left_out: fn(StartId) -> Bool,
) -> Paces {
  var spans = List<List<Span>>(), timed_fleets = Set<FleetId>()
  for run in runs {
    start = regatta.starts[run.start]
    has_gun = not is_left_out(run.start)
    sure = spans_of(start, run).filter(span => has_gun or span.first > 0)
    if not sure.is_empty() { timed_fleets.add(start.fleet) }
    spans.push(sure)
  }

  Paces { legs: own_legs(runs, spans, usual_legs(regatta, runs, spans)), timed_fleets }
}

fn median(values: [F64]) -> F64? {
  if values.is_empty() { return none }
  in_order = values.sorted_by(value => value)
  (in_order[(values.size - 1) / 2] + in_order[values.size / 2]) / 2.0
}

fn spans_of(start: Start, run: Run) -> List<Span> {
  var spans = List<Span>(), first: Size = 0, left = start.time
  for step in run.steps {
    spans.push(Span { first, end: step.stage + 1, left, seconds: F64(step.time - left) })
    first = step.stage + 1
    left = step.time
  }

  spans
}

fn Span.share_of(self, legs: [F64]) -> F64 { @seconds / legs[@first..@end].sum() }

fn leg_to(start: Start, stage: Size) -> Leg {
  Leg { fleet: start.fleet, from: start.course.get(stage - 1)?.mark, to: start.course[stage].mark }
}

// Returns the fleet's usual time for each stage of each start. A span of several legs is shared
// among them by the current estimates, which is why those are refined several times.
fn usual_legs(regatta: Regatta, runs: [Run], spans: [List<Span>]) -> List<List<F64>> {
  var usual = regatta.starts.map(start => List.filled(start.course.size, first_guess_seconds))
  for _ in 0..refinements {
    var by_leg = Map<Leg, List<F64>>(), by_fleet = List.filled(regatta.fleets.size, List<F64>())
    for id, run in runs {
      start = regatta.starts[run.start]
      for span in spans[id] {
        share = span.share_of(usual[run.start])
        for stage in span.first..span.end {
          seconds = usual[run.start][stage] * share
          by_leg.get_or_insert(leg_to(start, stage), []).push(seconds)
          by_fleet[start.fleet].push(seconds)
        }
      }
    }

    leg_medians = Map.of_pairs(by_leg.map((leg, times) => (leg, median(times))))
    fleet_medians = by_fleet.map(times => median(times) else first_guess_seconds)
    for id, start in regatta.starts {
      for stage in 0..start.course.size {
        usual[id][stage] = measured_leg(leg_medians, start, stage) else fleet_medians[start.fleet]
      }
    }
  }

  usual
}

// If nobody was timed from the gun, the next leg to the first mark stands in for the first leg.
fn measured_leg(medians: Map<Leg, F64?>, start: Start, stage: Size) -> F64? {
  if medians.get(leg_to(start, stage)) is some(seconds) { return seconds }
  if stage > 0 { return none }
  again = try start.course[1..].find_where(later => later.mark == start.course[0].mark)
  try medians.get(leg_to(start, again + 1))
}

// Scales the usual legs by each boat's pace. The pace of her race as a whole counts as two of her
// spans, so that one odd span can't set it.
fn own_legs(runs: [Run], spans: [List<Span>], usual: [List<F64>]) -> List<List<F64>> {
  shares =
    List.filled_by(runs.size, id => spans[id].map(span => span.share_of(usual[runs[id].start])))
  var by_start = List.filled(usual.size, List<F64>())
  for id, run in runs { by_start[run.start].extend(shares[id]) }
  race_paces = by_start.map(all => median(all) else 1.0)

  List.filled_by(runs.size, id => {
    race_pace = race_paces[runs[id].start]
    pace = median(shares[id] + [race_pace, race_pace]) else race_pace
    usual[runs[id].start].map(seconds => seconds * pace)
  })
}

// Returns, for each start and stage, the crossings of that leg in order of time.
fn crossings_of(
  regatta: Regatta,
  runs: [Run],
  spans: [List<Span>],
  expected: [List<F64>],
) -> List<List<List<Crossing>>> {
  var crossings = regatta.starts.map(start => List.filled(start.course.size, List<Crossing>()))
  for id, run in runs {
    for span in spans[id] {
      share = span.share_of(expected[id])
      var left = F64(span.left)
      for stage in span.first..span.end {
        crossings[run.start][stage].push(Crossing { left, run: id, share })
        left += expected[id][stage] * share
      }
    }
  }

  for edit stages in crossings {
    for edit leg in stages { leg.sort_by(crossing => crossing.left) }
  }

  crossings
}

// Returns how much longer than usual a leg took for the other boats that set out on it near `left`.
fn wind(crossings: [Crossing], run: Size, left: F64) -> F64 {
  at = crossings.partition_point(crossing => crossing.left < left)
  ahead = crossings[..at].last_items(neighbors_each_side + 1).filter(other => other.run != run)

  // On the first leg the whole fleet sets out together, so they're all her neighbors.
  alongside = crossings[at..].partition_point(crossing => crossing.left <= left)
  behind = crossings[at..].first_items(max(alongside, neighbors_each_side + 1))
    .filter(other => other.run != run)
  shares = (ahead + behind).map(other => other.share)
  if shares.size < fewest_neighbors { return 1.0 }
  median(shares) else 1.0
}
