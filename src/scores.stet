// What one boat scores in her fleet's series.
import ./reconstruction { Reconstruction }
import ./regatta { BoatId, Penalty, StartId }
import ./results

pub type Points = Decimal(1)

// Why she doesn't score a place.
pub type Code = penalty(Penalty) | ret | dnc | dnf | rdg

pub data Score { points: Points, code: Code? = none, is_discarded: Bool = false }

// `scores` has an item for each scored race.
pub data Card { boat: BoatId, scores: List<Score> }

pub fn Card.total(self) -> Points { @scores.sum(score => score.points) }

pub fn Card.net(self) -> Points {
  @scores.sum(score => if score.is_discarded { Points(0) } else { score.points })
}

pub fn card(day: Reconstruction, races: [StartId], discards: Size, boat: BoatId) -> Card {
  Card { boat, scores: with_discards(with_redress(day, races, boat), discards) }
}

// Redress does nothing unless she has a race without it to take the average of.
fn with_redress(day: Reconstruction, races: [StartId], boat: BoatId) -> List<Score> {
  others = races.filter(id => not day.regatta.starts[id].redressed.has(boat))
  redress = average(others.map(id => earned(day, id, boat).points))
  races.map(id => if day.regatta.starts[id].redressed.has(boat) and redress is some(points) {
    Score { points, code: :rdg }
  } else {
    earned(day, id, boat)
  })
}

fn average(points: [Points]) -> Points? {
  if points.is_empty() { none } else { points.sum().div(points.size, :half_up) }
}

fn earned(day: Reconstruction, id: StartId, boat: BoatId) -> Score {
  if results.finishers(day, id).find_where(finish => finish.boat == boat) is some(at) {
    return Score { points: Points(at + 1) }
  }

  entries = day.regatta.boats.count(entry => entry.fleet == day.regatta.starts[id].fleet)
  Score { points: Points(entries + 1), code: code_for(day, id, boat) }
}

fn code_for(day: Reconstruction, id: StartId, boat: BoatId) -> Code {
  start = day.regatta.starts[id]
  if start.penalties.get(boat) is some(penalty) { return :penalty(penalty) }
  if start.retired.has(boat) { return :ret }
  if day.history_of(boat, id).roundings.is_empty() { :dnc } else { :dnf }
}

fn with_discards(scores: [Score], allowed: Size) -> List<Score> {
  var marked = copy scores
  for _ in 0..allowed {
    at = next_discard(marked) else break
    marked[at].is_discarded = true
  }

  marked
}

// Returns the worst score that she can still discard, and the earliest of equal ones.
fn next_discard(scores: [Score]) -> Size? {
  var worst: Size? = none
  for at, score in scores {
    if score.is_discarded or score.code == :penalty(:dne) { continue }
    if worst is some(other) and scores[other].points >= score.points { continue }
    worst = at
  }

  worst
}
