// What one boat scores in her fleet's series.
import ./reconstruction { Reconstruction }
import ./regatta { BoatId, Penalty, Regatta, StartId }
import ./results { Placing }

pub type Points = Decimal(1)

// Why she doesn't score a place.
pub type Code = penalty(Penalty) | ret | dnc | dnf | rdg

pub data Score { points: Points, code: Code? = none, is_discarded: Bool = false }

// A scored race, and its places.
pub data Race { id: StartId, placings: List<Placing> }

// `scores` has an item for each scored race.
pub data Card { boat: BoatId, scores: List<Score> }

pub fn Card.total(self) -> Points { @scores.sum(score => score.points) }

pub fn Card.net(self) -> Points {
  claim result == @total() - @scores.filter(score => score.is_discarded).sum(score => score.points)

  @scores.sum(score => if score.is_discarded { Points(0) } else { score.points })
}

pub fn card(day: Reconstruction, races: [Race], discards: Size, boat: BoatId) -> Card {
  claim result.boat == boat and result.scores.size == races.size
  claim every at, race in races {
    agrees(result.scores[at], boat, day.regatta, race.id, race.placings)
  }

  claim discards_worst(result.scores, discards)

  Card { boat, scores: with_discards(with_redress(day, races, boat), discards) }
}

// Unless she has redress, she scores her place if she has one, and otherwise the entries plus one.
pub spec fn agrees(
  score: Score,
  boat: BoatId,
  regatta: Regatta,
  id: StartId,
  placed: [Placing],
) -> Bool {
  start = regatta.starts.get(id) else return false
  match score.code {
    none => any at, one in placed { one.boat == boat and score.points.units == 10 * (at + 1) }
    some(:rdg) => start.redressed.has(boat)
    some(_) => placed.all(one => one.boat != boat)
      and score.points.units == 10 * (regatta.boats.count(entry => entry.fleet == start.fleet) + 1)
  }
}

// She never discards a DNE, or more than she's allowed. She only keeps any other score if she has
// used all her discards, on worse ones or on equal ones that came earlier.
pub spec fn discards_worst(scores: [Score], allowed: Int) -> Bool {
  used = scores.count(score => score.is_discarded)
  used <= allowed
    and every score in scores {
      if score.code == :penalty(:dne) {
        not score.is_discarded
      } else {
        score.is_discarded or (used == allowed)
      }
    }
    and are_worst(scores)
}

spec fn are_worst(scores: [Score]) -> Bool {
  every a, gone in scores {
    every b, kept in scores {
      if gone.is_discarded and not kept.is_discarded and kept.code != :penalty(:dne) {
        gone.points > kept.points or (gone.points == kept.points and a < b)
      }
    }
  }
}

// Redress does nothing unless she has a race without it to take the average of.
fn with_redress(day: Reconstruction, races: [Race], boat: BoatId) -> List<Score> {
  claim result.size == races.size and result.all(score => not score.is_discarded)
  claim every at, race in races {
    agrees(result[at], boat, day.regatta, race.id, race.placings)
  }

  redress = average(races.filter_map(race => {
    if day.regatta.starts[race.id].redressed.has(boat) { return none }
    earned(day, race, boat).points
  }))

  races.map(race => if day.regatta.starts[race.id].redressed.has(boat) and redress is some(points) {
    Score { points, code: :rdg }
  } else {
    earned(day, race, boat)
  })
}

fn average(points: [Points]) -> Points? {
  if points.is_empty() { none } else { points.sum().div(points.size, :half_up) }
}

fn earned(day: Reconstruction, race: Race, boat: BoatId) -> Score {
  claim agrees(result, boat, day.regatta, race.id, race.placings)
  claim not result.is_discarded

  fleet = day.regatta.starts[race.id].fleet
  if race.placings.find_where(placing => placing.boat == boat) is some(at) {
    return Score { points: Points(at + 1) }
  }

  entries = day.regatta.boats.count(entry => entry.fleet == fleet)
  Score { points: Points(entries + 1), code: code_for(day, race.id, boat) }
}

fn code_for(day: Reconstruction, id: StartId, boat: BoatId) -> Code {
  start = day.regatta.starts[id]
  if start.penalties.get(boat) is some(penalty) { return :penalty(penalty) }
  if start.retired.has(boat) { return :ret }
  if day.history_of(boat, id).roundings.is_empty() { :dnc } else { :dnf }
}

fn with_discards(scores: [Score], allowed: Size) -> List<Score> {
  proved require scores.all(score => not score.is_discarded)
  claim result.size == scores.size
  claim every at, score in scores {
    result[at].points == score.points and result[at].code == score.code
  }

  claim discards_worst(result, allowed)

  var marked = copy scores
  for done in 0..allowed {
    invariant marked.count(score => score.is_discarded) == done and are_worst(marked)

    at = next_discard(marked) else break
    marked[at].is_discarded = true
  }

  marked
}

fn Score.is_discardable(self) -> Bool { not @is_discarded and @code != :penalty(:dne) }

// Returns the worst score that she can still discard, and the earliest of equal ones.
fn next_discard(scores: [Score]) -> Size? {
  claim if result is some(at) { at < scores.size and scores[at].is_discardable() }
  claim every other, score in scores {
    if score.is_discardable() {
      result is some(at)
        and (scores[at].points > score.points
          or (scores[at].points == score.points and at <= other))
    }
  }

  var worst: Size? = none
  for at, score in scores {
    if not score.is_discardable() { continue }
    if worst is some(other) and scores[other].points >= score.points { continue }
    worst = at
  }

  worst
}
