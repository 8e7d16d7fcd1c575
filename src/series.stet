// Adds up a fleet's races, and puts its boats in order.
import ./reconstruction { Reconstruction }
import ./regatta { FleetId, StartId }
import ./scores { Card, Points }

pub data Standing { place: Int, card: Card }

// `races` are those that are scored. The winner is first in `standings`.
pub data Series { races: List<StartId>, discards: Size, standings: List<Standing> }

pub fn of(day: Reconstruction, fleet: FleetId) -> Series {
  races = scored_races(day, fleet)
  discards = day.regatta.fleets[fleet].discards.count(needed => needed <= races.size)
  var cards = List<Card>()
  for id, boat in day.regatta.boats {
    if boat.fleet == fleet { cards.push(scores.card(day, races, discards, id)) }
  }

  Series { races, discards, standings: ranked(cards) }
}

fn scored_races(day: Reconstruction, fleet: FleetId) -> List<StartId> {
  var races = List<StartId>()
  for id, start in day.regatta.starts {
    if start.fleet == fleet and is_scored(day, id) { races.push(id) }
  }

  races
}

// A penalized boat's finish is enough, though it gives her no place.
fn is_scored(day: Reconstruction, id: StartId) -> Bool {
  start = day.regatta.starts[id]
  not start.is_abandoned and day.histories.any(one => {
    one.start == id and one.roundings.size == start.course.size and not start.retired.has(one.boat)
  })
}

// The least wins: her net points, then the scores that count from best to worst, and then all her
// scores from the last race back.
fn merit(card: Card) -> (Points, List<Points>, List<Points>) {
  counted = card.scores.filter(score => not score.is_discarded).map(score => score.points)
  (card.net(), counted.sorted(), card.scores.map(score => score.points).reversed())
}

// Boats that are still tied share a place, and stay in the order given.
fn ranked(cards: [Card]) -> List<Standing> {
  var standings = List<Standing>()
  for card in cards.sorted_by(merit) {
    var place = standings.size + 1
    if standings.last() is some(ahead) and merit(ahead.card) == merit(card) { place = ahead.place }
    standings.push(Standing { place, card })
  }

  standings
}
