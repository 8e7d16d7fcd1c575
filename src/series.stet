// Adds up a fleet's races, and puts its boats in order.
import ./reconstruction { Reconstruction }
import ./regatta { FleetId, StartId }
import ./results
import ./scores { Card, Points, Race }

pub data Standing { place: Int, card: Card }

// `races` are those that are scored. The winner is first in `standings`.
pub data Series { races: List<StartId>, discards: Size, standings: List<Standing> }

pub fn of(day: Reconstruction, fleet: FleetId) -> Series {
  // Each boat of the fleet is listed once, and no other is.
  claim result.standings.all_distinct(standing => standing.card.boat)
  claim every standing in result.standings {
    day.regatta.boats.get(standing.card.boat)?.fleet == fleet
  }

  claim every id, boat in day.regatta.boats {
    if boat.fleet == fleet {
      any standing in result.standings { standing.card.boat == id }
    }
  }

  // She has one score in each scored race, which agrees with its results.
  claim result.races == scored_races(day, fleet)
  claim every standing in result.standings {
    standing.card.scores.size == result.races.size and every at, id in result.races {
      scores.agrees(
        standing.card.scores[at],
        standing.card.boat,
        day.regatta,
        id,
        results.placings(day, id),
      )
    }
  }

  claim every standing in result.standings {
    scores.discards_worst(standing.card.scores, result.discards)
  }

  claim is_in_order_of_net(result.standings)

  races = scored_races(day, fleet)
  discards = day.regatta.fleets[fleet].discards.count(needed => needed <= races.size)
  placed = races.map(id => Race { id, placings: results.placings(day, id) })
  var cards = List<Card>()
  for id, boat in day.regatta.boats {
    invariant cards.all(card => card.boat < id) and cards.all_distinct(card => card.boat)
    invariant every card in cards {
      card.scores.size == races.size
        and scores.discards_worst(card.scores, discards)
        and every at, race in races {
          scores.agrees(card.scores[at], card.boat, day.regatta, race, results.placings(day, race))
        }
    }

    if boat.fleet == fleet { cards.push(scores.card(day, placed, discards, id)) }
  }

  prove every id, boat in day.regatta.boats {
    if boat.fleet == fleet {
      any card in cards { card.boat == id }
    }
  }

  Series { races, discards, standings: ranked(cards) }
}

// Nobody is listed ahead of a boat with fewer net points, or placed ahead of her or level with her.
spec fn is_in_order_of_net(standings: [Standing]) -> Bool {
  every a, one in standings {
    every b, other in standings {
      if one.card.net() < other.card.net() { a < b and one.place < other.place }
    }
  }
}

fn scored_races(day: Reconstruction, fleet: FleetId) -> List<StartId> {
  claim every i in 1..result.size { result[i - 1] < result[i] }
  claim every id in result {
    day.regatta.starts.get(id)?.fleet == fleet and is_scored(day, id)
  }

  claim every id, start in day.regatta.starts {
    if start.fleet == fleet and is_scored(day, id) { result.has(id) }
  }

  var races = List<StartId>()
  for id, start in day.regatta.starts {
    if start.fleet == fleet and is_scored(day, id) { races.push(id) }
  }

  races
}

// A penalized boat's finish is enough, though it gives her no place. So is a place by hand.
fn is_scored(day: Reconstruction, id: StartId) -> Bool {
  // No boat's place goes unscored, and nobody is given points for an abandoned start.
  claim if not results.placings(day, id).is_empty() { result }
  claim if day.regatta.starts[id].is_abandoned { not result }

  start = day.regatta.starts[id]
  not start.is_abandoned and day.histories.any(one => {
    if one.start != id or start.retired.has(one.boat) { return false }
    results.crossing_of(one, start) is not none or results.hand_placing(day, one) is not none
  })
}

// The least wins: the scores that count from best to worst, and then all her scores from the last
// race back.
fn tie_break(card: Card) -> (List<Points>, List<Points>) {
  counted = card.scores.filter(score => not score.is_discarded).map(score => score.points)
  (counted.sorted(), card.scores.map(score => score.points).reversed())
}

fn are_tied(one: Card, other: Card) -> Bool {
  one.net() == other.net() and tie_break(one) == tie_break(other)
}

// Boats that are still tied share a place, and stay in the order given.
fn ranked(cards: [Card]) -> List<Standing> {
  claim every standing in result {
    any card in cards { identical(card, standing.card) }
  }

  claim every card in cards {
    any standing in result { identical(card, standing.card) }
  }

  claim if cards.all_distinct(card => card.boat) {
    result.all_distinct(standing => standing.card.boat)
  }

  claim is_in_order_of_net(result)

  var standings = List<Standing>()
  order = cards.sorted_by(tie_break).sorted_by(card => card.net())
  prove every b in 0..order.size {
    every a in 0..b { order[a].net() <= order[b].net() }
  }

  for done, card in order {
    invariant standings.size == done
    invariant every at, standing in standings {
      identical(standing.card, order[at]) and standing.place <= at + 1
    }

    var place = standings.size + 1
    if standings.last() is some(ahead) and are_tied(ahead.card, card) { place = ahead.place }
    standings.push(Standing { place, card })
  }

  proof permutation_distinct(order, cards, card => card.boat)
  standings
}
