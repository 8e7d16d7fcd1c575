import ./samples
import ./track { Step }

fn seen(time: Time, sighting: SightingId) -> Rounding { Rounding { time, sighting } }

fn inferred(time: Time) -> Rounding { Rounding { time, sighting: none } }

test "a gap is shared among its legs, and nothing is added after the last sighting" {
  steps: List<Step> = [
    Step { stage: 1, sighting: 7, time: 400 },
    Step { stage: 4, sighting: 9, time: 1200 },
  ]
  expect of(Run { start: 0, boat: 0, steps }, 100, [2.0, 1.0, 2.0, 1.0, 1.0, 5.0]).roundings
    == [inferred(300), seen(400, 7), inferred(800), inferred(1000), seen(1200, 9)]
}

// Checks the histories of 1234 and 5634 after a start at 100 seconds past midnight.
fn accepts(first: [Rounding], second: [Rounding] = []) -> Bool {
  (regatta, book) = samples.read(
    "{samples.fireflies}\nstart 00:01:40",
    "00:01:40 top 1234\n00:05:00 top 34\n00:10:00 bottom 1234\n00:15:00 top 1234",
  )
  histories = [
    History { start: 0, boat: 0, roundings: first },
    History { start: 0, boat: 1, roundings: second },
    History { start: 0, boat: 2, roundings: [] },
    History { start: 0, boat: 3, roundings: [] },
  ]
  keeps_rules(histories, regatta, book.sightings)
}

expect accepts([seen(300, 1), seen(600, 2), seen(900, 3)])
expect accepts([inferred(300), seen(600, 2)], [seen(300, 1)])

test "the check refuses each broken rule" {
  expect not accepts([seen(300, 1)], [seen(300, 1)])  // One sighting for two boats
  expect not accepts([seen(600, 2)])                  // The wrong mark
  expect not accepts([seen(900, 3), seen(600, 2)])    // Back in time
  expect not accepts([seen(301, 1)])                  // Not the sighting's time
  expect not accepts([seen(300, 1), inferred(600)])   // Inferred at the end
  expect not accepts([seen(100, 0)])                  // Not after the gun
  expect not accepts([], [seen(900, 3)])              // Somebody else's number
}

// Boat 0 has starts 0 to 2, and boat 1, which has the same sail, has start 3.
const two_fleets = """
  fleet A
  laps 2 line
  finish line
  boat 11
  start 00:01:00 abandoned
  start 00:02:00
  start 00:04:00
  fleet B
  laps 2 line
  finish line
  boat 11
  start 00:02:30
  """

const everyone: List<(StartId, BoatId)> = [(0, 0), (1, 0), (2, 0), (3, 1)]

// Checks a history for each of the entrants. The first few have these roundings.
fn accepts_day(entrants: [(StartId, BoatId)], roundings: [List<Rounding>] = []) -> Bool {
  (regatta, book) = samples.read(two_fleets, "00:03:00 line 11\n00:04:00 line 11\n00:04:01 line 11")
  var histories = entrants.map(((start, boat)) => History { start, boat, roundings: [] })
  for index, hers in roundings { histories[index].roundings = hers }
  keeps_rules(histories, regatta, book.sightings)
}

test "a start has just one history for each boat of its fleet" {
  expect accepts_day(everyone)
  expect not accepts_day(everyone[1..])
  expect not accepts_day(everyone + [(1, 0)])
  expect not accepts_day(everyone + [(1, 1)])
}

test "a start takes sightings up to the very second of its fleet's next race" {
  expect accepts_day(everyone, [[seen(240, 1)]]) and accepts_day(everyone, [[], [seen(240, 1)]])
  expect not accepts_day(everyone, [[seen(241, 2)]])
  expect not accepts_day(everyone, [[], [seen(241, 2)]])
}

test "a boat can't sail on from an abandoned start once she's in its restart" {
  expect accepts_day(everyone, [[seen(180, 0)], [seen(240, 1)]])
  expect not accepts_day(everyone, [[seen(240, 1)], [seen(180, 0)]])
}
