import ./samples { procession }

const fleet = "fleet A\nlaps 1 w\nfinish line\nboat 11\nboat 22\nboat 33"

fn scored(starts: Str, log: Str) -> List<StartId> {
  of(samples.reconstruct("{fleet}\n{starts}", log), 0).races
}

test "a race is scored once a boat that isn't retired reaches its finish" {
  log = "{procession("10:00:00", "11")}10:05:10 w 22"
  expect scored("start 10:00:00{each("", "\ndsq 11", "\nretired 22")}", log) == [0]
  expect scored("start 10:00:00{each(" abandoned", "\nretired 11", "\nretired 11\ndsq 11")}", log)
    == []
  expect scored("start 10:00:00", "10:05:00 w 11") == []
}

test "a `finished` line gets a race scored only if it places her" {
  expect scored("start 10:00:00\nfinished 11 first", "") == [0]
  expect scored("start 10:00:00{each(" abandoned", "\ndsq 11")}\nfinished 11 first", "") == []
  expect scored("start 10:00:00\nfinished 11 after 22", "") == []
}

// Returns each place and boat.
fn order(points: [List<Points>]) -> List<(Int, Int)> {
  cards = List.filled_by(points.size, boat => {
    Card { boat, scores: points[boat].map(each_race => scores.Score { points: each_race }) }
  })

  ranked(cards).map(standing => (standing.place, standing.card.boat))
}

test "the fewest points win, then the best scores, and then the latest" {
  expect order([[1, 4], [2, 2]]) == [(1, 1), (2, 0)]
  expect order([[2, 2], [1, 3]]) == [(1, 1), (2, 0)]
  expect order([[1, 3, 2], [3, 1, 2]]) == [(1, 1), (2, 0)]
  expect order([[10, 10], [11, 9]]) == [(1, 1), (2, 0)]
}

test "boats that are still tied share a place, and the next are skipped" {
  expect order([[3], [2], [1], [2], [2]]) == [(1, 2), (2, 1), (2, 3), (2, 4), (5, 0)]
}
