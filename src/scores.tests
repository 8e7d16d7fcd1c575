import ./samples { procession }

const dne = Score { points: 9, code: :penalty(:dne) }

fn place(points: Points) -> Score { Score { points } }

fn discarded(scores: [Score], allowed: Size) -> List<Bool> {
  with_discards(scores, allowed).map(score => score.is_discarded)
}

test "she discards her worst scores, and the earliest of equal ones" {
  scores = [place(2), place(3), place(2), place(3)]
  expect discarded(scores, 0) == [false, false, false, false]
  expect discarded(scores, 1) == [false, true, false, false]
  expect discarded(scores, 3) == [true, true, false, true]
}

test "a DNE is never discarded, even if that leaves a discard unused" {
  expect discarded([dne, Score { points: 9, code: :penalty(:dsq) }], 1) == [false, true]
  expect discarded([dne, place(1), dne], 2) == [false, true, false]
}

test "an average is to the nearest tenth, and halves go up" {
  expect average([1, 1, 2]) == 1.3 and average([1, 2, 2]) == 1.7
  expect average([1, 1, 1, 2]) == 1.3 and average([1, 2, 2, 2]) == 1.8
}

// Returns the scores of 11, who finishes first and then second, with these lines below each start.
fn scores_with(first: Str, second: Str, discards: Size = 0) -> List<Score> {
  fleet = "fleet A\nlaps 1 w\nfinish line\nboat 11\nboat 22"
  log = procession("10:00:00", "11 22") + procession("11:00:00", "22 11")
  day = samples.reconstruct("{fleet}\nstart 10:00:00\n{first}\nstart 11:00:00\n{second}", log)
  card(
    day,
    List.filled_by(2, id => Race { id, placings: results.placings(day, id) }),
    discards,
    0,
  ).scores
}

test "redress applies whatever the result, even if it scores worse" {
  redress = Score { points: 2, code: :rdg }
  expect scores_with("redress 11\n{each("", "retired 11", "dne 11")}", "") == [redress, place(2)]
  expect scores_with("redress 11\ndne 11", "", discards: 1)[0].is_discarded
}

test "a penalty counts toward the average" {
  expect scores_with("redress 11", "dsq 11")[0] == Score { points: 3, code: :rdg }
}

test "redress in every race does nothing" {
  expect scores_with("redress 11", "redress 11\ndne 11") == scores_with("", "dne 11")
}
