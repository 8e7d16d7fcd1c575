const dne = Score { points: 9, code: :penalty(:dne) }

fn place(points: Points) -> Score { Score { points } }

fn discarded(scores: [Score], allowed: Size) -> List<Bool> {
  with_discards(scores, allowed).map(score => score.is_discarded)
}

test "she discards her worst scores, and the earliest of equal ones" {
  scores = [place(2), place(3), place(2), place(3)]
  expect discarded(scores, 0) == [false, false, false, false]
  expect discarded(scores, 1) == [false, true, false, false]
  expect discarded(scores, 3) == [true, true, false, true]
}

test "a DNE is never discarded, even if that leaves a discard unused" {
  expect discarded([dne, Score { points: 9, code: :penalty(:dsq) }], 1) == [false, true]
  expect discarded([dne, place(1), dne], 2) == [false, true, false]
}
