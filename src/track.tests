// Every leg should take 300 seconds.
fn plan_of(marks: [MarkId]) -> Plan {
  Plan { gun: 0, marks, is_watched: marks.map(_ => true), legs: marks.map(_ => 300.0) }
}

fn candidates_of(seen: [(MarkId, Time)], reading: Reading = :exact) -> List<Candidate> {
  var found = List<Candidate>()
  for sighting, (mark, time) in seen {
    found.push(Candidate { sighting, time, mark, reading, evidence: evidence(reading) })
  }

  found
}

// Returns the stage and time of each step.
fn fitted(plan: Plan, seen: [(MarkId, Time)], reading: Reading = :exact) -> List<(Size, Time)> {
  best(plan, candidates_of(seen, reading)).steps.map(step => (step.stage, step.time))
}

test "a missed buoy leaves a gap" {
  expect fitted(plan_of([0, 1, 0, 1, 2]), [(0, 310), (0, 890), (1, 1200), (2, 1490)])
    == [(0, 310), (2, 890), (3, 1200), (4, 1490)]
}

test "her pace shows which lap was missed" {
  seen: List<(MarkId, Time)> = [(0, 300), (0, 910), (0, 1200)]
  expect fitted(plan_of([0, 0, 0, 0]), seen) == [(0, 300), (2, 910), (3, 1200)]
  expect fitted(Plan { ..plan_of([0, 0, 0, 0]), legs: none }, seen)
    == [(0, 300), (1, 910), (2, 1200)]
}

test "a capsize isn't taken for a missed lap" {
  expect fitted(plan_of([0, 0, 0, 0]), [(0, 300), (0, 900), (0, 1200), (0, 1500)])
    == [(0, 300), (1, 900), (2, 1200), (3, 1500)]
}

test "a double isn't another lap" {
  expect fitted(Plan { ..plan_of([0, 0]), legs: none }, [(0, 300), (0, 304)]) == [(0, 300)]
}

test "a boat that comes in a lap short doesn't finish, unless the race officer rules that she did" {
  plan = plan_of([0, 1, 0, 1, 2])
  seen: List<(MarkId, Time)> = [(0, 300), (1, 600), (2, 900)]
  expect fitted(plan, seen, each(Reading.exact, :ruled)) == [(0, 300), (1, 600)]
  expect fitted(plan, seen, :vouched) == [(0, 300), (1, 600), (4, 900)]
}

test "a boat that's seen only at the finish still finishes" {
  expect fitted(plan_of([0, 1, 0, 1, 0, 1, 2]), [(2, 2200)]) == [(6, 2200)]
}

test "a guess is only used if it's on time" {
  expect fitted(plan_of([0, 1]), [(0, 320)], :unread) == [(0, 320)]
  expect fitted(plan_of([0, 1]), [(0, each(150, 1200))], :unread) == []
}

test "any track follows the course, forward in time" (marks: List<u8>, seen: List<(u8, u16)>) {
  plan = plan_of(marks.map(mark => Size(mark % 3)))
  in_order = seen.sorted_by(((_, time)) => time).map(((mark, time)) => (Size(mark % 3), Time(time)))
  steps = best(plan, candidates_of(in_order)).steps
  for index, step in steps {
    expect in_order[step.sighting] == (plan.marks[step.stage], step.time) and step.time > plan.gun
    if index > 0 {
      expect steps[index - 1].stage < step.stage and steps[index - 1].time < step.time
    }
  }
}

test "a course of thousands of laps doesn't take forever" {
  marks = List.filled(20_000, MarkId(0))
  plan = Plan { ..plan_of(marks), legs: marks.map(_ => 1.0) }
  expect fitted(plan, [(0, 5000), (0, 9000), (0, 15_000)]).size == 3
}

test "a crowd of doubles doesn't shut out a surer one" {
  var candidates = candidates_of(List.filled(20, (MarkId(0), Time(300))), :partial)
  candidates.push(Candidate {
    ..candidates[0],
    sighting: 20,
    time: 305,
    evidence: evidence(:exact),
  })

  expect best(plan_of([0, 1]), candidates).steps.map(step => step.sighting) == [20]
}
