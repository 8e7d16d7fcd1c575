import random { Rng }
import ./audit
import ./clock { Time }
import ./doubts { Reason }
import ./report
import ./results
import ./samples { firefly_log, steady_log }
import ./simulator { Conditions }

// Few numbers and marks, so that the sightings compete.
table Typed | text: Str {
  whole     | "1234"
  other     | "5634"
  shared    | "34"
  unread    | "?"
  slip      | "1243"
  ruled     | "34=Firefly/1234"
  vouched   | "34=Firefly/1234!"
  lapping   | "34=Laser/1234!"
  nobody    | "34=nobody"
}

type Mark = top | bottom | line

const entries = """
  {samples.fireflies}
  start 00:00:00 abandoned
  start 00:05:00
  retired 7001
  start 00:30:00 shortened 1
  fleet Laser
  laps 3 line
  finish line
  boat 1234
  boat 34
  start 00:02:00 abandoned
  start 00:03:00 abandoned
  start 00:09:00
  """

// `new` panics if a rule is broken.
fn audited(regatta_text: Str, log: Str) -> Reconstruction {
  day = samples.reconstruct(regatta_text, log)
  printed = report.write(day, report.Section.all)
  expect printed.starts_with("PROVISIONAL RESULTS")
  audit.check(day.regatta, day.book, log, printed)
  day
}

fn log_of(seen: [(u8, Mark, Typed)]) -> Text {
  seen
    .map(((tick, mark, typed)) => "{clock.show(Time(Int(tick) * 10))} {mark.name} {typed.text}\n")
    .join("")
}

test "any log at all is fitted within the rules, and its report agrees with it" (
  seen: List<(u8, Mark, Typed)>,
) {
  expect audited(entries, log_of(seen)).histories.size == 3 * 4 + 3 * 2
}

// Drawn logs are short, and few boats finish in them. Here every race is sailed, and one is a tie.
fn noisy_log(edit rng: Rng) -> Text {
  sailed = firefly_log("00:05:00")
    + steady_log("00:30:00", "top bottom line", [("8002", 200), ("1234", 200), ("5634", 200)])
    + steady_log("00:03:00", "line line line", [("34", 400)])
    + steady_log("00:09:00", "line line line", [("1234", 420)])
  var log = "", noise = List<(u8, Mark, Typed)>()
  for line in sailed.lines() {
    if rng.chance(0.75) { log.add("{line}\n") }
  }

  for _ in 0..rng.below(30) {
    noise.push((u8(rng.below(256)), Mark.all[rng.below(3)], Typed.all[rng.below(Typed.all.size)]))
  }

  log + log_of(noise)
}

test "a day's racing with gaps and noise is reported as it was logged" (seed: Int) {
  set_time_limit(120s)
  var rng = random.new(seed)
  _ = audited(entries, noisy_log(edit rng))
}

// Adds lines below each start, given its fleet's sails. Both fleets have a 1234.
fn below_starts(regatta_text: Str, lines_for: fn([Text]) -> Text) -> Text {
  var text = "", sails = List<Text>()
  for line in regatta_text.lines() {
    text.add("{line}\n")
    match line.words().list() {
      ["fleet", ..] => sails.clear()
      ["boat", sail, ..] => sails.push(sail)
      ["start", ..] => text.add(lines_for(sails))
      else => {}
    }
  }

  text
}

fn with_listings(edit rng: Rng, regatta_text: Str) -> Text {
  below_starts(regatta_text, sails => {
    var lines = ""
    for word in ["ocs", "bfd", "dsq", "dne", "redress"] {
      if rng.chance(0.3) { lines.add("{word} {sails[rng.below(sails.size)]}\n") }
    }

    lines
  })
}

fn with_finished_lines(edit rng: Rng) -> Text {
  below_starts(entries, sails => {
    var lines = ""
    for sail in rng.sample(sails, rng.below(sails.size + 1)) {
      leader = sails[rng.below(sails.size)]
      lines.add("finished {sail} {if leader == sail { "first" } else { "after {leader}" }}\n")
    }

    lines
  })
}

test "a penalty or redress never changes a lap history, or costs another boat a place" (seed: Int) {
  set_time_limit(120s)
  var rng = random.new(seed)
  log = noisy_log(edit rng)
  before = samples.reconstruct(entries, log)
  after = audited(with_listings(edit rng, entries), log)
  expect report.write(after, [:laps, :sightings]) == report.write(before, [:laps, :sightings])
  for id, start in after.regatta.starts {
    expect results.finishers(after, id)
      == results.finishers(before, id).filter(finish => not start.penalties.has(finish.boat))
  }
}

fn placed_boats(day: Reconstruction, id: StartId) -> List<BoatId> {
  results.placings(day, id).map(placing => placing.boat)
}

// Returns each reason for doubt with its sighting, in order of sighting.
fn questions(day: Reconstruction) -> List<(Int, Reason)> {
  samples.doubts_of(day)
    .sorted_by(doubt => doubt.sighting)
    .flat_map(doubt => { doubt.reasons.map(reason => (Int(doubt.sighting), reason)) })
}

test "a `finished` line changes no lap history, no other boat's order and no other doubt" (
  seed: Int,
) {
  set_time_limit(120s)
  var rng = random.new(seed)
  log = noisy_log(edit rng)
  before = samples.reconstruct(entries, log)
  after = audited(with_finished_lines(edit rng), log)
  expect report.write(after, [:laps, :sightings]) == report.write(before, [:laps, :sightings])
  var settled = List<(Int, Reason)>()
  for id in 0..after.regatta.starts.size {
    (was, now) = (placed_boats(before, id), placed_boats(after, id))
    expect now.filter(boat => was.has(boat)) == was
    for boat in now.filter(boat => not was.has(boat)) {
      last = after.history_of(boat, id).roundings.last()?.sighting else continue
      settled.push((last, :no_finish))
    }
  }

  others = questions(after).filter(question => question.1 is not :still_racing(_))
  expect others == questions(before).filter(question => {
    if question.1 is :may_be_finish_of(index) {
      one = after.histories[index]
      return not placed_boats(after, one.start).has(one.boat)
    }

    not settled.has(question)
  })
}

test "a penalty costs no other boat a place when some are placed by hand" (seed: Int) {
  set_time_limit(120s)
  var rng = random.new(seed)
  log = noisy_log(edit rng)
  by_hand = with_finished_lines(edit rng)
  before = samples.reconstruct(by_hand, log)
  after = audited(with_listings(edit rng, by_hand), log)
  for id, start in after.regatta.starts {
    expect placed_boats(after, id)
      == placed_boats(before, id).filter(boat => not start.penalties.has(boat))
  }
}

test "a simulated regatta is reported as it was logged" {
  set_time_limit(120s)
  conditions = each(
    Conditions { sloppiness: 2.5 },
    Conditions { has_club_numbers: true, fleets: 2, laps: "5 line" },
    Conditions { fleets: 2, recall_seconds: 240, sailing_on: 0.5 },
  )
  simulated = simulator.sail(each(0..2), conditions)
  _ = audited(simulated.entries, simulated.log)
}
