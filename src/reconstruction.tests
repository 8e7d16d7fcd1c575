import random { Rng }
import ./audit
import ./clock { Time }
import ./report
import ./results
import ./samples { firefly_log, steady_log }
import ./simulator { Conditions }

// Few numbers and marks, so that the sightings compete.
table Typed | text: Str {
  whole     | "1234"
  other     | "5634"
  shared    | "34"
  unread    | "?"
  slip      | "1243"
  ruled     | "34=Firefly/1234"
  vouched   | "34=Firefly/1234!"
  nobody    | "34=nobody"
}

type Mark = top | bottom | line

const entries = """
  {samples.fireflies}
  start 00:00:00 abandoned
  start 00:05:00
  retired 7001
  start 00:30:00 shortened 1
  fleet Laser
  laps 3 line
  finish line
  boat 1234
  boat 34
  start 00:02:00 abandoned
  start 00:03:00 abandoned
  start 00:09:00
  """

// `new` panics if a rule is broken.
fn audited(regatta_text: Str, log: Str) -> Reconstruction {
  day = samples.reconstruct(regatta_text, log)
  printed = report.write(day, report.Section.all)
  expect printed.starts_with("PROVISIONAL RESULTS")
  audit.check(day.regatta, log, printed)
  day
}

fn log_of(seen: [(u8, Mark, Typed)]) -> Text {
  seen
    .map(((tick, mark, typed)) => "{clock.show(Time(Int(tick) * 10))} {mark.name} {typed.text}\n")
    .join("")
}

test "any log at all is fitted within the rules, and its report agrees with it" (
  seen: List<(u8, Mark, Typed)>,
) {
  expect audited(entries, log_of(seen)).histories.size == 3 * 4 + 3 * 2
}

// Drawn logs are short, and few boats finish in them. Here every race is sailed, and one is a tie.
fn noisy_log(edit rng: Rng) -> Text {
  sailed = firefly_log("00:05:00")
    + steady_log("00:30:00", "top bottom line", [("8002", 200), ("1234", 200), ("5634", 200)])
    + steady_log("00:03:00", "line line line", [("34", 400)])
    + steady_log("00:09:00", "line line line", [("1234", 420)])
  var log = "", noise = List<(u8, Mark, Typed)>()
  for line in sailed.lines() {
    if rng.chance(0.75) { log.add("{line}\n") }
  }

  for _ in 0..rng.below(30) {
    noise.push((u8(rng.below(256)), Mark.all[rng.below(3)], Typed.all[rng.below(Typed.all.size)]))
  }

  log + log_of(noise)
}

test "a day's racing with gaps and noise is reported as it was logged" (seed: Int) {
  set_time_limit(120s)
  var rng = random.new(seed)
  _ = audited(entries, noisy_log(edit rng))
}

// Lists some boats below each start. Both fleets have a 1234.
fn with_listings(edit rng: Rng) -> Text {
  var text = "", sails = List<Text>()
  for line in entries.lines() {
    text.add("{line}\n")
    match line.words().list() {
      ["fleet", ..] => sails.clear()
      ["boat", sail, ..] => sails.push(sail)
      ["start", ..] => for word in ["ocs", "bfd", "dsq", "dne", "redress"] {
        if rng.chance(0.3) { text.add("{word} {sails[rng.below(sails.size)]}\n") }
      }
      else => {}
    }
  }

  text
}

test "a penalty or redress never changes a lap history, or costs another boat a place" (seed: Int) {
  set_time_limit(120s)
  var rng = random.new(seed)
  log = noisy_log(edit rng)
  before = samples.reconstruct(entries, log)
  after = audited(with_listings(edit rng), log)
  expect report.write(after, [:laps, :sightings]) == report.write(before, [:laps, :sightings])
  for id, start in after.regatta.starts {
    expect results.finishers(after, id)
      == results.finishers(before, id).filter(finish => not start.penalties.has(finish.boat))
  }
}

test "a simulated regatta is reported as it was logged" {
  set_time_limit(120s)
  conditions = each(
    Conditions { sloppiness: 2.5 },
    Conditions { has_club_numbers: true, fleets: 2, laps: "5 line" },
    Conditions { fleets: 2, recall_seconds: 240, sailing_on: 0.5 },
  )
  simulated = simulator.sail(each(0..2), conditions)
  _ = audited(simulated.entries, simulated.log)
}
