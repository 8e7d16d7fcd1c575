// What the race officer's answers say, and what they don't.
import ./clock { Time }
import ./doubts { Reason }
import ./history { History }
import ./reconstruction { Reconstruction }
import ./samples { steady_log }

type LegSeconds = Int where 100 <= it <= 700
type Gap = Int where 60 <= it <= 900

// 1111 takes `seconds` over each leg, where the rest of the fleet takes about 300. If the start
// followed a recall, by `gap` seconds, she and 2222 may sail on.
data Outing {
  seconds: LegSeconds,
  is_lap_short: Bool,
  gap: Gap?,
  sails_on: Bool,
  has_company: Bool,
  is_missed: [Bool; 4],
}

fn Outing.entries(self) -> Text {
  boats = ["1111", "2222", "3333", "4444", "5555"].map(sail => "boat {sail}\n").join("")
  recall = if @gap is some(gap) { "start {clock.show(Time(36_000 - gap))} abandoned\n" } else { "" }
  "fleet A\nlaps 2 w l\nfinish line\n{boats}{recall}start 10:00:00"
}

// `typed` has what's typed for each of her roundings.
fn Outing.log(self, typed: [Str]) -> Text {
  set_off = 36_000 - if @sails_on { @gap else 0 } else { 0 }
  whole = "w l w l line"
  var log = steady_log("10:00:00", whole, [("3333", 290), ("4444", 300), ("5555", 315)])
  log.add(steady_log(clock.show(Time(if @has_company { set_off } else { 36_000 })), whole, [
    ("2222", 305),
  ]))
  for stage, mark in (if @is_lap_short { "w l line" } else { whole }).words().list() {
    if mark != "line" and @is_missed[stage] { continue }
    log.add("{clock.show(Time(set_off + (stage + 1) * @seconds))} {mark} {typed[stage]}\n")
  }

  log
}

// Returns every boat's roundings, and each question of the course or start that any boat sailed.
fn sailing(day: Reconstruction) -> (List<History>, List<(Size, Reason)>) {
  questions = samples.doubts_of(day).flat_map(doubt => {
    doubt.reasons
      .filter(
        why => why is :unseen_lap(_) | :too_quick(_) | :may_have_sailed_on | :sailed_on | :no_finish
      )
      .map(why => (doubt.sighting, why))
  })

  (day.histories, questions)
}

test "on the course and the start that any boat sailed, a ruling says what the whole number would" (
  outing: Outing,
  is_ruled: [Bool; 5],
) {
  set_time_limit(120s)
  typed = is_ruled.map(is_so => if is_so { "?=1111" } else { "1111" })
  expect sailing(samples.reconstruct(outing.entries(), outing.log(typed)))
    == sailing(samples.reconstruct(outing.entries(), outing.log(["1111"; 5])))
}

// Returns how many roundings 1111 has, of the four in two laps that end at the line. The others
// take 5 minutes over each leg.
fn stages_reached(her_log: Str, listings: Str = "") -> Int {
  boats = "boat 1111\nboat 2222\nboat 3333\nboat 4444"
  others = steady_log("10:00:00", "w line w line", [("2222", 290), ("3333", 300), ("4444", 310)])
  entries = "fleet A\nlaps 2 w line\nfinish line\n{boats}\nstart 10:00:00\n{listings}"
  samples.reconstruct(entries, others + her_log).histories[0].roundings.size
}

const vouched_lap = "10:10:05 line 1111=1111!"

test "only a ! on her last sighting, at the finishing mark, makes it her finish" {
  expect stages_reached(vouched_lap, each("", "dsq 1111", "finished 1111 first")) == 4
  expect stages_reached(vouched_lap, "retired 1111") == 2
  expect stages_reached("10:10:05 line 1111=1111") == 2
  expect stages_reached("10:05:05 w 1111=1111!") == 1
  expect stages_reached("{vouched_lap}\n10:15:05 w {each("1111", "11")}") == 3
}

test "a later guess doesn't keep a ! from being her finish, unless it's her finish itself" {
  guess = each("?", "1171")
  expect stages_reached("{vouched_lap}\n10:15:05 w {guess}") == 4
  entries = "fleet A\nlaps 2 line\nfinish line\nboat 1111\nboat 2222\nstart 10:00:00"
  log = steady_log("10:00:00", "line line", [("2222", 595)])
    + "{vouched_lap}\n10:20:05 line {guess}"
  expect samples.reconstruct(entries, log).histories[0].roundings.map(rounding => rounding.time)
    == [36_605, 37_205]
}
