// What the race officer's answers say, and what they don't.
import ./clock { Time }
import ./doubts { Reason }
import ./fates
import ./history { History }
import ./reconstruction { Reconstruction }
import ./samples { steady_log }

type LegSeconds = Int where 100 <= it <= 700
type Gap = Int where 60 <= it <= 900

// 1111 takes `seconds` over each leg, where the rest of the fleet takes about 300. If the start
// followed a recall, by `gap` seconds, she and 2222 may sail on.
data Outing {
  seconds: LegSeconds,
  is_lap_short: Bool,
  gap: Gap?,
  sails_on: Bool,
  has_company: Bool,
  is_missed: [Bool; 4],
}

fn Outing.entries(self) -> Text {
  boats = ["1111", "2222", "3333", "4444", "5555"].map(sail => "boat {sail}\n").join("")
  recall = if @gap is some(gap) { "start {clock.show(Time(36_000 - gap))} abandoned\n" } else { "" }
  "fleet A\nlaps 2 w l\nfinish line\n{boats}{recall}start 10:00:00"
}

// `typed` has what's typed for each of her roundings.
fn Outing.log(self, typed: [Str]) -> Text {
  set_off = 36_000 - if @sails_on { @gap else 0 } else { 0 }
  whole = "w l w l line"
  var log = steady_log("10:00:00", whole, [("3333", 290), ("4444", 300), ("5555", 315)])
  log.add(steady_log(clock.show(Time(if @has_company { set_off } else { 36_000 })), whole, [
    ("2222", 305),
  ]))
  for stage, mark in (if @is_lap_short { "w l line" } else { whole }).words().list() {
    if mark != "line" and @is_missed[stage] { continue }
    log.add("{clock.show(Time(set_off + (stage + 1) * @seconds))} {mark} {typed[stage]}\n")
  }

  log
}

// Returns every boat's roundings, and each question of the course or start that any boat sailed.
fn sailing(day: Reconstruction) -> (List<History>, List<(Size, Reason)>) {
  questions = doubts.find(day, fates.of(day)).flat_map(doubt => {
    doubt.reasons
      .filter(
        why => why is :unseen_lap(_) | :too_quick(_) | :may_have_sailed_on | :sailed_on | :no_finish
      )
      .map(why => (doubt.sighting, why))
  })

  (day.histories, questions)
}

test "on the course and the start that any boat sailed, a ruling says what the whole number would" (
  outing: Outing,
  is_ruled: [Bool; 5],
) {
  set_time_limit(120s)
  typed = is_ruled.map(is_so => if is_so { "?=1111" } else { "1111" })
  expect sailing(samples.reconstruct(outing.entries(), outing.log(typed)))
    == sailing(samples.reconstruct(outing.entries(), outing.log(["1111"; 5])))
}
