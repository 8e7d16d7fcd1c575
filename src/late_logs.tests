import ./clock { Time }
import ./fates
import ./reconstruction { Reconstruction }
import ./results
import ./samples

table Lap  | marks: Str {
  triangle | "top wing bottom"
  sausage  | "top bottom"
}

type Laps = List<Lap> where 2 <= it.size <= 5
type LegSeconds = Int where 200 <= it <= 320
type LastLeg = Int where 20 <= it <= 300
type Boats = Int where 1 <= it <= 5

// A leg to the top mark takes `beat` seconds, and one to another buoy takes `reach`. Each boat is
// 2% slower than the one before.
data Race { laps: Laps, beat: LegSeconds, reach: LegSeconds, last_leg: LastLeg, boats: Boats }

// Fits a log of the laps that are `sailed`, leaving out the buoys of those that aren't watched.
// Returns the day, and the true stage of each line of the log.
fn Race.logged(
  self,
  sailed: [Lap],
  is_watched: fn(Int) -> Bool,
  ruling: Str = "",
) -> (Reconstruction, List<Int>) {
  course = @laps.map(lap => "laps 1 {lap.marks}\n").join("")
  var entries = "fleet A\n{course}finish line\n", log = "", stages = List<Int>()
  for boat in 0..@boats {
    sail = 1111 * (boat + 1)
    entries.add("boat {sail}\n")
    var seconds = 0, stage = 0
    for index, lap in sailed {
      for mark in lap.marks.words() {
        seconds += (if mark == "top" { @beat } else { @reach }) * (50 + boat) / 50
        if is_watched(index) {
          log.add("{clock.show(Time(36_000 + seconds))} {mark} {sail}\n")
          stages.push(stage)
        }

        stage += 1
      }
    }

    typed = if ruling.is_empty() { "{sail}" } else { "{sail}={sail}{ruling}" }
    log.add("{clock.show(Time(36_000 + seconds + @last_leg))} line {typed}\n")
    stages.push(stage)
  }

  (samples.reconstruct("{entries}start 10:00:00", log), stages)
}

// Returns the stage at which each line of the log is counted, or -1.
fn counted_stages(day: Reconstruction) -> List<Int> {
  var stages = List.filled(day.book.sightings.size, -1)
  for id, fate in fates.of(day) {
    if fate is :counted(at) { stages[day.book.sightings[id].source.line - 1] = at.stage }
  }

  stages
}

test "however many of the first laps go unlogged, each sighting is on its own lap" (
  race: Race,
  late_by: u8,
) {
  set_time_limit(120s)
  unlogged = 1 + late_by % (race.laps.size - 1)
  ruling = each("", "!")
  (day, stages) = race.logged(race.laps, lap => lap >= unlogged, ruling)
  expect counted_stages(day) == stages
  asked = samples.doubts_of(day).map(doubt => doubt.reasons)
  expect asked.size == if ruling == "!" { 0 } else { race.boats }
  expect asked.all(reasons => reasons == [:unseen_lap(stages[0])])
}

test "a fleet that's logged from the gun, and comes in a lap short, isn't placed unasked" (
  race: Race,
) {
  (day, _) = race.logged(race.laps[..race.laps.size - 1], _ => true)
  asked = samples.urgent_doubts_of(day)
  expect counted_stages(day)[0] == 0
  for finish in results.finishers(day, 0) {
    expect asked.any(doubt => doubt.histories.has(finish.boat))
  }
}

test "an unlogged last lap isn't taken for the first" (race: Race) {
  (day, stages) = race.logged(race.laps, lap => lap < race.laps.size - 1)
  expect counted_stages(day) == stages
}
