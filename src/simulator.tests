// Sails a made-up regatta and logs it badly, so that a reconstruction can be held against the
// truth. The wind comes and goes, and boats capsize and retire.
import random { Rng }
import ./clock { Time }

pub data Conditions {
  fleets: Size = 3,
  boats: Size = 15,  // in each fleet
  laps: Str = "3 top wing bottom",
  lap_seconds: F64 = 720.0,
  has_club_numbers: Bool = false,  // Every fleet's sails are numbered from 1.
  // Each start follows a recalled one, which this share of the boats sail on from.
  recall_seconds: Int? = none,
  sailing_on: F64 = 0.1,
  sloppiness: F64 = 1.0,  // At 1, about a third of the roundings are logged wrongly or not at all.
}

// What a line of the log really was. The numbers are positions in the parsed regatta.
pub data Truth { start: Size, boat: Size, stage: Size }

// Each line of the log has one sighting, and an item in `truths`. `capsizes` has the roundings
// that one delayed, whether or not they were logged.
pub data Day {
  entries: Text = "",
  log: Text = "",
  truths: List<Truth> = [],
  capsizes: List<Truth> = [],
}

pub fn sail(seed: Int, conditions: Conditions) -> Day {
  var rng = random.new(seed), day = Day {}
  words = conditions.laps.words().list()
  lap_count = words[0].to_int() else panic("laps begin with their count")
  var course = List<Text>()
  for _ in 0..lap_count {
    for mark in words[1..] { course.push(mark) }
  }

  if words.last() != "line" { course.push("line") }
  for fleet in 0..conditions.fleets {
    gun = 36_000 + 300 * fleet
    day.entries.add("fleet F{fleet}\nlaps {conditions.laps}\nfinish line\n")
    if conditions.recall_seconds is some(seconds) {
      day.entries.add("start {clock.show(Time(gun - seconds))} abandoned\n")
    }

    day.entries.add("start {clock.show(Time(gun))}\n")
    numbers = rng.sample(List.filled_by(3000, n => 1000 + n), conditions.boats)
    leg_seconds = conditions.lap_seconds / F64(words.size - 1) * (1.0 - 0.1 * F64(fleet % 3))
    for index, number in numbers {
      sail_number = "{if conditions.has_club_numbers { index + 1 } else { number }}"
      day.entries.add("boat {sail_number}\n")
      var start = fleet, set_off = gun
      if conditions.recall_seconds is some(seconds) {
        (start, set_off) = if rng.chance(conditions.sailing_on) {
          (2 * fleet, gun - seconds)
        } else {
          (2 * fleet + 1, gun)
        }
      }

      for stage, (time, has_capsized) in race(edit rng, set_off, leg_seconds, course.size) {
        truth = Truth { start, boat: fleet * conditions.boats + index, stage }
        if has_capsized { day.capsizes.push(truth) }
        day.watch(edit rng, conditions.sloppiness, truth, time, "{course[stage]}", sail_number)
      }
    }
  }

  day
}

// Returns the times of one boat's roundings, which stop early if she retires, and whether she
// capsized on the way to each.
fn race(edit rng: Rng, gun: Int, leg_seconds: F64, stages: Size) -> List<(Int, Bool)> {
  pace = 0.92 + 0.2 * rng.float()
  var times = List<(Int, Bool)>(), now = F64(gun)
  while times.size < stages and not rng.chance(0.005) {
    wind = 1.0 + 0.15 * (now / 500.0).sin()
    now += leg_seconds * pace * wind * (0.93 + 0.14 * rng.float())
    has_capsized = rng.chance(0.02)
    if has_capsized { now += 60.0 + 180.0 * rng.float() }
    times.push((now.round().to_int() else panic("a race's times are finite"), has_capsized))
  }

  times
}

// Logs one rounding, or misses it, or logs it twice.
fn Day.watch(
  edit self,
  edit rng: Rng,
  sloppiness: F64,
  truth: Truth,
  time: Int,
  mark: Str,
  number: Str,
) {
  if rng.chance(0.1 * sloppiness) { return }
  copies = if rng.chance(0.04 * sloppiness) { 2 } else { 1 }
  for copy_index in 0..copies {
    typed_at = Time(time + rng.below(3) + copy_index * rng.between(3, 10))
    @log.add("{clock.show(typed_at)} {mark} {mistype(edit rng, sloppiness, number)}\n")
    @truths.push(truth)
  }
}

fn mistype(edit rng: Rng, sloppiness: F64, number: Str) -> Text {
  at = rng.below(number.size)
  roll = rng.float()
  if roll < 0.12 * sloppiness { return number.last_bytes(rng.between(2, 3)) }
  if roll < 0.16 * sloppiness { return "{number[..at]}?{number[at + 1..]}" }
  if roll < 0.18 * sloppiness { return "?" }
  if roll < 0.20 * sloppiness { return "{number[..at]}{rng.below(10)}{number[at + 1..]}" }
  number
}
