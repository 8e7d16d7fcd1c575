import ./clock
import ./samples { fireflies, firefly_log, one_race }

// Adds a line to a clean log, and returns the fate of its sighting.
fn fate_with(line: Str, entries: Str = one_race) -> Fate {
  day = samples.reconstruct(entries, "{line}\n{firefly_log()}")
  id = day.book.sightings.find_where(sighting => sighting.source.line == 1) else panic("it's read")
  of(day)[id]
}

expect fate_with("10:04:30 top {each("1234", "234", "1243")}")
  == :double(RoundingId { history: 0, stage: 0 })

expect fate_with("10:04:14 top 34") == :double(RoundingId { history: 1, stage: 0 })
expect fate_with("10:04:05 top 1234=nobody") == :dismissed

expect fate_with(
  each("10:04:05 top ?", "10:04:05 top 9999", "10:06:00 top 1234", "09:59:00 top 1234")
) == :stray

test "the first of a double counts, even if the second suits her pace better" {
  expect fate_with("10:19:45 line 1234") == :counted(RoundingId { history: 0, stage: 4 })
}

test "a whole number counts ahead of an earlier part of it" {
  expect fate_with("10:19:58 line 234") == :double(RoundingId { history: 0, stage: 4 })
}

test "whatever a boat does between an abandoned start and its restart is set aside" {
  line = each("09:54:00 top 1234", "09:50:10 line 1234", "10:00:00 bottom 34")
  expect fate_with(line, "{fireflies}\nstart 09:50:00 abandoned\nstart 10:00:00") == :abandoned
}

test "a double is within 30 seconds, and at the same mark" {
  expect fate_with(each("10:04:31 top 1234", "10:04:05 bottom 1234")) == :stray
}

test "a double of a rounding that was sailed on from an abandoned start is set aside with it" {
  entries = "{fireflies}\nboat 99\nstart 09:57:00 abandoned\nstart 10:00:00"
  straggler = samples.steady_log("09:57:00", "top bottom top bottom line", [("99", 240)])
  expect fate_with("10:05:10 bottom 99\n{straggler}", entries) == :abandoned
}

// A clean log up to the last buoy, which is 30 seconds from the line, and the others' finishes.
fn short_last_leg() -> Text {
  boats: List<(Str, Int)> = [("1234", 240), ("5634", 241), ("7001", 242), ("8002", 243)]
  samples.steady_log("10:00:00", "top bottom top bottom", boats)
    + "10:16:34 line 5634\n10:16:38 line 7001\n10:16:42 line 8002\n"
}

// Returns the fates of the sightings in `lines`, in order of time.
fn fates_of(lines: [Str], rest: Str) -> List<Fate> {
  day = samples.reconstruct(one_race, "{lines.join("\n")}\n{rest}")
  var found = List<Fate>()
  for id, fate in of(day) {
    if day.book.sightings[id].source.line <= lines.size { found.push(fate) }
  }

  found
}

const her_finish = RoundingId { history: 0, stage: 4 }

test "a whole number counts ahead of a part of it, even if the part suits her pace better" {
  expect fates_of(["10:16:30 line 234", "10:16:58 line 1234"], short_last_leg())
    == [:double(her_finish), :counted(her_finish)]
}

test "an earlier bare ? doesn't take the place of a slip" {
  expect fates_of(["10:16:20 line ?", "10:16:30 line 1243"], short_last_leg())
    == [:stray, :counted(her_finish)]
}

// From the surest to the least sure.
table Typed | text: Str {
  vouched   | "34=1234!"
  ruled     | "34=1234"
  whole     | "1234"
  piece     | "234"
  slip      | "1243"
  unread    | "?"
}

type Second = Int where 0 <= it <= 90

test "however a rounding is logged, none of its doubles is surer, or as sure and earlier" (
  seen: List<(Second, Typed)>,
) {
  (mark, from) = each(("line", 36_970), ("top", 36_200))
  in_order = seen.sorted_by(((second, _)) => second)
  lines = in_order.map(((second, typed)) => "{clock.show(Time(from + second))} {mark} {typed.text}")
  found = fates_of(lines.map(line => line[..]), short_last_leg().replace("10:04:00 top 1234", ""))
  counted = List.filled_by(found.size, at => at).filter(at => found[at] is :counted(_))
  for at, fate in found {
    (second, typed) = in_order[at]
    near = counted.filter(other => (in_order[other].0 - second).abs() <= 30)
    if fate is :counted(_) { expect near == [at] }

    // Rulings can make two roundings of one burst, and a sighting between them repeats either.
    if fate is :double(_) {
      expect near.any(other => (Int(in_order[other].1), other) < (Int(typed), at))
    }
  }
}

test "a double of one rounding isn't counted as the next" {
  typed = each("34=1234", "34=1234!")
  lines = ["10:03:23", "10:03:25", "10:03:55"].map(time => "{time} top {typed}")
  found = fates_of(lines.map(line => line[..]), short_last_leg().replace("10:04:00 top 1234", ""))
  expect found[1] == :double(RoundingId { history: 0, stage: 0 })
}
