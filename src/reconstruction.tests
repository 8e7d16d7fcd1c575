import ./clock { Time }
import ./report
import ./samples

// Few numbers and marks, so that the sightings compete.
table Typed | text: Str {
  whole     | "1234"
  other     | "5634"
  shared    | "34"
  unread    | "?"
  slip      | "1243"
  ruled     | "34=Firefly/1234"
  nobody    | "34=nobody"
}

type Mark = top | bottom | line

const entries = """
  {samples.fireflies}
  start 00:00:00 abandoned
  start 00:05:00
  start 00:30:00 shortened 1
  fleet Laser
  laps 3 line
  finish line
  boat 1234
  boat 34
  start 00:02:00 abandoned
  start 00:03:00 abandoned
  start 00:09:00
  """

// `new` panics if a rule is broken.
test "any log at all is fitted within the rules, and can be reported" (
  seen: List<(u8, Mark, Typed)>,
) {
  log = seen.map(
    ((tick, mark, typed)) => "{clock.show(Time(Int(tick) * 10))} {mark.name} {typed.text}"
  )
  (regatta, book) = samples.read(entries, log.join("\n"))
  day = Reconstruction(regatta, book)
  expect day.histories.size == 3 * 4 + 3 * 2
  expect report.write(day, report.Section.all).starts_with("PROVISIONAL RESULTS")
}
