// What one fleet's abandoned start may do to another fleet that's racing.
import ./clock { Time }
import ./report
import ./samples { edited, one_race, steady_log }

type Delay = Int where -300 <= it <= 900
type Finisher = Int where 0 <= it <= 3

const firefly_paces: List<(Str, Int)> = [("1234", 240), ("5678", 252), ("7001", 264), ("8002", 276)]

// The Lasers' start is `delay` seconds after the Fireflies', and is abandoned. One of them has the
// same sail as a Firefly, or else the same last two digits, which are all that's typed of either.
data Recall {
  delay: Delay,
  firefly: Finisher,
  shares_sail: Bool,
  are_buoys_watched: Bool,
  are_lasers_first: Bool,
}

fn Recall.sail(self) -> Str { firefly_paces[@firefly].0 }

fn Recall.typed(self) -> Str {
  if @shares_sail { @sail() } else { @sail().last_bytes(2) }
}

fn Recall.gun(self) -> Text { clock.show(Time(36_000 + @delay)) }

fn Recall.marks(self) -> Str {
  if @are_buoys_watched { "top bottom top bottom line" } else { "- - - - line" }
}

// `listings` go below the Fireflies' start.
fn Recall.entries(self, listings: Str = "") -> Text {
  boats = "boat {@typed().pad_start(4, '9')}\nboat 4444\nboat 6666"
  lasers = "fleet Laser\nlaps 2 top bottom\nfinish line\n{boats}\nstart {@gun()} abandoned"
  racing = "{edited(one_race, [("5634", "5678")])}\n{listings}"
  if @are_lasers_first { "{lasers}\n{racing}" } else { "{racing}\n{lasers}" }
}

fn Recall.firefly_log(self) -> Text {
  steady_log("10:00:00", @marks(), firefly_paces).replace(@sail(), @typed())
}

// Returns the words of a Firefly's row in the results.
fn row_of(sail: Str, entries: Str, log: Str) -> List<Text> {
  report.write(samples.reconstruct(entries, log), [:results])
      .lines()
      .map(row => row.words().map(word => copy word))
      .first_where(words => words.get(1) == sail)
    else panic("she has a row")
}

test "a fleet that's recalled and turns back changes no other fleet's place or time" (
  recall: Recall,
) {
  row = row_of(recall.sail(), recall.entries(), recall.firefly_log())
  expect row[0] == "{recall.firefly + 1}" and row[3] == "10:2{recall.firefly}:00"
}

type LegSeconds = Int where 100 <= it <= 300

test "if the abandoned race is sailed too, a boat keeps her finish or her row has a doubt" (
  recall: Recall,
  seconds: LegSeconds,
  is_namesake_seen: Bool,
) {
  var lasers: List<(Str, Int)> = [("4444", seconds - 5), ("6666", seconds + 5)]
  if is_namesake_seen { lasers.push((recall.typed(), seconds)) }
  log = recall.firefly_log() + steady_log(recall.gun(), recall.marks(), lasers)
  row = row_of(recall.sail(), recall.entries(), log)
  expect row[3] == "10:2{recall.firefly}:00" or row.has("doubt")
}

// The Lasers sail their abandoned race to its end, and 9934 is typed as 34 at the line. The Firefly
// 1234 may have been there too, but her finish isn't in the log.
const near_miss = Recall {
  delay: 60,
  firefly: 0,
  shares_sail: false,
  are_buoys_watched: true,
  are_lasers_first: false,
}

fn laser_finish(typed: Str) -> Text {
  lasers: List<(Str, Int)> = [("4444", 150), ("9934", 160), ("6666", 170)]
  steady_log("10:00:00", near_miss.marks(), firefly_paces[1..])
    + steady_log(near_miss.gun(), near_miss.marks(), lasers).replace("line 9934", "line {typed}")
}

fn printed_doubts(entries: Str, log: Str) -> Text {
  report.write(samples.reconstruct(entries, log), [:doubts])
}

test "a finish that's set aside is a doubt on the row of a racing boat that it could be" {
  typed = each("34", "?")
  expect row_of("1234", near_miss.entries(), laser_finish(typed)).join(" ")
    == "- 1234 Bath - - not seen; see doubt 1"
  expected = """
    "10:14:20 line {typed}": set aside, as it's from an abandoned start
           It could be the missing finish of 1234 in Firefly race 1.
           If it was 1234, write {typed}=1234 here. If not, write {typed}=nobody here.
    """
  expect printed_doubts(near_miss.entries(), laser_finish(typed)).contains(expected)
}

test "any answer settles whose finish it was" {
  log = laser_finish("34={each("1234!", "9934", "nobody")}")
  expect not row_of("1234", near_miss.entries(), log).has("doubt")
}

test "it's no doubt if she has a result, or was seen later, or hadn't started" {
  (entries, extra) = each(
    (near_miss.entries("retired 1234"), ""),
    (near_miss.entries("dsq 1234"), ""),
    (near_miss.entries("finished 1234 first"), ""),
    (near_miss.entries(), "10:20:00 line 1234"),
    (near_miss.entries(), "10:16:00 bottom 1234"),
    (edited(near_miss.entries(), [("start 10:00:00", "start 10:14:20")]), ""),
  )
  expect not printed_doubts(entries, laser_finish("34") + extra).contains("missing finish")
}
