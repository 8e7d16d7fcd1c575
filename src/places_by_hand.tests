// What a sighting at a buoy may do to a boat that's placed by hand.
import ./clock { Time }
import ./results
import ./samples { edited, firefly_log, one_race }

// Ways to type 8002. A Laser has the sail 9902.
table Typed    | text: Str  | is_sure: Bool {
  whole        | "8002"     | true
  ruled        | "02=8002"  | true
  vouched      | "02=8002!" | true
  piece        | "002"      | true
  her_fleets   | "00"       | false
  other_fleets | "02"       | false
  slip         | "8020"     | false
  unread       | "?"        | false
}

type Second = Int where 0 <= it <= 240
type BoatsAhead = Int where 0 <= it <= 3

const others: List<Text> = ["1234", "5634", "7001"]

// The others finish a minute apart, from 10:20:00. The finish of 8002 was missed, and her line puts
// this many of them `ahead`. She's logged at her last buoy this many `seconds` after 10:19:00.
data ByHand { ahead: BoatsAhead, seconds: Second, typed: Typed }

// `listings` go below the Fireflies' start.
fn ByHand.entries(self, listings: Str = "") -> Text {
  position = if others.get(@ahead - 1) is some(leader) { "after {leader}" } else { "first" }
  lasers = "fleet Laser\nlaps 1 top\nfinish line\nboat 9902"
  "{one_race}\nfinished 8002 {position}\n{listings}\n{lasers}"
}

fn ByHand.log(self) -> Text {
  edited(firefly_log(), [
    ("10:18:24 bottom 8002", "{clock.show(Time(37_140 + @seconds))} bottom {@typed.text}"),
    ("10:23:00 line 8002", ""),
  ])
}

// Returns the sails in order of place, and checks that the sighting is in her history.
fn ByHand.order(self, listings: Str = "") -> Text {
  day = samples.reconstruct(@entries(listings), @log())
  expect day.history_of(3, 0).roundings.size == 4
  results.placings(day, 0).map(placing => day.regatta.label(placing.boat)).join(" ")
}

test "no line puts her ahead of a boat that finished while she was still seen racing" {
  after_second = ByHand { ahead: each(0, 1), seconds: 121, typed: :whole }
  expect after_second.order() == "1234 5634 8002 7001"
  expect ByHand { ..after_second, seconds: 120 }.order() == "1234 8002 5634 7001"
  expect after_second.order("dsq 5634") == "1234 8002 7001"
}

test "a guess doesn't show that she was still racing" {
  guessed = ByHand { ahead: 0, seconds: 61, typed: each(Typed.unread, :slip) }
  expect guessed.order() == "8002 1234 5634 7001"
}

// Returns how many boats are placed ahead of 8002, and how many doubts her row cites.
fn outcome(entries: Str, log: Str) -> (Int, Int) {
  day = samples.reconstruct(entries, log)
  ahead =
    results.placings(day, 0).find_where(placing => placing.boat == 3) else panic("she's placed")
  (ahead, samples.urgent_doubts_of(day).count(one => one.histories.has(3)))
}

test "only a number that's surely hers moves her from her line's place, and just then is a doubt" (
  by_hand: ByHand,
) {
  finished_before = [60, 120, 180].count(finish => finish < by_hand.seconds)
  is_moved = by_hand.typed.is_sure and finished_before > by_hand.ahead
  expect outcome(by_hand.entries(), by_hand.log())
    == if is_moved { (finished_before, 1) } else { (by_hand.ahead, 0) }
}

const after_the_winner = ByHand { ahead: 0, seconds: 90, typed: :whole }

test "a sighting that puts her behind only a penalized boat moves nobody, and isn't a doubt" {
  expect outcome(after_the_winner.entries("dsq 1234"), after_the_winner.log()) == (0, 0)
}

test "a sighting that puts her behind another boat that's placed by hand is a doubt" {
  entries = after_the_winner.entries("boat 3333\ndsq 1234\nfinished 3333 first")
  expect outcome(entries, after_the_winner.log()) == (1, 1)
}

test "each sighting that moves her is a doubt" {
  late = ByHand { ahead: 0, seconds: 240, typed: :whole }
  expect outcome(late.entries(), edited(late.log(), [("10:13:48 top", "10:20:10 top")])) == (3, 2)
}
