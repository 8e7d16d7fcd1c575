// Draws a day's racing, scores it by hand as the race officer used to, and compares that with the
// printed series. The model counts in tenths of a point, and calls none of the scoring code.
import random { Rng }
import ./clock { Time }
import ./report
import ./samples { procession }

// `stranded` boats are seen at the buoy, and never finish. `listed` has each keyword and sail.
// `by_hand` has the sail in each `finished` line, and any that she follows.
data Sailed {
  is_abandoned: Bool,
  finishers: List<Text> = [],
  stranded: List<Text> = [],
  listed: List<(Text, Text)> = [],
  by_hand: List<(Text, Text?)> = [],
}

data Drawn { sails: List<Text>, discards: List<Int> = [], starts: List<Sailed> = [] }

data Cell { tenths: Int, code: Text = "", is_dropped: Bool = false }

// Few boats, so that ties are common.
fn draw(edit rng: Rng) -> Drawn {
  var day = Drawn { sails: rng.sample(["11", "22", "33", "44"], 2 + rng.below(3)) }
  for races in 2..8 {
    if rng.chance(0.3) { day.discards.push(races) }
  }

  for _ in 0..rng.below(9) {
    var start = Sailed { is_abandoned: rng.chance(0.2) }
    for sail in rng.sample(day.sails, day.sails.size) {
      for word in ["retired", "dsq", "ocs", "bfd", "dne", "redress", "redress"] {
        if rng.chance(0.08) { start.listed.push((word, sail)) }
      }

      if start.is_abandoned or rng.chance(0.15) { continue }
      if rng.chance(0.2) { start.stranded.push(sail) } else { start.finishers.push(sail) }
    }

    for sail in rng.sample(day.sails, rng.below(3)) {
      leader = day.sails[rng.below(day.sails.size)]
      start.by_hand.push((sail, if leader == sail { none } else { leader }))
    }

    day.starts.push(start)
  }

  day
}

fn Drawn.reconstruct(self) -> Reconstruction {
  var entries = "fleet A\nlaps 1 w\nfinish line\n", log = ""
  for sail in @sails { entries.add("boat {sail}\n") }
  for index, start in @starts {
    gun = Time(3600 * index)
    entries.add("start {clock.show(gun)} {if start.is_abandoned { "abandoned" } else { "" }}\n")
    for (word, sail) in start.listed { entries.add("{word} {sail}\n") }
    for (sail, leader) in start.by_hand {
      entries.add("finished {sail} {leader.map(other => "after {other}") else "first"}\n")
    }

    log.add(procession(clock.show(gun), start.finishers.join(" ")))
    for sail in start.stranded { log.add("{clock.show(Time(gun + 330))} w {sail}\n") }
  }

  if not @discards.is_empty() {
    entries.add("discards {@discards.map(n => "{n}").join(" ")}")
  }

  samples.reconstruct(entries, log)
}

// Returns each scored race with its number, and with the black flags of its abandoned starts.
fn Drawn.races(self) -> List<(Int, Sailed)> {
  var races = List<(Int, Sailed)>(), flagged = List<(Text, Text)>(), number = 0
  for start in @starts {
    flagged.append(start.listed.filter(((word, _)) => word == "bfd"))
    if start.is_abandoned { continue }
    number += 1
    race = Sailed { ..start, listed: start.listed + flagged }
    if race.finishers.any(sail => not race.lists("retired", sail)) or not race.placed().is_empty() {
      races.push((number, race))
    }

    flagged.clear()
  }

  races
}

fn Sailed.lists(self, word: Str, sail: Str) -> Bool {
  @listed.any(line => line.0 == word and line.1 == sail)
}

fn Sailed.ruling(self, sail: Str) -> Text? {
  word = try ["dne", "bfd", "ocs", "dsq", "retired"].first_where(word => @lists(word, sail))
  word[..3].upper_ascii()
}

fn Sailed.followers(self, leader: Text?) -> List<Text> {
  @by_hand.filter(line => line.1 == leader and not @finishers.has(line.0)).map(line => line.0)
}

fn Sailed.placed(self) -> List<Text> {
  var crossed = @followers(none)
  for sail in @finishers {
    crossed.push(sail)
    crossed.append(@followers(sail))
  }

  crossed.filter(sail => @ruling(sail) is none)
}

fn Sailed.cell(self, sail: Text, entries: Int) -> Cell {
  if @placed().find(sail) is some(at) { return Cell { tenths: 10 * (at + 1) } }
  code = @ruling(sail) else if @stranded.has(sail) { "DNF" } else { "DNC" }
  Cell { tenths: 10 * (entries + 1), code }
}

fn Drawn.allowed(self) -> Int { @discards.count(races => @races().size >= races) }

fn Drawn.cells(self, sail: Text) -> List<Cell> {
  races = @races().map(((_, race)) => race)
  plain = races.filter(race => not race.lists("redress", sail))
  sum = plain.sum(race => race.cell(sail, @sails.size).tenths)
  cells = races.map(race => if race.lists("redress", sail) and not plain.is_empty() {
    Cell { tenths: (2 * sum + plain.size) / (2 * plain.size), code: "RDG" }
  } else {
    race.cell(sail, @sails.size)
  })

  worst = List
    .filled_by(cells.size, at => at)
    .filter(at => cells[at].code != "DNE")
    .sorted_by(at => (-cells[at].tenths, at))
  dropped = worst.first_items(@allowed())
  List.filled_by(cells.size, at => Cell { ..cells[at], is_dropped: dropped.has(at) })
}

fn counted(cells: [Cell]) -> List<Int> {
  cells.filter(cell => not cell.is_dropped).map(cell => cell.tenths).sorted()
}

fn beats(hers: [Cell], theirs: [Cell]) -> Bool {
  (ours, others) = (counted(hers), counted(theirs))
  if ours.sum() != others.sum() { return ours.sum() < others.sum() }
  expect ours.size == others.size
  for at in 0..ours.size {
    if ours[at] != others[at] { return ours[at] < others[at] }
  }

  for at in reverse 0..hers.size {
    if hers[at].tenths != theirs[at].tenths { return hers[at].tenths < theirs[at].tenths }
  }

  false
}

fn shown(tenths: Int) -> Text { "{tenths / 10}.{tenths % 10}".trim_suffix(".0") }

fn Cell.shown(self) -> Text {
  text = "{shown(@tenths)} {@code}"
  if @is_dropped { "({text.trim()})" } else { text }
}

// Gathers the doubts that her rows cite from the printed results.
fn notes_from(results: Str, sail: Str) -> Text {
  var cited = Set<Int>()
  for line in results.lines() {
    if line.words().get(1) != sail { continue }
    numbers = line.cut_text("see doubt ").1 else continue
    cited.extend(numbers.split_text(", ").map(digits => digits.to_int() else panic("a number")))
  }

  if cited.is_empty() { return "" }
  "see doubt {cited.keys().sorted().map(number => "{number}").join(", ")}"
}

fn Drawn.by_hand(self, results: Str) -> Text {
  races = @races()
  if races.is_empty() { return "A: no races scored" }
  var text = "A: {races.size.with_noun("race")}, {@allowed().with_noun("discard")}\n"
  text.add("Place Sail Name {races.map(((number, _)) => "R{number}").join(" ")} Total Net Notes\n")
  fleet = @sails.map(sail => @cells(sail))
  for place in 1..=fleet.size {
    for at, cells in fleet {
      if fleet.count(other => beats(other, cells)) + 1 != place { continue }
      text.add("{place} {@sails[at]} {cells.map(cell => cell.shown()).join(" ")} ")
      text.add("{shown(cells.sum(cell => cell.tenths))} {shown(counted(cells).sum())} ")
      text.add("{notes_from(results, @sails[at])}\n")
    }
  }

  text
}

fn unaligned(text: Str) -> List<Text> { text.lines().map(line => line.words().list().join(" ")) }

test "the printed series is what adding up by hand gives" (seed: Int) {
  set_time_limit(120s)
  var rng = random.new(seed)
  for _ in 0..5 {
    drawn = draw(edit rng)
    day = drawn.reconstruct()
    expected = "PROVISIONAL SERIES\n\n{drawn.by_hand(report.write(day, [:results]))}"
    expect unaligned(report.write(day, [:series])) == unaligned(expected)
  }
}
