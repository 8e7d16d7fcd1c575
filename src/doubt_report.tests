// A race officer who knows only the printed report, and does as it says.
import random { Rng }
import ./clock { Time }
import ./report
import ./samples { steady_log }

// Each line of the log has one sighting.
data Files { entries: Text, log: List<Text> }

// A doubt as it's printed. `boat` is the label of the boat that its sighting counts for. The race
// officer is warned if its steps, or else those at the foot, say that a ! makes a finish.
data Asked {
  line: Int,
  word: Text,
  boat: Text?,
  reasons: List<Text> = [],
  advice: List<Text> = [],
  is_warned: Bool = false,
}

const warning = "sighting her finish"

type Step =
  | write(line: Int, word: Text)
  | retire(sail: Text, gun: Text)
  | follow(sail: Text, leader: Text)

fn line_number(source: Str) -> Int {
  source.trim_prefix("log:").to_int() else panic("it's a line")
}

fn Files.doubts(self) -> List<Asked> {
  day = samples.reconstruct(@entries, @log.join("\n"))
  expect day.book.unreadable == []
  var found = List<Asked>()
  printed = report.write(day, [:doubts])
  for row in printed.lines() {
    words = row.words().list()
    if row.starts_with("       ") {
      edit asked = found[found.size - 1]
      if words[0] is "If" | "Correct" { asked.advice.push(row) } else { asked.reasons.push(row) }
    } else if words.get(1) is some(source) and source.starts_with("log:") {
      boat: Text? = if words[5] == "set" { none } else { words[5] }
      found.push(Asked { line: line_number(source), word: words[4].trim_suffix("\":"), boat })
    }
  }

  foot = printed.cut_text("To settle one").1 else ""
  for edit asked in found {
    steps: Text = if asked.advice.is_empty() { foot } else { asked.advice.join("") }
    asked.is_warned = steps.contains(warning)
  }

  found
}

// Reads "write WORD here", "write WORD in log:7", "list SAIL as retired from the TIME start" and
// "`finished SAIL after SAIL`".
fn steps_in(advice: Str, here: Int) -> List<Step> {
  words = advice.words().list()
  var steps = List<Step>()
  for at, word in words {
    if word == "list" { steps.push(:retire(words[at + 1], words[at + 6])) }
    if word == "`finished" {
      steps.push(:follow(words[at + 1], words[at + 3].trim_suffix("`.")))
    }

    if word == "write" {
      line = if words[at + 2] == "in" { line_number(words[at + 3]) } else { here }
      steps.push(:write(line, words[at + 1]))
    }
  }

  expect not steps.is_empty()
  steps
}

// With no advice of its own, a doubt has the answers at the foot of the report.
fn Asked.steps(self) -> List<Step> {
  if not @advice.is_empty() { return @advice.flat_map(advice => steps_in(advice, @line)) }
  number = @word.cut('=').0
  answers: List<Text> = if @boat is some(label) { [label, "{label}!"] } else { [] }
  (answers + ["nobody"]).map(answer => Step.write(@line, "{number}={answer}"))
}

fn Files.apply(edit self, step: Step) {
  match step {
    :write(line, word) => @log[line - 1] = "{@log[line - 1].cut_last(' ').0} {word}"
    :follow(sail, leader) => {
      (before, some(rest)) = @entries.cut_text("finished {sail} ") else panic("she has a line")
      @entries = "{before}finished {sail} after {leader}\n{rest.cut('\n').1 else ""}"
    }
    :retire(sail, gun) => {
      (before, some(rest)) = @entries.cut_text("start {gun}") else panic("that's a start")
      (kind, after) = rest.cut('\n')
      @entries = "{before}start {gun}{kind}\nretired {sail}\n{after else ""}"
    }
  }
}

fn Files.is_finish(self, line: Int) -> Bool {
  report.write(samples.reconstruct(@entries, @log.join("\n")), [:sightings]).lines().any(row => {
    row.starts_with("log:{line} ") and row.contains(" at the finish in ")
  })
}

// Takes any of the steps that are offered, until no doubt is left. Each has to change the files,
// and to settle something that its doubt asked.
fn settle(edit rng: Rng, edit files: Files) {
  var open = files.doubts(), done = List<Step>()
  while not open.is_empty() {
    asked = open[rng.below(open.size)]
    steps = asked.steps()
    step = steps[rng.below(steps.size)]
    expect not done.has(step)
    done.push(step)
    files.apply(step)
    if step is :write(line, word) and word.ends_with("!") and files.is_finish(line) {
      expect asked.is_warned
    }

    open = files.doubts()
    left =
      open.first_where(other => other.line == asked.line and other.boat == asked.boat) else continue

    // Once a boat is retired, a vague number of hers may be asked about as another boat's.
    if step is :retire(_, _) and not left.steps().has(step) { continue }

    // A drawn ! may contradict the starts or another ruling. She can't then have sailed that far.
    if left.boat is none and left.word == "{asked.word}!" { continue }
    expect asked.reasons.any(reason => not left.reasons.has(reason))
  }
}

// Both fleets have a 1234, and no two starts are at the same time.
const entries = """
  {samples.fireflies}
  start 09:54:00 abandoned
  start 09:57:00 abandoned
  start 10:00:00
  start 10:25:00 shortened 1
  fleet Laser
  laps 3 line
  finish line
  boat 1234
  boat 99
  start 10:02:00
  """

// Boats sail on, cut the course, capsize, run into the next race and cross the line twice. The log
// has gaps and poor numbers, and some rulings already.
fn bad_day(edit rng: Rng) -> Files {
  var sailed = steady_log("10:02:00", "line line line", [("1234", 400), ("99", 420)])
  for sail in ["1234", "5634", "7001", "8002"] {
    gun = ["09:54:00", "09:57:00", "10:00:00", "10:00:00", "10:00:00", "10:09:00"][rng.below(6)]
    marks = if rng.chance(0.2) { "top bottom line" } else { "top bottom top bottom line" }
    seconds = if rng.chance(0.2) { 400 } else { 240 }
    sailed.add(steady_log(gun, marks, [(sail, seconds + rng.below(8))]))
    if rng.chance(0.7) {
      sailed.add(steady_log("10:25:00", "top bottom line", [(sail, 240 + rng.below(8))]))
    }
  }

  var log = List<Text>()
  for line in sailed.lines() {
    [time, mark, sail] = line.words().list() else panic("that's a sighting")
    label = if sail == "1234" { "Firefly/1234" } else { sail }
    ways: List<Text> = [sail.last_bytes(2), "?", "{sail}0", "?={label}", "?={label}!"]
    for again in 0..[0, 1, 1, 1, 1, 2][rng.below(6)] {
      seen = Time((clock.parse(time) else panic("that's a time")) + again * rng.below(40))
      typed = if rng.chance(0.3) { ways[rng.below(ways.size)] } else { sail }
      log.push("{clock.show(seen)} {mark} {typed}")
    }
  }

  Files { entries, log }
}

test "whichever of the report's steps are taken, every doubt is settled" (seed: Int) {
  set_time_limit(120s)
  var rng = random.new(seed)
  var files = bad_day(edit rng)
  settle(edit rng, edit files)
}

test "a penalized boat is never asked about her course or start, and the rest can be settled" (
  seed: Int,
) {
  set_time_limit(120s)
  var rng = random.new(seed)
  var files = bad_day(edit rng)
  sail = ["5634", "7001", "8002"][rng.below(3)]
  (word, gun) = [("dsq", "10:00:00"), ("bfd", "09:54:00 abandoned")][rng.below(2)]
  files.entries = samples.edited(files.entries, [("start {gun}", "start {gun}\n{word} {sail}")])
  expect not files.doubts().any(asked => asked.steps().has(:retire(sail, "10:00:00")))
  settle(edit rng, edit files)
}

test "a boat that's placed by hand isn't asked if she finished, and the rest can be settled" (
  seed: Int,
) {
  set_time_limit(120s)
  var rng = random.new(seed)
  var files = bad_day(edit rng)
  lines = "finished 5634 first\nfinished 7001 after 8002"
  files.entries = samples.edited(files.entries, [("start 10:00:00", "start 10:00:00\n{lines}")])
  expect not files.doubts().any(asked => {
    asked.advice.any(
      step => step.contains("missed") and step.contains("5634 as retired from the 10:00")
    )
  })

  settle(edit rng, edit files)
}

test "a second crossing can be settled either way, even if it's after the next start" {
  gun = each("10:20:20", "11:00:00")
  boats: List<(Str, Int)> = [("1234", 240), ("5634", 242)]
  course = "top bottom top bottom line"
  log =
    "{steady_log("10:00:00", course, boats)}10:20:25 line 1234\n{steady_log(gun, course, boats)}"
  var files = Files {
    entries: "{samples.one_race}\nstart {gun}",
    log: log.lines().map(line => copy line),
  }

  [asked] = files.doubts() else panic("there's one doubt")
  files.apply(asked.steps()[each(0, 1)])
  expect not files.doubts().any(left => left.reasons == asked.reasons)
}

type LapCount = Int where 2 <= it <= 4

// Every boat sails the whole course, and every finish is logged, but any other rounding may not be.
test "if the laps end at the finishing mark, the report's own steps give each boat her finish" (
  laps: LapCount,
  seed: Int,
) {
  set_time_limit(120s)
  var rng = random.new(seed), log = List<Text>(), finishes = List<Int>()
  (marks, share_seen) = (each("line", "top line"), [0.0, 0.3, 0.6][rng.below(3)])
  for sail in ["1234", "5634", "7001"] {
    sailed = steady_log("10:00:00", "{marks} ".repeat(laps), [(sail, 240 + rng.below(60))]).lines()
    for at, line in sailed {
      if at == sailed.size - 1 or rng.chance(share_seen) { log.push(line) }
    }

    finishes.push(log.size)
  }

  course = samples.edited(samples.one_race, [("2 top bottom", "{laps} {marks}")])
  var files = Files { entries: course, log }
  while finishes.first_where(line => not files.is_finish(line)) is some(line) {
    asked = files.doubts().first_where(one => one.line == line) else panic("it's asked about")
    expect asked.is_warned and not asked.word.ends_with("!")
    vouch = Step.write(line, "{asked.word}={asked.word}!")
    expect asked.advice.is_empty() or asked.steps().has(vouch)
    files.apply(vouch)
  }
}

test "a stray from before the gun can be offered to a boat that was due just after it" {
  log = steady_log("10:00:00", "top bottom top bottom line", [("1234", 40), ("5634", 41)])
  files = Files {
    entries: samples.one_race,
    log: samples.edited(log, [("10:00:40 top 1234", "09:59:55 top 99")])
      .lines()
      .map(line => copy line),
  }

  expect files.doubts().any(asked => asked.reasons.any(reason => reason.contains("not seen: 1234")))
}

// A ! there counts however soon she came, and the only stage at that mark is the finish.
test "a ruling that can't be followed has the warning at her finishing mark, even if she's retired" {
  listing = each("", "retired 1234")
  log = samples.edited(samples.firefly_log(), [
    ("10:12:00 top 1234", "10:08:30 line 34=1234"),
    ("10:16:00 bottom 1234", ""),
    ("10:20:00 line 1234", ""),
  ])
  files = Files {
    entries: "{samples.one_race}\n{listing}",
    log: log.lines().map(line => copy line),
  }

  asked = files.doubts().first_where(one => one.word == "34=1234") else panic("it's too soon")
  expect asked.is_warned
}

test "a ! that says she restarted has the warning, though she crosses the line again later" {
  recalled = "{samples.fireflies}\nstart 09:50:00 abandoned\nstart 10:00:00"
  hers = steady_log("09:50:00", "top bottom", [("1234", 240)]) + "10:10:00 line 1234\n"
  others = steady_log("10:00:00", "top bottom top bottom line", [("5634", 240), ("7001", 245)])
  log = "{hers}10:20:10 line 1234=1234\n{others}"
  files = Files { entries: recalled, log: log.lines().map(line => copy line) }
  asked = files.doubts().first_where(one => one.line == 3) else panic("she seems to have sailed on")
  expect asked.steps().has(:write(3, "1234=1234!")) and asked.is_warned
}
