// Small regattas for the tests to share.
import ./clock { Time }
import ./doubts { Doubt }
import ./fates
import ./logs { Log, Logbook }
import ./reconstruction { Reconstruction }
import ./regatta { Regatta }
import ./regatta_file

// 1234 and 5634 end alike. The course is top, bottom, top, bottom, line.
pub const fireflies = """
  fleet Firefly
  laps 2 top bottom
  finish line
  boat 1234 Bath
  boat 5634 Leeds
  boat 7001 York
  boat 8002 Hull
  """

pub const one_race = "{fireflies}\nstart 10:00:00"

// A log in which each boat takes this many seconds over every leg, from a start at this time.
pub fn steady_log(gun: Str, marks: Str, boats: [(Str, Int)]) -> Text {
  start = clock.parse(gun) else panic("that's a time")
  var log = ""
  for stage, mark in marks.words().list() {
    for (sail, seconds) in boats {
      log.add("{clock.show(Time(start + (stage + 1) * seconds))} {mark} {sail}\n")
    }
  }

  log
}

// A clean log of the Fireflies, who finish a minute apart, from 20 minutes after the gun.
pub fn firefly_log(gun: Str = "10:00:00") -> Text {
  steady_log(gun, "top bottom top bottom line", [
    ("1234", 240),
    ("5634", 252),
    ("7001", 264),
    ("8002", 276),
  ])
}

// Makes each change to a log, and checks that it had something to change.
pub fn edited(log: Str, changes: [(Str, Str)]) -> Text {
  var text = copy log
  for (from, to) in changes {
    expect text.contains(from)
    text = text.replace(from, to)
  }

  text
}

pub fn read(entries: Str, log: Str) -> (Regatta, Logbook) {
  regatta = regatta_file.parse(entries)
  (regatta, logs.read(regatta, [Log { name: "log", text: log }]))
}

pub fn reconstruct(entries: Str, log: Str) -> Reconstruction {
  (regatta, book) = read(entries, log)
  Reconstruction(regatta, book)
}

pub fn doubts_of(day: Reconstruction) -> List<Doubt> { doubts.find(day, fates.of(day)) }

// Returns the doubts that the rows of the results cite.
pub fn urgent_doubts_of(day: Reconstruction) -> List<Doubt> {
  doubts_of(day).filter(doubt => doubt.is_urgent)
}

// The fleet of the worked examples, with no starts. `laps` is what follows that word in the file.
pub fn fleet(boats: Size, laps: Str = "1 w") -> Text {
  entered = ["1101 Bath", "2202 Leeds", "3303 York", "4404 Kent", "5505 Hull"][..boats].map(
    boat => "\nboat {boat}"
  )
  "fleet Firefly\nlaps {laps}\nfinish line{entered.join("")}"
}

// A log in which the boats keep the order given, and the leader takes 5 minutes over each leg. They
// round the buoys `seconds_apart`, and finish 15 seconds apart. The finishes of those in `missed`
// aren't logged.
pub fn procession(
  gun: Str,
  order: Str,
  buoys: Str = "w",
  seconds_apart: Int = 10,
  missed: Str = "",
) -> Text {
  start = clock.parse(gun) else panic("that's a time")
  var log = ""
  for stage, mark in "{buoys} line".words().list() {
    gap = if mark == "line" { 15 } else { seconds_apart }
    for at, sail in order.words().list() {
      if mark == "line" and missed.words().has(sail) { continue }
      log.add("{clock.show(Time(start + 300 * (stage + 1) + at * gap))} {mark} {sail}\n")
    }
  }

  log
}
