// The volunteers' logs, where a line such as `10:42:13 windward 3412 ?87` has a sighting for each
// number. The race officer rules on one by writing `?87=3387`, `?87=3387!` or `?87=nobody`.
import ./clock { Time }
import ./lines { Line }
import ./regatta { BoatId, MarkId, Regatta }
import ./sails { Reading }

// A position in `Logbook.sightings`.
pub type SightingId = Size

pub data Log { name: Text, text: Text }
pub data Source { log: Text, line: Int }

// A boat that a sighting could be, going by the number alone.
pub data Suspect { boat: BoatId, reading: Reading }

pub data Sighting {
  source: Source,
  time: Time,
  mark: MarkId,
  typed: Text,
  suspects: List<Suspect>,
  is_dismissed: Bool = false,  // The race officer has ruled that it's nobody.
}

// A line, or one word of it, that gave no sighting.
pub data Unreadable { source: Source, reason: Text }

// The sightings are in order of time, and those in the same second are in the order they were
// typed.
pub data Logbook { sightings: List<Sighting> = [], unreadable: List<Unreadable> = [] }

pub spec fn Logbook.is_in_order(self) -> Bool { @sightings.sorted((a, b) => a.time < b.time) }

pub fn Source.show(self) -> Text { "{@log}:{@line}" }

pub fn Sighting.reading_for(self, boat: BoatId) -> Reading? {
  @suspects.first_where(suspect => suspect.boat == boat)?.reading
}

// Whether the number is her sail or a piece of it, or is ruled to be her. A slip or a bare ? is
// only a guess.
pub fn Sighting.fits_without_guessing(self, boat: BoatId) -> Bool {
  @reading_for(boat) is some(reading) and not reading.is_guess()
}

// Whether the number is a piece of her sail that fits another entered sail too.
pub fn Sighting.is_shared_piece_of(self, boat: BoatId) -> Bool {
  @reading_for(boat) == :partial and @suspects.size > 1
}

// Returns the boats that the number fits best.
pub fn Sighting.likeliest_boats(self) -> List<BoatId> {
  claim every boat in result {
    any suspect in @suspects { suspect.boat == boat }
  }

  surest = @suspects.min_by(suspect => Int(suspect.reading))?.reading
  @suspects.filter(suspect => suspect.reading == surest).map(suspect => suspect.boat)
}

// Whether the race officer has said whose it is, by either kind of ruling.
pub fn Sighting.is_ruled(self) -> Bool { @suspects.any(suspect => suspect.reading.is_ruling()) }

pub fn Sighting.is_vouched_for(self) -> Bool { @suspects.first()?.reading == :vouched }

pub fn read(regatta: Regatta, logs: [Log]) -> Logbook {
  spec typed = read_as_typed(regatta, logs)
  claim result.is_in_order()

  // Merging the logs loses nothing, and keeps the order within each second.
  claim is_permutation(result.sightings, typed.sightings) and result.unreadable == typed.unreadable
  claim keeps_ties(result.sightings, typed.sightings, (a, b) => a.time < b.time)

  var book = read_as_typed(regatta, logs)
  book.sightings.sort_by_int(sighting => sighting.time)
  book
}

// A bad line doesn't stop the rest, since results are wanted while the logs are still rough.
fn read_as_typed(regatta: Regatta, logs: [Log]) -> Logbook {
  var book = Logbook {}, known = Map<Text, List<Suspect>>()
  for log in logs {
    for line in lines.split(log.text) {
      source = Source { log: log.name, line: line.number }
      book.add_line(regatta, edit known, source, line) catch Unreadable(problem) {
        book.unreadable.push(problem)
      }
    }
  }

  book
}

// `known` has the suspects for each number that's been typed so far.
fn Logbook.add_line(
  edit self,
  regatta: Regatta,
  edit known: Map<Text, List<Suspect>>,
  source: Source,
  line: Line,
) {
  [time_text, mark_name, _, ..] = line.words
    else fail Unreadable { source, reason: "expected a time, a mark and sail numbers" }
  time = clock.parse(time_text)
    else fail Unreadable { source, reason: "{time_text} isn't a time such as 10:42:05" }
  mark = regatta.find_mark(mark_name)
    else fail Unreadable { source, reason: "no course has a mark called {mark_name}" }

  for typed in line.words[2..] {
    (number, ruling) = typed.cut('=')
    var sighting = Sighting { source, time, mark, typed, suspects: [] }
    if ruling is some(label) {
      if number.is_empty() {
        reason = "{typed} has to follow the number that it's about, with no space"
        @unreadable.push(Unreadable { source, reason })
        continue
      } else if number.has('!') {
        @unreadable.push(Unreadable { source, reason: "{typed} can only have a ! at its end" })
        continue
      } else if label.equals_no_case_ascii("nobody") {
        sighting.is_dismissed = true
      } else if regatta.boats_labeled(label.trim_suffix("!")) is [boat] {
        reading: Reading = if label.ends_with("!") { :vouched } else { :ruled }
        sighting.suspects = [Suspect { boat, reading }]
      } else {
        reason = "{typed} has to name exactly one boat, as =SAIL or =FLEET/SAIL, or else =nobody"
        @unreadable.push(Unreadable { source, reason })
        continue
      }
    } else if sails.is_typed_number(number) {
      sighting.suspects = known.get_or_insert_by(number, () => suspects(regatta, number))
    } else {
      @unreadable.push(Unreadable { source, reason: "{typed} isn't a sail number" })
      continue
    }

    @sightings.push(sighting)
  }
}

// A number is only taken for a slip if it can't be read as any boat's in another way.
fn suspects(regatta: Regatta, typed: Str) -> List<Suspect> {
  number = typed.upper_ascii()
  var found = List<Suspect>()
  for id, boat in regatta.boats {
    if sails.reading(number, boat.sail) is some(reading) {
      found.push(Suspect { boat: id, reading })
    }
  }

  if found.any(suspect => suspect.reading != :slip) {
    found.retain(suspect => suspect.reading != :slip)
  }

  found
}
