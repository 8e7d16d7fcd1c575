// What became of each sighting.
import ./history { Place }
import ./logs { Sighting, SightingId }
import ./reconstruction { Reconstruction }
import ./track

pub type Fate =
  | counted(Place)
  | double(Place)  // The rounding is counted, from another sighting.
  | abandoned
  | dismissed
  | stray  // Nothing explains it.

pub fn of(day: Reconstruction) -> List<Fate> {
  // No sighting vanishes.
  claim result.size == day.book.sightings.size

  places = history.places(day.histories)
  List.filled_by(day.book.sightings.size, id => fate_of(day, places, id))
}

fn fate_of(day: Reconstruction, places: Map<SightingId, Place>, id: SightingId) -> Fate {
  sighting = day.book.sightings[id]
  if sighting.is_dismissed { return :dismissed }
  if places.get(id) is some(place) {
    return if is_abandoned(day, place) { :abandoned } else { :counted(place) }
  }

  if repeated_roundings(day, places, id).first() is some(place) {
    return if is_abandoned(day, place) { :abandoned } else { :double(place) }
  }

  if is_between_attempts(day, sighting) { :abandoned } else { :stray }
}

fn is_abandoned(day: Reconstruction, place: Place) -> Bool {
  day.regatta.starts[day.histories[place.history].start].is_abandoned
}

// Returns the other counted roundings that this sighting could be a double of, likeliest first.
// A bare ? stands for a boat that the volunteer couldn't name, so it repeats nobody.
pub fn repeated_roundings(
  day: Reconstruction,
  places: Map<SightingId, Place>,
  id: SightingId,
) -> List<Place> {
  sightings = day.book.sightings
  sighting = sightings[id]
  from = sightings.partition_point(other => other.time < sighting.time - track.double_seconds)
  to = sightings.partition_point(other => other.time <= sighting.time + track.double_seconds)
  var found = List<(Int, Int, Place)>()
  for other in from..to {
    if other == id or sightings[other].mark != sighting.mark { continue }
    place = places.get(other) else continue
    reading = sighting.reading_for(day.histories[place.history].boat) else continue
    if reading != :unread {
      found.push((Int(reading), (sightings[other].time - sighting.time).abs(), place))
    }
  }

  found.sorted_by(((sureness, gap, _)) => (sureness, gap)).map(((_, _, place)) => place)
}

// Whether every boat that the number best fits was in an abandoned start at the time. Such boats
// wander about, so nothing that they do needs explaining.
fn is_between_attempts(day: Reconstruction, sighting: Sighting) -> Bool {
  likeliest = sighting.likeliest_boats()
  not likeliest.is_empty() and likeliest.all(boat => {
    start = day.regatta.current_start(day.regatta.boats[boat].fleet, sighting.time)
    start is some(id) and day.regatta.starts[id].is_abandoned
  })
}
