# Notes

## Rules that must always hold
1. One sighting never counts for two boats, or twice for one.
2. A boat's buoys come in course order, and her times never go backward.
3. A rounding that nobody saw is always marked as inferred.
4. A finish time is never invented: it's the time of a sighting at the finish.
5. A sighting from an abandoned start never counts toward the restarted race.
6. Of the boats that are placed in a race, nobody is ahead of one that finished before her.
7. No sighting vanishes: it's counted, or set aside for a reason that the race officer can see.
8. A race has one history and one row of results for each boat of its fleet, and none for any other.
9. A race takes nothing from after its fleet's next start, and a boat sails one start at a time.
10. Saying only who a sighting was never settles whether she sailed the course, or which start she
    took.
11. Every doubt can be settled by doing what the report says, without making up a sighting.
12. A penalty or redress never changes a lap history, or costs another boat a place in a race.
13. The series agrees with the results: each boat has one score in each scored race, and her net is
    her total less her discards.
14. Nobody is ahead in the series of a boat with fewer net points.
15. A boat that's placed by hand is never given a finish time.
16. A `finished` line never changes a lap history, or the order of the other boats in a race.
17. A boat never loses a logged finish to another fleet's abandoned start, or a place by hand to a
    buoy sighting, without a doubt on her row.
18. The report never suggests a `!` that would make a sighting her finish without saying so.
19. A boat that sails a lap short, or ignores a recall, gets no place or else is asked about, except
    as README.md says.

## Other rules
### Reading the files
- Names of fleets, marks and sails are compared without regard to ASCII case.
- A course can't have more roundings than a day has seconds. The numbers after `discards` are digits
  alone, with no sign, and have to fit in 64 bits.
- A `!` can't be read anywhere but at the end of a ruling that names a boat, so not in `33!=3303`.
- A number is only repaired as a slip if it has three characters or more, and isn't the whole or a
  part of any entered sail.

### Which sighting counts
- A sighting in the very second of a start is from before that start. A tail-ender's sightings after
  her fleet's next start are taken for the new race.
- A boat can't reach a mark in much under 40% of her expected time, unless the sighting has a `!`.
  That's why a boat that comes in a lap short gets no finish. A plain ruling doesn't count if her
  whole number couldn't have, even ahead of a double, and it's then a doubt.
- Among doubles, a `!` counts ahead of a plain ruling. Of two rulings of a kind, the first counts,
  with no doubt. A bare `?` is never taken for a double. A second crossing whose number fits two
  finishers is a double of the one that it fits better, or else of the nearer in time, and the other
  isn't asked about.
- A boat that's both penalized and retired is fitted as retired.
- For a `!` at the finishing mark, her last sighting is the last in her lap history. Guesses after
  it are dropped, unless they take her to the finish. In an abandoned start it makes no finish.
- A race's first laps are taken to be unlogged if that fits at least half of its finishers. Such a
  boat has laps missing, was unseen from the gun for a fifth longer than at any later time, and that
  was at least 70% of what her first sighting on the later lap would need.

### Doubts about a finish
- A finish is a doubt if its number is a guess, if it may be another boat's double, or if an earlier
  double of it would gain her a place. So it is if most of her sightings fit another boat's number
  as well, if a whole lap went unseen, if any stretch took under 70% of her expected time, or if the
  last took over twice that. A `!` on her finish settles all of these. A plain ruling leaves the
  unseen lap and the quick stretch.
- Until it's ruled on, a guess doesn't show that she sailed that lap, or that she restarted.
- The volunteers' clocks are taken to agree to within 5 seconds. So two finishers are both in doubt
  if they're that close and no one log has them both, or if any log has them the other way round.
- Two crossings in one log raise their doubt even if the finish that counts is from another. The
  boat between them is timed by that log, if it has her. A crossing that loses to a ruled one is
  still a doubt, unless it's a double.
- A retired or penalized boat isn't suggested for a sighting that fits no boat. A number that fits a
  penalized boat and another is asked about unless both are penalized. Her row cites that doubt, and
  any about a sighting or a ruling of hers that fits nowhere.

### Abandoned starts
- If a boat's timing fits an abandoned start much better, she's left out of the restart. If it fits
  both, she's placed in the restart. Either way she's asked about.
- A boat in a restart is asked about if, going by her later legs, she set off early by 40% of the
  time between the guns, as she'll seem to if the first leg is short. That's measured from the
  restart's gun, and from the tail of the fleet, leaving out its latest eighth. So she is if her
  time from the abandoned gun is under 135% of what's expected, or if she was seen before the
  restart and seems to have left out part of it. If none of her fleet's legs can be timed, as when
  only the finish was watched, every boat is.
- Once a `!` says that a boat restarted, those that set off about when she did, or later, no longer
  count as early. A `!` on a later sighting than her first doesn't say which start she took.
- Retiring a boat from a restart settles it for her alone, and stops her times from setting its
  pace. Retiring her from the abandoned start settles nothing.
- If a number fits a boat that's racing and one in another fleet's abandoned start, the racing boat
  is favored, unless that fleet was clearly seen at the mark in that start. Then timing decides. A
  sighting that's set aside could be her missing finish however poor its number or its timing, but
  not if it's before her last sighting, other than a guess.
- An abandoned start has no lap histories in the report, and its sightings are listed as set aside.
  They don't save a boat from a DNC in the restart.
- The list of sightings gives a counted boat's fleet if her sail is shared, as in `Firefly/3412`,
  unless every other boat with that sail is in an abandoned start then. A doubt always gives it.

### Places by hand and the series
- A boat that's placed by hand isn't asked a finisher's questions about her course or the race
  before, and her row doesn't cite the doubts of the boat that she follows.
- If a sighting overrules her line, she follows the last boat that isn't retired and had finished by
  then. It's only a doubt if that puts her behind a boat that has a place. A whole sail can move her
  even if another fleet has it too.
- Redress lifts a DNE. She scores RDG, which can be discarded like any other score.
- A series' heading gives the fleet's number of discards, even if a boat has too many DNEs to use
  them all.
