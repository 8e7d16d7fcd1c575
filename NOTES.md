# Notes

## Rules that must always hold
1. One sighting never counts for two boats, or twice for one.
2. A boat's buoys come in course order, and her times never go backward.
3. A rounding that nobody saw is always marked as inferred.
4. A finish time is never invented: it's the time of a sighting at the finish.
5. A sighting from an abandoned start never counts toward the restarted race.
6. Of the boats that are placed in a race, nobody is ahead of one that finished before her.
7. No sighting vanishes: it's counted, or set aside for a reason that the race officer can see.
8. A race has one history and one row of results for each boat of its fleet, and none for any other.
9. A race takes nothing from after its fleet's next start, and a boat sails one start at a time.
10. Saying only who a sighting was never settles whether she sailed the course, or which start she
    took.
11. Every doubt can be settled by doing what the report says, without making up a sighting.
12. A penalty or redress never changes a lap history, or costs another boat a place in a race.
13. The series agrees with the results: each boat has one score in each scored race, and her net is
    her total less her discards.
14. Nobody is ahead in the series of a boat with fewer net points.
15. A boat that's placed by hand is never given a finish time.
16. A `finished` line never changes a lap history, or the order of the other boats in a race.
17. A boat never loses a logged finish to another fleet's abandoned start, or a place by hand to a
    buoy sighting, without a doubt on her row.
18. The report never suggests a `!` that would make a sighting her finish without saying so.
19. A boat that sails a lap short, or ignores a recall, gets no place or else is asked about, except
    as README.md says.

## Other rules
- The volunteers' clocks are taken to agree to within 5 seconds.
- A boat whose finish nobody saw gets no time until a sighting of it is added, and no place until
  then unless she's placed by hand.
- A fleet's races don't overlap. A tail-ender who finishes after its next start gets no place in her
  own race, and her later sightings are taken for the new one.
- If a boat's timing fits an abandoned start much better, she's left out of the restart. If it fits
  both, she's placed in the restart. Either way she's asked about.
- If a number fits a boat that's racing and one in another fleet's abandoned start, the racing boat
  is favored, unless that fleet was clearly seen at the mark in that start. Then timing decides.
- A sighting that's set aside as abandoned could be a boat's missing finish however poor its number
  or its timing, but not if it's before her last sighting, other than a guess.
- A short first leg looks just like a fleet that sailed on, so after a recall it's asked about.
- Sightings of a boat at one mark within 30 seconds are one rounding. The surest number counts, and
  of equally sure ones, the first. A bare `?` is never taken for a double.
- Of two sightings that could each be her finish, one that's ruled on counts, however far apart they
  are. The other is then a doubt, unless it's a double.
- A `!` counts ahead of a plain ruling, if both are on doubles of one rounding. Of two of a kind,
  the first counts, with no doubt.
- A second crossing whose number fits two finishers is a double of the one that it fits better, or
  else of the nearer in time. The other isn't asked about.
- A plain ruling doesn't count if her whole number couldn't have, even ahead of a double. It's then
  a doubt.
- For a `!` at the finishing mark, her last sighting is the last in her lap history. Guesses after
  it are dropped, unless they take her to the finish. In an abandoned start it makes no finish.
- A `!` can't be read anywhere but at the end of a ruling that names a boat, so not in `33!=3303`.
- Boats that finish in the same second are placed in the order they were typed, taking the logs in
  the order they were given.
- Two finishers are both in doubt if any log has them the other way round, or if they're within 5
  seconds and no one log has them both.
- Any log that has two crossings of hers raises the doubt about crossing again, even if the finish
  that counts is from another. The boat between them is timed by that log, if it has her.
- A sighting in the very second of a start is from before that start.
- A number is only repaired as a slip if it has three characters or more, and isn't the whole or a
  part of any entered sail.
- A boat can't reach a mark in much under 40% of her expected time, unless the sighting has a `!`.
  That's why a boat that comes in a lap short gets no finish.
- A finish is a doubt if its number is a slip or a bare `?`, if it may be another boat's double, or
  if an earlier double of it would gain her a place. So it is if most of her sightings fit another
  boat's number as well, if a whole lap went unseen, if any stretch took under 70% of her expected
  time, or if the last took over twice that. A `!` ruling on her finish settles all of these. A
  plain one leaves the unseen lap and the quick stretch.
- A race's first laps are taken to be unlogged if that fits at least half of its finishers. Such a
  boat has laps missing, was unseen from the gun for a fifth longer than at any later time, and that
  was at least 70% of what her first sighting on the later lap would need.
- A slip or a bare `?` is a guess. Until it's ruled on, it doesn't show that she sailed that lap, or
  that she restarted.
- A boat in a restart is asked about if, going by her later legs, she set off early by 40% of the
  time between the guns. That's measured from the restart's gun, and from the tail of the fleet,
  leaving out its latest eighth. So she is if her time from the abandoned gun is under 135% of
  what's expected, or if she was seen before the restart and seems to have left out part of it.
  If none of her fleet's legs can be timed, as when only the finish was watched, every boat is.
- A `!` ruling on a boat's first sighting after a restart says that she restarted. Boats that set
  off about when she did, or later, then no longer count as early. One on a later sighting doesn't
  say which start she took.
- Retiring a boat from a restart settles it for her alone, and stops her times from setting its
  pace. Retiring her from the abandoned start settles nothing.
- A boat that was seen racing but has no finish is a doubt until she has one, or is retired,
  penalized or placed by hand.
- A boat that's placed by hand can follow one that's penalized or retired, if that boat's finish is
  in her lap history. Nobody is asked about that finish.
- She isn't asked a finisher's questions about her course or the race before, and her row doesn't
  cite the doubts of the boat that she follows.
- If a sighting overrules her line, she follows the last boat that isn't retired and had finished by
  then. It's only a doubt if that puts her behind a boat that has a place. A whole sail can move
  her even if another fleet has it too.
- A boat that's placed by hand is still suggested for a sighting that fits no boat, and may still be
  asked about as a tail-ender in the next race.
- A retired or penalized boat has no place, even if she was seen to finish. She isn't suggested for
  a sighting that fits no boat.
- A penalty settles her doubts in that race only. She may still be asked about as a tail-ender in
  the next.
- A doubt that a penalized boat shares with another is still raised. So a number that fits them both
  is asked about, unless both are penalized, and so is a sighting or a ruling that fits nowhere. Her
  row cites those doubts.
- Redress lifts a DNE. She scores RDG, which can be discarded like any other score.
- A boat that's both penalized and retired is still fitted as retired, and her finish doesn't get
  the race scored.
- A boat that was only seen in an abandoned start is DNC in its restart, unless she's placed by
  hand.
- A boat with too many DNEs to use all her discards discards every other score. The table's heading
  still gives the fleet's number.
- The notes in the series include the doubts that her rows cite in races that aren't scored.
- The numbers after `discards` are digits alone, with no sign, and have to fit in 64 bits.
- An abandoned start has no lap histories in the report. Its sightings are listed as set aside.
- The list of sightings gives a counted boat's fleet if her sail is shared, as in `Firefly/3412`,
  unless every other boat with that sail is in an abandoned start just then. A doubt always gives it.
- Names of fleets, marks and sails are compared without regard to ASCII case.
- A course can't have more roundings than a day has seconds.
