# Notes

## Open questions about the spec
- **What does a sighting look like?** The brief gives no format. We assume that each has a time to
  the second and a mark, and that the volunteers' clocks agree to within a few seconds.
- **Can a boat be placed if nobody saw her finish?** We say no: she gets no time and no place until
  the race officer adds a sighting of her finish.
- **Are handicaps or series points wanted?** The brief names neither, so each fleet's race is ranked
  by the order of finishing, and races aren't added up.

## Rules that must always hold
1. One sighting never counts for two boats, or twice for one.
2. A boat's buoys come in course order, and her times never go backward.
3. A rounding that nobody saw is always marked as inferred.
4. A finish time is never invented: it's the time of a sighting at the finish.
5. A sighting from an abandoned start never counts toward the restarted race.
6. Nobody is placed ahead of a boat that finished before her.
7. No sighting vanishes: it's counted, or set aside for a reason that the race officer can see.
