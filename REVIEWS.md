# Reviews

## 2027-01-09, of 917d436
Two bugs were found. Both were seen in the built program.

**Tried.** 30,000 random days with rulings, recalls, penalties and `finished` lines gave no panic.
Over 30,000 simulated days were held against their true results, with bad logs, changes of wind
and missed finishes. By hand: a log that's given twice, cut short, empty or the program's own
report, odd names, wrong starts, chained `finished` lines, and redress, black flags and discards
together. What went wrong is below.

### Bug 1. Another boat's double takes a win from a boat that's placed by hand, with no doubt
```
fleet A                       10:05:00 windward 2202 1101 3303 4202
laps 1 windward leeward       10:10:00 leeward 1101 3303
finish line                   10:11:00 line 1101
boat 1101                     10:11:20 line 3303
boat 2202                     10:11:40 leeward 4202
boat 3303                     10:11:45 leeward 202
boat 4202                     10:12:50 line 4202
start 10:00:00
finished 2202 first
```
The regatta file is on the left, and the log on the right. 2202 was missed at leeward and at the
line, and 4202 was typed twice at leeward, once in part.

**Right answer:** 2202 is first. The ticket says that `first` "places her ahead of everyone".
NOTES.md makes an exception if she was still seen on the course, but nobody saw her: `202` fits
4202 too, who was logged there 5 seconds before. At the least it's a doubt, as SPEC.md asks, since
the win turns on it.

**The program** puts 2202 third, as `placed by hand`, and scores her 3 in the series. The doubts
say "There are none." Without the `202`, she's first.

The sighting needn't be near her time, or of her fleet. In a simulated day, a boat that came second
at about 10:33 was put last of 11, with no doubt on any row of that race. Another fleet's 9319 had
been logged at a buoy at 11:01:49, and again as `19` at 11:01:53, and her own sail was 1941.

### Bug 2. A logged finish is taken for an earlier lap, and no ruling can make it her finish
```
fleet A                       10:14:00 line 3303
laps 2 windward line          10:27:00 line 1101
finish line                   10:28:00 line 2202
boat 1101                     10:29:00 line 3303=3303!
boat 2202
boat 3303
start 10:00:00
```
The laps end at the finishing mark, and 1101 and 2202 were missed there on lap 1. The program takes
their finishes for lap 1, and asks whether they retired. The race officer knows that they sailed the
course, so writes `10:27:00 line 1101=1101!` and `10:28:00 line 2202=2202!`.

**Right answer:** 1101, 2202, 3303, with those times. README.md says that a `!` on her finish "says
that she sailed the whole course".

**The program** gives the same results with those two rulings as without. 3303, who came last,
wins. The others have "no finish; last seen at line on lap 1", and score DNF. Their doubts offer two
steps: adding a line for the finish, which changes nothing, and retiring them, which is false
(rule 11). To get their times back, she has to make up sightings for lap 1. `finished` lines can
give them places, but no times.

A whole race is lost if only its finishes are logged. With the same regatta file and the log
`10:20:00 line 1101`, `10:20:30 line 2202`, `10:21:00 line 3303`, nobody finishes and the series has
"no races scored", with or without a `!` on each. That also happens to a second race, after a first
that was fully logged with the same elapsed times.

In 3,000 simulated days, with every finish logged in full and 12% of other roundings missed, 21
still had a boat with no finish after a `!` was put on every finish.

### For the owner to decide
README.md or NOTES.md already named or implied all but the last two of these.
- **A `finished` line is overruled in silence,** even by her whole number. A winner who's missed at
  the last buoy and the line, and then logged as she sails home past that buoy, drops from first to
  last with no doubt. Should the report say so whenever a line isn't followed as written?
- **A `finished` line that does nothing gives no message.** With only the finish watched,
  `finished 2202 after 1101` and `finished 3303 after 2202` leave 3303 as DNC, with no doubt. And if
  a boat that's `first` is logged crossing the line again 3 minutes later, that's taken as her
  finish, and she's last with no doubt.
- **A place by hand can rest on a guess.** If she follows a disqualified or retired boat whose
  finish is only a slip, such as `1701` for 1101, nobody is asked. If that boat has a place, it's
  asked about, but the follower's rows don't cite the doubt.
- **A boat that's placed by hand isn't asked about her course,** though she wasn't seen for a lap.
- **A finish that's typed as another boat** gives that boat the place. 4404, last at every buoy,
  won with no doubt on her row.
- **If only the finish is watched,** a boat that sails three laps of four wins with no doubt.
- **A second crossing of the line** 20 seconds after the first, and behind another boat, raises no
  doubt if the two are in different logs.
- **A boat that cuts one buoy can win with no doubt.** On two laps of three buoys, with legs of 5
  minutes, the last boat left out the wing mark, took 7:35 for those two legs, and won by 1:40. Her
  row says only "1 rounding inferred".
- **Many bare `?`s are slow.** 2,900 sightings of 80 boats took 50 seconds when 60% were `?`.
