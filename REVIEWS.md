# Reviews

## 2027-01-09, of 917d436
Two bugs were found. Both were seen in the built program.

**Tried.** 30,000 random days with rulings, recalls, penalties and `finished` lines gave no panic.
Over 30,000 simulated days were held against their true results, with bad logs, changes of wind
and missed finishes. By hand: a log that's given twice, cut short, empty or the program's own
report, odd names, wrong starts, chained `finished` lines, and redress, black flags and discards
together. What went wrong is below.

### Bug 1. Another boat's double takes a win from a boat that's placed by hand, with no doubt
```
fleet A                       10:05:00 windward 2202 1101 3303 4202
laps 1 windward leeward       10:10:00 leeward 1101 3303
finish line                   10:11:00 line 1101
boat 1101                     10:11:20 line 3303
boat 2202                     10:11:40 leeward 4202
boat 3303                     10:11:45 leeward 202
boat 4202                     10:12:50 line 4202
start 10:00:00
finished 2202 first
```
The regatta file is on the left, and the log on the right. 2202 was missed at leeward and at the
line, and 4202 was typed twice at leeward, once in part.

**Right answer:** 2202 is first. The ticket says that `first` "places her ahead of everyone".
NOTES.md makes an exception if she was still seen on the course, but nobody saw her: `202` fits
4202 too, who was logged there 5 seconds before. At the least it's a doubt, as SPEC.md asks, since
the win turns on it.

**The program** puts 2202 third, as `placed by hand`, and scores her 3 in the series. The doubts
say "There are none." Without the `202`, she's first.

The sighting needn't be near her time, or of her fleet. In a simulated day, a boat that came second
at about 10:33 was put last of 11, with no doubt on any row of that race. Another fleet's 9319 had
been logged at a buoy at 11:01:49, and again as `19` at 11:01:53, and her own sail was 1941.

### Bug 2. A logged finish is taken for an earlier lap, and no ruling can make it her finish
```
fleet A                       10:14:00 line 3303
laps 2 windward line          10:27:00 line 1101
finish line                   10:28:00 line 2202
boat 1101                     10:29:00 line 3303=3303!
boat 2202
boat 3303
start 10:00:00
```
The laps end at the finishing mark, and 1101 and 2202 were missed there on lap 1. The program takes
their finishes for lap 1, and asks whether they retired. The race officer knows that they sailed the
course, so writes `10:27:00 line 1101=1101!` and `10:28:00 line 2202=2202!`.

**Right answer:** 1101, 2202, 3303, with those times. README.md says that a `!` on her finish "says
that she sailed the whole course".

**The program** gives the same results with those two rulings as without. 3303, who came last,
wins. The others have "no finish; last seen at line on lap 1", and score DNF. Their doubts offer two
steps: adding a line for the finish, which changes nothing, and retiring them, which is false
(rule 11). To get their times back, she has to make up sightings for lap 1. `finished` lines can
give them places, but no times.

A whole race is lost if only its finishes are logged. With the same regatta file and the log
`10:20:00 line 1101`, `10:20:30 line 2202`, `10:21:00 line 3303`, nobody finishes and the series has
"no races scored", with or without a `!` on each. That also happens to a second race, after a first
that was fully logged with the same elapsed times.

In 3,000 simulated days, with every finish logged in full and 12% of other roundings missed, 21
still had a boat with no finish after a `!` was put on every finish.

### For the owner to decide
README.md or NOTES.md already named or implied all but the last two of these.
- **A `finished` line is overruled in silence,** even by her whole number. A winner who's missed at
  the last buoy and the line, and then logged as she sails home past that buoy, drops from first to
  last with no doubt. Should the report say so whenever a line isn't followed as written?
- **A `finished` line that does nothing gives no message.** With only the finish watched,
  `finished 2202 after 1101` and `finished 3303 after 2202` leave 3303 as DNC, with no doubt. And if
  a boat that's `first` is logged crossing the line again 3 minutes later, that's taken as her
  finish, and she's last with no doubt.
- **A place by hand can rest on a guess.** If she follows a disqualified or retired boat whose
  finish is only a slip, such as `1701` for 1101, nobody is asked. If that boat has a place, it's
  asked about, but the follower's rows don't cite the doubt.
- **A boat that's placed by hand isn't asked about her course,** though she wasn't seen for a lap.
- **A finish that's typed as another boat** gives that boat the place. 4404, last at every buoy,
  won with no doubt on her row.
- **If only the finish is watched,** a boat that sails three laps of four wins with no doubt.
- **A second crossing of the line** 20 seconds after the first, and behind another boat, raises no
  doubt if the two are in different logs.
- **A boat that cuts one buoy can win with no doubt.** On two laps of three buoys, with legs of 5
  minutes, the last boat left out the wing mark, took 7:35 for those two legs, and won by 1:40. Her
  row says only "1 rounding inferred".
- **Many bare `?`s are slow.** 2,900 sightings of 80 boats took 50 seconds when 60% were `?`.

## 2027-01-09, of 3e16a06
Three more bugs were found, all in the built program. The two above weren't tried again.

**Tried,** where the last review didn't say that it had looked. 30,000 simulated days were held
against their true results, before and after a true ruling on each doubt. They had one fleet
recalled while others raced, sails that were shared, consecutive or short, shortened races, moved
marks, unwatched buoys and boats that stayed ashore. None gave a panic. Also a lap that nobody
logged, races of up to 100 laps, 160 short races in a day, and four recalls in a row. The slowest
took 29 seconds, for 60 boats on 60 laps.

### Bug 3. Another fleet's abandoned start takes the winner's sightings, with no doubt
```
fleet Firefly                 10:05:30 windward 3412
laps 1 windward leeward       10:05:40 windward 1101
finish line                   10:05:50 windward 3303
boat 1101                     10:09:00 leeward 3412
boat 3303                     10:09:20 leeward 1101
boat 3412                     10:09:40 leeward 3303
start 10:00:00                10:10:00 line 3412
fleet Laser                   10:10:40 line 1101
laps 1 windward leeward       10:11:10 line 3303
finish line
boat 3412
start 10:03:00 abandoned
```
The Lasers were recalled, and the log has only Fireflies. Firefly 3412 led at every mark.

**Right answer:** 3412 wins, as she does without the Laser fleet, or at the least it's a doubt.
README.md says of fleets that share a sail that "their finishes are listed as doubts".

**The program** shows her as `not seen`, scores her DNC, and gives the race to 1101. The doubts say
"There are none." Only `--show sightings` has her three sightings, each "set aside, as it's from an
abandoned start". It's the same with a Laser restart at 10:30:00 in the file. Without the word
`abandoned` she loses them too, but then she's asked about.

The sails needn't be shared. Make the Laser 7712, and log only `10:10:00 line 12` and the other two
finishes: again 3412 is DNC, with no doubt. In 2,000 simulated days of three fleets, with recalls
and only the finish watched, 22 had a race in the wrong order with no doubt on any of its rows. The
two that were looked into had a finisher shown as `not seen`.

### Bug 4. With two-digit numbers at the buoys, finishes in full are refused and the last boat wins
The regatta file has `fleet A`, `laps 4 windward leeward`, `finish line`, the twelve boats 1211 to
1222, and `start 10:00:00`. This Python prints the log. Nothing in it is missed, doubled or wrong:
the buoys have each boat's last two digits, and the line has her whole number.
```python
def line(t, rest): return f"{t // 3600}:{t // 60 % 60:02}:{t % 60:02} {rest}"
log = []
for i in range(12):
    t = 36000
    for mark in ["windward", "leeward"] * 4:
        t += 240 + 5 * i
        log.append(line(t, f"{mark} {11 + i}"))
    log.append(line(t + 60, f"line {1211 + i}"))
print("\n".join(sorted(log)))
```
**Right answer:** 1211 to 1222 in that order, each finishing a minute after her last buoy. SPEC.md
asks for partial numbers to be repaired, and the finishes alone give that order.

**The program** has 1222, who came last, win. The other eleven have `no finish`, and score DNF.
Their finishes are "set aside, as it fits no boat", as in "1211 wasn't due here. She had been at
leeward on lap 4 at 10:32:00", though the finish comes next. There are 23 doubts. A plain ruling on
every finish places nobody more. A `!` on every finish puts it right.

With random sails it takes a longer race. When 80% of the numbers at the buoys had two digits, over
half of the fleet lost its finish in 23 of 40 races of 60 boats on 12 laps, and in none on 5 laps.

### Bug 5. If nobody logs lap 1, the race has no finishers, and its laps can't be put right
```
fleet A                       10:14:00 windward 1101
laps 3 windward leeward       10:18:00 leeward 1101
finish line                   10:23:00 windward 1101
boat 1101                     10:27:00 leeward 1101
boat 2202                     10:28:00 line 1101
boat 3303
start 10:00:00
```
The log also has 2202 20 seconds after each of those lines, and 3303 40 seconds after. The
volunteers reached the buoys late. Laps take 9 minutes, so the first that they logged is lap 2.

**Right answer:** 1101, 2202, 3303, with lap 1 inferred, and perhaps a question about that lap.
SPEC.md asks for missed laps to be repaired, and the logged ones show which is missing.

**The program** takes lap 1 to have lasted 18:00, and refuses all three finishes, so the series has
"no races scored". It does raise doubts, and a `!` on each finish restores the places. But then
1101's laps are 18:00, ~4:23 and ~5:37, with a 37-second leg to windward, and the doubts say "There
are none." A `!` on every sighting leaves those laps as they are.

Of 476 simulated days with one such race and an otherwise perfect log, 271 had wrong results, and
339 had wrong laps and no doubts after a `!` on each finish. It never happened once the fleet had
another race that was fully logged, so it's the day's first results that suffer.

### For the owner to decide
- **A boat that's left out of the entries can vanish.** With 4101 to 4103 entered,
  `10:20:00 line 4101` and `10:20:10 line 4104` make 4104 a double of 4101, with no doubt. Those
  behind her gain a place. Should a whole number that isn't entered always be raised at the finish?
- **A time that goes backward in one log isn't raised.** After `10:20:00 line 3412` and
  `10:20:40 line 1101`, the line `10:19:50 line 3303` wins with no doubt if it suits her pace. She
  was typed last, so the time may well be a slip.
- **A `laps` line between two starts lengthens every race.** `laps 1 …`, a start, `laps 2 …` and a
  start make two races of three laps, with no message. The finishers are asked about an unseen lap,
  but nothing points to the file. There's no way to give one race other marks.
