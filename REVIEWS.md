# Reviews

## 2027-01-09, of 07d17a7

One small bug, and some gaps for the owner to decide. Each log below has the usual header, and a
slash parts its rows. The train is 160 m long and brakes at 0.70 m/s².

**What I tried,** all in Chromium. Forty generated journeys, each with its own train and
restriction, agreed with a separate model on spells, margins and coasting costs. I opened empty,
cut, doubled and oddly written files, a 17 MB log and one with 6,000 rows of notes, each in under
2 s. I typed odd values in the restriction's and the timetable's fields, replaced and lifted a
restriction, changed one during a drive, and saved that drive and opened it twice. I looked at the
page at 1366 and 390 px. Nothing panicked, no work was lost, and no proved rule failed.

### Bug: a board that changes nothing is braked for, and listed

README.md's rule 14 says that it isn't. But it is when the restriction ends or begins less than a
train's length from one of the line's boards.

- Set a restriction from 1.4 to 2.35 at 60, and open `0,1000,72,1` / `60,2200,72,-3` /
  `70,2375,54,0` / `90,2675,54,0`. The train is held to 60 all the way from 1.400 to 3.060 km, so
  the line's 60 board at 2.400 changes nothing.
  - **Right:** the brake is "Late", at −882 m, and Acceleration has no row. That's what the page
    gives when the restriction runs to 2.4, which permits the very same speeds.
  - **The page:** the brake is only "Too fast", at **+113 m**. Its card says that the train was
    12.0 km/h over the 60 limit, and that the brake went on "113 m before the last point for the 60
    limit". Acceleration lists "Leaving the 60 limit" at 2.350 km.
- Set one from 0.75 to 1 at 40, and open `0,600,36,1` / `70,1300,36,1`. The train is held to 40
  until 1.160 km, so Acceleration should have one row, at 1.000 km. It has a second, at 0.700 km.

The spells are right in both.

### For the owner to decide

1. **Ignoring a restriction still earns time in hand.** Rule 10 takes off the spell, but not the
   time that it would have taken to regain speed afterward. Set a restriction from 1.6 to 1.7 at 10,
   with Birch Hollow due at 6:38 and due out at 7:00. Both logs begin `0,320,0,4` / `20,420,36,1` /
   `68,900,36,4` / `80,1050,54,1`.
   - One keeps to it: `106.7,1450,54,-4` / `123.6,1600,10,1` / `217.2,1860,10,4` / `233,2000,54,1` /
     `374.3,4120,54,-4` / `398.3,4300,0,-4`. It has no time in hand.
   - One runs through it: `284.7,4120,54,-4` / `308.7,4300,0,-4`. It has 6.5 s in hand, all won by
     speeding, and is told that it "Could coast". That follows the timetable ticket's sum, but not
     its "must hold".
2. **A log whose speeds are too low can get a clean review, with no warning.** With a restriction
   from 1.4 to 1.8 at 50, both of these are "never over the curve". `0,1000,48,1` / `40,2000,48,1`
   averages 90 km/h, but its gap is over 10 s. `0,1300,49,1` / `10,1468,49,1` / `20,1636,49,1` /
   `30,1804,49,1` averages 60, but is within the 80%. Long gaps also let `0,"1,400",95,1` /
   `25,"2,060",95,1` open, as a run of 1 m.
3. **Judging by the whole meter costs more than the "spell of 1 m" that README.md gave.**
   `0,4200,42.5,-4` / `15,4298.5,4.6,-4` / `16.9,4300,0,-4` is under the curve throughout, and gets
   a spell of 29 m and 9.2 s. Full-brake stops that were 5 to 40 cm inside the curve, logged each
   second, got up to five spells, all under 1 km/h. It can hide a little too. With a restriction
   from 1.4 to 1.8 at 10, `0,1399,10.8,-4` / `0.3,1400,10.6,-4` / `0.5,1400.4,10,0` /
   `10.5,1428,10,0` has no spell, though it shows 10.6 km/h at the board.
4. **A higher board hides a missed restriction from Braking.** With one from 2.2 to 2.35 at 30,
   `0,2000,54,1` / `26,2390,54,-4` / `36,2504,28,0` / `50,2613,28,1` is "Late", at −294 m. Braking
   30 m later, just past the line's 60 board, is judged more kindly: `0,2000,54,1` / `28,2420,54,-4`
   / `38,2534,28,0` / `50,2627,28,1` is "Holding the speed down" and "Too fast", at +1,719 m.
5. **A log that begins as the train moves off a mark has a spell.** `0,4300,1.5,4` /
   `15,4400,46.5,1` is "Over the curve for Birch Hollow" for 1 m, though Stops doesn't list that
   station. A log that begins 1 m further on has none.
