# Reviews

Both bugs below have since been fixed, and gaps 4, 6, 7 and 9 dealt with. README.md gives the rules
as they are now, and the gaps that remain.

## 2027-01-09, of 07d17a7

One small bug, and some gaps for the owner to decide. Each log below has the usual header, and a
slash parts its rows. The train is 160 m long and brakes at 0.70 m/s².

**What I tried,** all in Chromium. Forty generated journeys, each with its own train and
restriction, agreed with a separate model on spells, margins and coasting costs. I opened empty,
cut, doubled and oddly written files, a 17 MB log and one with 6,000 rows of notes, each in under
2 s. I typed odd values in the restriction's and the timetable's fields, replaced and lifted a
restriction, changed one during a drive, and saved that drive and opened it twice. I looked at the
page at 1366 and 390 px. Nothing panicked, no work was lost, and no proved rule failed.

### Bug: a board that changes nothing is braked for, and listed

README.md's rule 14 says that it isn't. But it is when the restriction ends or begins less than a
train's length from one of the line's boards.

- Set a restriction from 1.4 to 2.35 at 60, and open `0,1000,72,1` / `60,2200,72,-3` /
  `70,2375,54,0` / `90,2675,54,0`. The train is held to 60 all the way from 1.400 to 3.060 km, so
  the line's 60 board at 2.400 changes nothing.
  - **Right:** the brake is "Late", at −882 m, and Acceleration has no row. That's what the page
    gives when the restriction runs to 2.4, which permits the very same speeds.
  - **The page:** the brake is only "Too fast", at **+113 m**. Its card says that the train was
    12.0 km/h over the 60 limit, and that the brake went on "113 m before the last point for the 60
    limit". Acceleration lists "Leaving the 60 limit" at 2.350 km.
- Set one from 0.75 to 1 at 40, and open `0,600,36,1` / `70,1300,36,1`. The train is held to 40
  until 1.160 km, so Acceleration should have one row, at 1.000 km. It has a second, at 0.700 km.

The spells are right in both.

### For the owner to decide

1. **Ignoring a restriction still earns time in hand.** Rule 10 takes off the spell, but not the
   time that it would have taken to regain speed afterward. Set a restriction from 1.6 to 1.7 at 10,
   with Birch Hollow due at 6:38 and due out at 7:00. Both logs begin `0,320,0,4` / `20,420,36,1` /
   `68,900,36,4` / `80,1050,54,1`.
   - One keeps to it: `106.7,1450,54,-4` / `123.6,1600,10,1` / `217.2,1860,10,4` / `233,2000,54,1` /
     `374.3,4120,54,-4` / `398.3,4300,0,-4`. It has no time in hand.
   - One runs through it: `284.7,4120,54,-4` / `308.7,4300,0,-4`. It has 6.5 s in hand, all won by
     speeding, and is told that it "Could coast". That follows the timetable ticket's sum, but not
     its "must hold".
2. **A log whose speeds are too low can get a clean review, with no warning.** With a restriction
   from 1.4 to 1.8 at 50, both of these are "never over the curve". `0,1000,48,1` / `40,2000,48,1`
   averages 90 km/h, but its gap is over 10 s. `0,1300,49,1` / `10,1468,49,1` / `20,1636,49,1` /
   `30,1804,49,1` averages 60, but is within the 80%. Long gaps also let `0,"1,400",95,1` /
   `25,"2,060",95,1` open, as a run of 1 m.
3. **Judging by the whole meter costs more than the "spell of 1 m" that README.md gave.**
   `0,4200,42.5,-4` / `15,4298.5,4.6,-4` / `16.9,4300,0,-4` is under the curve throughout, and gets
   a spell of 29 m and 9.2 s. Full-brake stops that were 5 to 40 cm inside the curve, logged each
   second, got up to five spells, all under 1 km/h. It can hide a little too. With a restriction
   from 1.4 to 1.8 at 10, `0,1399,10.8,-4` / `0.3,1400,10.6,-4` / `0.5,1400.4,10,0` /
   `10.5,1428,10,0` has no spell, though it shows 10.6 km/h at the board.
4. **A higher board hides a missed restriction from Braking.** With one from 2.2 to 2.35 at 30,
   `0,2000,54,1` / `26,2390,54,-4` / `36,2504,28,0` / `50,2613,28,1` is "Late", at −294 m. Braking
   30 m later, just past the line's 60 board, is judged more kindly: `0,2000,54,1` / `28,2420,54,-4`
   / `38,2534,28,0` / `50,2627,28,1` is "Holding the speed down" and "Too fast", at +1,719 m.
5. **A log that begins as the train moves off a mark has a spell.** `0,4300,1.5,4` /
   `15,4400,46.5,1` is "Over the curve for Birch Hollow" for 1 m, though Stops doesn't list that
   station. A log that begins 1 m further on has none.

## 2027-01-09, a second review, of c86a023

One more bug, and more gaps for the owner. The logs are written as above, with the same train, the
usual timetable and no restriction.

**What I tried,** all in Chromium on the released site, where the first review hadn't looked:

- 120 generated logs, with stops at the edges of rule 4 and trains of every length, agreed with a
  separate model on Stops' verdicts, Timekeeping's times and verdicts, and Acceleration.
- I drove the whole line at the desk, with a short stop, two overruns and an early departure. Its
  clock agreed with the review, the browser asked before a reload, and the saved log gave the same
  scores.
- I tried Ctrl-scroll, pinching, dragging off the chart, the keys, sorting, Coasting's slider,
  typing during a replay, a long table on a phone, and dark mode at widths from 320 px up. In 9,000
  random steps among odd logs, nothing panicked, and no step took over 0.3 s.
- I thinned the instructor's log to a sample every 1 to 15 s, and rounded its speeds.

### Bug: a train can be said to arrive at the moment that it leaves

It happens when a train that stopped short of the mark, even by 1 m, crosses a half meter while its
speed still reads 0. A log in whole km/h reads 0 for the first 1 to 5 cm of every start, so I'd
expect it at a few such stops in a hundred, if the log has ten samples a second.

Both logs begin `0,320,0,4` / `20,420,36,1` / `64,860,36,4` / `84,1160,72,1` / `140,2280,72,-4` /
`146,2385,54,1` / `191,3060,54,4` / `211,3460,90,1` / `224,3785,90,-4`.

- Go on with `265,4297.45,0,-4` / `295,4297.45,0,1` / `295.6,4297.5,0,1` / `315,4337,14,1`.
  - **Right:** it arrives at Birch Hollow at 4:25, 5 s late and "On time". It stopped once, on the
    mark, stood for 30 s and left. It never drew up.
  - **The page:** it arrives at **4:56**, the second that it leaves, and is 36 s late and "Behind
    time". Stops gives 4:56 too.
- The same stop 5 cm further back gets the right answer: `265,4297.4,0,-4` / `295,4297.4,0,1` /
  `295.6,4297.45,0,1` / `315,4337,14,1`.

A train that was early loses its time in hand this way, and so its suggested coasts. The page keeps
to the letter of rules 4 and 8, but no instructor would accept that arrival.

### For the owner to decide

These go on from the five above.

6. **A late full brake is called "Early" if a light one was already on.** Holding Brake 1 is a
   natural way down the fall to the 70. `0,10000,100,-1` / `43,11200,101,-4` / `61,11630,70,-1`
   passes that board at 88 km/h, and Braking's score is "1 early", at +993 m, though the card adds
   that it was too light. Add `42.9,11197,101,0`, which lets go for 3 m, and it's "1 late", at
   −223 m.
7. **A log with few samples gets faults that the driver didn't make, with no warning.** Save the
   instructor's run, and keep its last row and those whose time is a multiple of 10 s. It has three
   spells, though no sample in them is too fast, and Acceleration is "3 too fast". At 15 s it has
   also "Left early" twice. At 5 s, the leg to Cray Summit loses all of its 4.4 s in hand. README.md
   warns that such a log can miss speeding and upset Coasting's figures, but not of these.
8. **A stop can be "Missed" when the log doesn't show that.** `0,4200,36,-3` / `19.5,4300,1,-3` ends
   on the mark at 1 km/h, and its card says that the train "didn't stop within 100 m". Speeding and
   Acceleration say when the log ended first. A 30 s stand whose speed reads 0.01 is "Missed" too,
   with a serious spell: `0,4200,36,-3` / `20,4299,0.01,-3` / `50,4299,0.01,4` / `70,4400,36,1`.
9. **After a stop on the mark, a longer overrun can be judged more kindly.** Begin `0,4200,36,-3` /
   `19,4297,0,-3` / `25,4297,0,1` / `30,4300,3,-1`. Standing 2 m past, with `35,4302,0,-1`, is
   "Overran", with a spell. Standing 4 m past, with `39,4304,0,-1`, is "On the mark", with none.
10. **The desk doesn't fit a phone on its side.** At 844 by 390 it opens with the amber line, the
    clock and the next stop scrolled out of sight.

**Not confirmed:** after a right-click whose release never reaches the page, as when a menu takes
it, the zoomed chart pans with the pointer though no button is down. I could only send those events
to a headless browser, so try it with a real mouse.
