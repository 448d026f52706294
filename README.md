# The Trainee's Run

This is a page on which a driving instructor and a trainee go over a simulator run. It builds the
highest permissible speed at every meter of an invented 14 km line, and draws the run beneath it. It
then scores the run on six topics: Speeding, Braking, Acceleration, Coasting, Stops and Timekeeping.
It has no server, and is written in Stet, whose pages are experimental.

## Reviewing a run

Run `stet run --watch`, which needs Node 22.15 or later, and go to http://127.0.0.1:8080. The page
opens on the first of three sample runs. To review one of your own, save this log as `overrun.csv`,
and press "Open a log" or drop the file on the page.

    time_s,distance_m,speed_kmh,control
    0,4210,36,1
    3,4240,36,-4
    6,4267,28,-4
    9,4287,21,-4
    12,4301,13,-4
    15,4309,6,-4
    17,4311,0,-4

This driver braked too late for Birch Hollow, whose mark is at 4,300 m. Choose each topic along the
top, and the page says:

| Topic | Its score | Its row in the table |
|-|-|-|
| Speeding | 1 spell | The train was "Over the curve for Birch Hollow" from 4.229 to 4.311 km, which is "Serious". |
| Braking | 1 late | The brake went on at 4.240 km with a margin of −12 m, which is "Late". |
| Acceleration | None early | There's none, since the limit never rose. |
| Coasting | 3.0 s more | The power could have come off 30 m sooner, so it's "Could coast". |
| Stops | 0 of 1 | The train "Overran", at +11 m. |
| Timekeeping | No departure | There's none, since the log shows no departure to set the clock by. |

Choose a row, a pin or "Go through them". The chart zooms to the place and measures it, and a card
explains it: "The brake went on 12 m after the last point for Birch Hollow." There's more to try:

- **Look around.** Drag to pan. Double-click, pinch or Ctrl-scroll to zoom, or press a station's
  button for its platform. The cab shows the readings under the pointer, and can replay the run.
- **Ask "what if".** Under Coasting, a slider shuts off sooner and gives the cost in seconds. The
  controls under the chart judge the same run for another length of train, brake or timetable, or
  under a temporary speed restriction.
- **Drive it yourself** at the desk, with ↑ and ↓, and then press "Review my run".

## The rules

### Logs

1. **A log is a CSV file** of up to 20 MB, with the four columns above. `distance_m` is where the
   train's front is, and `control` runs from -4 (full brake) through 0 (coasting) to 4 (full power).
   Neither time nor distance may go backward.
2. **A log in other units is refused.** Over all neighboring samples that are at most 10 s apart,
   the page adds up the distance that's logged, and the one that the mean of their two speeds gives.
   It refuses the log if the larger total is 200 m or more, and the smaller is under 80% of it.
3. **A run is judged at each whole meter,** with distances rounded. A meter takes its last sample's
   speed, unless the train stood there, or reached a peak above the meter before. It takes the
   handle as the train left it, so a brake that's on and off within a meter isn't listed, and nor is
   one that first goes on in the meter where the train stops.
4. **What's found between samples is an estimate.** The train is taken to accelerate steadily, and
   between two samples that read 0, to gain speed for half the way and lose it for the other half.
   If neighboring samples are over 3 s apart and aren't part of one stand, a warning under the
   scores gives the longest such gap. It changes no figure.
5. **Runs last until a reload,** so save any that you want to keep. The browser asks before it
   leaves a drive that's under way or unsaved, but "Start over" doesn't ask, and a crash loses it. A
   saved log always opens again: one that would be over 20 MB in the page's own form is saved just
   as it was opened.

### Limits and speeding

6. **A lower limit applies when the front reaches it, and a higher one only once the rear has
   cleared the old.** So the *limit in force* is the lowest that any part of the train is in.
7. **A board only counts if the limit in force changes for it.** It's only braked for, or missed, if
   that limit falls as the front reaches it. Acceleration only lists a *rise* if that limit rises as
   the rear clears the board, which it can't within a train's length of the buffers. Every board is
   still drawn.
8. **A temporary restriction is a limit like any other,** except that it never raises one: where the
   line's own is lower, that holds. The chart and the desk tape off its stretch in yellow and black,
   under a square yellow board.
9. **The permitted speed** is the highest from which a full brake keeps every limit and stop ahead.
   Braking allows for the gradient, averaged under the train at every meter. The brake is taken to
   act at once, and gets no help from drag.
10. **Each continuous spell of speeding is listed once, with its start, end and peak.** Speeding is
    any speed above the permitted one, on a braking curve too, with no tolerance. The peak is the
    greatest excess, and the top speed is given beside it. A spell is "Serious" from 5 km/h over,
    and otherwise "Slight". If the log ends first, the spell ends there too, and its card says so.

### Braking and acceleration

11. **A brake application's margin** is how much further the train could have run at that speed
    before it needed a full brake, for whichever limit or stop needs it first.
12. **A missed board sets the margin** if there's over 20 s in hand for all that's ahead. A board is
    missed if it's the last at which the limit fell, that limit is still in force, and the train has
    been above it ever since. The brake is then late for that board.
13. **An application's verdict** is the first of these that fits. Its title and figures are the same
    whether or not it's too light or too fast.
    - It's "Late", which is a fault, if its margin is below 0.
    - It's "Too light", which is also a fault, if speeding turns serious while it's on. That is, it
      went on less than 5 km/h above the permitted speed, and the train is 5 km/h or more above at
      some meter of it.
    - It's "Tight" if its margin is under 3 s.
    - It's "Too fast" if it went on above the limit in force.
    - It's "Well judged" if its margin is at most 20 s.
    - It's a "Speed check" if it takes off less than 10 km/h, or its margin is over a minute.
    - Otherwise it's "Early".
14. **Acceleration is "Early"** if the train gains speed under power above the old limit, after the
    front has passed the board and before the rear has. A train that's above that limit there in any
    other way is "Too fast". It has "Waited" if the log shows it within that limit all the way, and
    otherwise it's "Not all logged".

### Stops

15. **A stand** is a run of neighboring samples that all read 0, and are within 1 m of the first of
    them in whole meters. Its place is that first sample's, in every topic and at the desk.
16. **A train calls at one stand for each station:** its first in the 100 m past the mark if it has
    one, even if it had stood on the mark before, and otherwise its nearest in the 100 m up to the
    mark. A log can't show whether a train meant to leave, so setting off and stopping again within
    100 m of the mark counts as an overrun.
17. **A stop's verdict** is "Overran" if the call is past the mark, "On the mark" if it's up to 5 m
    short, "Short" if it's further back, and "Missed" if there's no call. Stops lists each station
    whose call the run came up to, or its mark if there's no call. So it doesn't list a call at
    which the log begins.
18. **A stop's curve ends at its mark, and holds until the train has called.** Passing the mark
    before then is speeding, as is ever passing the last station's, but leaving from a short call
    isn't. A train that never calls is held for 100 m past the mark, where it still could, so a
    worse overrun is never a shorter spell. It isn't held for those 100 m if its log begins at the
    mark or beyond.

### Timekeeping

19. **A train arrives** at the first sample of its first stand at its call's place. It *leaves* at
    the last sample that shows it standing within 100 m of the mark, if it moves afterward.
20. **The timetable's clock** is set by the log's first departure, which is taken as on time.
    Arrivals and departures on it are shown and judged to the nearest second, with halves going up,
    and a card's running time is from those. The page's other times count from the log's start.
21. **Timekeeping** has a row for each station after that first departure that Stops lists. Its
    verdict is the first that fits of "Missed", "Left early", "Behind time", which is arriving over
    30 s after it's due, and "On time".
22. **Time in hand.** A *leg* runs from a departure to the next station's call. Its time in hand is
    how long before it was due the train arrived, less how early it had left and what it won by
    speeding. That's the extra time that its spells would have taken at the permitted speed, leaving
    out meters where that's 0. Time in hand is unrounded, shown in tenths, and never negative. The
    legs on either side of a missed stop have none.

### Coasting

23. **An approach** is where the power came off, and the moving train was braked before any more was
    taken. It's only listed if the power could have come off 10 m sooner.
24. **Coasting sooner** rolls the train against the gradient and an assumed drag until it meets the
    real run on the brake. Between two samples that both show the real train coasting, it follows
    the log instead, and it's never faster than the real run. A coast can't begin before the log, or
    before power was taken after the last brake. Nor can it stall, or need power to get back to the
    real run. The energy that it saves is an estimate, as a share of all that the motors gave.
25. **The suggested coast** is the longest, in steps of 10 m, that costs no more than the time to
    spare, which is 2 s until you change it, or than an equal share of its leg's time in hand. So a
    leg's suggestions never cost more, together, than it has in hand, and with none in hand nothing
    is suggested. The slider still tries any coast, and the card says when the leg's coasts cost
    more than is in hand.
26. **An approach belongs to the leg on which the power came off.** It has only the time to spare to
    keep to if it's before the first departure, between a call and the departure from it, or on a
    leg that the log doesn't finish, even after a missed stop.
27. **An approach's verdict** goes by its suggested coast, wherever the slider is. It's "No time in
    hand" if its leg has none. Otherwise it's "Could coast" if that coast replaces over 4 s under
    power for each second that it costs, and "Little to gain" if it doesn't.

### The desk

28. **The desk lets a train draw up.** After a call that's 6 to 100 m short it tells the driver to,
    and keeps that station and its curve until the train stands on the mark or its front is past it.
29. **The desk shows the timetable's clock** as the review will read it, and when the next stop is
    due. While the train stands within 100 m of a stop's mark, the clock runs on until it's due out,
    with a countdown, though the driver can still leave early. After that, and at any other stand,
    the clock waits. A stand within 100 m of Aldermouth's mark puts it back to 0:00, since the train
    has yet to leave.

### Settings and scores

30. **The timetable** counts from 0:00 at Aldermouth. Birch Hollow is due at 4:20 and due out at
    4:40, Cray Summit at 9:00 and 9:20, and Dunmere at 14:40. These can be changed, up to 99:59, or
    reset. Each must be after the one before, though due out may equal due. The timetable never
    changes Speeding, Braking, Acceleration or Stops.
31. **A restriction is set** between two places from 0 to 14 km, with up to three decimals and the
    first before the second, at a whole number of km/h from 10 to 120. There's at most one, and the
    page starts with none. It takes effect when all three fields hold good values, and an empty
    field is no error. "Lift restriction" empties them, and brings back every figure as it was.
32. **A field is read** when you press Enter or leave it. A value that's refused stays there with
    the reason, and the last good timetable or restriction holds. The value is taken once the other
    fields make room for it, so they can be typed in any order.
33. **The timetable and the restriction serve every run and the desk** until they're changed or the
    page is reloaded. Neither changes a log, a sample run or the other. Changing either, or the
    train, puts Coasting's sliders back to their suggestions.
34. **A score** is gray if its topic has no rows, except Speeding's. Braking's counts the first that
    there is of late, too light, tight, too fast and early, and Acceleration's of early and too
    fast. Each table says how many rows it has, and on a narrow screen the page scrolls through
    them.

## What's proved

These hold for every line, train, restriction and run, unless the code panics. They're about the run
as it's laid out by the meter, so speeding is missed if the logged speeds don't show it, or if it's
over within a meter. The claims are in rules/ and notes/, and `Review.new` ties them to the run.

- **Logs.** An accepted log is in order and on the line. A log is refused for its units just when
  rule 2 says. One whose text was kept is never saved at over 20 MB. A meter's speed follows rule 3
  wherever it has samples. The train only stands where a sample shows it standing, and between two
  samples it only brakes if the first shows that. The gap that's found is the one in rule 4.
- **Limits.** The limit in force follows rule 6. Short of the buffers, it's the lower of the line's
  and the restriction's while any carriage is in that, and otherwise the line's. With no restriction
  the line is as it was. A board is only braked for or missed as rule 7 says. Two restrictions that
  hold the train to the same limits give the same applications and rises.
- **The permitted speed.** From it, a full brake on the gradient under the train keeps every limit
  and stop ahead, and from 0.01 km/h more it doesn't.
- **Speeding.** Every meter above the permitted speed is in exactly one spell, no other is in any,
  and no two spells touch. Each one's peak and top speed are the greatest in it. So breaking a limit
  or a restriction with any carriage, for a single meter, is in a spell.
- **Braking.** Every meter that the train left with the brake on, without standing there, is in
  exactly one application, no other is in any, and no two touch. Margins and verdicts follow
  rules 11 to 13. A brake is only late if the train was above its permitted speed as it went on,
  given that no mark is beyond the line's end. One that went on within the limit but above a braking
  curve always is.
- **Acceleration.** Each rise whose board the train was across is listed once, and no other is. It's
  early just when rule 14 says, from the first such meter, which is always in a spell too.
- **Stops.** Stands, calls and each stop's curve follow rules 15, 16 and 18. A train that comes up
  to a mark, and passes it with no stand in the 100 m before, is in a spell for the next 100 m or
  until it stands. One that overran is in a spell at each meter from the mark to its call in which
  it didn't stand. So standing at the mark, and again 1 m past it, is an overrun with no spell.
- **Timekeeping.** A train arrives and leaves at the samples that rule 19 says, and the clock is set
  by the first station along the line that it leaves. Just the stations in rule 21 have legs. Each
  has the timetable's times, the log's on that clock, rule 21's verdict and rule 22's time in hand.
  A timetable is always in rule 30's order and range, and a new time is refused just if it would
  break that.
- **Coasting.** In each approach the power came off and the brake followed, and no two overlap. A
  coast starts and ends on the real run, is never faster than it, and never gains time. The real
  train is never taken to have coasted between two samples if either shows power or the brake. By
  the page's own costing, the suggestions keep within rule 25's bounds, and unless there's no time
  in hand, 10 m more is over them or can't be coasted.
- **The desk.** It never lifts a station's curve before the train has stood on the mark or gone past
  it. Except at the last station, it does once the train has stood on the mark, or has called short
  and gone past.
- **The notes.** Each spell, application, rise and leg has one note, in order, and no station in
  rule 17 lacks one. A note holds a spell's start, end, peak and top speed, an application's place,
  speed and margin, how early the power was, or a leg's times and time in hand. No spell's note ends
  beyond the log. Those four kinds of note are faults just for a serious spell, a late or too light
  brake, early power, or a leg that's missed or left early. A rise, stop or leg is marked as good
  just if the train waited, was on the mark or was on time, and a stop is "Overran" just if it's
  past the mark.

Two things are checked on every call, and panic if they fail: that a run's samples are in order, and
that it stays on the line. That nothing else panics isn't proved.

## What's only tested

Everything else is only tested, and the page only in Chromium. That includes:

- Reading a log's numbers and the fields, accepting a good log whole, and saving one so that it
  reads back the same.
- The speeds and times between samples, and the warning about gaps.
- That the page and the desk hand the rules the right run, train, timetable and restriction, that
  the timetable changes no other topic, and that lifting a restriction brings back every figure.
- That no approach is left out, which ones are listed, their verdicts, a coast's speeds, cost and
  energy, and that no still longer coast would do.
- That Stops has no extra rows and gives the same arrival as Timekeeping, and that the legs are in
  order and each listed once.
- The simulator, and the desk's clock, words, dial and amber line.
- The order in which scores count verdicts, and all the words and drawing.

The page tests open logs whose figures were worked out beforehand, one of them 20 MB, and read back
the tables and the chart. Generated logs check that odd runs cause no panic. Separate models check
timekeeping, braking on a fall, and coasting on runs that are logged once a second. There a coast's
cost is within 4%, or 8% if the drag is half or one and a half times the assumed one. With the
assumed drag its energy is within 4% too, or up to 7% low where the brake follows the power between
two samples. Zooming by Ctrl-scroll has only been tried by hand.

## Known gaps

Each log here has the usual header, and a slash parts its rows.

- **Ignoring a limit can still earn time in hand.** Rule 22 takes off the spell, but not the time
  that the train would have spent regaining speed afterward.
- **A log whose speeds are too low can get a clean review,** if they're within the 80%, or its
  samples are over 10 s apart. `0,1000,48,1` / `40,2000,48,1` averages 90 km/h, but is judged at 48.
  With gaps that long, a log opens whatever its units, and "1,400" is read as 1.4 m.
- **A log with few samples can get faults that the driver didn't make.** The instructor's run has
  three spells if it's thinned to a sample every 10 s. The page only warns of the gaps.
- **Coasting's figures run low unless the log has a sample at each move of the handle,** as the
  page's own do. Power that shares a gap with the brake is missed, which lowers the energy. A burst
  that no sample shows is taken for coasting, which lowers the cost too.
- **Judging by the whole meter** can hide a slight excess at a board, and can add slight spells to a
  stop that's right on the curve. `0,4200,42.5,-4` / `15,4298.5,4.6,-4` / `16.9,4300,0,-4` is under
  the curve throughout, but gets a spell of 29 m.
- **A log that begins as the train moves off a mark** has a spell of 1 m there, as `0,4300,1.5,4` /
  `15,4400,46.5,1` does.
- **A stop is "Missed" unless a sample reads exactly 0,** even if the log ends on the mark at
  1 km/h, or shows a long stand at 0.01.
- **A brake's card says "It was too light" of any spell that begins under it,** even a slight one
  that doesn't earn that verdict.
- **The desk doesn't fit a phone on its side.** At 844 by 390 it opens with the amber line, the
  clock and the next stop scrolled out of sight.
- **After a right-click, the zoomed chart may pan with the pointer.** That has been seen with
  simulated events, but not confirmed with a real mouse.

## The code

`stet test` runs the tests, most of which need Chromium. `stet prove` proves the claims, and
`stet release` writes the site to site/dist.

A log is read into *samples*, and laid out by the meter as a `Trace`, which also has its *stands*. A
`Route` is the line as one train finds it. A `Review` of the two has the *calls*, the *ceiling* (the
permitted speed), and what each topic found. The *notes* put that into words.

| Topic | What it lists | In rules/ | In notes/ |
|-|-|-|-|
| Speeding | `Spell` | speeding, ceiling, limits, restriction | speeding_notes |
| Braking | `Application` | margins, targets, agreement | braking_notes |
| Acceleration | `Rise` | acceleration | acceleration_notes |
| Coasting | `Approach` | coasting, suggestions | coasting_notes |
| Stops | `Call` | calls, stands | stop_notes |
| Timekeeping | `Leg` | legs, timing, timetable | timekeeping_notes |

| In site/src | What's there |
|-|-|
| rules/ | The rules and their claims, with no vars or views. review.stet puts them together. |
| notes/ | Each topic's words, what they share in note.stet, and the scores, card and table. |
| school/ | The line and its timetable, the simulator, and the scripts that drive the sample runs. |
| chart/, drive/ | The main chart and the driver's desk, which both draw with chart/speed_chart.stet. |
| session, debrief, camera, cursor, coasting_plan | The page's state. |
| app, cab, dial, log_buttons, settings, timetable_fields, restriction_fields | The rest of the page. |
| wording | How numbers are written. |
| testing/, rules/helpers.tests | The helpers for the page's tests, and those for the rules'. |

A file's tests are beside it, and notes/any_run.tests tries all the topics on generated runs. A spec
function or a test's model may look like a copy of the code that it checks. Keep the two apart, or
one slip would change both.

The page uses Stet's look, data_table, tabs, dialog, toasts, uploads, icons, gestures and zoomable's
buttons. It leaves these:

- `Zoomable` itself magnifies a picture both ways. This chart zooms only along the line, and redraws
  its scale as it does.
- range_slider's thumbs are wider than a platform would be on the overview.
- shortcuts is for commands. The only keys here belong to the chart and the handle.
- tooltips would cover the curves, so the readings go in the cab.
- panes fill a box of fixed size, and this page scrolls and stacks on a phone.
