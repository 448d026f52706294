# The Trainee's Run

A page on which a driving instructor and a trainee go over a simulator run. It builds the highest
permissible speed at every meter of an invented 14 km line, draws the run beneath it, and measures
speeding, late braking, early acceleration, stops, timekeeping, and time that could have been spent
coasting. It has no server. It's written in Stet, whose pages are experimental.

    stet run --watch    # serves it at http://127.0.0.1:8080, and needs Node 22.15 or later
    stet test           # most of the page tests need Chromium
    stet prove
    stet release        # writes the site to site/dist

## Using it

- **Choose a run.** Three come with the page. You can also open a log, or **drive the line
  yourself** with ↑ and ↓. Those last until the page is reloaded, so save any that you want to keep.
  The browser asks before it leaves a drive that's under way, or one that hasn't been saved. Driven
  runs aren't kept in the browser, so a crash loses them, and "Start over" doesn't ask.
- **Choose a topic** along the top, and then a pin, a row or "Go through them". The chart zooms to
  the place and measures it. The table says how many rows it has, and on a narrow screen the page
  itself scrolls through them.
- **Look around.** Drag to pan. Double-click, pinch or Ctrl-scroll to zoom, or press a station's
  button for its platform. The cab shows the readings under the pointer, and can replay the run.
- **Ask "what if".** Under Coasting, a slider shuts off sooner and gives the cost in seconds. The
  sliders under the chart judge the same run for another length of train or another brake.
- **Change the timetable** in the fields below those. A time that's refused stays in its field, with
  the reason, and is taken once the others make room for it. So they can be typed in any order.
  Another timetable, like another train, puts Coasting's sliders back to their suggestions.
- **Set a temporary speed restriction** in the last three fields. Each is read when you press Enter
  or leave it, and a value that's refused stays there, as a time does. The chart and the desk tape
  off the stretch in yellow and black, and show a square yellow board above the line's round ones.
  "Lift restriction" removes it and empties the fields.

A log is a CSV file of up to 20 MB. `distance_m` is where the train's front is on the line, and
`control` runs from -4 (full brake) through 0 (coasting) to 4 (full power). Neither time nor
distance may go backward.

    time_s,distance_m,speed_kmh,control
    0,320,0,4
    20,420,36,0

A log in other units is refused. Over all the neighboring samples that are at most 10 s apart, the
page adds up the distance that's logged, and the one that the mean of their two speeds gives. It
refuses the log if the larger total is 200 m or more, and the smaller is under 80% of it. Longer
gaps are believed, so a log that has only those opens whatever its units.

If the train moved between two neighboring samples that are over 3 s apart, a warning under the
scores gives the longest such gap, since what's found between samples is an estimate. It has moved
unless both are part of one stand (rule 8). The warning changes no figure.

A log that the page saved always opens again. One that would come to over 20 MB in the page's own
form is saved just as it was opened.

## The rules

The brief gives the first three, and the owner's tickets 7 to 14 and parts of the others. The rest
was decided here.

1. **A lower limit applies when the front reaches it, and a higher one only once the rear has
   cleared the old.** The permitted speed is the highest from which a full brake keeps every limit
   and stop ahead. The brake is taken to act at once, and gets no help from drag.
2. **Braking allows for the gradient,** averaged under the train at every meter. An application's
   *margin* is how much further the train could have run at that speed before it needed a full
   brake, for whichever limit or stop needs it first. Below 0 is late, under 3 s is tight, and over
   20 s is early. An early one is just a speed check if it takes off less than 10 km/h, or has over
   a minute in hand. With nothing within 20 s ahead, a train that has been too fast ever since the
   last lower limit's board, and is still under that limit, is late for that board. A brake that
   isn't late is *too light* if speeding turns serious while it's on: it went on less than 5 km/h
   above the permitted speed, and the train is 5 km/h or more above at some meter of it. Like a late
   one, that's a fault. Any other that goes on above the limit in force is *too fast*, unless it's
   tight. Both keep the title and figures that they would have had. The score gives the first that
   there is of late, too light, tight, too fast, early.
3. **Each continuous spell of speeding is listed once, with its start, end and peak.** Speeding is
   any speed above the permitted one, on a braking curve too, with no tolerance. The peak is the
   greatest excess, and the top speed is given beside it. An excess of 5 km/h is serious. A
   spell that's still going when the log ends is ended at its last meter, and its card says so.
4. **A stop's curve ends at its mark.** A train with a stand in the 100 m past the mark has overrun,
   even if it had stood on the mark first, and has called at the first such stand. A log can't show
   whether a train meant to leave, so **setting off and stopping again within 100 m counts as an
   overrun.** Any other train has called at its stand nearest the mark, within 100 m. It may then
   leave. Running past the mark before that is speeding, as is ever passing the last station's. A
   train that never calls is held for 100 m past the mark, where it still could, so a worse overrun
   is never a shorter spell. A log that begins at the mark or beyond isn't held for those 100 m
   unless it stands there, and Stops doesn't list a call at which the log begins. Up to 5 m short is
   on the mark. A train that stops shorter than that, and leaves without drawing up, is "Short",
   with no spell. At the driver's desk it may yet draw up. So after a stop that's 6 to 100 m short
   the desk tells the driver to, and keeps that station and its curve until the train stands on the
   mark or its front is past it. A stop further back isn't a call, and changes nothing.
5. **Acceleration is early** if the train gains speed under power above the old limit, after the
   front has passed the board and before the rear has. A train that's above the old limit there in
   any other way is too fast. It has only waited if the log shows it within that limit all the way.
6. **Coasting sooner** rolls the train against the gradient and an assumed drag until it meets the
   real run on the brake. Between two samples that both show the real train coasting, it follows the
   log instead. Where it would get ahead of the real run, it's held to that speed. The page suggests
   the longest coast that costs no more than the time to spare, which is 2 s on each approach until
   you change it, and that rule 11 allows. Energy is an estimate, as a share of what the motors gave
   over the whole run.
7. **The timetable** counts from 0:00 at Aldermouth. Birch Hollow is due at 4:20 and due out at
   4:40, Cray Summit at 9:00 and 9:20, and Dunmere at 14:40. These can be changed, up to 99:59, or
   reset. Each must be after the one before, though due out may equal due. Anything else is refused
   with the reason, and the last good timetable stays. It serves every run until a reload, and never
   changes a log, or Speeding, Braking, Acceleration or Stops.
8. **A train arrives** at the first sample of its first stand at its call. Neighboring samples that
   all read 0, and are within 1 m of the first of them in whole meters, are one *stand*. Its place
   is that first sample's, in every topic and at the desk. A train *leaves* at the last sample that
   shows it standing within 100 m of the mark, if it moves afterward. The timetable's clock is set
   by the log's first departure, which is taken as on time. Arrivals and departures are shown and
   judged to the nearest second, with halves going up. The page's other times count from the log's
   start.
9. **Timekeeping** has a row for each station after that first departure that Stops lists. The
   verdict is the first that fits of *missed*, *left early*, *behind time*, which is arriving more
   than 30 s after it's due, and *on time*. The card's running time is from the departure and
   the arrival as they're shown.
10. **Time in hand.** A *leg* runs from a departure to the next station's call. Its time in hand is
    how long before it was due the train arrived, less how early it had left and what it won by
    speeding. That's the extra time that its spells would have taken at the permitted speed, leaving
    out meters where that's 0. Time in hand is unrounded, shown in tenths, and never negative. The
    legs on either side of a missed stop have none.
11. **A leg's suggested coasts never cost more, together, than its time in hand.** An approach
    belongs to the leg on which the power came off, and a leg's approaches have equal shares. With
    none in hand nothing is suggested. The slider still tries any coast, and the card says when the
    leg's coasts cost more than is in hand. An approach before the first departure, or on a leg that
    the log doesn't finish, has only the time to spare to keep to. That holds after a missed stop
    too, and for one between a call and the departure from it, which is on no leg.
12. **The desk** shows the timetable's clock as the review will read it, and when the next stop is
    due. While the train stands at a call, even a short one, the clock runs on until it's due out,
    with a countdown. After that, and at any other stand, the clock waits. The driver can still
    leave early. Any stand within 100 m of a stop's mark counts, since the train has yet to leave.
    For the same reason, one within 100 m of Aldermouth's puts the clock back to 0:00.
13. **A temporary speed restriction** runs between two places from 0 to 14 km, with up to three
    decimals and the first before the second, at a whole number of km/h from 10 to 120. There's at
    most one, and the page starts with none. It takes effect when all three fields hold good values.
    A bad value is refused with the reason, an empty field is no error, and either way the last good
    restriction stays. It serves every run and the desk until it's lifted or the page is reloaded,
    and never changes a log, a sample run or the timetable. Setting or lifting it puts Coasting's
    sliders back to their suggestions, and lifting it brings back every figure as it was without it.
14. **A restriction is a limit like any other,** so it holds until the rear has cleared it, and a
    train that's above it is always in a spell. It never raises a limit: where the line's own is
    lower, that one holds. Braking and Acceleration go by the limit that the whole train is under. A
    board, be it the line's or the restriction's, is only braked for or missed if that limit falls
    as the front reaches it. A rise is only listed if that limit rises as the rear clears it, which
    it can't within a train's length of the buffers. Every board is still drawn.

A score with nothing to judge is gray. For Braking, Acceleration, Coasting, Stops and Timekeeping,
that's when it has no rows.

A run is judged at each whole meter, which is fine enough. Distances are rounded, so a sample can be
judged half a meter further on than it was, and a stop that's right on the curve can show a few
slight spells, some tens of meters long. The last sample in a meter stands for it, unless the train
stood still there, or reached a peak above the meter before. The handle is taken where the train
left the meter, so a brake that's on and off within one isn't listed, and nor is one that first goes
on in the meter where the train stops. The train is taken to accelerate steadily between samples.
From one at rest to another, it gains speed for half the way and loses it for the other half.

Coasting's figures are best from a log that has a sample at each move of the handle, as the page's
own do. Otherwise power that shares a gap between two samples with the brake is missed, so the
energy runs a little low. A burst that no sample shows is taken for coasting, which makes both the
energy and the cost low.

## Known gaps

The reviews found these, and the owner has left them as they are. REVIEWS.md has the details.

- **Ignoring a limit can still earn time in hand.** Rule 10 takes off the spell, but not the time
  that the train would have spent regaining speed afterward.
- **A log whose speeds are too low can get a clean review,** if they're within the 80%, or its
  samples are over 10 s apart. With gaps that long, a distance written as "1,400" isn't refused
  either, but is read as 1.4 m.
- **Judging by the whole meter** can add slight spells to a stop that's right on the curve, and can
  hide a slight excess at a board.
- **A log that begins as the train moves off a mark** has a spell of 1 m there.
- **A stop is "Missed" unless a sample reads exactly 0,** even if the log ends on the mark at
  1 km/h, or shows a long stand at 0.01.
- **The desk doesn't fit a phone on its side.** It opens with the amber line and the clock scrolled
  out of sight.
- After a right-click, the zoomed chart may pan with the pointer. That hasn't been confirmed with a
  real mouse.

## What's proved

These hold for every line, train and run, unless the code panics. The claims are in site/src/rules
and site/src/notes, and `Review.new` in review.stet ties them to the run.

They're all about the run as the page lays it out, with one speed for each whole meter. Those speeds
come from the log's, and filling them in between samples is only tested. So speeding is missed if
the logged speeds don't show it, even where the log's times and distances would. It can also be
missed if it's over within a meter.

**The log**

- A log that's accepted is in order of time and distance, stays on the line, and has speeds that
  add up to its distances as above. No log whose speeds do is refused for its units. Reading the
  numbers, the totals in the message, and that a good log is accepted whole, are only tested.
- A log that was opened is never saved at over 20 MB, as long as the page has kept its text. That it
  has, that a saved log reads back the same, and that the simulator's speeds add up to its
  distances, are only tested. The simulator's are tested on the level, down to a crawl.
- A meter's speed is 0 if any of its samples shows the train at rest. Otherwise it's the last one's,
  or a peak among them, and none of them is faster than both that meter and the one before.
- Samples are gathered into stands just as rule 8 says, and a train only calls at a stand's place.
- A long gap is found just if the train moved in one of over 3 s, and it's the longest such. That
  the page then warns of it is only tested.
- The train only stands where a sample shows it standing. Between two samples, the brake is on just
  if the first shows it on a moving train.

**The permitted speed**

- The limit in force is the lowest that any part of the train is in. So it's never applied before
  the front arrives, or lifted before the rear has left.
- The braking at each meter is the train's own rate plus gravity on the average grade under it.
- Each call is where rule 4 says, and each stop's curve is lifted where it says.
- The desk never lifts a station's curve before the train has stood on the mark or gone past it.
  Except at the last station, it does lift it once the train has stood on the mark, or has called
  short and gone past. That the desk is given the right stops and position, and its words, dial and
  amber line, are only tested.
- From the permitted speed, that braking keeps every limit and every stop ahead, and from 0.01 km/h
  more it doesn't.

**Speeding**

- Every meter of the run that's above its permitted speed is in exactly one spell, no other meter is
  in any, and no two spells touch. Each one's peak and top speed are the greatest in it.
- So breaking a limit with any carriage for a single meter is in a spell.
- A train that comes up to a mark, and passes it without having stood in the 100 m before, is in a
  spell for the next 100 m, or until it stands.
- A train with a stand in the 100 m past a mark has always overrun there, and is in a spell at every
  meter from the mark to its call in which it didn't stand. So one that stands at the mark and then
  1 m past it has overrun with no spell. Stops lists the overrun unless the log begins at that call.

**Braking**

- Every meter that the train left with the brake on, and without standing there, is in exactly one
  application. No other is in any, and no two touch.
- A margin runs to the very last meter from which a full brake meets every lower limit and stop
  ahead, however near. It's for a board that's already been passed just when rule 2 says. The
  verdict follows rule 2's thresholds. If even the start of the line is too late, the card gives
  its figures as bounds, which is only tested.
- A board is only braked for, or missed, if the whole train's limit falls there.
- A brake is only late if the train was above its permitted speed as it went on, given that no mark
  is beyond the line's end. One that went on within the limit but above a braking curve always is.
- A brake during which speeding turns serious is always "Late" or "Too light", and no other is "Too
  light".
- A brake that goes on above a limit that any part of the train is in is always "Late", "Too light",
  "Tight" or "Too fast", and no other is "Too fast". The card's excess and the score's order are
  only tested.

**Acceleration**

- Each rise in the whole train's limit is listed once, if the train was across its board during the
  run, and no other is.
- Acceleration is early just if the train gained speed under power above the old limit, with its
  front past the board and its rear not yet. That's found at its first meter, wherever the log
  begins or ends, and that meter is always in a spell too.

**Coasting**

- An approach is where the power came off and the brake followed, and no two overlap. That none is
  left out is only tested.
- A coast that's offered starts and ends on the real run, is never faster than it, and never gains
  time. The real train is never taken to have coasted between two samples if either shows power or
  the brake. The speeds that a coast rolls at are only tested.
- By the page's own costing, a leg's suggested coasts never cost more, together, than its time in
  hand, and none costs more than the time to spare. With none in hand, each is 0 m sooner. Otherwise
  each is within the smaller of its share and the time to spare, and 10 m more is over that or can't
  be coasted. That the cost is right, that no still longer coast would do, and the verdicts and the
  card's warning, are only tested.

**The timetable**

- A timetable is always in rule 7's order and within 99:59, and a new time is refused just if it
  would break that. Reading what's typed, and the reasons, are only tested.
- In a log that's in order, a train arrives and leaves at the samples that rule 8 says. The clock is
  set by the first station along the line that it leaves. That Stops gives the same arrival is only
  tested.
- Each station after that whose call or mark the run came up to has a leg, and no other has. The leg
  has the timetable's times, and the log's on that clock. Its verdict follows rule 9, to the
  millisecond. That the legs are in order, and each listed once, is only tested.
- A leg's time in hand is rule 10's sum, and is 0 without both its departure and its arrival. So it
  never includes what was won by leaving early, or within a spell where some speed was permitted.
  It can include what speeding won afterward: a train that never slowed for a limit keeps the
  seconds that it would have spent regaining speed.
- That the timetable never changes Speeding, Braking, Acceleration or Stops is only tested, though
  their code is never given it. The desk's clock is only tested too.

**A temporary restriction**

- A train that's above the restriction's speed, with any carriage between its two places, is in a
  spell.
- While any carriage is in the restriction, the limit in force is the lower of its speed and the
  line's own. Everywhere else short of the buffers, it's the line's own.
- A restriction changes no gradient or station, and everything above is proved with one too.
- Two restrictions that hold the train to the same limit at every meter give the same applications
  and rises, with the same margins and verdicts. That their cards read the same is only tested.
- With no restriction, the line is exactly as it was. That lifting one brings back every figure on
  the page is only tested, as are reading the fields and the reasons.

**The notes**

- There's one note for each spell, application and rise, in order. It holds the spell's start, end,
  peak and top speed, the application's place, speed and margin, or how early the power was. It's
  marked as a fault just if that was serious, late, too light or early. No spell's note ends beyond
  the log.
- A rise is marked as good just if the log shows the train within the old limit from the board until
  its rear was clear.
- Each station whose call or mark the run came up to has a note, which is marked as good just from
  5 m short to the mark, and says "Overran" just beyond it. That no other has one is only tested.
- There's one note for each leg, which holds its times due and due out, its arrival and departure to
  the nearest second, and its time in hand. It's marked as good just if it's on time, as a caution
  just if it's behind, and otherwise as a fault.

## What's checked as it runs

Laying a run out by the meter panics if its samples are out of order, and reviewing it does if it
goes off the end of the line. Finding an arrival does if the call isn't at one of the run's stands.
That nothing else panics isn't proved.

## What's only tested

The rest is tested: that the page hands the rules the chosen run, train, timetable and
restriction, all other times and energy, the simulator and the driver's desk, and all the words and
drawing, including how a note's figures are written.

Braking on a fall is compared with a separate model that steps by the clock. So are coasting costs,
on a steady run and on ones that power and coast by turns, logged once a second. There the cost is
within 4%, or 8% on the runs whose drag is half or one and a half times the assumed one. With the
assumed drag the energy is within 4% too, or up to 7% low where the brake follows the power between
two samples. Errors in the logged speed don't add up in it. The page tests open logs whose figures
were worked out beforehand, one of them 20 MB, and read back the tables, and the chart against its
own axes. Generated logs check that odd runs cause no panic, and that a train only calls where it
came to rest, and compare timekeeping's verdicts and time in hand with a plain model. Zooming by
Ctrl-scroll has only been tried by hand, and the page only in Chromium.

## The code

| In site/src | |
|-|-|
| rules/ | The rules and their claims, with no vars or views. review.stet puts them together |
| school/ | The line and its timetable, the simulator, and the scripts that drive the sample runs |
| notes/ | What's found, put into words, with its card and table |
| chart/, drive/ | The chart, and the driver's desk |
| session, debrief, camera, cursor, coasting_plan | The page's state |
| settings, timetable_fields, restriction_fields | The controls for the train, the timetable and the restriction |

It uses Stet's look, data_table, tabs, dialog, toasts, uploads, icons, gestures and zoomable's
buttons. It leaves these:

- `Zoomable` itself magnifies a picture both ways. This chart zooms only along the line, and redraws
  its scale as it does.
- range_slider's thumbs are wider than a platform would be on the overview.
- shortcuts is for commands. The only keys here belong to the chart and the handle.
- tooltips would cover the curves, so the readings go in the cab.
- panes fill a box of fixed size, and this page scrolls and stacks on a phone.
