# How Fast Through the Bend

This is a calculator for a racing game's track designer. It turns a few straights and corners into speeds and braking points, or finds the radius for an intended corner speed. It's a web page with no server, written in Stet, whose pages are experimental and have been tried mostly in Chromium.

## Try it

Run `stet run --watch`, which needs Node 22.15 or later, and open the address that it prints.

1. Under **Examples**, choose "One straight, to start afresh". The car is the GT racer.
2. Set **Entry speed** to 150. Pick **Straight 1**, and set its **Length** to 300.
3. Press **Add corner**, and set its **Radius** to 50 and its **Angle** to 90.
4. Press **Add straight**, which adds 100 m.

The page says **"Brake 111 m before Turn 1"**, from 213.5 to 94.3 km/h, and gives a time of **11.908 s**.

To make that a 120 km/h corner, open **Find a radius**, choose Turn 1 as the **Corner**, and set **Intended speed** to 120. The answer is **81 m**. Press **Use 81 m**, and the braking point becomes "Brake 98 m before Turn 1".

## What's proved, and what's only tested

It's proved that a car never drives a corner above its grip limit or brakes harder than it can, that the pieces' times add up to the total, and that an entry too fast to recover from is reported. It's also proved that no car brakes sooner than it has to, that braking is called early just when a later turn or the exit limit forces it, and that a radius that's found is the tightest that holds its speed.

The engine's formula, the units and the geometry are only tested. So is everything that the page draws, saves and shares.

## The rules

A *run* is one car's drive through the section, and a *zone* is a stretch of it where the car brakes. A road that's *clear* from some place on has no turns from there, and no exit limit.

A rule that's proved ends by saying where, in site/src, and the others are only tested. The proofs cover every section, car, entry speed and exit limit that the page accepts. They're about runs as the model works them out, and not about how the page shows them. Where no rule says that a calculation ends, its proof holds whenever it does.

### The section and the cars

- **Section** has the entry speed, the exit limit and up to 20 pieces. Pick one in the list or on the map to set its length, or its radius, angle and banking. Drag its handle to move it.
- **Cars** has the grip, downforce, brakes, power, mass and top speed of one car, or of two to compare. It says what downforce raises the grip to, and warns of brakes that are stronger than a standing car's tires.

### The physics

The brief leaves the physics open, so these are this page's choices. "How it's worked out", at its foot, has the formulas.

- The car is a point on the middle of the road, with no gears or hills. The road is cut into steps of a meter at most, each with a steady acceleration, so braking points are found to a step.
- Downforce is given in whole kg at 200 km/h, from 0 to 3,000. It grows with the square of the speed, and counts as three times the car's weight at most. It presses straight into the road, and changes neither drag nor top speed.
- The load from weight and banking counts as twice the car's weight at most, and downforce is added after that. Below, *load* always includes downforce.
- Banking sets only an upper limit. A slow car isn't made to slide down a steep bank.
- Every corner has a limit, which is the highest speed at which the sideways force is at most grip · load. This is proved in `grip.limit`.
- At both ends of every step that a car drives in a corner, its grip holds it on the road. This is proved in `Run.new`, against `grip.holds`.
- The grip that's left for braking or accelerating is √((grip · load)² − sideways²), but never more than a standing car would have on that bank with the downforce of the present speed. Grip can fade as a car slows, so each step uses only the lesser of what's left at its two ends.
- On no step, at any banking, does a car slow harder than its brakes allow, or change speed harder than the grip that's left allows. That holds at both ends of the step and at every speed between them. The step is also within a straight's grip at its slower end, so no car uses downforce that it doesn't have. This is proved in `Run.new` and `physics.tires_can_between`.
- With no downforce, a faster car never has more grip. With any, grip may rise with the speed and then fall, but never dips and recovers. This is proved in `step.less_traction_when_faster` and `step.traction_never_dips`.
- Working out a run, its zones and their waits always ends, and never panics, provided that the engine moves the car. This is proved in `Run.new`, `braking.zones` and `yellow.judge`.
- The prover can't follow the formula for the engine's power. So the code checks on every step that the engine moves the car, and a test tries the weakest engine. The code also caps the formula's answer, so that the engine never slows a car or takes it above its top speed. That the cap is never needed is only tested.

### Entering and leaving

- A car starts at the entry speed or its top speed, whichever is lower. It's never above its top speed, and is never told that it can enter above it. This is proved in `Run`, `Run.new` and `Run.fastest_entry`.
- A car's headline says so when it enters slower than was typed. The design, its links and the section's headline keep what was typed.
- The exit limit is in whole km/h from 10 to 500, is the same for both cars, and applies only at the very end of the last piece. For none, empty its field or press the ✕ in it, and the road is then clear after the last piece. The examples have none.
- No car finishes the section above the exit limit. This is proved in `Run` and `Design.run`.
- A car that would leave at or below the exit limit anyway has every speed that it has with none. This is proved in `run.slower_car_drives_as_before`.

### Braking

- A car that gets through never brakes sooner than it has to. From the same speed and with the same engine, no driver could end a step faster and still get through within the exit limit. This is proved in `Run` and `run.never_brakes_early`.
- The zones are in order, and don't overlap. The car brakes at the start of each, and outside them it never slows. This is proved in `braking.zones`.
- A zone ends at the turn or the exit limit that it's for. A car that brakes any later gets there above the limit, to within rounding. The other turns that a zone names are exactly those that begin inside it. This is proved in `braking.zones` and `braking.later_is_too_late`.
- A zone is yellow exactly when a later turn, or the exit limit, forces its braking before an earlier turn. That's when, with a clear road from one of its turns or its end on, the car would brake later by a step or more, or not at all, and another turn begins in the zone before that place. This is proved in `yellow.judge`.
- A yellow zone names the last turn or exit limit that forces it, and just the zone's turns before that one. "Braking could wait" is measured to where the same car, from the same entry, would first brake in the zone if the road were clear from there on. For the exit limit, that's the same run with none. This is proved in `yellow.find_forcing` and `yellow.exit_is_judged_without_its_limit`.
- A turn's yellow card names whatever else a clear road takes away, as in "Without it and the exit limit".
- Any other zone is red, as when its first turn needs the same braking point by itself. Its card names the turns that the car brakes on through.

### An entry that's too fast

- A run either covers every piece within the limits above, or is reported as too fast. It's reported exactly when the car enters above its fastest entry, which the page calls "Can enter at up to", and which allows for the exit limit. This is proved in `Run` and `Run.new`.
- When a car is reported, no other way of driving would have got through and met the exit limit, unless it came within rounding of the tires' limit. Rounding costs up to 0.0003 g, and about a millionth of a corner's limit. This is proved in `run.too_fast_is_final` and `step.allows_what_physics_does`.
- The report has the first corner that the car can't take with full braking, its speed at that corner's start, and the highest speed that the corner holds. If it can take them all, the report has its speed at the exit, and the exit limit. No driver could get there slower. This is proved in `Run` and `run.crash_is_unavoidable`.
- What *sets the fastest entry* is the first turn after which the road could be clear with the same fastest entry. With a clear road from any sooner, it's higher. If there's no such turn, the exit limit sets it, and it's higher with none. This is proved in `run.limiting_target_is_first`.
- The page says what sets the fastest entry if that comes after the place where the car fails.
- The page offers a slower entry, or the fewest whole meters of run-up that get the car through, if there's room for them.
- The car gets no times on the page. Its trace is dashed, and ends where it meets the corner that can't hold it, or at the exit. Its rows in the CSV end there too, and their `outcome` is `too_fast` in place of `finished`.

### Finding a radius

- The radius that's found, in whole meters, holds the intended speed with the car's downforce at that speed, and no smaller one does. This is proved in `grip.radius_for`.
- **Find a radius** gives one for each car, and says how fast the car would really take that turn. It shows 5 m for any that's less, since no corner can be tighter.

### Times and figures

- A step's time is its length divided by its mean speed. A piece's time is within 1 ms of the sum of its own steps, and the total is within 0.5 ms of the sum of them all. This is proved in `Run` and `stopwatch.stet`.
- The pieces' times, in whole milliseconds, add up to the total, and so do the second car's gains and losses. This is proved in `timing.stet`.
- Piece times, totals and gaps are printed to the exact millisecond. Speeds are printed rounded down, in the CSV too, apart from the speed in a too-fast report. This is proved in `figures.stet`.
- A speed that's too fast is shown at least a tenth over the limit.
- The table gives a corner's limit even when it's over 500 km/h, which no car can reach.

### The map and the traces

- The map is colored by speed, with a red or yellow edge along each zone.
- No two of the boxes that are placed for the map's labels overlap. This is proved in `labels.place`.
- On the fitted map, the labels' words don't meet either, and no label is under a zoom button. One that has no room is left out, but never "Too fast" or the picked turn's, and the yellow ones get room next.
- A design that opens shows its whole map, in every tab, and so does an Undo or Redo of an opening. Editing it, undoing an edit or showing the other car keeps the zoom.
- Under the map are traces of speed, of acceleration and braking, and of the gap between the cars. Point at them for a reading, or press **Replay** to watch the cars race.
- A chart that leaves out points keeps those at the ends of every piece. This is proved in `plot.stet`.
- The dotted line for full braking is the lesser of the car's brakes and its grip on a straight, at the speed that it has there. So for a car with downforce that's too fast, it ends where the trace does.
- A piece's figure under the gap trace is shown just when it fits in that piece with at least 3 pixels clear on each side. The table has them all.

### Saving and sharing

- The design is saved in the browser, where every tab shows the same one. Undo works until a reload.
- When a link, an example or an earlier design replaces it, it's kept under **Earlier designs**, unless it's an unchanged example. A link's design is listed there as soon as it opens, so that none is lost when several links open at once.
- That list has each design that was found in the browser's storage just once, and adding to those that wait to be saved never drops or changes one. This is proved in `earlier.each_once` and `earlier.add_once`, but saving and finding them is only tested.
- An earlier design is described by its pieces, its length, its car or cars as they're named under Cars, its entry speed and any exit limit.
- Only its own edits overwrite a saved design before it's safely kept. If the browser's storage is too full to keep it, a link, an example or an earlier design still opens, but in that tab alone. The page says that this one couldn't be saved, and a reload brings the saved one back. Each later change tries again.
- An earlier design that couldn't be saved is marked "Not saved", and is listed only until a reload.
- **Share** copies a link to the open design, or downloads the trace as CSV.
- Designs and links from before there was downforce, or an exit limit, open with none, and keep their speeds, braking points and times. The Formula car from before downforce keeps its figures, as Custom.

### Limits

- Replay stops when the car on the map does.
- No run-up over 2,000 m is offered.
- A click on a piece that's a few pixels long can pick the one before it.
- On a small or crowded map, a label can cover some of the road.
- Saved data that can't be read is set aside without a word.
- Two earlier designs can have the same description, apart from their numbers.

## The code

    stet test --scripts # some of the tests need Chromium
    stet prove
    stet release        # writes the site to site/dist

The rules have no vars or views. They build on each other in this order: `units`, `track`, `car`, `grip`, `physics`, `friction`, `step`, `driver`, `timing`, `stopwatch`, `run`, `braking`, which finds the zones, and `yellow`, which judges them. `physics` is only for the proofs. `friction` has one sum for any corner and a quicker one for the flat with no downforce, and both are proved against the same forces. Speeds are squared whole numbers, so no rounding can carry one over a limit. A `track.Target` is a turn or the exit, and `design` is what's entered.

Six modules have the page's state. `saving` has all that's in the browser's storage, with the rule that no design is lost. `editing` has changes and Undo, and `opening` has what happens when a design opens. `workbench` has the runs and their zones, `picks` has the car that's shown and the piece that's picked, and `cursor` has Replay. `app` puts the views together.

The page uses Stet's look, data table, sortable list, zoomable frame, undo, tabs, menus, toasts, tooltips, shortcuts and icons. It leaves out extra/panes, since the page scrolls as a whole and its fields gain nothing from more width, and the dialog, since Undo takes the place of asking. Stet has no part for charts here, so those are plain SVG.

## The tests

A test is beside the module that works out or shows what it checks. So the cards are tested in `findings.tests`, the table in `splits.tests`, Find a radius in `radius_finder.tests`, and links and the CSV in `sharing.tests`. `helpers.tests` draws races, `page_helpers.tests` opens and reads the page, and `models.tests` has the slow models that the code is compared with.

These tests stand in for proofs:

- The proofs share some things with the code: the units, the value of g, the tangent and secant of the banking, the length of an arc and the engine's formula. Those are compared with answers that were worked out by hand, with the textbook's formulas, and with adding up the forces.
- The proofs take the banking's tangent to four places, which is within 0.003°. Limits, radii and steps are tested against the true angle's forces, give or take 0.05% of the grip.
- Drawn runs and cars test that a car slows all the way through a zone. They also test a zone's length and hardest braking, the missing run-up, readings between two points, and the speed at which the tires catch up with the brakes. The grip at top speed is tested on examples.
- `pinned.tests` compares 12,000 runs with those of the program before it had downforce, and 8,000 with those before it had exit limits.
- No claim says what a view draws. So `display.tests` opens 67 designs, shows each car in turn, and compares the table, headlines, braking points, map, charts and CSV with that car's run. It samples every ninth stroke of the map's paint, and doesn't check the colors that the style sheet gives.
- `saving.tests` draws the order in which several tabs' writes land, and sessions in which saves fail. `test/storage.mjs` opens links at once in real tabs, and fills Chromium's real storage.
- The map's labels are measured in Chromium, in windows from 320 pixels wide, and "Too fast" and the picked turn's label are looked for on drawn maps. The figures under the gap trace are measured in Chromium too.
