# How Fast Through the Bend

A calculator for a racing game's track designer. It turns a few straights and corners into speeds and braking points, or finds the radius for an intended corner speed. It's a web page with no server, written in Stet, whose pages are experimental and have been tried mostly in Chromium.

    stet run --watch    # serves the page, and needs Node 22.15 or later
    stet test --scripts # some of the tests need Chromium
    stet prove
    stet release        # writes the site to site/dist

## Using it

- **Section** has the entry speed, the exit limit and up to 20 pieces. Pick one in the list or on the map to set its length, or its radius, angle and banking. Drag its handle to move it. For no exit limit, empty its field or press the ✕ in it.
- **Cars** has the grip, downforce, brakes, power, mass and top speed of one car, or of two to compare. It says what downforce raises the grip to, and warns of brakes that are stronger than a standing car's tires.
- **Find a radius** gives the tightest radius that holds a speed, with each car's downforce at that speed, and says how fast the car would really take that turn.

The map is colored by speed, with a red edge where the car brakes. The edge is yellow where a later corner forces braking before an earlier one: if the road were clear from that corner on, braking could wait by a step or more, or wouldn't happen at all. Each turn that begins inside a zone is judged so, apart from the first, and so is the turn at its end. The card names the last that forces the braking, the zone's turns before that one, and the wait without it. If the first turn needs the same braking point by itself, the edge stays red, and the page names the turns that the car brakes on through. Under the map are traces of speed, of acceleration and braking, and of the gap between the cars. The dotted line for full braking is the lesser of the car's brakes and its grip on a straight, at the speed that it has there. So for a car with downforce that's too fast, it ends where the trace does. Point at the traces for a reading, or press Replay to watch the cars race. A piece's figure under the gap trace is left out unless it fits in that piece with clear space on each side. The table has them all.

Braking for the exit limit is a zone like any other. It's yellow by the same rule, against the same run with no exit limit. A road that's clear from a corner on has no exit limit either, so a corner's yellow card then says "Without it and the exit limit".

If an entry is too fast, the page names the corner, or the exit if the car can take every corner but can't slow to the exit limit. It offers a slower entry, or the fewest whole meters of run-up that get the car through, if there's room for them. It also finds the first turn after which the section could be cut off, with a clear road beyond, and have the same "Can enter at up to". If that's a later turn, it says that this one sets the fastest entry. If there's no such turn, and the car fails before the exit, it says that the exit limit does.

No label on the fitted map covers another. One that has no room is left out, but never "Too fast" or the picked turn's, and the yellow ones come next. A design that opens shows its whole map, in every tab, and so does an Undo or Redo of an opening. Editing it, undoing an edit or showing the other car keeps the zoom.

The design is saved in the browser, where every tab shows the same one, and Undo works until a reload. When a link, an example or an earlier design replaces it, it's kept under **Earlier designs**, unless it's an unchanged example. A link's design is listed there as soon as it opens, so that none is lost when several links open at once. No design is listed twice. Each is described by its pieces, its length, its car or cars as they're named under Cars, its entry speed and any exit limit. Share copies a link to the open design, or downloads the trace as CSV. Designs and links from before there was downforce open with none, so the Formula car of that time keeps its figures, as Custom. The examples have no exit limit, and nor do designs and links from before there was one.

Only its own edits overwrite a saved design before it's safely kept. If the browser's storage is too full to keep it, a link, an example or an earlier design still opens, but in that tab alone. The page says that this one couldn't be saved, and a reload brings the saved one back. Each later change tries again. An earlier design that couldn't be saved is marked "Not saved", and is listed only until a reload.

## Limits

- Replay stops when the car on the map does.
- No run-up over 2,000 m is offered.
- A click on a piece that's a few pixels long can pick the one before it.
- Saved data that can't be read is set aside without a word.
- Two earlier designs can have the same description, apart from their numbers.

## The model

The brief leaves the physics open, so these are this page's choices. "How it's worked out", at its foot, has the formulas.

- The car is a point on the middle of the road, with no gears or hills. The road is cut into steps of a meter at most, so braking points are found to a step.
- Grip is shared by the real forces. What's left for braking or accelerating is √((grip · load)² − sideways²), but never more than a standing car would have on that bank with the downforce of the present speed. Brakes can never use more than that. Grip can fade as a car slows, so each step uses only the lesser of what's left at its two ends.
- Downforce is given in whole kg at 200 km/h, from 0 to 3,000. It grows with the square of the speed, and counts as three times the car's weight at most. It presses straight into the road, and changes neither drag nor top speed.
- The load from weight and banking counts as twice the car's weight at most, and downforce is added after that. So every corner has a limit. The table gives it even when it's over 500 km/h, which no car can reach.
- Banking sets only an upper limit. A slow car isn't made to slide down a steep bank.
- Each car enters at the entry speed or its own top speed, whichever is lower, and its headline says so when that's less than was typed. The design, its links and the section's headline keep what was typed.
- The exit limit is in whole km/h from 10 to 500, and is the same for both cars. It applies only at the very end of the last piece, and a car brakes as late as it can to be at or below it there. With none, the road is clear after the last piece.
- No car finishes above the exit limit. One that can't slow to it in time has entered too fast, so "Can enter at up to" allows for it.
- A car that enters too fast gets no times on the page. Its trace is dashed, and ends where it meets the corner that can't hold it, or at the exit. Its rows in the CSV end there too, and their `outcome` is `too_fast` in place of `finished`.
- Speeds are shown rounded down, in the CSV too, and radii rounded up to a whole meter. A speed that's too fast is shown at least a tenth over the limit.

## The rules, and what's proved

These are proved for every section, car, entry speed and exit limit that the page accepts. A *run* is one car's drive through the section, and a *zone* is a stretch of it where the car brakes. The rules are about runs as the model works them out, in steps of up to a meter, each with a steady acceleration. The load always includes downforce. That the page shows those runs faithfully is only tested.

| The rule | Where, in site/src |
|-|-|
| Every corner has a limit, which is the highest speed at which the sideways force is at most grip · load. | `grip.limit` |
| At both ends of every step that a car drives in a corner, its grip holds it on the road. | `Run.new`, `grip.holds` |
| On no step, at any banking, does it slow harder than its brakes allow, or change speed harder than the load and the sideways force leave grip for. | `Run.new`, `physics.stet` |
| No car turns, brakes or accelerates on downforce that it doesn't have. Each step is within the grip at both of its ends and at every speed between them, and within a straight's grip at its slower end. | `Run.new`, `physics.tires_can_between` |
| With no downforce, a faster car never has more grip. With any, grip may rise with the speed and then fall, but never dips and recovers. | `step.less_traction_when_faster`, `step.traction_never_dips` |
| A car starts at the entry speed or its top speed, whichever is lower. It's never above its top speed, and is never told that it can enter above it. | `Run`, `Run.new`, `Run.fastest_entry` |
| No car finishes the section above the design's exit limit. | `Run`, `Design.run` |
| A car that would leave at or below the exit limit anyway has every speed that it has with none. | `run.slower_car_drives_as_before` |
| A run either covers every piece within those limits, or is reported as too fast. It's reported exactly when the car enters above its fastest entry, which the page calls "Can enter at up to". | `Run`, `Run.new` |
| When a car is reported as too fast, no other way of driving would have got through and met the exit limit, unless it came within rounding of the tires' limit. Rounding costs up to 0.0003 g, and about a millionth of a corner's limit. | `run.too_fast_is_final`, `step.allows_what_physics_does` |
| The report has the first corner that the car can't take with full braking, its speed at that corner's start, and the highest speed that the corner holds. If it can take them all, it has its speed at the exit, and the exit limit. No driver could get there slower. | `Run`, `run.crash_is_unavoidable` |
| The turn that "sets the fastest entry" really does. With a clear road after that turn, the fastest entry is the same, and with a clear road from any sooner, it's higher. If the exit limit sets it, it's higher with none. | `run.limiting_turn_is_first` |
| A car that gets through never brakes sooner than it has to. From the same speed and with the same engine, no driver could end a step faster and still get through within the exit limit. | `Run`, `run.never_brakes_early` |
| A step's time is its length divided by its mean speed. A piece's time is within 1 ms of the sum of its own steps, and the total is within 0.5 ms of the sum of them all. | `Run`, `stopwatch.stet` |
| The pieces' times, in whole milliseconds, add up to the total, and so do the second car's gains and losses. | `timing.stet` |
| The braking zones are in order, and don't overlap. The car brakes at the start of each, and outside them it never slows. | `braking.zones` |
| A zone ends at the corner or the exit limit that it's for. A car that brakes any later gets there above the limit, to within rounding. The other corners that a zone names are exactly those that begin inside it. | `braking.zones`, `braking.later_is_too_late` |
| "Braking could wait" is measured to where the same car, from the same entry, would first brake in the zone if the road were clear from the turn that's named on. For the exit limit, that's the same run with none. | `Zone.start_without_target`, `braking.exit_is_judged_without_its_limit` |
| A zone is yellow exactly when a later turn, or the exit limit, forces its braking before an earlier turn. That's when, with a clear road from one of its turns or its end on, the car would brake later or not at all, and another turn begins in the zone before that one. The one that's named is the last of which that's true, with just the zone's turns before it. | `Zone.is_early`, `Zone.forced_part` |
| The radius that's found holds the intended speed, and no smaller whole radius does. The page shows 5 m for any that's less, since no corner can be tighter. | `grip.radius_for` |
| Piece times, totals and gaps are printed to the exact millisecond. Speeds are printed rounded down, apart from the speed in a too-fast report. A chart that leaves out points keeps those at the ends of every piece. | `figures.stet`, `plot.stet` |
| No two of the boxes that are placed for the map's labels overlap. Which labels are kept, and that their words don't meet, is only tested. | `labels.place` |
| The list of earlier designs has each design that was found in the browser's storage just once, and adding to those that wait to be saved never drops or changes one. Saving and finding them is only tested. | `earlier.each_once`, `earlier.keep` |
| Working out a run, its zones and their waits always ends, and never panics, provided that the engine moves the car. | `Run.new`, `braking.stet` |

The prover can't follow the formula for the engine's power. So the code checks on every step that the engine moves the car, and a test tries the weakest engine. The code also caps the formula's answer, so that the engine never slows a car or takes it above its top speed. That the cap is never needed is only tested. Where the table doesn't say that a calculation ends, its rule holds whenever it does.

The rest is only tested:

- What the proofs share with the code: the units, the value of g, the tangent and secant of the banking, the length of an arc and the engine's formula. They're compared with answers that were worked out by hand, with the textbook's formulas, and with adding up the forces.
- How near the banking's angle is to the true one. The proofs take its tangent to four places, which is within 0.003°. Limits, radii and steps are tested against the true angle's forces, give or take 0.05% of the grip.
- That the car slows all the way through a zone, a zone's length and hardest braking, the run-up that's missing, and readings between two points.
- That a car with no downforce keeps the speeds, braking points and times that it had before there was any. `pinned.tests` compares 12,000 runs with the earlier program's.
- That with no exit limit, every speed, braking point and time is as it was before there was one. `pinned.tests` compares 8,000 runs with the earlier program's.
- The grip at top speed, the speed at which the tires catch up with the brakes, and the dotted line for full braking.
- Everything that the page draws, prints, saves and shares, since no claim says what a view draws. `display.tests` opens 67 designs, shows each car in turn, and compares the table, headlines, braking points, map, charts and CSV with that car's run. It samples every ninth stroke of the map's paint, and doesn't check the colors that the style sheet gives.
- That opening a design never loses one that was saved. `earlier.tests` draws the order in which several tabs' writes land, and `shelf.tests` draws sessions in which saves fail. `test/storage.mjs` opens links at once in real tabs, and fills Chromium's real storage.
- That no label on the fitted map covers another as it's drawn, or is under a zoom button, which is measured in Chromium, in windows from 320 pixels wide. "Too fast" and the picked turn's label are looked for on drawn maps. On a small or crowded map, a label can still cover some of the road.
- That a figure under the gap trace has at least 3 pixels clear on each side, and is shown if it has room, which is measured in Chromium too.

## The code

The rules have no vars or views. They build on each other in this order: `units`, `track`, `car`, `grip`, `physics`, `friction`, `step`, `driver`, `timing`, `stopwatch`, `run` and `braking`. `physics` is only for the proofs. `friction` has one sum for any corner and a quicker one for the flat with no downforce, and both are proved against the same forces. Speeds in them are squared whole numbers, so no rounding can carry one over a limit. `design` is what's entered, `earlier` has the rules for the ones that were replaced, `shelf` saves those, `workbench` and `cursor` hold the state, and `app` puts the views together.

The page uses Stet's look, data table, sortable list, zoomable frame, undo, tabs, menus, toasts, tooltips, shortcuts and icons. It leaves out extra/panes, since the page scrolls as a whole and its fields gain nothing from more width, and the dialog, since Undo takes the place of asking. Stet has no part for charts here, so those are plain SVG.
