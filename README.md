# How Fast Through the Bend

A calculator for a racing game's track designer. It turns a few straights and corners into speeds and braking points, or finds the radius for an intended corner speed. It's a web page with no server, written in Stet, whose pages are experimental and have been tried mostly in Chromium.

    stet run --watch    # serves the page, and needs Node 22.15 or later
    stet test           # some of the tests need Chromium
    stet prove
    stet release        # writes the site to site/dist

## Using it

- **Section** has the entry speed and up to 20 pieces. Pick one in the list or on the map to set its length, or its radius, angle and banking. Drag its handle to move it.
- **Cars** has the grip, brakes, power, mass and top speed of one car, or of two to compare.
- **Find a radius** gives the tightest radius that holds a speed, and says how fast the car would really take that turn.

The map is colored by speed, with a red edge where the car brakes. The edge is yellow where a later corner forces braking before an earlier one, and the page says how much earlier. Under the map are traces of speed, of acceleration and braking, and of the gap between the cars. Point at them for a reading, or press Replay to watch the cars race. If an entry is too fast, the page names the corner, and offers a slower entry or a longer run-up.

The design is saved in the browser, and Undo works until a reload. Share copies a link to it, or downloads the trace as CSV.

## The model

The brief leaves the physics open, so these are this page's choices. "How it's worked out", at its foot, has the formulas.

- The car is a point on the middle of the road, with no downforce, gears or hills. The road is cut into steps of a meter at most, so braking points are found to a step.
- Grip is shared. The harder a car is turning, the less it can brake or accelerate, and its brakes can never use more than its grip. On a banked corner, that sharing is an approximation.
- Banking sets only an upper limit. A slow car isn't made to slide down a steep bank.
- Both cars enter at the same speed. Drag slows one that enters above its top speed.
- A car that enters too fast gets no times. Its trace is dashed, and ends where it meets the corner that can't hold it.
- Speeds are shown rounded down, and radii rounded up to a whole meter.

## The rules, and what's proved

These are proved for every section, car and entry speed that the page accepts. The proofs cover calculations that finish; that they always do is only tested.

| The rule | Where, in site/src |
|-|-|
| At both ends of every step that a car drives in a corner, its grip holds it on the road. | `Run.new`, `grip.holds` |
| On no step does it slow harder than its brakes or its tires allow. | `Run.new` |
| A run either covers every piece within those limits, or is reported as too fast. It's reported just when the entry is above the fastest entry that's given. | `Run.new`, `step.cut` |
| When it's reported, no other way of driving those steps, under the same rules of grip and braking, would have got through. | `run.too_fast_is_final` |
| The pieces' times, in whole milliseconds, add up to the total, and so do the second car's gains and losses. Rounding moves a piece by under 1 ms, and the total by half of that at most. | `timing.stet` |
| The radius that's found holds the intended speed, and no smaller whole radius does. | `grip.radius_for` |

The rest is only tested, mostly against answers that were worked out by hand:

- The units, the value of g, the tangent of the banking (to four places) and the length of an arc. The proofs share those with the code.
- That the car gets all the braking that it should, the engine's curve, and the time that each step takes.
- Finding the braking zones, the corner that forces each, and the run-up that's missing.
- Everything that the page draws, prints, saves and shares.

## The code

The rules have no vars or views. They build on each other in this order: `units`, `track`, `car`, `grip`, `friction`, `step`, `driver`, `timing`, `run` and `braking`. Speeds in them are squared whole numbers, so no rounding can carry one over a limit. `design` is what's entered, `workbench` and `cursor` hold the state, and `app` puts the views together.

The page uses Stet's look, data table, sortable list, zoomable frame, undo, tabs, menus, toasts, tooltips, shortcuts and icons. It leaves out extra/panes, since the page scrolls as a whole and its fields gain nothing from more width, and the dialog, since Undo takes the place of asking. Stet has no part for charts here, so those are plain SVG.
