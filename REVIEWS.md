# Reviews

## 2027-01-09, of 69abcf1

One bug, in what the page says about a braking zone. No wrong speed, time or braking point was found.

### Bug: a third turn hides that the second forces braking before the first

**Input.** GT racer, entry 200, no exit limit. Straight 400 m; left r 400 m, 10°; right r 60 m, 30°; left r 30 m, 90°.

**The right answer.** The page should show that Turn 2 forces braking before Turn 1. SPEC.md says that it "shows when a later corner forces braking before an earlier one". README.md says that the edge is then yellow, and that it stays red if the earlier corner needs the same braking point by itself. Turn 1 needs no braking at all, as the page itself says when the section is cut short:

| The section ends after | The page says |
|-|-|
| Turn 1 | "Car A never has to brake here." |
| Turn 2 | Yellow. It brakes at 312 m. "Turn 2 forces braking before Turn 1. Without it, the car wouldn't brake here at all." |
| Turn 3 | Red. It still brakes at 312 m. "The car brakes on through Turn 1 and Turn 2." |

**What it did.** With all three turns, nothing on the map or the card is yellow, and nothing says that any turn forces braking before another. A designer would take the braking to be for Turn 1, and widen the wrong turn.

- It's the same with Turn 3 at r 26, 27, 28 or 35 m. At r 25 m the zone is yellow again.
- An exit limit of 80 in place of Turn 3 hides it too.
- It happened in 27 of the 1,500 drawn designs below, about half of which had tightening turns. That's 27 of the 46 red zones that went through two turns or more.
- The tickets of 482452a and 80e9952 judge a zone's color only by the turn or the exit that it ends at, so they can be read as asking for red here. Neither has a case like this one, and SPEC.md's sentence is broken whatever the color.

### For the owner to decide

1. **With the browser's storage full, opening a link can lose the open design.** Fill the storage, and open a link to a one-piece design over one of seven pieces. The page says both "Yours is under Earlier designs" and "Your changes couldn't be saved on this device". After a reload the link's design is there, and the designer's own is nowhere. It's rare, since the storage had to be filled on purpose.
2. **Earlier designs that differ only in their exit limit have the same description.** A 500 m straight with limits of 60, 80 and none is listed three times as "1 piece, 500 m, entered at 150 km/h".
3. **No run-up is offered if it would be over 2,000 m,** though there's room for more pieces. Grip and brakes 0.30, top speed and entry 420; straight 100 m; left r 20 m, 90° offers only "Enter at 91 km/h".

### What was tried

All of it was on the released page, in Chromium, and found nothing else.

- 1,500 drawn designs, with banking, downforce and exit limits, against a separate model with 10 cm steps that was written from README.md. Times agreed to 0.3%, and fastest entries to 2 km/h. The page's was never over the model's by more than 0.2. Times added up, and no piece began or ended above its grip limit, or the section above its exit limit. Each run-up got the car through, and a meter less didn't.
- The exit limit's field with decimals, commas, units, letters and numbers out of range, and with ✕, Undo and Ctrl+Z. Letters that the browser drops, such as "abc", empty the field and so set none.
- Damaged and out-of-range links, a site in a subfolder, Back and Forward, two tabs editing at once, and a tab that comes back from the browser's cache.
- Find a radius with an exit limit and with Undo, picking a piece on a zoomed map, the Brakes slider, and the gap figures in windows from 360 to 1920 pixels wide.
- A section of 0.4 m, and a banked one of 58 km with its Replay and CSV. An edit there took about 0.2 s.
