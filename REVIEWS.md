# Reviews

Both bugs below have since been fixed, and so have the blank map, the design lost to a full storage and the descriptions that were alike. The owner has chosen to leave the other four questions as they are.

## 2027-01-09, second review, of b739227

One small bug, in keeping earlier designs. No wrong speed, time, radius or braking point was found. The code hasn't changed since the review below, so its bug and its three questions are still open.

### Bug: of two links that open at once, one's design isn't kept

**Input.** Open the page, and set the entry speed to 99. Then open two links in two new tabs at the same moment, as a browser does for a folder of bookmarks. Both are for the GT racer on a 300 m straight, one with entry 51 and one with entry 52.

**The right answer.** One link's design is open, and Earlier designs has the other and the designer's own. README.md says of the open design, "When a link or an example replaces it, it's kept under Earlier designs". That's what happens with links that open 0.3 s apart.

**What it did.** In 22 of 30 tries, every tab showed the same link's design, and the other link's was neither open nor under Earlier designs. With four links, up to 0.1 s apart, at least one went missing in 50 of 60 tries.

The harm is small. The designer's own design was kept in all 90 tries, and a missing one comes back if its link is opened again.

### For the owner to decide

1. **Replay stops when the car on the map does, so the other may never finish.** Car A the Formula car and Car B the Kart, entry 100; straight 200 m. Replay ends with the Kart a little past halfway. It also ends where the car on the map fails, if that one is too fast.
2. **A zoomed map stays zoomed when another design opens, and can be blank.** Press Zoom in five times, and open "Banked bowl". No road shows until the map is zoomed out.
3. **Saved data that can't be read is set aside without a word.** With the saved design cut short, the page opens on the first example. With one entry speed of 901 among the earlier designs, that whole list is set aside. The old text stays in the browser's storage, but the page offers no way to it. The damage had to be done by hand.
4. **A click on a very short piece can pick the one before it.** Straight 1,200 m; right r 15 m, 90°; straight 10 m; left r 15 m, 90°; straight 1,200 m. Clicks on the first half of Straight 2 pick Turn 1.

### What was tried

All of it was on the released page, in Chromium, and found nothing else.

- 1,200 drawn designs, half of them with figures at the ends of their ranges. Car A's corner limits, and each step of its CSV, were checked against README.md's forces. The table's times added up and matched the CSV's total, no car sped up inside a zone, and every yellow card had its label on the map. Nothing panicked.
- 400 answers of Find a radius, for drawn cars, speeds and banks, against the same forces. Each held its speed and was the tightest, give or take 0.2%.
- Typing a number and then, without Enter, clicking the map, another piece, a tab, a slider, Use, Undo or an example, or dragging a piece. Also commas and decimals in the cars' fields.
- Moving pieces by mouse, keyboard and touch, and Undo after a move, a removal, a remedy and a link.
- Designs and earlier designs saved by the builds of 338db31 and e9d6a37, and a tab of each left open beside today's. The old tab can't overwrite an exit limit, and says that it couldn't save.
- Storage that's blocked, a tab that's frozen while another edits, a tab closed straight after an edit, and 69 earlier designs.
- Replay with the weakest engine from a standing start, with an edit on the way, and with a car that fails at the start. Picking each piece of three switchback roads on the map.

## 2027-01-09, of 69abcf1

One bug, in what the page says about a braking zone. No wrong speed, time or braking point was found.

### Bug: a third turn hides that the second forces braking before the first

**Input.** GT racer, entry 200, no exit limit. Straight 400 m; left r 400 m, 10°; right r 60 m, 30°; left r 30 m, 90°.

**The right answer.** The page should show that Turn 2 forces braking before Turn 1. SPEC.md says that it "shows when a later corner forces braking before an earlier one". README.md says that the edge is then yellow, and that it stays red if the earlier corner needs the same braking point by itself. Turn 1 needs no braking at all, as the page itself says when the section is cut short:

| The section ends after | The page says |
|-|-|
| Turn 1 | "Car A never has to brake here." |
| Turn 2 | Yellow. It brakes at 312 m. "Turn 2 forces braking before Turn 1. Without it, the car wouldn't brake here at all." |
| Turn 3 | Red. It still brakes at 312 m. "The car brakes on through Turn 1 and Turn 2." |

**What it did.** With all three turns, nothing on the map or the card is yellow, and nothing says that any turn forces braking before another. A designer would take the braking to be for Turn 1, and widen the wrong turn.

- It's the same with Turn 3 at r 26, 27, 28 or 35 m. At r 25 m the zone is yellow again.
- An exit limit of 80 in place of Turn 3 hides it too.
- It happened in 27 of the 1,500 drawn designs below, about half of which had tightening turns. That's 27 of the 46 red zones that went through two turns or more.
- The tickets of 482452a and 80e9952 judge a zone's color only by the turn or the exit that it ends at, so they can be read as asking for red here. Neither has a case like this one, and SPEC.md's sentence is broken whatever the color.

### For the owner to decide

1. **With the browser's storage full, opening a link can lose the open design.** Fill the storage, and open a link to a one-piece design over one of seven pieces. The page says both "Yours is under Earlier designs" and "Your changes couldn't be saved on this device". After a reload the link's design is there, and the designer's own is nowhere. It's rare, since the storage had to be filled on purpose.
2. **Earlier designs that differ only in their exit limit have the same description.** A 500 m straight with limits of 60, 80 and none is listed three times as "1 piece, 500 m, entered at 150 km/h".
3. **No run-up is offered if it would be over 2,000 m,** though there's room for more pieces. Grip and brakes 0.30, top speed and entry 420; straight 100 m; left r 20 m, 90° offers only "Enter at 91 km/h".

### What was tried

All of it was on the released page, in Chromium, and found nothing else.

- 1,500 drawn designs, with banking, downforce and exit limits, against a separate model with 10 cm steps that was written from README.md. Times agreed to 0.3%, and fastest entries to 2 km/h. The page's was never over the model's by more than 0.2. Times added up, and no piece began or ended above its grip limit, or the section above its exit limit. Each run-up got the car through, and a meter less didn't.
- The exit limit's field with decimals, commas, units, letters and numbers out of range, and with ✕, Undo and Ctrl+Z. Letters that the browser drops, such as "abc", empty the field and so set none.
- Damaged and out-of-range links, a site in a subfolder, Back and Forward, two tabs editing at once, and a tab that comes back from the browser's cache.
- Find a radius with an exit limit and with Undo, picking a piece on a zoomed map, the Brakes slider, and the gap figures in windows from 360 to 1920 pixels wide.
- A section of 0.4 m, and a banked one of 58 km with its Replay and CSV. An edit there took about 0.2 s.
