# Reviews

## 2027-01-09, at 1933d82

Two small bugs were found. No rule of SPEC.md, and no proved rule, was seen to fail.

### What was tried

All of it was on the built page, in Chromium.

- **By mouse and keyboard:** keeping apart, with pins and in either order; double clicks; leaving a field half done; the pen with Redo; keys behind a dialog; two tabs; a killed browser; full storage; a damaged save; odd and long names; and windows 1366 and 360 wide.
- **The proved rules:** 90 random projects, some with empty icons, flat outlines and clashing pins. The keyframes' corners, the exported point counts, 99 pins and 43 pairs kept apart were all right.
- **Importing:** 647 Adwaita icons, of which 13 were refused, 400 generated files and 39 written by hand. Each import was compared with how Chromium draws the file. The notice of color lost behind white agreed with Chromium on the first two sets.
- **Size:** eight of the most detailed Adwaita icons open in half a second. Eight icons of 12 outlines with 60 arcs each take 9 to 18 s to open or reload, and 1 to 3 s for an edit.

### Bugs

**1. A time that's been typed is thrown away by a click on the ruler.**

- **Input:** open the sample, on Match. Under "Timing of Bowl", type 1 in "Rests (s)". Without pressing Enter, click the ruler's slider at 3 s.
- **Right answer:** the Bowl rests for 1 s. That's what happens if the click is at 1 s, on the House, on the Scooter → House bar or on Play, or if the same click is made on Draw.
- **What it did:** the Bowl still rests for 0.6 s. Nothing is said, Undo is disabled, and the panel has moved on to the Scooter, so the loss isn't seen. Typing 1 in "At (s)" is lost in the same way.

**2. Redo can put the pen's outline on another icon.**

- **Input:** in the sample, open the Bowl on Draw. Set "At (s)" to 3, press Enter, and Undo. With the Bowl open, click (40, 40), (200, 40) and (200, 200) with the pen. Press Redo, and then Select.
- **Right answer:** the triangle is the Bowl's, since it was drawn there. README.md says that going to another icon closes the pen's outline.
- **What it did:** Redo opened the Scooter with the pen still down, and the triangle was added to that. The Scooter has seven outlines, and the Bowl five.

### For the owner to decide

These follow the tickets or README.md, or could fairly be wanted. Each file has `viewBox="0 0 24 24"`, unless it says otherwise.

- **A two-tone icon becomes one dark shape.** A tint inside a hole is Front, which is the full color. So `<rect x="6" y="6" width="12" height="12" opacity=".3"/><path fill-rule="evenodd" d="M2 2h20v20H2zM6 6h12v12H6z"/><rect x="10" y="10" width="4" height="4"/>` is a plain black square. The page only says that 1 outline is hidden.
- **Color that's lost behind a darker shape gets no notice.** `<rect x="2" y="2" width="16" height="16"/><rect x="4" y="4" width="15" height="10" fill="orange"/>` loses all but a thin strip of the orange. A `#fefefe` bar across a black box goes the same way.
- **A gap that's filled in gets no notice.** `<path fill-rule="evenodd" d="M2 2h12v12H2zM10 10h12v12H10z"/>` loses its white square, which is 160 units across.
- **What's clipped by a viewBox that isn't square comes back.** With `viewBox="0 0 24 12"`, `<clipPath id="c"><rect width="24" height="12"/></clipPath><circle clip-path="url(#c)" cx="12" cy="6" r="10"/>` is a whole circle, where the file cuts off its top and bottom. There's no notice, and README.md's limits don't give this.
- **A double click on "Let them melt" can take back two choices.** Keep both steams apart from their wheels, and double-click the button on the left wheel's row. The right wheel's row moves under the pointer, and both pairs melt.
- **Backspace deletes the selected outline while the "Add icon" menu is open.** Undo brings it back.

## 2027-01-09, at 1b3b694

This looked where the review above didn't, and found four small bugs. No rule of SPEC.md, and no proved rule, was seen to fail. The code hasn't changed since that review, so its findings stand.

### What was tried

All of it was on the built page, in Chromium.

- **By hand:** touch, with one finger and two; corners that coincide; odd and empty fields; drags that leave the board; dark mode; and windows 320 to 1024 wide.
- **At random:** 20 sessions of 400 clicks, touches and keys, with keys pressed in the middle of drags. None panicked. Undoing everything gave the sample, and redoing it or reloading gave the same story.
- **Saving:** storage that's blocked, or erased while the page is open, and a tab that's frozen, or brought back by Back, after another tab's edit. Nothing was lost without a warning.
- **The exported SVG:** 588 frames of 25 random timelines, played in Chromium, were within a unit of the page's.
- **Matching:** 40 icons were melted into their own copies, moved, halved, turned and drawn backward, and none twisted. Of 240 steps into imported Adwaita icons, 34 were marked as twisted. A separate check at 1,501 stages found no crossing in the other 206.
- **Drawing and size:** about 130 freehand strokes, a step with 709 pins, and exporting eight icons of 12 outlines with 60 arcs each. A pin or an export took under half a second.

### Bugs

**1. A click doesn't remove a pin where two outlines share a corner.**

- **Input:** in the sample, open the Bowl on Draw. Drag a Box from the left end of the rim, (100, 500), to (300, 700), and make it White. On Match, click the top of the Scooter's left hub, (220, 700), and then the Bowl's (100, 500), which makes pin 1. Click that pin on the Bowl.
- **Right answer:** the pin goes. The page says "Click a pin to remove it."
- **What it did:** the pin stays, and the Solid outline's corner beneath it is picked. A click on the Scooter's (60, 620) then makes pin 2, which is hidden under pin 1 on the Bowl. Two Solid boxes that meet at a corner also keep a pin that's on the later box.

**2. On a touch screen, dragging an icon can throw away a name or a time that's been typed.**

- **Input:** open the sample at 1024 by 768, with touch, and go to Draw. Change the Scooter's name to "Rider". Without pressing Enter, drag the Scooter past the House.
- **Right answer:** it's called Rider. It is if the drag stops short of the House.
- **What it did:** it moves, and is still called Scooter. Nothing is said. On Match, 1 typed in the Bowl's "Rests (s)" is lost by a short drag of the Scooter. This is like bug 1 above, but the ruler isn't touched, and it happens on Draw too.

**3. After "At (s)" moves an icon past another, what's typed for its rest goes nowhere.**

- **Input:** open the sample. Under "Timing of Bowl", type 3 in "At (s)", press Tab, type 1, and press Enter.
- **Right answer:** the Bowl is at 3 s, and rests for 1 s. With 1 in place of the 3, the same keys set both.
- **What it did:** the Bowl moves, but no field has the focus, and it still rests for 0.6 s. Clicking "Rests (s)" in place of Tab does the same.

**4. With a mouse, the first drag on the timeline after typing does nothing.**

- **Input:** open the sample, and type 1 in "Rests (s)". Without pressing Enter, drag the Scooter from 2 s to 3 s.
- **Right answer:** the Bowl rests for 1 s, and the Scooter is at 3 s.
- **What it did:** the rest is set, but the Scooter stays at 2 s. A second drag works. Typing a name on Draw first does the same.

### For the owner to decide

- **An import can turn a whole step red for a flaw that can hardly be seen.** With `viewBox="0 0 24 24"`, add `<path d="M4 4h16v16H4zM6 22h12v.01H6z"/>` to the sample. Frames 278 to 396 are marked because of the hairline, so a real twist there wouldn't stand out. README.md gives this limit. Nine of 240 Adwaita imports were marked as drawn crossing themselves, among them folder-open and auth-sim.
- **"Save the project" leaves out an outline that the pen hasn't closed,** and doesn't say so. README.md gives this, though "Save a copy first" does include it.
- **Holding Backspace on a corner deletes the corner, and then its whole outline.** Undo brings them back.
- **A rest of over 5 s becomes 5 s.** The field shows it, but nothing says why, and README.md doesn't give the limit.
- **The drawing board is very small in a window that's just over 900 wide.** At 960 by 1000, which is half of a common screen, it's 223 pixels across. At 900 by 1000 it's 464.
