# Reviews

## 2027-01-09, at 1933d82

Two small bugs were found. No rule of SPEC.md, and no proved rule, was seen to fail.

### What was tried

All of it was on the built page, in Chromium.

- **By mouse and keyboard:** keeping apart, with pins and in either order; double clicks; leaving a field half done; the pen with Redo; keys behind a dialog; two tabs; a killed browser; full storage; a damaged save; odd and long names; and windows 1366 and 360 wide.
- **The proved rules:** 90 random projects, some with empty icons, flat outlines and clashing pins. The keyframes' corners, the exported point counts, 99 pins and 43 pairs kept apart were all right.
- **Importing:** 647 Adwaita icons, of which 13 were refused, 400 generated files and 39 written by hand. Each import was compared with how Chromium draws the file. The notice of color lost behind white agreed with Chromium on the first two sets.
- **Size:** eight of the most detailed Adwaita icons open in half a second. Eight icons of 12 outlines with 60 arcs each take 9 to 18 s to open or reload, and 1 to 3 s for an edit.

### Bugs

**1. A time that's been typed is thrown away by a click on the ruler.**

- **Input:** open the sample, on Match. Under "Timing of Bowl", type 1 in "Rests (s)". Without pressing Enter, click the ruler's slider at 3 s.
- **Right answer:** the Bowl rests for 1 s. That's what happens if the click is at 1 s, on the House, on the Scooter → House bar or on Play, or if the same click is made on Draw.
- **What it did:** the Bowl still rests for 0.6 s. Nothing is said, Undo is disabled, and the panel has moved on to the Scooter, so the loss isn't seen. Typing 1 in "At (s)" is lost in the same way.

**2. Redo can put the pen's outline on another icon.**

- **Input:** in the sample, open the Bowl on Draw. Set "At (s)" to 3, press Enter, and Undo. With the Bowl open, click (40, 40), (200, 40) and (200, 200) with the pen. Press Redo, and then Select.
- **Right answer:** the triangle is the Bowl's, since it was drawn there. README.md says that going to another icon closes the pen's outline.
- **What it did:** Redo opened the Scooter with the pen still down, and the triangle was added to that. The Scooter has seven outlines, and the Bowl five.

### For the owner to decide

These follow the tickets or README.md, or could fairly be wanted. Each file has `viewBox="0 0 24 24"`, unless it says otherwise.

- **A two-tone icon becomes one dark shape.** A tint inside a hole is Front, which is the full color. So `<rect x="6" y="6" width="12" height="12" opacity=".3"/><path fill-rule="evenodd" d="M2 2h20v20H2zM6 6h12v12H6z"/><rect x="10" y="10" width="4" height="4"/>` is a plain black square. The page only says that 1 outline is hidden.
- **Color that's lost behind a darker shape gets no notice.** `<rect x="2" y="2" width="16" height="16"/><rect x="4" y="4" width="15" height="10" fill="orange"/>` loses all but a thin strip of the orange. A `#fefefe` bar across a black box goes the same way.
- **A gap that's filled in gets no notice.** `<path fill-rule="evenodd" d="M2 2h12v12H2zM10 10h12v12H10z"/>` loses its white square, which is 160 units across.
- **What's clipped by a viewBox that isn't square comes back.** With `viewBox="0 0 24 12"`, `<clipPath id="c"><rect width="24" height="12"/></clipPath><circle clip-path="url(#c)" cx="12" cy="6" r="10"/>` is a whole circle, where the file cuts off its top and bottom. There's no notice, and README.md's limits don't give this.
- **A double click on "Let them melt" can take back two choices.** Keep both steams apart from their wheels, and double-click the button on the left wheel's row. The right wheel's row moves under the pointer, and both pairs melt.
- **Backspace deletes the selected outline while the "Add icon" menu is open.** Undo brings it back.
