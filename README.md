# Order Status Icon Morpher

This page is a shape animation editor, which melts one icon into the next without twisting it inside out. It's for a designer who wants a delivery app's bowl to become a scooter and then a house as an order goes along. It runs in the browser with no server, and saves your work there as you go.

To start it, run this in the project's folder, and open http://127.0.0.1:8080.

    stet run --watch

It's written in Stet, whose pages are experimental, and it has only been tried in Chromium.

## Using it

Your icons and their timing are a *story*, and the change from one icon to the next is a *step*. There are five things to do with a story.

1. **Draw** each icon as closed outlines, with the pen, freehand, boxes or circles. You can also add one of ten ready-made icons, or import your own from SVG files.
2. **Space** the icons by dragging them along the timeline. Each rests for a while, and then melts.
3. **Pin** corners that belong together, on the Match screen. The page pairs the outlines, adds points and matches the rest. If two outlines shouldn't melt, keep them apart.
4. **Inspect** the frames that turn red, where an outline crosses itself or is inside out. Each crossing is ringed, and you can zoom in on it.
5. **Export** an SVG that plays by itself, or JSON with each outline's two matched paths. The Project menu saves and opens the story itself.

Press `?` for the shortcuts, which are enough to draw without a mouse.

### An example: pin two corners, and export the paths

The page first opens on a sample story, partway from the Bowl to the Scooter. If you've changed that, choose **Project** and **Start from the sample**.

1. On the Bowl, click the dot at the left end of its rim. A screen reader calls it "Bowl, outline 2, corner 1".
2. On the Scooter, click the dot at its tail, which is the furthest to the left. That's "Scooter, outline 2, corner 1". Both corners now show pin 1.
3. Click **Export**, then **Matched paths**, and then **Download**.

You get order-status-paths.json. Here is its start and the outline that you pinned, with `…` for what's left out.

```
{
  "viewBox": "0 0 960 960",
  "duration": 4.6,
  "steps": [
    {
      "from": "Bowl",
      "to": "Scooter",
      "start": 0.6,
      "end": 2,
      "easing": "cubic-bezier(0.3333, 0, 0.6667, 1)",
      "outlines": [
        …
        {
          "points": 62,
          "from": {
            "d": "M100 500L107.6 500L115.2 500…Z",
            "fill": "#f06a2a"
          },
          "to": {
            "d": "M60 620L62 592L69 564…Z",
            "fill": "#704ce2"
          }
        },
        …
```

- `viewBox` is the board that the paths are drawn on, and `duration` is the story's length in seconds.
- Each step melts the icon named `from` into the one named `to`. It runs from `start` to `end`, in seconds, and `easing` is its pace as CSS writes it.
- `outlines` lists the step's outlines from the back to the front. Each has an SVG path `d` and a color `fill`, at the step's start in `from` and at its end in `to`.
- `points` is how many points both paths have. To play the step, move each point in a straight line to the one in the same position in the other path.

Your pin is the first point here, which travels from the rim at (100, 500) to the tail at (60, 620).

## What's proved, and what's only tested

What's proved holds for every story that the page can hold, including imported icons. What's tested has been tried on examples and generated cases. The first three rules are the main ones.

**Each icon keeps its drawn shape at its own keyframe.**

- It's proved that at its keyframe, while it rests, and at each end of an exported step, the picture is that icon. It has every outline once, painted from Soft to Front, and nothing else but single points.
- It's proved that a path has its corners exactly where they were drawn, in their order or its reverse. Any added point is exactly on an edge, and a straight edge stays straight.
- It's only tested that an arc follows its circle closely, that paths run clockwise, and that each tone has the right color.

**Paired outlines have exactly the same number of points.**

- It's proved for every frame, and for a pair's two exported paths. Each point goes in a straight line, to the nearest hundredth of a unit.
- It's only tested that outlines are paired whenever they can be, and sensibly.

**Pinned corners always meet.**

- It's proved that for every pin that two neighboring icons share, one point travels from the one corner to the other, on the page and in the exported paths.
- It's proved that after any edit, Undo or load, the pins that are left all fit together. Removing broken pins changes no drawing, and a pin that's on two corners stays if its step's pins all fit.
- It's only tested that a pin follows its corner through an edit, that a good pin is accepted, that the rule for fitting is no stricter than it has to be, and which of several clashing pins goes. These are compared with a plain list under random edits.

**An outline with no partner grows or shrinks away smoothly.**

- It's proved that it keeps its shape, apart from rounding, and that its size is in step with the progress. It ends as a single point, or starts as one.
- It's only tested that the point is its middle, and that easing never jumps or runs backward.

**A step that twists is marked.**

- It's proved that a step which fails the check for twists at any of its 501 stages has a marked frame. A frame is marked just if the check fails there or on the way to the next.
- The check itself is only tested, against a slow model and on boxes whose answer is known.
- The search for a matching isn't trusted, so the other rules hold whatever it proposes. It's only tested that its travel is short, and that it only settles for a twist if all of its candidates have one.
- It's tested that no ready-made icon twists on the way to another. Of 144 pairs of letters, arrows and signs, only an arrow on its way to a Z does.

**A click on a pin removes it, unless it's finishing another.**

- Given an icon's dots and pins in the order that they're painted, it's proved that a click on any uncovered part of a pin chooses that pin, and so does one on a plain dot over its corner. No such click chooses a bare corner that's in the same place as a pin.
- It's only tested that the page paints them in that order and at those sizes, and that the chosen pin is then removed. So are a click elsewhere, and the click that finishes a pin.

**Outlines that are kept apart don't melt.**

- It's proved that as long as neither is pinned in their step, neither has a partner there. So they shrink and grow, in the exported paths too.
- It's proved that keeping them apart is refused if one is already pinned in that step, and for no other reason, and that a pin on either is refused there afterward. Letting them melt always works, and neither edit changes a drawing, a pin or the timing.
- It's proved that removing broken pairs leaves a pair apart just if it's still two outlines of one tone.
- It's only tested that a new pair survives that, that the others are paired as if those two weren't there, that copies aren't kept apart, and that a story with no such pair is saved and exported as it was. What edits do to a pair is compared with a plain list under random edits.

**Every arc is on the board.**

- It's proved that after any edit, Undo or load, each arc of the story passes a check that it's on the board. Bringing an outline's arcs back moves no corner, makes no arc deeper, and changes just the arcs that fail the check.
- The check itself is only tested, against a plain model of a circle. It's also only tested that an arc is no shallower than it has to be, that it's on the board in the middle of a drag, and that the edits which should keep its shape do.

**An imported outline is within 3 units of its loop.**

- The distance is checked on every import. It's proved that each loop that isn't skipped gets one outline, which has passed that check all the way round and is on the board, or else the file is refused.
- The check itself is only tested, against a plain measure on generated curves. So is reading the file, which is compared with how Chromium draws it.
- The other rules for importing are only tested: which loops are skipped, that a good file is accepted, the corners, the tones, the notices, and that a refusal changes nothing.

**Replacing a drawing keeps the pins that it can.**

- It's proved that the icon keeps its name and color, and has just the new outlines. A pin is carried over if the new drawing has a corner in its place and tone, and only to such a corner. Those that don't fit are then removed, as after any edit.
- It's only tested which of several such corners it takes, how many pins are said to have gone, and that the timing is kept.

### Where the proofs stop

- **They stop at the text of the paths.** Putting those on the screen and into the two exported files is only tested, and so are an export's times, curves and markup. A small player compares the exported SVG with the page's frames on generated timelines, and Chromium plays it for three stories.
- **An edit is proved by itself, and not from the click to the save.** It's only tested that a button makes the right edit to the right outlines, and that tidying the story afterward changes nothing but broken pins, broken pairs and arcs that are off the board.
- **Most of the editor is only tested.** That includes the drawing tools, the timeline, saving, asking before a story is replaced, and the advice on a twist. It is proved that moving an icon changes only its time and its place in the order.
- **Typing and the pen are only tested.** An entry is tried with 14 kinds of press, by mouse and finger, and the pen's outline with eight ways of changing the story under it.
- **They don't rule out a panic or a hang,** and the limits on a story's size and spacing are checked at run time. What they say of edits and Undo relies on Stet's experimental model of a page.

## The detailed rules

### Drawing

- An icon has up to 12 outlines of 3 to 60 corners, on a board that's 960 units square.
- An outline's tone is Soft, Solid, White or Front, and they're painted in that order. Front is the icon's color again, over white. White is paint, and not a hole.
- Drag the dot on an edge to bend it into a true arc. Bending stops where the arc touches the edge of the board.
- If a corner's move, a resize or a freehand stroke would take an arc off the board, it becomes just shallow enough to fit. It only regains its curve within the same drag, or at Undo. Moving, mirroring or duplicating an outline, or adding a corner, keeps its shape.
- Going to another tool, screen or icon closes the pen's outline, if it has three corners, and so does moving an icon in time. Cancel or Escape discards it, and it isn't saved until it's closed.
- The pen's corners stay with their icon, even if another tab moves or edits it. If that tab removes it, or changes it past recognizing, they're dropped and the page says so.

### Timing and typing

- There are 2 to 8 icons, at least 0.3 s apart and within 30 s, at 60 frames a second.
- A rest is at most 5 s. It's cut short if it would leave less than 0.2 s to melt, and the page then says how long it really is.
- Going to a timing field pauses playback.
- A name or a time goes to the icon that it was typed for, however its field is left, as its own step of Undo. The click, drag or key that leaves the field does its job too, as the next step.
- A press acts on what was showing when it began, even if the time changes the icons' order. So the entry is only seen on the timeline once the press is let go.
- A blank or unreadable entry changes nothing. An entry is dropped if another tab removes its icon, or changes it past recognizing.

### Matching and pinning

- An outline only melts into one of its own tone, so nothing jumps from behind to in front.
- Points are matched for each step by itself, so an icon may have one count as it arrives and another as it leaves.
- A pin is refused, with the reason, if it would join two tones, join two corners to one, turn an outline inside out against the other pins, or give an outline two partners.
- If an edit breaks a pin, as mirroring can, the pin is removed and the page says so.
- A pin waits while another icon is between its two, and works in either order.
- A pin can be clicked on either icon, whichever outlines share its corner. Of pins that overlap, the one on top goes, which is the later outline's. While a corner of the other icon is picked, the click finishes that pin instead. The pins in the current frame only show where they've got to.
- An outline that touches itself counts as crossing, and so does a pair that collapses to a point on the way. If an outline is drawn crossing itself, the page says to mend the drawing, and otherwise it advises pins.

### Keeping two outlines apart

In "How the outlines are paired", each row that melts has a **Keep apart** button. The first outline then shrinks away, and the second grows in. Neither takes another partner in that step, and the others are paired among themselves as usual. Both rows say "kept apart", and have a **Let them melt** button. Either button is one step of Undo, and pauses playback.

- The two outlines are then an *apart pair*, which is saved with the story. It lasts while they're moved or reshaped, and while others are added or deleted.
- Like a pin, it waits while another icon is between theirs, and works in either order.
- It goes if either outline is deleted, gets another tone, or is replaced from a file. A duplicate of an outline, or a copy of an icon, doesn't get it.
- Pins come first. Two outlines that are pinned together can't be kept apart until those pins are removed, and an outline can't be pinned in a step where it's kept apart. The page says why. If a project that was edited by hand has both, the pair waits for as long as the pin is there.

### Importing an SVG

**From an SVG…,** under "Add icon", adds a file as a new icon with the file's name. **Replace from an SVG…,** on the Draw screen, swaps the open icon's outlines and keeps its name, color and timing, and the page says how many pins went. Either is one step of Undo. Nothing in a file is run or fetched, and a script is skipped.

- It reads filled paths, rectangles, circles, ellipses, polygons and polylines, through groups, transforms, inherited paint and style attributes.
- The viewBox, or else the width and height, is scaled evenly to fit the board and centered. A shape that's cut off by a viewBox that isn't square is imported whole, if it fits the board.
- Each loop becomes one outline, with a corner on the nearest unit to each sharp corner, and few others. A corner is sharp if the loop turns by more than 15° there, unless that's only a jog of about a unit. A half circle is one edge, but a whole circle gets four.
- It skips what isn't painted, a loop that's all in one line, a speck that's under 4 units both ways, and a clip that's a rectangle round the whole viewBox. It also skips a white background, which is a shape that fills the viewBox, with no holes and nothing beneath it.
- A new icon's color is the darkest fill that isn't skipped, by the sum of red, green and blue, or the first of those that tie. An unset fill and currentColor count as black, and so does white if there's no other.

Each outline takes the first tone that applies.

1. It's **White** if it's filled white, or if most of it is a hole by the file's fill rule.
2. It's **Front** if it lies inside a White outline, and the file shows it there. So a tint inside a hole is imported in the full color.
3. It's **Soft** if it's part transparent, or isn't the darkest fill.
4. Otherwise it's **Solid**.

If an outline that the file shows ends up wholly behind another tone, it's imported and the page says so. It also says so if the tones leave over 400 square units white, in all, that the file shows in color. There, color that shows through thin white paint counts, and so does white that counts as black.

The whole file is refused, with its name and the reason, and nothing changes, in these cases.

- It isn't a valid SVG, is over a million bytes, or has no size or no filled shape. A path with a mistake in it counts, though a browser would draw the start of it.
- It's painted with a stroke, text, an image, a gradient, a mask, another clip, a filter or a style sheet.
- It has anything else that isn't read. That includes `use`, a nested `svg`, markers, animation, a transform that's in a style attribute or on the `svg` element, lengths in `em`, definitions in a DOCTYPE, UTF-16, and groups over 500 deep.
- It needs more outlines or corners than an icon can have, or goes more than 2 units off the board.

### The exported SVG

- It shows the whole board. Where it isn't played, as in a still preview, it shows the first icon alone.
- It loops when the last icon has had its rest. If that has no rest, it's held for one frame, so that it's seen.

### Saving and Undo

- The browser keeps one story. So starting from blank or the sample, or opening a project, asks first and offers to save a copy, unless the open story is exactly the sample or the blank one.
- A pen outline that could be closed counts as part of the story there, and is in the copy. Cancel or Escape leaves everything as it was, with the pen still down.
- The last 200 changes can be undone, until the page is reloaded or another tab changes the story. Redo is disabled while the pen has corners on the board.
- Earlier versions flattened an arc against the edge of the board. When their work is opened, the arc is made shallower, and the page says so each time until the next edit is saved.
- An earlier version opens a story with outlines kept apart, but lets them melt, and forgets the pair if it saves.

## Limits

- **The search can't always avoid a twist,** above all if pins force one or the shapes are jagged. Its travel isn't always the shortest.
- **A twist that lasts for less than a 500th of its step can be missed,** since it may fall between two stages.
- An arc is short straight pieces, within 1.6 units of its circle. It counts as on the board if it's over by less than half a unit, which rounding hides.
- A corner that's added to an arc is on a whole unit, which can move the curve by up to 2 units.
- The exported SVG's times are rounded, by up to a quarter of a millisecond.
- **Tones can't show every overlap in a file, and the two notices above are the only ones.** Tones are painted in their own order, and not the file's.
  - A shape that's partly in a hole or on white, such as a bar across a ring, loses that part.
  - A lighter shape that's partly on a darker one goes behind it, and white that the file covers up comes to the front.
  - A hole is white paint, so it also covers any Soft or Solid shape that showed through it. A hole in a white shape doesn't show.
  - Where two loops of a path partly overlap, or one loop overlaps itself, the even-odd rule's gap is filled in.
- The area that's left white is measured on the file's loops, a row of the board at a time. It's exact for upright boxes, and close for slants and curves. Skipped specks don't count.
- An imported loop that crosses or touches itself is marked like any other, and so is a sliver that's too thin for whole units.
- The cue that the list of pairs scrolls needs a browser with scroll-state queries. Elsewhere there's just the scroll bar.

## The code

    stet prove      # proves the rules above
    stet test       # runs the tests, some of them in Chromium; --scripts adds site/test
    stet release    # writes the site to site/dist

**site/src/rules** has plain values and functions, which are best read in this order.

1. `outline`, `arcs` and `ring` are the shapes.
2. `matching` is the proved walk round two rings, `scan` finds its twists, and `route` is the search.
3. `pairing`, `pins`, `apart` and `morph` work out one step.
4. `story` is the document. `pinboard` and `keeping_apart` edit its pins and apart pairs, and `tidying` repairs it after any edit or load.
5. `film` has all of the steps. `picture` and `export` have the main claims, and `depiction` and `path_data` say what those mean.

`dots` says which corner a click means, `bookmark` finds an icon again once the story has changed, and `redrawing` carries pins over to a new drawing.

**site/src/rules/svg** is the importer. `element` reads the XML, `document` lists a file's shapes, `contour` flattens their loops, `fitting` and `edge` make outlines of those, `tones` paints them, and `drawing` puts it together.

**The rest of site/src** is the page. A control changes the story through `commands`, so read the top of that file before you add one. `studio` saves the story and keeps its history, and `typing` holds what's typed until it can go in.

A module's tests are beside it. The page's tests share the helpers in driver.tests, and keeping_apart.tests tries that feature across the screens. The plain model of pins and apart pairs is in rules/random_edits.tests.

The page uses Stet's look, icons, tabs, dialog, menus, toasts, tooltips, shortcuts, uploads, undo, code_view and zoomable. It leaves out these parts.

- It has no **sortable,** because keyframes are dragged to a time, and not to a place in a list.
- It has no **zoomable** on the drawing and pinning boards, because there a drag or a double click has to edit.
- It has no **data_table,** because the paired outlines are a few pictures, with no columns to sort or search.
- It has no **panes,** because the boards are squares that take their size from the window.
