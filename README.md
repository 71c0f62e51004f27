# Order Status Icon Morpher

A shape animation editor that melts one icon into the next without twisting it inside out. It opens on a bowl that becomes a scooter and then a house. It runs in the browser with no server, and saves your work there as you go.

It's written in Stet, whose pages are experimental. It has only been tried in Chromium.

    stet run --watch    # serves it at http://127.0.0.1:8080
    stet prove          # proves the rules below
    stet test           # runs the tests, some of them in Chromium; --scripts adds site/test
    stet release        # writes the site to site/dist

## Using it

1. **Draw** each icon as closed outlines, with the pen, freehand, boxes or circles, add one of ten ready-made icons, or import your own from SVG files. Drag the dot on an edge to bend it into an arc.
2. **Space** the icons by dragging them along the timeline. Each rests for a while, and then melts.
3. **Pin** corners on the Match screen, by clicking one on each icon. The page pairs the outlines, adds points and matches the rest. If two outlines shouldn't melt, keep them apart.
4. **Inspect** the frames that turn red, where an outline crosses itself or is inside out. Each crossing is ringed, and you can zoom in on it. If an outline is drawn that way, the page says to mend the drawing, and otherwise it advises pins.
5. **Export** an SVG that plays by itself, or JSON with each outline's two matched paths. The Project menu saves and opens the drawing itself.

An arc is always a true arc, and stays on the board. Bending stops where it touches the edge. If a corner's move, a resize or a freehand stroke would take it off, it becomes just shallow enough to fit, and only regains its curve within the same drag or at Undo. Moving, mirroring or duplicating an outline, or adding a corner, keeps its shape. Earlier versions flattened such an arc against the edge. When their work is opened, it's made shallower too, and the page says so each time until the next edit is saved.

A name or a time goes to the icon that it was typed for, however its field is left, as its own step of Undo. The click, drag or key that leaves the field does its job too, as the next step. A press acts on what was showing when it began, even if the time changes the icons' order, so the entry is only seen on the timeline once it's let go. A blank or unreadable entry changes nothing. An entry is dropped if another tab removes its icon, or changes it past recognizing.

The browser keeps one story. So starting from blank or the sample, or opening a project, asks first and offers to save a copy, unless the open story is exactly the sample or the blank one. A pen outline that could be closed counts as part of the story, and is in the copy. Cancel or Escape leaves everything as it was, with the pen still down.

The last 200 changes can be undone, until the page is reloaded or another tab changes the story. Press `?` for the shortcuts, which are enough to draw without a mouse.

## Keeping two outlines apart

In "How the outlines are paired", each row that melts has a **Keep apart** button. The first outline then shrinks away, and the second grows in. Neither takes another partner in that step, and the others are paired among themselves as usual. Both rows say "kept apart", and have a **Let them melt** button, which takes the choice back. Either button is one step of Undo, and pauses playback.

The choice belongs to those two outlines, and is saved with the story. It lasts while they're moved or reshaped, and while others are added or deleted. It waits while another icon is between theirs, and works in either order. It goes if either is deleted, gets another tone, or is replaced from a file. A duplicate of an outline, or a copy of an icon, doesn't get it.

**Pinned corners always meet, so pins come first.** Two outlines that are pinned together can't be kept apart until those pins are removed, and the page says so. Nor can an outline be pinned in a step where it's kept apart. If a project that was edited by hand has both, the choice waits for as long as the pin is there.

## Importing an SVG

**From an SVG…,** under "Add icon", adds a file as a new icon with the file's name. **Replace from an SVG…,** on the Draw screen, swaps the open icon's outlines and keeps its name, color and timing. A pin stays if the new drawing has a corner in the same place and tone and it still fits, and the page says how many went. Either is one step of Undo. Nothing in a file is run or fetched.

**Shapes.** It reads filled paths, rectangles, circles, ellipses, polygons and polylines, through groups, transforms, inherited paint and style attributes. The viewBox, or else the width and height, is scaled evenly to fit the board and centered. A shape that's cut off by a viewBox that isn't square is imported whole, if it fits the board. Each loop becomes one outline that's within 3 units of it, with a corner on the nearest unit to each sharp corner, and few others. It skips what isn't painted, specks under 4 units across, a white background that fills the viewBox, and a clip that's a rectangle round the whole viewBox.

**Tones.** A new icon's color is the darkest fill, by the sum of red, green and blue, or the first of those that tie. An unset fill and currentColor count as black, and so does white if there's no other. Each outline takes the first tone that applies:

1. **White,** if it's filled white, or is a hole by the file's fill rule.
2. **Front,** if it lies inside a White outline, and the file shows it there. So a tint inside a hole is imported in the full color.
3. **Soft,** if it's part transparent, or isn't the darkest fill.
4. **Solid** otherwise.

If an outline that the file shows ends up wholly behind another tone, it's imported and the page says so. It also says so if the tones leave over 400 square units white, in all, that the file shows in color. There, color that shows through thin white paint counts, and so does white that counts as black.

**Refusals.** The whole file is refused, with its name and the reason, and nothing changes, if it:

- isn't a valid SVG, is over a million bytes, or has no size or no filled shape;
- is painted with a stroke, text, an image, a gradient, a mask, another clip, a filter, a style sheet, or anything else that isn't read;
- needs over 12 outlines, or over 60 corners in one, or goes more than 2 units off the board.

## The rules that it keeps

The middle column is proved for every story that the page can hold, with its imported icons and Front outlines. A *step* is the change from one icon to the next. All of the rules share these gaps:

- **The proofs stop at the text of the paths.** Putting those on the screen and into the two exported files is only tested, and so are an export's times, curves and markup.
- **An edit is proved by itself, and not from the click to the save.** It's only tested that a button makes the right edit to the right outlines, and that tidying the story after an edit or a load changes nothing but broken pins, broken choices and arcs that are off the board.
- The proofs don't rule out a panic or a hang. What they say of edits and Undo relies on Stet's experimental model of a page.

| Rule | What's proved | What's only tested |
|-|-|-|
| Each icon keeps its drawn shape at its own keyframe. | At its keyframe and while it rests, the picture is that icon: every outline once, painted from soft to front, and nothing else but single points. So is each end of an exported step. An outline's path has its corners exactly where they were drawn, in their order or its reverse, and any added point is exactly on an edge. A straight edge stays straight. | That an arc follows its circle closely, that paths run clockwise, and the color of each tone. |
| Paired outlines have exactly the same number of points. | A pair has the same number in every frame, and so do its two exported paths. Each point goes in a straight line, to the nearest hundredth of a unit. | That outlines are paired whenever they can be, and sensibly. |
| Pinned corners always meet. | For every pin that two neighboring icons share, one point travels from the one corner to the other, on the page and in the exported paths. After any edit, Undo or load, the pins that are left all fit together. Removing broken pins changes no drawing, and a pin that's on two corners stays if its step's pins all fit. | That a pin follows its corner through an edit, that a good pin is accepted, that the rule for fitting is no stricter than it has to be, and which of several clashing pins goes. These are compared with a plain list under random edits. |
| A click on a pin removes it, unless it's finishing another. | Given an icon's dots and pins in the order that they're painted, a click on any part of a pin that isn't covered chooses that pin, and so does one on a plain dot over its corner. No such click chooses a bare corner that's in the same place as a pin. | That the page paints them in that order and at those sizes, that the chosen pin is then removed, which corner a click chooses elsewhere, and the click that finishes a pin. |
| An outline with no partner grows or shrinks away smoothly. | Apart from rounding, it keeps its shape, and its size is in step with the progress. It ends as a single point, or starts as one. | That the point is its middle, and that easing never jumps or runs backward. |
| Outlines that are kept apart don't melt. | As long as neither is pinned in their step, neither has a partner there, so they shrink and grow as above, in the exported paths too. The choice is refused if one of them is already pinned in that step, and for no other reason. Once it's made, a pin on either is refused there. Letting them melt always ends it. Making or ending the choice changes no drawing, pin or timing. Tidying keeps a choice just if it's still on two outlines of one tone. | That tidying keeps a choice that's just been made, and that the others are paired as if those two weren't there. That a choice follows its outlines through edits, goes when it should and leaves other choices alone, which is compared with a plain list under random edits. That copies don't get it, and that a story with none is saved and exported as it was. |
| Every arc is on the board. | After any edit, Undo or load, each arc of the story passes a check that it's on the board. Bringing an outline's arcs back onto the board moves no corner, makes no arc deeper, and changes just the arcs that fail the check. | The check itself, against a plain model of a circle. That an arc is no shallower than it has to be, that it's on the board in the middle of a drag, and that moving, mirroring, duplicating or adding a corner keeps a shape. |
| An imported outline is within 3 units of its loop. | The distance is checked on every import. It's proved that each loop that isn't skipped gets one outline, which has passed that check all the way round and is on the board, or else the file is refused. | The check itself, against a plain measure on generated curves. Reading the file, which site/test compares with how Chromium draws it. Which loops are skipped, that a good file is accepted, that sharp corners are kept and the others are few, the tones, the notices of what they hide, and that a refusal changes nothing. |
| Replacing a drawing keeps the pins that it can. | The icon keeps its name and color, and has just the new outlines. A pin is carried over if the new drawing has a corner in its place and tone, and only to such a corner. Those that don't fit are then removed, as after any edit. | Which of several such corners it takes, the count of those that went, and that the timing is kept. |

The search for a matching isn't trusted: those rules hold whatever it proposes. It's only tested that its travel is short, and it isn't always the shortest. **It can't always avoid a twist,** above all if pins force one or the shapes are jagged. It's tested that it only settles for one if all of its candidates twist. Each step is checked at 501 stages, however few frames it has. It's proved that a step which fails the check at any stage has a marked frame, and that a frame is marked just if the check fails there or on the way to the next. The check itself is only tested, against a slow model and on boxes whose answer is known, and no ready-made icon twists on the way to another. Everyday shapes are tested too: of 144 pairs of letters, arrows and signs, only one twists, which is an arrow on its way to a Z.

To test the exported SVG, a small player works out what it shows and compares that with the page's frames, played and still, on generated timelines, and site/test plays it in Chromium for three stories. It's proved that moving an icon changes only its time and its place in the order. The drawing tools, the rest of editing the timeline, saving, asking before a story is replaced and the advice on a twist are only tested too. So is that an entry goes to its own icon, by 14 kinds of press with a mouse and a finger, and that the pen's outline lands on its own, by eight ways of changing the story under it. The limits on a story's size and spacing are checked at run time.

## Limits

- An arc is short straight pieces, within 1.6 units of its circle. It counts as on the board if it's over by less than half a unit, which rounding hides.
- A corner that's added to an arc is on a whole unit, which can move the curve by up to 2 units.
- **A twist that lasts for less than a 500th of its step can be missed,** since it may fall between two stages.
- The SVG's times are rounded, by up to a quarter of a millisecond.
- **Tones can't show every overlap in a file, and the page only says so if a whole outline is hidden, or over 400 square units of color are left white.** Tones are painted in their own order, and not the file's, so:
  - a shape that's partly in a hole or on white, such as a bar across a ring, loses that part;
  - a lighter shape that's partly on a darker one goes behind it, and white that the file covers up comes to the front;
  - a hole is white paint, so it also covers any Soft or Solid shape that showed through it, and a hole in a white shape doesn't show;
  - where two loops of a path partly overlap, or one loop overlaps itself, the even-odd rule's gap is filled in.
- The area that's left white is measured on the file's loops, a row of the board at a time. It's exact for upright boxes, and close for slants and curves. Skipped specks don't count.
- The cue that the list of pairs scrolls needs a browser with scroll-state queries. Elsewhere there's just the scroll bar.
- An earlier version of the page opens a story with outlines kept apart, but lets them melt, and forgets the choice if it saves.
- An imported loop that crosses or touches itself is marked like any other, and so is a sliver that's too thin for whole units.
- These are among the things that aren't read, so a file with one is refused: `use`, a nested `svg`, markers, animation, a transform that's in a style attribute or on the `svg` element, lengths in `em`, definitions in a DOCTYPE, UTF-16, and groups over 500 deep.

## Choices that the brief left open

- An outline is soft, solid, white or front, and is painted in that order. Front is the icon's color again, over white. An outline only melts into one of its own tone, so nothing jumps from behind to in front. White is paint, and not a hole.
- A pin that would join two tones or two corners to one, turn an outline inside out against the other pins, or give it two partners, or one while it's kept apart, is refused with the reason. If an edit breaks a pin, as mirroring can, the pin is removed and the page says so.
- A click on a pin, on either icon, removes it, whichever outlines share its corner. Of pins that overlap, the one on top goes, which is the later outline's. While a corner of the other icon is picked, the click finishes that pin instead. The pins in the current frame only show where they've got to.
- A pin between two icons waits while another icon is between them, and works in either order.
- Going to another tool, screen or icon closes the pen's outline, if it has three corners, and so does moving an icon in time. Cancel or Escape discards it, and it isn't saved until it's closed. Redo is disabled while the pen has corners on the board.
- The pen's corners stay with their icon, even if another tab moves or edits it. If that tab removes it, or changes it past recognizing, they're dropped and the page says so.
- An outline that touches itself counts as crossing, and so does a pair that collapses to a point on the way.
- Points are matched for each step by itself, so an icon may have one count as it arrives and another as it leaves.
- A rest is at most 5 s. It's cut short if it would leave less than 0.2 s to melt, and the page then says how long it really is. Going to a timing field pauses playback.
- The SVG shows the whole board. Where it isn't played, as in a still preview, it shows the first icon alone.
- The SVG loops when the last icon has had its rest. If that has no rest, it's held for one frame, so that it's seen.
- In a file, a corner is sharp if the loop turns by more than 15° there, unless that's only a jog of about a unit. A half circle is one edge, but a whole circle gets four.
- A speck is under 4 units both ways. A loop that's all in one line isn't painted. Neither has a say in the icon's color, and nor does the background.
- A white shape is only a background if nothing is beneath it and it has no holes. A loop that's partly a hole is White if most of it is.
- A path with a mistake in it is refused, though a browser would draw the start of it. A script is skipped.
- There are 2 to 8 icons, at least 0.3 s apart and within 30 s, at 60 frames a second. Each has up to 12 outlines of 3 to 60 corners, on a board that's 960 units square.

## The code

site/src/rules has plain values and functions. Read it in this order: `outline`, `arcs` and `ring` (shapes), `matching` (the proved walk round two rings), `scan` (its twists), `route` (the search), `pairing`, `pins`, `apart`, `morph`, `story` (the document), `pinboard`, `marking` (the choices to keep apart), `film`, and then `picture` and `export`, which have the main claims. `likeness` and `path_data` say what those claims mean. rules/svg is the importer: `element` reads the XML, `document` lists a file's shapes, `contour` flattens their loops, `fitting` and `edge` make outlines of those, `tones` paints them, and `drawing` puts it together. `redrawing` carries pins over, and `dots` says which corner a click means. The rest of site/src is the page, where every change goes through `studio`, and every typed entry through `typing`. `bookmark` finds an icon again once the story has changed.

It uses Stet's look, icons, tabs, dialog, menus, toasts, tooltips, shortcuts, uploads, undo, code_view and zoomable. These were left out:

- **sortable,** because keyframes are dragged to a time, and not to a place in a list.
- **zoomable on the drawing and pinning boards,** because there a drag or a double click has to edit. It's used for the current frame.
- **data_table,** because the paired outlines are a few pictures, with no columns to sort or search.
- **panes,** because the boards are squares that take their size from the window.
