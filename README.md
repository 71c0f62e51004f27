# Order Status Icon Morpher

A shape animation editor that melts one icon into the next without twisting it inside out. It opens on a bowl that becomes a scooter and then a house. It runs in the browser with no server, and saves your work there as you go.

It's written in Stet, whose pages are experimental. It has only been tried in Chromium.

    stet run --watch    # serves it at http://127.0.0.1:8080
    stet prove          # proves the rules below
    stet test           # runs the tests, some of them in Chromium
    stet release        # writes the site to site/dist

## Using it

1. **Draw** each icon as closed outlines, with the pen, freehand, boxes or circles, or add one of ten ready-made icons. Drag the dot on an edge to bend it into an arc.
2. **Space** the icons by dragging them along the timeline. Each rests for a while, and then melts.
3. **Pin** corners on the Match screen, by clicking one on each icon. The page pairs the outlines, adds points and matches the rest.
4. **Inspect** the frames that turn red, where an outline crosses itself or is inside out. Each crossing is ringed, and you can zoom in on it.
5. **Export** an SVG that plays by itself, or JSON with each outline's two matched paths. The Project menu saves and opens the drawing itself.

Every change can be undone. Press `?` for the shortcuts.

## The rules that it keeps

These are proved of the code in site/src/rules, for every call that returns.

| Rule | What's proved | What's only tested |
|-|-|-|
| Each icon keeps its drawn shape at its own keyframe. | At a keyframe, the morph is exactly at its start or its end. There, every outline of the icon appears once, with all of its points in order, and each added point is exactly on an edge. Every drawn corner is one of those points. | Cutting arcs into short straight pieces, which is how they're shown everywhere. |
| Paired outlines have exactly the same number of points. | A pair has the same number in every frame. | That outlines are paired whenever they can be, and sensibly. |
| Pinned corners always meet. | For each of a morph's pins, one point travels from the one corner to the other, and a morph has all of its icons' pins as long as they fit together. | Finding the icons' pins, that a pin is only refused for a good reason, and removing those that an edit breaks. |
| An outline with no partner grows or shrinks away smoothly. | It's always a true copy of itself, whose size is in step with the progress, and it's a single point at the far end. | That the point is its middle, and that easing never runs backward. |

The search for a matching isn't trusted: those rules hold whatever it proposes. It's only tested that its travel is short, and it isn't always the shortest. **It can't always avoid a twist,** above all if pins force one. So every frame is checked, and the twisted ones are shown. That check is tested against a slow model, and no ready-made icon twists on the way to another.

The drawing tools, the timeline, saving, the exported text and all that the page shows are only tested.

## Choices that the brief left open

- An outline is soft, solid or white, and is painted in that order. It only melts into one of its own tone, so nothing jumps from behind to in front. White is paint, and not a hole.
- A pin that would turn an outline inside out against the other pins, or give it two partners, is refused with the reason. If an edit breaks a pin, as mirroring can, the pin is removed and the page says so.
- A pin between two icons waits while another icon is between them, and works in either order.
- An outline that touches itself counts as crossing.
- Points are matched for each step by itself, so an icon may have one count as it arrives and another as it leaves.
- There are 2 to 8 icons, at least 0.3 s apart and within 30 s, at 60 frames a second. Each has up to 12 outlines of 3 to 60 corners, on a board that's 960 units square.

## The code

site/src/rules has plain values and functions. Read it in this order: `outline` and `ring` (shapes), `matching` (the proved walk round two rings), `route` (the search), `pairing`, `pins`, `morph` (the main claims), `story` (the document) and `film`. The rest of site/src is the page, where every change goes through `studio`.

It uses Stet's look, icons, tabs, dialog, menus, toasts, tooltips, shortcuts, uploads, undo, code_view and zoomable. These were left out:

- **sortable,** because keyframes are dragged to a time, and not to a place in a list.
- **zoomable on the drawing and pinning boards,** because there a drag or a double click has to edit. It's used for the current frame.
- **data_table,** because the paired outlines are a few pictures, with no columns to sort or search.
- **panes,** because the boards are squares that take their size from the window.
