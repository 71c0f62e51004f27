// The frame under the playhead, with its points and where they travel.
import extra/zoomable { Zoom, Zoomable }
import ./art { Fills, PinBadge }
import ./player
import ./rules/crossings { crossings, is_twisted, most_spots }
import ./rules/geometry { Point, blend, board_size }
import ./rules/matching { complete, magnification }
import ./rules/morph { Strand, position }
import ./rules/path_data { path_of }
import ./rules/picture { on_paper }
import ./studio

var shows_points = true
var shows_travel = false
var zoom = Zoom()

// What's drawn over the frame keeps its size on the screen, so that zooming in uncovers the frame.
live overlay_scale = 1.0 / @zoom.scale

live morph = studio.film.morphs[player.phase.step]
live strands = @morph.strands

live twisted_stage = studio.film.twisted_stage(player.frame)

// The outlines that are twisted in this frame or before the next, and the spots where they cross.
live twisted: List<List<Point>> = if @twisted_stage is some(stage) {
  @strands.filter(it => it.twisted.has(stage)).map(it => it.matching.points_at(stage))
} else {
  []
}

live spots = @twisted.flat_map(points => crossings(points))

pub view Inspector() {
  <figure class="inspector">
    <figcaption>
      <strong class="progress">"{player.phase.progress * 100 / complete}%"</strong>
      <label><input type="checkbox" checked={edit @shows_points}/>"Points"</label>
      <label><input type="checkbox" checked={edit @shows_travel}/>"Travel"</label>
    </figcaption>
    <Zoomable label="The current frame" zoom={edit @zoom} most={16.0}>
      <svg
        id="frame"
        class="paper"
        viewBox="0 0 {board_size} {board_size}"
        role="img"
        aria-label="Frame {player.frame}"
      >
        <g class.faded={@shows_travel}>
          <Fills fills={picture.of_frame(studio.film, player.frame)}/>
        </g>
        if @shows_travel {
          <path
            class="travel"
            stroke-width={2.0 * @overlay_scale}
            d={@strands.map(travel_lines).join("")}
          />
        }
        if @shows_points { <Points/> }
        <TwistOverlay/>
        <TravelingPins/>
      </svg>
    </Zoomable>
    if @twisted_stage is some(stage) {
      <p class="verdict">
        {verdict()}
        if stage != player.phase.progress { " just after this frame" }
      </p>
    }
  </figure>
}

// Each dot is a line of no length with round ends, so that one path can draw hundreds.
view Points() {
  points = @strands.flat_map(strand => strand.matching.points_at(player.phase.progress))

  <path
    class="points"
    stroke-width={9.0 * @overlay_scale}
    d={points.map(point => "M{pair(point)}h0").join("")}
  />
}

fn verdict() -> Text {
  if not @twisted.any(it => is_twisted(it)) { return "Collapses to a point" }
  if @spots.is_empty() { return "Turned inside out" }
  if @spots.size >= most_spots { return "Crosses itself at many spots" }
  "Crosses itself at {@spots.size.with_noun("spot", "spots")}"
}

view TwistOverlay() {
  for i, points in @twisted key i {
    <path
      class="twisted"
      stroke-width={7.0 * @overlay_scale}
      d={path_of(points, scale: magnification)}
    />
  }
  for i, spot in @spots key i {
    <circle
      class="crossing"
      cx={on_paper(spot.x, magnification)}
      cy={on_paper(spot.y, magnification)}
      r={46.0 * @overlay_scale}
      stroke-width={7.0 * @overlay_scale}
    />
  }
}

view TravelingPins() {
  for index, pin in @morph.pins key index {
    (start, end) = (position(@morph.from, pin.from), position(@morph.to, pin.to))
    at = blend(start, end, player.phase.progress, complete)
    <PinBadge
      index={index}
      scale={@overlay_scale}
      x={on_paper(at.x, complete)}
      y={on_paper(at.y, complete)}
    />
  }
}

fn travel_lines(strand: Strand) -> Text {
  (starts, ends) = (strand.matching.points_at(0), strand.matching.points_at(complete))
  List.filled_by(starts.size, i => "M{pair(starts[i])}L{pair(ends[i])}").join("")
}

fn pair(point: Point) -> Text {
  "{on_paper(point.x, magnification)} {on_paper(point.y, magnification)}"
}
