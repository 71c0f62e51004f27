// One of the two icons on the Match screen, with a dot to click at each of its corners.
import ./art { Fills, PinBadge, pointer_position }
import ./pinning { Side }
import ./rules/dots { Dot, clicked_dot, dot_radius, nearest_dot }
import ./rules/geometry { Point, board_size }
import ./rules/picture
import ./rules/pins { Spot, corners_of }

pub view PinBoard(side: Side) {
  live icon = pinning.icon_on(side)
  live corners = corners_of(@icon)

  fn choose_near(point: Point) {
    dots = @corners.map(((spot, at)) => Dot {
      spot,
      at,
      has_pin: pinning.pin_on(side, spot) is not none,
      is_ruled_out: pinning.is_ruled_out(side, spot),
    })

    is_finishing = pinning.picked_side == side.other()
    chosen = if is_finishing { nearest_dot(dots, point) } else { clicked_dot(dots, point) }
    if chosen is some(dot) { pinning.choose(side, dot.spot) } else { pinning.cancel() }
  }

  <figure>
    <figcaption><span>{@icon.name}</span></figcaption>
    // allow(a11y): This only widens the corners' targets. Each corner is a button for the keyboard.
    <svg
      id="icon-{side.name}"
      class="paper"
      viewBox="0 0 {board_size} {board_size}"
      role="group"
      aria-label="Corners of {@icon.name}"
      on.click={choose_near(pointer_position(event))}
    >
      <g><Fills fills={picture.of_icon(@icon)}/></g>
      for (spot, at) in @corners key spot {
        <CornerDot side={side} spot={spot} at={at} icon_name={@icon.name}/>
      }
    </svg>
  </figure>
}

view CornerDot(side: Side, spot: Spot, at: Point, icon_name: Str) {
  pin = pinning.pin_on(side, spot)

  <g
    class="corner"
    class.ruled-out={pin is none and pinning.is_ruled_out(side, spot)}
    role="button"
    tabindex="0"
    aria-label="{icon_name}, outline {spot.outline + 1}, corner {spot.corner + 1}{if pin is some(i) { ", pin {i + 1}" } else { "" }}"
    aria-pressed={pinning.is_picked(side, spot)}
    on.keydown.enter={pinning.choose(side, spot)}
    on.keydown.space.prevent={pinning.choose(side, spot)}
  >
    if pin is some(index) {
      <PinBadge index={index} x={F64(at.x)} y={F64(at.y)}/>
    } else {
      <circle cx={at.x} cy={at.y} r={dot_radius}/>
    }
  </g>
}
