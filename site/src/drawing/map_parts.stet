// What a fixed line's map and an own line's diagram are both drawn from.
import ../design
import ../trial
import ./track { Point }

// A picture is drawn in units of its own, so that its lines are as thick for every route. Its
// middle is at zero.
pub const map_width = 300.0
pub const map_height = 140.0

pub view MapPicture(label: Str, children: view()) {
  <svg
    class="drawing route-map"
    viewBox="{-map_width / 2.0} {-map_height / 2.0} {map_width} {map_height}"
    role="img"
    aria-label={label}
  >
    children()
  </svg>
}

// A section's line and its number, in the color of its verdict. Clicking it is a shortcut for the
// mouse. The strip of sections has buttons that do the same.
pub view Stop(index: Int, path: Str, number_at: Point) {
  <g
    class="stop"
    role="presentation"
    class.fails={not design.offer.findings[index].is_cleared()}
    on.click={trial.visit(index)}
  >
    <path d={path}/>
    <circle cx={number_at.x} cy={number_at.y} r="8"/>
    <text x={number_at.x} y={number_at.y + 3.5}>{index + 1}</text>
  </g>
}

// It finds its own spot, so that the rest of the picture isn't redrawn at every frame.
pub view WagonDot(find_spot: fn() -> Point) {
  live spot = find_spot()

  <circle class="here" cx={@spot.x} cy={@spot.y} r="5.5"/>
}
