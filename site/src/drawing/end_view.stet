// A cut across the track, looking the way that the wagon runs. There's one for the middle, which
// swings to the inside of the curve, and one for the ends. Heights are negative, since y is down.
import ../design
import ../format
import ../rules/clearance { sway_margin }
import ../rules/container { Kind }
import ../rules/route { Arch, Section, Side, Wall }
import ../rules/swing { Part }
import ../trial
import ./landscape { half_gauge }
import ./patterns { lens_radius }
import ./track { Point, toward }

const lens_power = 4.0
const lens_height = 2_500.0

// The deck's side is drawn this far down from its top.
const deck_depth = 520

// At its usual size, the picture reaches this far from the middle of the track and the top of the
// rails. That's enough for every structure on the fixed lines, so they're all drawn to one scale.
const reach_aside = 3_000.0
const reach_above = 5_350.0
const reach_below = 450.0

// At least this much of what's solid shows beyond a structure's faces, and above its top.
const shown_aside = 800.0
const shown_above = 300.0

// How many times its usual size the picture has to be, to have all of the structure in it.
fn zoom(section: Section) -> F64 {
  top = match section.structure {
    :tunnel(arch) => arch.shoulder + arch.radius
    :walls(walls) => walls.roof else max(walls.inside.height, walls.outside.height)
  }

  for_width = (landscape.furthest_face(section.structure) + shown_aside) / reach_aside
  for_height = (F64(top) + shown_above) / reach_above
  max(1.0, max(for_width, for_height))
}

fn view_box(size: F64) -> Text {
  usual = [-reach_aside, -reach_above, 2.0 * reach_aside, reach_above + reach_below]
  usual.map(it => (it * size).to_fixed(0)).join(" ")
}

// This is well outside the picture.
fn far_edge(section: Section) -> Int { (9_000.0 * zoom(section)).to_int_clamped() }

// A part where it is at this moment. `shift` is how far its axis is to the right of the track's.
data Slice { part: Part, kind: Kind?, shift: F64 }

// Each part is cut where it gets furthest out on this side. The deck comes first.
fn slices(side: Side) -> List<Slice> {
  sign = toward(trial.stretch.section.curve, side)
  parts = swing.parts(design.wagon)
  List.filled_by(parts.size, index => {
    part = parts[index]
    (along, edge) = (F64(part.extreme(side)), sign * F64(part.half_width))
    corner = trial.stance.body.point(along, edge)
    kind = design.wagon.containers.get(index - 1).map(it => it.kind)
    Slice { part, kind, shift: trial.ground.offset_of(corner, trial.distance + along) - edge }
  })
}

// The corner that comes nearest to the structure.
fn pinch_point(slices: [Slice], section: Section, side: Side) -> Point {
  tightest = clearance.tightest_part(design.wagon, section, side)
  slice = slices.first_where(it => it.part == tightest) else panic("every part has a slice")
  height = match section.structure {
    :tunnel(_) => tightest.top
    // Beside a very low wall there would be nothing to magnify.
    :walls(walls) =>
      min(tightest.top, max(walls.on(side).height, design.wagon.frame.height - deck_depth))
  }

  Point { x: slice.shift + toward(section.curve, side) * F64(tightest.half_width), y: -F64(height) }
}

pub view EndView(side: Side, title: Str, room: Int) {
  live section = trial.stretch.section
  live cut = slices(side)
  live size = zoom(@section)

  <figure
    class="panel end-view"
    class.fails={room < 0}
    class.away={not trial.is_at_structure}
    data-side={side}
  >
    <figcaption><span>{title}</span><strong>{format.millimeters(room)}</strong></figcaption>
    <svg class="drawing" viewBox={view_box(@size)} role="img" aria-label="{title}, seen end on">
      <Scene section={@section} slices={@cut} side={side}/>
      if @section.structure is :walls(_)
          and trial.finding.clearance.roof is some(headroom)
          and headroom < 0 {
        <TooTall excess={-headroom} size={@size}/>
      }
      <Lens target={pinch_point(@cut, @section, side)}>
        <Scene section={@section} slices={@cut} side={side}/>
      </Lens>
    </svg>
  </figure>
}

// Marks the top of the load, as far down as it's over the limit of a flat roof. Under an arch it's
// a corner that's too high, and the magnifier shows that.
view TooTall(excess: Int, size: F64) {
  live top = -clearance.height(design.wagon)

  <g class="too-tall fails">
    <rect x="-1800" y={@top} width="3600" height={excess}/>
    <text transform="translate(0 {@top - 220}) scale({size})">
      "{format.millimeters(excess)} too tall"
    </text>
  </g>
}

// A few millimeters can't be seen at this scale, so the spot that matters is magnified.
view Lens(target: Point, children: view()) {
  <g class="lens">
    <path class="leader" d="M0 {-lens_height}L{target.x} {target.y}"/>
    <circle class="rim" cx={target.x} cy={target.y} r={lens_radius / lens_power}/>
    <g transform="translate(0 {-lens_height})">
      <g clip-path="url(#lens)">
        <g transform="scale({lens_power}) translate({-target.x} {-target.y})">children()</g>
      </g>
      <circle class="rim" r={lens_radius}/>
    </g>
  </g>
}

view Scene(section: Section, slices: List<Slice>, side: Side) {
  // What sticks out furthest is drawn in front.
  live containers =
    slices[1..].sorted_by(it => (toward(section.curve, side) * it.shift).ordered_bits())

  far = far_edge(section)

  <rect class="sky" x={-far} y={-far} width={2 * far} height={2 * far}/>
  <Works section={section}/>
  <RunningGear diameter={design.wagon.frame.wheels().diameter} far={far}/>
  <Deck slice={slices[0]}/>
  for index, slice in @containers key index {
    if slice.kind is some(kind) { <Doors slice={slice} kind={kind}/> }
  }
  <path class="limit" d={outline(section, inset: sway_margin)}/>
  <path class="plumb" d="M0 200V{-far}"/>
}

// The structure's edge, or a line that's `inset` inside it. Filling it paints what's solid.
fn outline(section: Section, inset: Int = 0) -> Text {
  far = far_edge(section)
  match section.structure {
    :tunnel(arch) => arch_outline(arch, inset, far)
    :walls(walls) => {
      roof = walls.roof.map(it => "M{-far} {-far}V{inset - it}H{far}V{-far}Z") else ""

      // A wall stops at the roof, since a path leaves a hole where two of its shapes overlap.
      sides = Side.all.map(side => {
        wall = walls.on(side)
        height = min(wall.height, walls.roof else wall.height)
        wall_outline(Wall { ..wall, height }, toward(section.curve, side), inset, far)
      })

      sides.join("") + roof
    }
  }
}

fn arch_outline(arch: Arch, inset: Int, far: Int) -> Text {
  radius = arch.radius - inset
  "M{-radius} {far}V{-arch.shoulder}A{radius} {radius} 0 0 1 {radius} {-arch.shoulder}V{far}H{far}V{-far}H{-far}V{far}Z"
}

fn wall_outline(wall: Wall, sign: F64, inset: Int, far: Int) -> Text {
  "M{sign * F64(wall.distance - inset)} {far}V{-wall.height - inset}H{sign * F64(far)}V{far}Z"
}

view Works(section: Section) {
  <g class="works scenery-{section.scenery.name}">
    <path class="solid" d={outline(section)}/>
    <path class="grain" d={outline(section)}/>
  </g>
}

view RunningGear(diameter: Int, far: Int) {
  <rect class="ground" x={-far} y="300" width={2 * far} height={far}/>
  <rect class="sleeper" x="-1250" y="160" width="2500" height="160" rx="30"/>
  <rect class="steel" x="-1060" y={-diameter / 2 - 70} width="2120" height="140" rx="50"/>
  <rect
    class="steel"
    x="-480"
    y={-design.wagon.frame.height + 100}
    width="960"
    height={design.wagon.frame.height - 100 - diameter / 2}
  />
  for index, x in [-half_gauge, half_gauge] key index {
    <path class="steel" d="M{x - 36.0} 0h72v50h-24v80l50 30h-148l50 -30v-80h-24Z"/>
    <rect class="wheel" x={x - 68.0} y={-diameter} width="136" height={diameter} rx="30"/>
  }
}

view Deck(slice: Slice) {
  live part = slice.part

  <g class="slice" transform="translate({slice.shift.to_fixed(0)} {-@part.top})">
    <path
      class="deck"
      d="M{-@part.half_width} 0H{@part.half_width}V{deck_depth}h-110l-120 -240H{230 - @part.half_width}l-120 240h-110Z"
    />
    <rect class="buffer" x="-1090" y="50" width="430" height="180" rx="80"/>
    <rect class="buffer" x="660" y="50" width="430" height="180" rx="80"/>
  </g>
}

view Doors(slice: Slice, kind: Kind) {
  live half = kind.width / 2
  live tall = kind.height

  <g
    class="slice kind-{kind.name}"
    transform="translate({slice.shift.to_fixed(0)} {-slice.part.top})"
  >
    <rect class="container" x={-@half} width={kind.width} height={@tall}/>
    <rect class="seam" x={110 - @half} y="130" width={kind.width - 220} height={@tall - 260}/>
    if kind == :tank_20 {
      <circle class="seam" cy={@tall / 2} r={@half - 150}/>
    } else {
      for x in [-800, -300, 0, 300, 800] { <path class="seam" d="M{x} 130V{@tall - 130}"/> }
    }
  </g>
}
