// The room that's left between a swinging wagon and a section's structure.
import ./route { Arch, Section, Side, Structure, Wall }
import ./swing { Part, Reach }
import ./wagon { Wagon }

// A moving wagon sways on its springs, so this much of every gap has to stay free.
pub const sway_margin = 50

// What's left once the margin is taken off. A figure below zero says how much is missing. The
// middle is measured on the inside of the curve, and the ends on the outside.
pub data Clearance { middle: Int, ends: Int, roof: Int? }

pub fn Clearance.least(self) -> Int {
  claim result <= @middle and result <= @ends
  claim if @roof is some(roof) { result <= roof }
  claim result == @middle or result == @ends or @roof == result

  min(min(@middle, @ends), @roof else @middle)
}

// A part may pass beside a wall or over it.
fn gap_to_wall(wall: Wall, part: Part, reach: Int) -> Int {
  beside = wall.distance - reach
  if part.bottom > wall.height { max(beside, part.bottom - wall.height) } else { beside }
}

// The top corner is the nearest to an arch, and its gap is measured square to the lining.
fn gap_to_arch(arch: Arch, part: Part, reach: Int) -> Int {
  arch.radius - swing.hypotenuse_up(max(reach, 0), max(part.top - arch.shoulder, 0))
}

// What one part leaves on one side.
pub fn room(wagon: Wagon, part: Part, section: Section, side: Side) -> Int {
  claim never panics

  reach = swing.reach(wagon.frame, part, section.curve).on(side)
  gap = match section.structure {
    :tunnel(arch) => gap_to_arch(arch, part, reach)
    :walls(walls) => gap_to_wall(walls.on(side), part, reach)
  }

  gap - sway_margin
}

// The part that leaves the least room on this side.
pub fn tightest_part(wagon: Wagon, section: Section, side: Side) -> Part {
  claim swing.parts(wagon).has(result)
  claim every part in swing.parts(wagon) {
    room(wagon, result, section, side) <= room(wagon, part, section, side)
  }

  swing.parts(wagon).min_by(part => room(wagon, part, section, side)) else panic("there's a deck")
}

// The wagon's height above the rails, with its load.
pub fn height(wagon: Wagon) -> Int {
  claim every part in swing.parts(wagon) { part.top <= result }
  claim any part in swing.parts(wagon) { part.top == result }

  tallest = swing.parts(wagon).max_by(part => part.top) else panic("there's a deck")
  tallest.top
}

pub fn measure(wagon: Wagon, section: Section) -> Clearance {
  claim never panics

  // Each figure is the least that any part leaves.
  claim every part in swing.parts(wagon) { result.middle <= room(wagon, part, section, :inside) }
  claim any part in swing.parts(wagon) { result.middle == room(wagon, part, section, :inside) }
  claim every part in swing.parts(wagon) { result.ends <= room(wagon, part, section, :outside) }
  claim any part in swing.parts(wagon) { result.ends == room(wagon, part, section, :outside) }

  // The headroom is from the highest part to the crown of an arch or a roof, if there's one.
  spec needed = height(wagon) + sway_margin
  claim result.roof == match section.structure {
    :tunnel(arch) => some(arch.shoulder + arch.radius - needed)
    :walls(walls) => if walls.roof is some(roof) { some(roof - needed) } else { none }
  }

  Clearance {
    middle: room(wagon, tightest_part(wagon, section, :inside), section, :inside),
    ends: room(wagon, tightest_part(wagon, section, :outside), section, :outside),
    roof: section.structure.ceiling().map(ceiling => ceiling - height(wagon) - sway_margin),
  }
}

// Whether there's rock, brick or steel at this distance to one side, and this height.
pub spec fn is_solid(structure: Structure, side: Side, distance: Int, level: Int) -> Bool {
  match structure {
    :tunnel(arch) => {
      rise = max(level - arch.shoulder, 0)
      distance * distance + rise * rise > arch.radius * arch.radius
    }
    :walls(walls) => {
      wall = if side == :inside { walls.inside } else { walls.outside }
      (distance > wall.distance and level < wall.height)
        or (walls.roof is some(roof) and level > roof)
    }
  }
}

// The harm that must never happen: with no figure below zero, no part touches the structure at any
// height, even when it sways sideways by the whole margin, and is taller by the whole headroom.
pub proof fn nothing_is_struck(
  wagon: Wagon,
  section: Section,
  part: Part,
  side: Side,
  distance: Int,
  level: Int,
) {
  require measure(wagon, section).least() >= 0 and swing.parts(wagon).has(part)
  require 0 <= distance <= swing.reach(wagon.frame, part, section.curve).on(side) + sway_margin
  require part.bottom <= level <= part.top + (measure(wagon, section).roof else 0)
  claim not is_solid(section.structure, side, distance, level)

  prove room(wagon, part, section, side) >= 0

  if section.structure is :tunnel(arch) {
    spec reach = swing.reach(wagon.frame, part, section.curve).on(side)
    spec rise = max(part.top - arch.shoulder, 0)
    spec corner = swing.hypotenuse_up(max(reach, 0), rise)
    stays_in_circle(
      max(reach, 0),
      rise,
      corner,
      distance,
      max(level - arch.shoulder, 0),
      arch.radius,
    )
  }
}

// A corner that sways sideways gets no more than the margin further from the arch's center.
proof fn stays_in_circle(reach: Int, rise: Int, corner: Int, x: Int, y: Int, radius: Int) {
  require reach >= 0 and corner >= 0 and reach * reach + rise * rise <= corner * corner
  require 0 <= x <= reach + sway_margin and 0 <= y <= rise and corner + sway_margin <= radius
  claim x * x + y * y <= radius * radius

  prove reach <= corner
}
