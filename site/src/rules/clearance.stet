// The room that's left between a swinging wagon and a section's structure.
import ./route { Arch, Curve, Section, Side, Structure, Wall }
import ./swing { Part, Reach }
import ./wagon { Wagon }

// A moving wagon sways on its springs, so this much of every gap has to stay free.
pub const sway_margin = 50

// What's left once the margin is taken off. A figure below zero says how much is missing. The
// middle is measured on the inside of the curve, and the ends on the outside.
pub data Clearance { middle: Int, ends: Int, roof: Int? }

pub fn Clearance.least(self) -> Int {
  claim result <= @middle and result <= @ends
  claim if @roof is some(roof) { result <= roof }
  claim result == @middle or result == @ends or @roof == result

  min(min(@middle, @ends), @roof else @middle)
}

// A part may pass beside a wall or over it.
fn gap_to_wall(wall: Wall, part: Part, reach: Int) -> Int {
  beside = wall.distance - reach
  if part.bottom > wall.height { max(beside, part.bottom - wall.height) } else { beside }
}

// The top corner is the nearest to an arch, and its gap is measured square to the lining.
fn gap_to_arch(arch: Arch, part: Part, reach: Int) -> Int {
  arch.radius - swing.hypotenuse_up(max(reach, 0), max(part.top - arch.shoulder, 0))
}

// What one part leaves on one side.
pub fn room(wagon: Wagon, part: Part, section: Section, side: Side) -> Int {
  claim never panics

  reach = swing.reach(wagon.frame, part, section.curve).on(side)
  gap = match section.structure {
    :tunnel(arch) => gap_to_arch(arch, part, reach)
    :walls(walls) => gap_to_wall(walls.on(side), part, reach)
  }

  gap - sway_margin
}

// The part that leaves the least room on this side.
pub fn tightest_part(wagon: Wagon, section: Section, side: Side) -> Part {
  claim swing.parts(wagon).has(result)
  claim every part in swing.parts(wagon) {
    room(wagon, result, section, side) <= room(wagon, part, section, side)
  }

  swing.parts(wagon).min_by(part => room(wagon, part, section, side)) else panic("there's a deck")
}

// The wagon's height above the rails, with its load.
pub fn height(wagon: Wagon) -> Int {
  claim every part in swing.parts(wagon) { part.top <= result }
  claim any part in swing.parts(wagon) { part.top == result }

  tallest = swing.parts(wagon).max_by(part => part.top) else panic("there's a deck")
  tallest.top
}

// How far a part could rise before a top corner came within the margin of an arch. One that's too
// wide at any height is measured to the shoulder.
pub fn room_under_arch(wagon: Wagon, part: Part, curve: Curve, arch: Arch) -> Int {
  claim never panics

  reach = swing.reach(wagon.frame, part, curve)
  corner = max(max(reach.inside, reach.outside), 0)
  arch.shoulder + swing.leg_down(arch.radius - sway_margin, corner) - part.top
}

fn headroom(wagon: Wagon, section: Section) -> Int? {
  match section.structure {
    :tunnel(arch) =>
      swing.parts(wagon).map(part => room_under_arch(wagon, part, section.curve, arch)).min()
    :walls(walls) => (try walls.roof) - height(wagon) - sway_margin
  }
}

pub fn measure(wagon: Wagon, section: Section) -> Clearance {
  claim never panics

  // Each figure is the least that any part leaves.
  claim every part in swing.parts(wagon) { result.middle <= room(wagon, part, section, :inside) }
  claim any part in swing.parts(wagon) { result.middle == room(wagon, part, section, :inside) }
  claim every part in swing.parts(wagon) { result.ends <= room(wagon, part, section, :outside) }
  claim any part in swing.parts(wagon) { result.ends == room(wagon, part, section, :outside) }

  // Under a flat roof the headroom is the highest part's, and under an arch it's the least of any.
  spec needed = height(wagon) + sway_margin
  claim if section.structure is :walls(walls) {
    result.roof == if walls.roof is some(roof) { some(roof - needed) } else { none }
  }

  claim if section.structure is :tunnel(arch) {
    result.roof is some(roof)
      and (every part in swing.parts(wagon) {
        roof <= room_under_arch(wagon, part, section.curve, arch)
      })
      and (any part in swing.parts(wagon) {
        roof == room_under_arch(wagon, part, section.curve, arch)
      })
  }

  Clearance {
    middle: room(wagon, tightest_part(wagon, section, :inside), section, :inside),
    ends: room(wagon, tightest_part(wagon, section, :outside), section, :outside),
    roof: headroom(wagon, section),
  }
}

// An arch's headroom excludes no section by itself. It's only short where a side is short too.
pub proof fn arch_is_judged_by_its_sides(wagon: Wagon, section: Section) {
  require section.structure is :tunnel(_)

  spec found = measure(wagon, section)
  claim if (found.roof else 0) < 0 { found.middle < 0 or found.ends < 0 }

  if section.structure is :tunnel(arch) {
    prove every part in swing.parts(wagon) {
      if room(wagon, part, section, :inside) >= 0 and room(wagon, part, section, :outside) >= 0 {
        room_under_arch(wagon, part, section.curve, arch) >= 0
      }
    } by {
      spec reach = swing.reach(wagon.frame, part, section.curve)
      spec corner = max(max(reach.inside, reach.outside), 0)
      fits_below(corner, max(part.top - arch.shoulder, 0), arch.radius - sway_margin)
    }
  }
}

// A corner that's in a circle is no higher than the circle is at that distance from its center.
proof fn fits_below(across: Int, rise: Int, radius: Int) {
  require 0 <= across <= 3_000_000 and 0 <= rise <= 5_000 and radius.abs() <= 10_000
  claim if swing.hypotenuse_up(across, rise) <= radius { rise <= swing.leg_down(radius, across) }
}

// Whether there's rock, brick or steel at this distance to one side, and this height.
pub spec fn is_solid(structure: Structure, side: Side, distance: Int, level: Int) -> Bool {
  match structure {
    :tunnel(arch) => {
      rise = max(level - arch.shoulder, 0)
      distance * distance + rise * rise > arch.radius * arch.radius
    }
    :walls(walls) => {
      wall = if side == :inside { walls.inside } else { walls.outside }
      (distance > wall.distance and level < wall.height)
        or (walls.roof is some(roof) and level > roof)
    }
  }
}

// The harm that must never happen: with no figure below zero, no part touches the structure at any
// height, even when it sways sideways by the whole margin, and is taller by the whole headroom.
pub proof fn nothing_is_struck(
  wagon: Wagon,
  section: Section,
  part: Part,
  side: Side,
  distance: Int,
  level: Int,
) {
  require measure(wagon, section).least() >= 0 and swing.parts(wagon).has(part)
  require 0 <= distance <= swing.reach(wagon.frame, part, section.curve).on(side) + sway_margin
  require part.bottom <= level <= part.top + (measure(wagon, section).roof else 0)
  claim not is_solid(section.structure, side, distance, level)

  if section.structure is :tunnel(arch) {
    spec reach = swing.reach(wagon.frame, part, section.curve).on(side)
    spec rise = part.top + room_under_arch(wagon, part, section.curve, arch) - arch.shoulder
    spec both = swing.reach(wagon.frame, part, section.curve)
    spec corner = max(max(both.inside, both.outside), 0)
    prove room(wagon, part, section, :inside) >= 0 and room(wagon, part, section, :outside) >= 0
    swing.squares_keep_order(corner, arch.radius - sway_margin)
    swing.squares_keep_order(max(reach, 0), corner)
    stays_in_circle(
      max(reach, 0),
      rise,
      arch.radius - sway_margin,
      distance,
      max(level - arch.shoulder, 0),
      arch.radius,
    )
  }
}

// Nor does a part touch it if it sways further, by all the room that it has on that side.
pub proof fn side_room_is_free(
  wagon: Wagon,
  section: Section,
  part: Part,
  side: Side,
  distance: Int,
  level: Int,
) {
  spec reach = swing.reach(wagon.frame, part, section.curve).on(side)

  require measure(wagon, section).least() >= 0 and swing.parts(wagon).has(part)
  require 0 <= distance <= reach + sway_margin + room(wagon, part, section, side)
  require part.bottom <= level <= part.top

  claim not is_solid(section.structure, side, distance, level)

  if section.structure is :tunnel(arch) {
    spec rise = max(part.top - arch.shoulder, 0)
    spec corner = swing.hypotenuse_up(max(reach, 0), rise)
    stays_in_circle(
      max(reach, 0),
      rise,
      corner,
      distance,
      max(level - arch.shoulder, 0),
      arch.radius,
    )
  }
}

// A corner that sways sideways gets no further from the arch's center than it has swayed.
proof fn stays_in_circle(reach: Int, rise: Int, corner: Int, x: Int, y: Int, radius: Int) {
  require reach >= 0 and corner >= 0 and reach * reach + rise * rise <= corner * corner
  require 0 <= x <= reach + radius - corner and 0 <= y <= rise and corner <= radius
  claim x * x + y * y <= radius * radius
}
