// A line as the engineer enters it from a survey. Its types hold every limit, so a line that's
// typed, pasted, saved or sent in a link can't break one.
import json { Json }
import unicode
import ./clearance { is_solid }
import ./offer { examine }
import ./route { Arch, Curve, Route, Scenery, Section, Side, Structure, Wall, Walls }
import ./wagon { Wagon }

pub const max_sections = 30

// A survey gives no lengths, and no verdict depends on one. This is short enough that three
// sections of the sharpest curve, which is all that's drawn at once, don't come full circle.
const structure_length = 40_000

// A name has to come back from a table's cell as it went in.
pub type Name = Text where is_name(it)

fn is_name(text: Str) -> Bool {
  1 <= text.char_count() <= 40
    and unicode.trim(text) == text
    and not (text.has('\t') or text.has('\n') or text.has('\r'))
}

pub type Meters = Int where 60 <= it <= 2_000
pub type AxleTenths = Int where 140 <= it <= 250
pub type WallDistance = Int where 1_400 <= it <= 5_000
pub type WallHeight = Int where 100 <= it <= 8_000
pub type Roof = Int where 3_000 <= it <= 8_000
pub type ArchRadius = Int where 1_500 <= it <= 5_000
pub type Shoulder = Int where 1_000 <= it <= 5_000

pub type Turn = left | right | straight
pub data SideWall { distance: WallDistance, height: WallHeight }

// Left and right are as seen along the line, whichever way it turns.
pub data Sides { left: SideWall, right: SideWall, roof: Roof? = none }
pub data Bore { arch: ArchRadius, shoulder: Shoulder }
pub type EnteredStructure = walls(Sides) | tunnel(Bore)

// One section, as it was entered.
pub data Entry {
  name: Name,
  turn: Turn,
  radius: Meters?,
  axle_tenths: AxleTenths,
  structure: EnteredStructure,
} where (radius is none) == (turn == :straight)

pub data OwnLine { name: Name, entries: List<Entry> } where 1 <= entries.size <= max_sections

pub OwnLine is Json

// Saved lines and links call a section's structure its profile.
pub Entry is Json { structure as "profile" }

spec fn is_wall(wall: Wall, entered: SideWall) -> Bool {
  wall.distance == entered.distance and wall.height == entered.height
}

// Whether a section has just the name and the figures that were entered.
pub spec fn is_as_entered(section: Section, entry: Entry) -> Bool {
  is_same_curve = match section.curve {
    :straight => entry.turn == :straight
    :left(radius) => entry.turn == :left and entry.radius is some(it) and radius == 1_000 * it
    :right(radius) => entry.turn == :right and entry.radius is some(it) and radius == 1_000 * it
  }

  is_same_structure = match entry.structure {
    :tunnel(bore) => section.structure is :tunnel(arch)
      and arch.radius == bore.arch
      and arch.shoulder == bore.shoulder
    :walls(sides) => section.structure is :walls(walls)
      and (walls.roof else -1) == (sides.roof else -1)
      and match entry.turn {
        :left | :straight =>
          is_wall(walls.inside, sides.left) and is_wall(walls.outside, sides.right)
        :right => is_wall(walls.inside, sides.right) and is_wall(walls.outside, sides.left)
      }
  }

  section.name == entry.name
    and section.axle_limit == 100 * entry.axle_tenths
    and is_same_curve
    and is_same_structure
}

// The other rules are proved for every Route, and so for every own line.
pub fn OwnLine.route(self) -> Route {
  claim never panics
  claim result.name == @name and result.sections.size == @entries.size
  claim every index, entry in @entries { is_as_entered(result.sections[index], entry) }

  Route {
    name: @name,
    summary: "The engineer's own line, as it was entered under Edit line.",
    sections: @entries.map(it => it.section()),
  }
}

// A new section, curve or structure starts with these, to be typed over.
pub const stock_radius: Meters = 300
const stock_wall = SideWall { distance: 2_000, height: 4_500 }
pub const stock_walls = Sides { left: stock_wall, right: stock_wall }
pub const stock_tunnel = Bore { arch: 2_100, shoulder: 2_750 }

pub const stock_entry = Entry {
  name: "New section",
  turn: :straight,
  radius: none,
  axle_tenths: 225,
  structure: :walls(stock_walls),
}

pub fn Entry.section(self) -> Section {
  Section {
    name: @name,
    scenery: @structure.scenery(),
    curve: @curve(),
    structure: @route_structure(),
    structure_length,
    axle_limit: @axle_tenths * 100,
  }
}

fn Entry.curve(self) -> Curve {
  meters = @radius else return :straight
  if @turn == :right { :right(meters * 1_000) } else { :left(meters * 1_000) }
}

fn Entry.route_structure(self) -> Structure {
  match @structure {
    :tunnel(bore) => :tunnel(Arch { radius: bore.arch, shoulder: bore.shoulder })
    :walls(sides) => {
      (left, right) = (sides.left.wall(), sides.right.wall())
      (inside, outside) = if @turn == :right { (right, left) } else { (left, right) }
      :walls(Walls { inside, outside, roof: sides.roof.map(it => route.Distance(it)) })
    }
  }
}

fn SideWall.wall(self) -> Wall { Wall { distance: @distance, height: @height } }

fn EnteredStructure.scenery(self) -> Scenery {
  match self {
    :tunnel(_) => :tunnel
    :walls(sides) => if sides.roof is none { :cutting } else { :shed }
  }
}

// What would be entered for this section, or none if it's outside the limits or between the steps.
pub fn Entry.of(section: Section) -> Entry? {
  claim never panics
  claim if result is some(entry) { is_as_entered(section, entry) }

  if section.axle_limit % 100 != 0 or (section.curve.radius() else 0) % 1_000 != 0 { return none }
  turn: Turn = match section.curve {
    :left(_) => :left
    :right(_) => :right
    :straight => :straight
  }

  Entry {
    name: try Name.of(section.name),
    turn,
    radius: section.curve.radius().map(it => Meters(it / 1_000)),
    axle_tenths: section.axle_limit / 100,
    structure: try EnteredStructure.of(section.structure, turn),
  }
}

// The harm that must never happen: a copy of a line promises something that the line doesn't.
pub proof fn copy_is_judged_alike(wagon: Wagon, section: Section, entry: Entry) {
  require Entry.of(section) == entry

  spec original = examine(wagon, section)
  spec copied = examine(wagon, entry.section())
  claim copied.clearance == original.clearance
    and copied.allowed_payload == original.allowed_payload
  claim copied.is_cleared() == original.is_cleared()
}

// Nor is a wall taken to be further off or lower than it was surveyed. Whichever way the line
// turns, what's behind each wall is solid on its own side, so safety.stet keeps a cleared wagon out
// of it.
pub proof fn walls_are_solid(entry: Entry, sides: Sides, distance: Int, level: Int) {
  require entry.structure == :walls(sides)

  spec section = entry.section()
  spec left = if section.curve is :right(_) { Side.outside } else { Side.inside }
  spec right = if left == :inside { Side.outside } else { Side.inside }
  claim if distance > sides.left.distance and level < sides.left.height {
    is_solid(section.structure, left, distance, level)
  }

  claim if distance > sides.right.distance and level < sides.right.height {
    is_solid(section.structure, right, distance, level)
  }
}

fn EnteredStructure.of(structure: Structure, turn: Turn) -> EnteredStructure? {
  match structure {
    :tunnel(arch) => :tunnel(Bore {
      arch: try ArchRadius.of(arch.radius),
      shoulder: try Shoulder.of(arch.shoulder),
    })
    :walls(walls) => {
      (inside, outside) = (try SideWall.of(walls.inside), try SideWall.of(walls.outside))
      (left, right) = if turn == :right { (outside, inside) } else { (inside, outside) }
      roof = walls.roof else return :walls(Sides { left, right })
      :walls(Sides { left, right, roof: try Roof.of(roof) })
    }
  }
}

fn SideWall.of(wall: Wall) -> SideWall? {
  SideWall { distance: try WallDistance.of(wall.distance), height: try WallHeight.of(wall.height) }
}
