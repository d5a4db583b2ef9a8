// Changing a section's turn or structure. The figures that it had with each choice are set aside,
// so that trying another doesn't throw away the survey.
import ./own_line { Bore, EnteredStructure, Entry, Meters, Sides, Turn }

pub type StructureKind = walls | tunnel

pub fn kind_of(entry: Entry) -> StructureKind {
  if entry.structure is :tunnel(_) { :tunnel } else { :walls }
}

// Each is none until the section has had that choice.
pub data SetAside {
  left: Meters? = none,
  right: Meters? = none,
  walls: Sides? = none,
  tunnel: Bore? = none,
}

// Adds the figures that the section has now, in place of older ones for the same choices.
pub fn SetAside.including(self, entry: Entry) -> SetAside {
  SetAside {
    left: if entry.turn == :left { entry.radius } else { @left },
    right: if entry.turn == :right { entry.radius } else { @right },
    walls: if entry.structure is :walls(sides) { some(sides) } else { @walls },
    tunnel: if entry.structure is :tunnel(bore) { some(bore) } else { @tunnel },
  }
}

// A curve that hasn't turned this way before has the radius that it had the other way.
pub fn SetAside.turn(self, entry: Entry, turn: Turn) -> Entry {
  claim never panics
  claim result.turn == turn and result.structure == entry.structure
  claim result.name == entry.name and result.axle_tenths == entry.axle_tenths
  claim if entry.turn != :straight
      and ((turn == :left and @left is none) or (turn == :right and @right is none)) {
    result.radius == entry.radius
  }

  had = @including(entry)
  radius: Meters? = match turn {
    :left => some(had.left else (had.right else own_line.stock_radius))
    :right => some(had.right else (had.left else own_line.stock_radius))
    :straight => none
  }

  Entry { ..entry, turn, radius }
}

pub fn SetAside.rebuild(self, entry: Entry, kind: StructureKind) -> Entry {
  claim never panics
  claim kind_of(result) == kind
  claim Entry { ..result, structure: entry.structure } == entry

  had = @including(entry)
  structure: EnteredStructure = match kind {
    :walls => :walls(had.walls else own_line.stock_walls)
    :tunnel => :tunnel(had.tunnel else own_line.stock_tunnel)
  }

  Entry { ..entry, structure }
}

// The harm that must never happen: a choice is tried and taken back, and the survey has changed.
// `tried` is whatever the section became meanwhile, so figures may have been typed there too.
pub proof fn going_back_restores(earlier: SetAside, entry: Entry, tried: Entry) {
  spec aside = earlier.including(entry)
  claim if tried.turn != entry.turn { aside.turn(tried, entry.turn).radius == entry.radius }
  claim if kind_of(tried) != kind_of(entry) {
    aside.rebuild(tried, kind_of(entry)).structure == entry.structure
  }
}
