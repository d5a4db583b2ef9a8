// A route is a chain of sections. Each has one curve, and one structure that narrows it.

pub type Radius = Int where 60_000 <= it <= 2_000_000
pub type Distance = Int where 0 <= it <= 10_000
pub type AxleLimit = Int where 14_000 <= it <= 25_000

pub type Curve = straight | left(Radius) | right(Radius)

// On straight track, the left counts as the inside.
pub type Side = inside | outside

// A wall, a girder or a platform. It's solid from its distance outward, and up to its height.
// Distances are from the middle of the track, and heights are from the top of the rails.
pub data Wall { distance: Distance, height: Distance }

// A tunnel has upright walls as high as its shoulder, and then a half circle.
pub data Arch { radius: Distance, shoulder: Distance }

pub data Walls { inside: Wall, outside: Wall, roof: Distance? = none }

pub fn Walls.on(self, side: Side) -> Wall {
  if side == :inside { @inside } else { @outside }
}

pub type Structure = tunnel(Arch) | walls(Walls)

// This only decides how a section is drawn.
pub type Scenery = tunnel | platform | cutting | overbridge | viaduct | shed

// The curve runs on for this far beyond each end of the structure. That's more than the longest
// deck, so whenever any of a wagon is beside the structure, both its bogies are on this curve.
pub const approach = 28_000

pub data Section {
  name: Text,
  scenery: Scenery,
  curve: Curve,
  structure: Structure,
  structure_length: Int,
  axle_limit: AxleLimit,
}

pub data Route { name: Text, summary: Text, sections: List<Section> } where sections.size > 0

pub fn Curve.radius(self) -> Radius? {
  match self {
    :straight => none
    :left(radius) | :right(radius) => radius
  }
}

pub fn Section.length(self) -> Int { @structure_length + 2 * approach }
