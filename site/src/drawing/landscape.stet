// One section of the line from above: its track, its structure and the trees around it.
import random
import ../rules/route { Side, Structure }
import ./svg
import ./track { Point, Stretch, Track, toward }

// From the middle of the track to the middle of a rail.
pub const half_gauge = 752.0

const wall_thickness = 420.0
const view_depth = 14_000.0

// The ground between two distances from the track, for the length of the structure.
pub fn band(ground: Track, stretch: Stretch, from: F64, to: F64) -> Text {
  (start, end) = (stretch.structure_start(), stretch.structure_end())
  svg.line_through(ground.points(start, end, right: from) + ground.points(end, start, right: to))
    + "Z"
}

fn face_distance(structure: Structure, side: Side) -> F64 {
  match structure {
    :tunnel(arch) => F64(arch.radius)
    :walls(walls) => F64(walls.on(side).distance)
  }
}

// From the middle of the track to the further face.
pub fn furthest_face(structure: Structure) -> F64 {
  max(face_distance(structure, :inside), face_distance(structure, :outside))
}

data Tree { at: Point, radius: F64, shade: Int }

// A section always gets the same trees, and they keep to the open line at its two ends.
fn trees(ground: Track, stretch: Stretch) -> List<Tree> {
  var dice = random.new(u64(stretch.index + 7))
  List.filled_by(36, count => {
    inward = dice.float() * (F64(route.approach) - 3_000.0)
    distance = if count % 2 == 0 { stretch.start + inward } else { stretch.end() - inward }
    aside = (3_700.0 + dice.float() * 3_200.0) * if dice.below(2) == 0 { -1.0 } else { 1.0 }
    at = ground.pose_at(distance).point(0.0, aside)
    Tree { at, radius: 500.0 + dice.float() * 800.0, shade: dice.below(3) }
  })
}

pub view Surroundings(ground: Track, stretch: Stretch) {
  live to_inside = toward(stretch.section.curve, :inside)
  live inside = @to_inside * face_distance(stretch.section.structure, :inside)
  live outside = -@to_inside * face_distance(stretch.section.structure, :outside)

  <g class="scenery-{stretch.section.scenery.name}">
    for index, tree in trees(ground, stretch) key index {
      <circle class="shadow" cx={tree.at.x + 250.0} cy={tree.at.y + 300.0} r={tree.radius}/>
      <circle class="tree shade-{tree.shade}" cx={tree.at.x} cy={tree.at.y} r={tree.radius}/>
    }
    <path class="beyond" d={band(ground, stretch, -view_depth, view_depth)}/>
    <path class="grain" d={band(ground, stretch, -view_depth, view_depth)}/>
    <path class="floor" d={band(ground, stretch, @inside, @outside)}/>
    for index, face in [@inside, @outside] key index {
      <path class="face" d={band(ground, stretch, face, face + face.sign() * wall_thickness)}/>
    }
  </g>
}

fn sleepers(ground: Track, from: F64, to: F64) -> Text {
  left_ends = ground.points(from, to, right: -1_200.0, step: 900.0)
  right_ends = ground.points(from, to, right: 1_200.0, step: 900.0)
  List.filled_by(left_ends.size, it => svg.line_through([left_ends[it], right_ends[it]])).join("")
}

pub view Rails(ground: Track, from: F64, to: F64) {
  <path class="ballast" d={svg.line_through(ground.points(from, to))}/>
  <path class="sleepers" d={sleepers(ground, from, to)}/>
  <path class="rail" d={svg.line_through(ground.points(from, to, right: -half_gauge))}/>
  <path class="rail" d={svg.line_through(ground.points(from, to, right: half_gauge))}/>
}

// At the height of a tall load, a tunnel is narrower than at its floor. This shades the difference.
pub view ArchOverhang(ground: Track, stretch: Stretch, height: Int) {
  if stretch.section.structure is :tunnel(arch) and height > arch.shoulder {
    (radius, rise) = (F64(arch.radius), F64(min(height - arch.shoulder, arch.radius)))
    half_width = (radius * radius - rise * rise).sqrt()
    <path class="overhang" d={band(ground, stretch, half_width, radius)}/>
    <path class="overhang" d={band(ground, stretch, -half_width, -radius)}/>
  }
}
