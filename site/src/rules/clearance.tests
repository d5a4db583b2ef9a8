import ./container { Container }
import ./examples { between_walls, carrying, section }
import ./frame { Frame }
import ./route { Curve }

const high_cube = Container { kind: :high_cube_40, station: 0, weight: 20_000 }

test "the middle is measured to the inside wall, and the ends to the outside one" {
  found = measure(carrying([]), section(between_walls(1_700, 1_650)))
  expect found == Clearance { middle: 1_700 - 1_567 - 50, ends: 1_650 - 1_610 - 50, roof: none }
  expect found.least() == -10
}

test "a roof is measured from the tallest container" {
  wagon = carrying([
    Container { kind: :box_20, station: -4, weight: 9_000 },
    Container { ..high_cube, station: 2 },
  ])
  found = measure(wagon, section(between_walls(2_000, 2_000, roof: 4_090)))
  expect found.roof == 4_090 - (1_150 + 2_896) - 50
  expect found.least() == -6
}

// The top corner is 1,436 mm inward and 1,046 mm above the shoulder, so 1,777 mm from the center.
test "in a tunnel, a container's top corner is tighter than the wider deck" {
  tunnel = section(:tunnel(Arch { radius: 1_900, shoulder: 3_000 }))
  expect measure(carrying([]), tunnel).middle == 1_900 - 1_567 - 50
  expect measure(carrying([high_cube]), tunnel).middle == 1_900 - 1_777 - 50
  expect tightest_part(carrying([high_cube]), tunnel, :inside).top == 4_046
  expect tightest_part(carrying([high_cube]), tunnel, :outside).top == 1_150
}

test "a container passes over a low wall, but not one that's as high as the deck" {
  wagon = carrying([high_cube])
  part = swing.parts(wagon)[1]
  expect room(wagon, part, section(between_walls(1_400, 1_400, height: 760)), :inside) == 390 - 50
  expect room(wagon, part, section(between_walls(1_400, 1_400, height: 1_150)), :inside) == -36 - 50
}

test "a container that's just above a low wall, and well short of it, has the room beside it" {
  wagon = carrying([high_cube])
  wall = section(between_walls(2_000, 2_000, height: 1_140))
  expect room(wagon, swing.parts(wagon)[1], wall, :inside) == 2_000 - 1_436 - 50
}

// Generated structures are this near, so that wagons pass some and strike others.
type Near = Int where 1_200 <= it <= 2_600
type Level = Int where 500 <= it <= 4_500
type Obstacle = arch(radius: Near, shoulder: Level) | wall(distance: Near, height: Level)

// The model's own deck or container.
data Block { center: F64, length: F64, width: F64, bottom: F64, top: F64 }

fn blocks(wagon: Wagon) -> List<Block> {
  deck = F64(wagon.frame.height)
  [Block { center: 0.0, length: F64(wagon.frame.length), width: 2_700.0, bottom: 0.0, top: deck }]
    + wagon.containers.map(it => Block {
      center: F64(it.station) * 1_534.0,
      length: F64(it.kind.length),
      width: F64(it.kind.width),
      bottom: deck,
      top: deck + F64(it.kind.height),
    })
}

// It places the bogies by angle, and measures at 1,001 spots along the block's side.
fn measured_swing(frame: Frame, block: Block, curve: Curve, side: Side) -> F64 {
  radius = F64(curve.radius() else return block.width / 2.0)
  pivot_radius = radius * (F64(frame.bogie.wheelbase) / 2.0 / radius).asin().cos()
  axis = pivot_radius * (F64(frame.spacing) / 2.0 / pivot_radius).asin().cos()
  outward = if side == :outside { 1.0 } else { -1.0 }
  var furthest = -1e9
  for step in -500..=500 {
    along = block.center + block.length * F64(step) / 1_000.0
    furthest = max(furthest, outward * (along.hypot(axis + outward * block.width / 2.0) - radius))
  }

  furthest
}

fn measured_room(wagon: Wagon, curve: Curve, obstacle: Obstacle, side: Side) -> F64 {
  var least = 1e9
  for block in blocks(wagon) {
    out = measured_swing(wagon.frame, block, curve, side)
    least = min(least, match obstacle {
      :arch(radius, shoulder) => F64(radius) - out.hypot(max(block.top - F64(shoulder), 0.0))
      :wall(distance, height) => if block.bottom > F64(height) {
        max(F64(distance) - out, block.bottom - F64(height))
      } else {
        F64(distance) - out
      }
    })
  }

  least - 50.0
}

// The proofs would pass rules that cleared nothing. A reach may lose 2 mm to rounding, an arch one
// more, and a deck of odd length a fraction.
test "a clearance is under 3.2 mm less than a measured one, and never more" (
  frame: Frame,
  containers: List<Container>,
  curve: Curve,
  obstacle: Obstacle,
) {
  var wagon = Wagon.empty(frame)
  for container in containers { _ = wagon.place(container) }
  structure: Structure = match obstacle {
    :arch(radius, shoulder) => :tunnel(Arch { radius, shoulder })
    :wall(distance, height) => between_walls(distance, distance, height: height)
  }

  found = measure(wagon, section(structure, curve: curve))
  expect -0.001 <= measured_room(wagon, curve, obstacle, :inside) - F64(found.middle) < 3.2
  expect -0.001 <= measured_room(wagon, curve, obstacle, :outside) - F64(found.ends) < 3.2
}

// The lowest that the margin's arch comes over any corner, if each swung out by `extra` more.
fn measured_headroom(wagon: Wagon, curve: Curve, arch: Arch, extra: F64) -> F64 {
  radius = F64(arch.radius) - 50.0
  var least = 1e9
  for block in blocks(wagon) {
    for side in Side.all {
      out = measured_swing(wagon.frame, block, curve, side) + extra
      rise = radius * min(out / radius, 1.0).acos().sin()
      least = min(least, F64(arch.shoulder) + rise - block.top)
    }
  }

  least
}

// The safety claim would pass a headroom that's too small. A reach may be a little over 2 mm long,
// and the headroom is then rounded down.
test "a tunnel's headroom is a measured one, rounded against the wagon" (
  frame: Frame,
  containers: List<Container>,
  curve: Curve,
  radius: Near,
  shoulder: Level,
) {
  var wagon = Wagon.empty(frame)
  for container in containers { _ = wagon.place(container) }
  arch = Arch { radius, shoulder }
  found = measure(wagon, section(:tunnel(arch), curve: curve)).roof else panic("there's an arch")
  expect F64(found) <= measured_headroom(wagon, curve, arch, 0.0) + 0.001
  expect F64(found) > measured_headroom(wagon, curve, arch, 2.2) - 1.0
}
