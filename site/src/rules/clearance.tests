import ./container { Container }
import ./examples { between_walls, carrying, section }

const high_cube = Container { kind: :high_cube_40, station: 0, weight: 20_000 }

test "the middle is measured to the inside wall, and the ends to the outside one" {
  found = measure(carrying([]), section(between_walls(1_700, 1_650)))
  expect found == Clearance { middle: 1_700 - 1_567 - 50, ends: 1_650 - 1_610 - 50, roof: none }
  expect found.least() == -10
}

test "a roof is measured from the tallest container" {
  wagon = carrying([
    Container { kind: :box_20, station: -4, weight: 9_000 },
    Container { ..high_cube, station: 2 },
  ])
  found = measure(wagon, section(between_walls(2_000, 2_000, roof: 4_090)))
  expect found.roof == 4_090 - (1_150 + 2_896) - 50
  expect found.least() == -6
}

// The top corner is 1,436 mm inward and 1,046 mm above the shoulder, so 1,777 mm from the center.
test "in a tunnel, a container's top corner is tighter than the wider deck" {
  tunnel = section(:tunnel(Arch { radius: 1_900, shoulder: 3_000 }))
  expect measure(carrying([]), tunnel).middle == 1_900 - 1_567 - 50
  expect measure(carrying([high_cube]), tunnel).middle == 1_900 - 1_777 - 50
  expect tightest_part(carrying([high_cube]), tunnel, :inside).top == 4_046
  expect tightest_part(carrying([high_cube]), tunnel, :outside).top == 1_150
}

test "a container passes over a low wall, but not one that's as high as the deck" {
  wagon = carrying([high_cube])
  part = swing.parts(wagon)[1]
  expect room(wagon, part, section(between_walls(1_400, 1_400, height: 760)), :inside) == 390 - 50
  expect room(wagon, part, section(between_walls(1_400, 1_400, height: 1_150)), :inside) == -36 - 50
}
