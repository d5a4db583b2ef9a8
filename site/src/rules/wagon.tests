import ./container { Kind, Station }

fn can_load(length: Int, places: [(Kind, Station)]) -> Bool {
  frame = Frame { length, height: 1_150, spacing: length - 4_000 }
  containers = places.map(((kind, station)) => Container { kind, station, weight: 10_000 })
  Wagon.of(frame, containers) is not none
}

test "a 60 ft deck takes the usual loads" {
  expect can_load(18_400, [(:box_20, -4), (:tank_20, 0), (:box_20, 4)])
  expect can_load(18_400, [(:box_40, -2), (:box_20, 4)])
  expect can_load(18_400, [(:bulk_30, -3), (:bulk_30, 3)])
}

test "a container can't use a mount of another size" {
  expect can_load(26_000, [(:bulk_30, 3)]) and not can_load(26_000, [(:box_20, 3)])
  expect can_load(26_000, [(:box_40, 2)]) and not can_load(26_000, [(:bulk_30, 2)])
}

test "a container can't hang over either end" {
  expect can_load(18_330, [(:box_20, 4)]) and can_load(18_330, [(:box_20, -4)])
  expect not can_load(18_329, [(:box_20, 4)]) and not can_load(18_329, [(:box_20, -4)])
}

test "a 45 ft container blocks a mount that a 40 ft one on the same pins leaves free" {
  expect can_load(26_000, [(:box_40, -2), (:box_20, 4)])
  expect not can_load(26_000, [(:reefer_45, -2), (:box_20, 4)])
  expect not can_load(26_000, [(:box_20, 4), (:reefer_45, -2)])
}

test "two containers can't share a mount" {
  expect not can_load(18_400, [(:box_20, 0), (:box_20, 0)])
}
