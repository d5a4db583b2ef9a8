import ./examples { between_walls, carrying, roomy, route_of, section }

const open_line = route_of([section(roomy)])

const sixty_foot = Frame { length: 18_400, height: 1_150, spacing: 14_200 }

fn loaded(kinds: [Kind]) -> Wagon {
  var wagon = Wagon.empty(sixty_foot)
  for kind in kinds {
    wagon = add(wagon, kind) else panic("the test's load doesn't fit")
  }

  wagon
}

fn places(wagon: Wagon) -> List<Int> { wagon.containers.map(it => Int(it.station)) }

test "the first container goes in the middle, and makes way for the second if it has to" {
  expect places(loaded([:box_40])) == [0]
  expect places(loaded([:box_40, :box_20])) == [-2, 4]
  expect places(loaded([:box_20, :box_20, :box_20])) == [0, -4, 4]
}

test "a container is refused when no rearranging makes room" {
  expect add(loaded([:box_40]), :bulk_30) is none
  expect add(loaded([:reefer_45]), :box_20) is none
}

test "a container snaps to the nearest mount of its size" {
  bulk = loaded([:bulk_30])
  expect places(move(bulk, 0, 2_200)) == [0]
  expect places(move(bulk, 0, 2_400)) == [3]
  expect places(move(bulk, 0, -90_000)) == [-3]
}

test "containers on a full deck change places" {
  wagon = loaded([:box_40, :box_20])
  expect places(move(wagon, 1, -6_000)) == [2, -4]
  expect nudge(wagon, 1, :rearward).map(places) == [2, -4]
  expect nudge(wagon, 1, :forward) is none
}

test "balancing puts the odd one out in the middle" {
  wagon = reweigh(loaded([:box_20, :box_20, :box_20]), 2, 5_000)
  expect balance(wagon, open_line).containers[2].station == 0
  expect balance(wagon, open_line).moment() == 0
}

// The tank swings clear of this tunnel at station 4, but not at 2 or 0.
test "balancing keeps what's cleared, and takes no notice of what's excluded anyway" {
  wagon = carrying([Container { kind: :tank_20, station: 6, weight: 16_000 }], Frame {
    length: 24_500,
    height: 1_300,
    spacing: 18_700,
  })

  tunnel = section(:tunnel(route.Arch { radius: 2_050, shoulder: 2_500 }), curve: :right(200_000))
  too_narrow = section(between_walls(1_000, 1_000))
  held = balance(wagon, route_of([too_narrow, tunnel]))
  expect places(held) == [4] and has_more_even_layout(held)
  free = balance(wagon, route_of([too_narrow]))
  expect places(free) == [0] and not has_more_even_layout(free)
}

test "a weight stays between the empty container's and its rating" {
  expect reweigh(loaded([:box_20]), 0, 0).payload() == 2_200
  expect reweigh(loaded([:box_20]), 0, 99_000).payload() == 30_400
}

test "a shorter deck keeps as many of the first containers as it can" {
  wagon = loaded([:box_20, :tank_20, :box_20])
  shorter = reframe(wagon, sixty_foot.with_length(12_500))
  expect shorter.containers.map(it => it.kind) == [:box_20, :tank_20]
  expect places(shorter) == [2, -2]
  expect reframe(loaded([:reefer_45]), sixty_foot.with_length(13_700)).containers.is_empty()
}

test "moving containers never changes what's carried" (kinds: List<Kind>, center: i16) {
  var wagon = Wagon.empty(sixty_foot.with_length(26_000))
  for kind in kinds { wagon = add(wagon, kind) else continue }
  cargo = wagon.containers.map(it => (it.kind, it.weight))
  for index in 0..cargo.size {
    expect move(wagon, index, center).containers.map(it => (it.kind, it.weight)) == cargo
  }

  expect balance(wagon, open_line).containers.map(it => (it.kind, it.weight)) == cargo
  expect reframe(wagon, wagon.frame) == wagon
}
